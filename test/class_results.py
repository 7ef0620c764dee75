#!/usr/bin/env python3
"""Has 300 students answer 50 questions at once, and works out their results from the replies."""
import json
import os
import random
import subprocess
import sys
import time
from collections import Counter
from concurrent.futures import ThreadPoolExecutor

sys.dont_write_bytecode = True
from support import lab
from support.tables import link_to


def linked_table(name, size, target, targets, action):
    link = link_to(target, action)
    rows = [{"id": key, target: targets[key % len(targets)]} for key in range(size)]
    return dict(name=name, key="id", columns=["id", target], links={target: link}, rows=rows)


# Some of these keys would be misread from an array or from JSON, if they weren't escaped.
AUTHORS = [1, "1", 9, 10, 'say "hi"', "{a,b}", "back\\slash", "NULL", "Ж"]
BOOKS = range(16)
TABLES = [
    dict(name="author", key="id", columns=["id"], rows=[{"id": key} for key in AUTHORS]),
    linked_table("book", len(BOOKS), "author", AUTHORS, "cascade"),
    linked_table("review", 40, "book", BOOKS, "set_null"),
    linked_table("loan", 3, "book", BOOKS, "block"),
]
QUESTIONS = [
    {"table": table, "key": key, **edit}
    for table, keys in [("author", AUTHORS), ("book", BOOKS)] for key in keys
    for edit in [{"type": "delete"}, {"type": "key_change", "new_key": 99}]
]


def answer_some(student, assignment, solutions, count, rng):
    """Returns the replies in question order. Each student slips at a rate of their own."""
    slips = rng.choice([0, 0.01, 0.3, 0.9])
    replies = []
    for at in rng.sample(range(len(QUESTIONS)), count):
        prediction = [effect for effect in solutions[at] if rng.random() >= slips]
        if rng.random() < slips:
            prediction = [dict(table="author", key=key, effect="deleted") for key in rng.sample(AUTHORS, 3)]
        replies.append(lab.answer(student, assignment, at + 1, prediction))
    return sorted(replies, key=lambda reply: reply["question"])


def is_correct(reply):
    return reply["report"]["mark"]["is_correct"]


def score(replies):
    return dict(answered=len(replies), correct=sum(map(is_correct, replies)))


def tallies(groups):
    """Counts the groups of replies that tested each kind of link, and those that got it wrong."""
    tested, wrong = Counter(), Counter()
    for replies in groups:
        verdicts = [verdict for reply in replies for verdict in reply["report"]["links"]]
        tested.update({(each["event"], each["action"]) for each in verdicts})
        wrong.update({(each["event"], each["action"]) for each in verdicts if not each["is_right"]})
    kinds = sorted(tested, key=lambda kind: (-wrong[kind], kind))
    return [dict(event=kind[0], action=kind[1], tested=tested[kind], wrong=wrong[kind]) for kind in kinds]


def commonest(replies, mistake):
    students = Counter()
    for reply in replies:
        effects = reply["report"]["mark"][mistake]
        students.update({json.dumps(effect, ensure_ascii=False) for effect in effects})
    first = sorted(students, key=lambda effect: (-students[effect], effect))[:5]
    return [dict(json.loads(effect), students=students[effect]) for effect in first]


def expected_result(at, replies):
    answers = [
        dict(question=reply["question"], attempt_id=reply["id"], is_correct=is_correct(reply))
        for reply in replies
    ]
    links = tallies([reply] for reply in replies)
    return dict(id=at + 2, name=f"student {at}", **score(replies), answers=answers, links=links)


def expected_summary(work):
    questions = []
    for number in range(1, len(QUESTIONS) + 1):
        replies = [reply for own in work for reply in own if reply["question"] == number]
        mistakes = {name: commonest(replies, name) for name in ["missed", "unexpected"]}
        questions.append(dict(number=number, **score(replies), **mistakes))
    return dict(
        students=len(work),
        started=sum(len(own) > 0 for own in work),
        finished=sum(len(own) == len(QUESTIONS) for own in work),
        links=tallies(work),
        questions=questions,
    )


def timed_get(path):
    started = time.monotonic()
    reply = lab.call(lab.ADMIN, "GET", path)
    took = time.monotonic() - started
    print(f"{path.partition('?')[0]} took {took:.2f} s")
    assert took < 5
    return reply


def check_results(students, exercise, counts):
    assignment = lab.add_assignment(exercise, QUESTIONS)
    solutions = [
        lab.answer(lab.ADMIN, assignment, at + 1, [])["report"]["effects"] for at in range(len(QUESTIONS))
    ]

    def work_of(at):
        return answer_some(students[at], assignment, solutions, counts[at], random.Random(at))

    with ThreadPoolExecutor(8) as pool:
        work = list(pool.map(work_of, range(len(students))))

    pages = [timed_get(f"{assignment}/students")]
    while "next" in pages[-1]:
        pages.append(timed_get(f"{assignment}/students?after={pages[-1]['next']}"))
    listed = [result for page in pages for result in page["items"]]
    assert listed == [expected_result(at, replies) for at, replies in enumerate(work)]
    assert timed_get(f"{assignment}/summary") == expected_summary(work)


with lab.server():
    everyone = [lab.add_student(f"student {at}") for at in range(300)]
    library = lab.add_exercise(TABLES)
    check_results(everyone, library, counts=[3] + [0] * 299)

    # Results have to be quick even while the database's statistics say that there are few answers.
    subprocess.run(["psql", os.environ["DATABASE_URL"], "-Xqc", "analyze account, attempt, verdict"], check=True)
    check_results(everyone, library, counts=[50] * 300)
    check_results(everyone, library, counts=([1, 49, 50] + [0] * 27) * 10)
