#!/usr/bin/env python3
"""Runs the largest exercise and assignment through the built server, and then a whole class at once."""
import sys
import threading
import time
from concurrent.futures import ThreadPoolExecutor

sys.dont_write_bytecode = True
from support import lab


def longest_text(number, size):
    """Spells a number in bytes that take six each in JSON, which is the most that any can."""
    return "".join(chr(0x10 + int(digit)) for digit in f"{number:0{size}}")


TABLE = longest_text(0, 63)
KEY, *LINKS = [longest_text(at, 63) for at in range(16)]
*KEYS, NEW_KEY = [longest_text(at, 200) for at in range(201)]


def largest_exercise(target_of):
    link = {"table": TABLE, "on_delete": "cascade", "on_key_change": "cascade"}
    rows = [{KEY: key, **dict.fromkeys(LINKS, KEYS[target_of(at)])} for at, key in enumerate(KEYS)]
    links = dict.fromkeys(LINKS, link)
    return lab.add_exercise([dict(name=TABLE, key=KEY, columns=[KEY, *LINKS], links=links, rows=rows)])


def timed_attempt(student, exercise, edit, prediction):
    started = time.monotonic()
    attempt = lab.post(student, f"{exercise}/attempts", {"edit": edit, "prediction": prediction})
    print(f"the largest {edit['type']} took {time.monotonic() - started:.2f} s")
    assert lab.call(student, "GET", f"/attempts/{attempt['id']}") == attempt
    return attempt["report"]


def delete_around_the_longest_cycle(student):
    exercise = largest_exercise(lambda at: (at + 1) % len(KEYS))
    prediction = [{"table": TABLE, "key": key, "effect": "deleted"} for key in KEYS]
    edit = {"type": "delete", "table": TABLE, "key": KEYS[0]}
    report = timed_attempt(student, exercise, edit, prediction)
    assert report["mark"]["is_correct"] and len(report["effects"]) == len(KEYS)
    assert lab.call(student, "GET", f"{exercise}/copy")["tables"][0]["rows"] == []


def expect_one_row_to_take_all_the_others(student):
    exercise = largest_exercise(lambda at: at)
    prediction = [{"table": TABLE, "key": key, "effect": "deleted"} for key in KEYS]
    edit = {"type": "delete", "table": TABLE, "key": KEYS[0]}
    report = timed_attempt(student, exercise, edit, prediction)
    assert len(report["mark"]["unexpected"]) == len(KEYS) - 1
    assert report["links"] == [{"event": "delete", "action": "cascade", "is_right": False}]


def expect_the_largest_cycle_to_go_for_no_reason(student):
    exercise = largest_exercise(lambda at: at and at % (len(KEYS) - 1) + 1)
    prediction = [{"table": TABLE, "key": key, "effect": "deleted"} for key in KEYS]
    edit = {"type": "delete", "table": TABLE, "key": KEYS[0]}
    report = timed_attempt(student, exercise, edit, prediction)
    assert report["links"] == [{"event": "delete", "action": "cascade", "is_right": False}]


def expect_the_longest_rings_of_keys_to_change(student):
    names = [longest_text(at, 63) for at in range(20)]
    rows = [dict.fromkeys([KEY, *LINKS], key) for key in KEYS[:10]]
    tables = []
    for name, target in zip(names, names[1:] + names[:1]):
        link = {"table": target, "on_delete": "cascade", "on_key_change": "cascade"}
        links = dict.fromkeys([KEY, *LINKS], link)
        tables.append(dict(name=name, key=KEY, columns=[KEY, *LINKS], links=links, rows=rows))
    prediction = [
        dict(table=name, key=row[KEY], column=column, effect="updated")
        for name in names for row in rows for column in row
    ]
    edit = {"type": "key_change", "table": names[0], "key": KEYS[0], "new_key": NEW_KEY}
    report = timed_attempt(student, lab.add_exercise(tables), edit, prediction)
    assert report["mark"]["missed"] == []
    assert report["links"] == [{"event": "key_change", "action": "cascade", "is_right": False}]


def miss_a_blocker_behind_the_most_chains(student):
    """Each row points at the 15 before it, so it takes 15 stops in a row to cut every chain."""
    link = {"table": TABLE, "on_delete": "cascade", "on_key_change": "cascade"}
    rows = [
        {KEY: key, **dict(zip(LINKS, reversed(KEYS[:at])))} for at, key in enumerate(KEYS[:-1])
    ]
    block = {KEY: {"table": TABLE, "on_delete": "block", "on_key_change": "block"}}
    exercise = lab.add_exercise([
        dict(name=TABLE, key=KEY, columns=[KEY, *LINKS], links=dict.fromkeys(LINKS, link), rows=rows),
        dict(name="blocker", key=KEY, columns=[KEY], links=block, rows=[{KEY: KEYS[-2]}]),
    ])
    edit = {"type": "delete", "table": TABLE, "key": KEYS[0]}
    for stops, wrong in [(14, ["cascade", "block"]), (15, ["cascade"])]:
        stopped = KEYS[100 : 100 + stops]
        prediction = [dict(table=TABLE, key=key, column=LINKS[0], effect="blocks") for key in stopped]
        report = timed_attempt(student, exercise, edit, prediction)
        assert report["links"] == [dict(event="delete", action=kind, is_right=False) for kind in wrong]


def change_the_key_that_every_cell_points_at(student, predicted):
    exercise = largest_exercise(lambda _: 0)
    cells = [(key, column) for key in KEYS for column in LINKS]
    prediction = [dict(table=TABLE, key=key, column=column, effect=predicted) for key, column in cells]
    edit = {"type": "key_change", "table": TABLE, "key": KEYS[0], "new_key": NEW_KEY}
    report = timed_attempt(student, exercise, edit, prediction)
    assert len(report["effects"]) == len(cells) + 1
    assert report["mark"]["is_correct"] == (predicted == "updated")


def take_a_key_that_every_cell_would_follow(student):
    exercise = largest_exercise(lambda _: 0)
    prediction = [dict(table=TABLE, key=KEYS[1], column=KEY, effect="blocks")]
    edit = {"type": "key_change", "table": TABLE, "key": KEYS[0], "new_key": KEYS[1]}
    report = timed_attempt(student, exercise, edit, prediction)
    assert report["mark"]["is_correct"] and len(report["explanation"]) == len(KEYS) * len(LINKS) + 2


def predict_every_blocker_in_russian(student):
    """Python, like many clients, sends each of these letters as an escape of six bytes."""
    name = "таблица_" * 4
    key, *links = [f"{'колонка_' * 4}{at}" for at in range(16)]
    others = [f"{'ж' * 98}{at}" for at in range(199)]
    link = {"table": name, "on_delete": "block", "on_key_change": "block"}
    rows = [{key: value, **dict.fromkeys(links, 0)} for value in [0, *others]]
    table = dict(name=name, key=key, columns=[key, *links], links=dict.fromkeys(links, link), rows=rows)
    prediction = [
        dict(table=name, key=value, column=column, effect="blocks") for value in others for column in links
    ]
    edit = {"type": "delete", "table": name, "key": 0}
    assert timed_attempt(student, lab.add_exercise([table]), edit, prediction)["mark"]["is_correct"]


def timed(what, action, *arguments):
    started = time.monotonic()
    result = action(*arguments)
    print(f"{what} took {time.monotonic() - started:.2f} s")
    return result


def set_the_longest_cascades():
    exercise = largest_exercise(lambda at: (at + 1) % len(KEYS))
    questions = [{"type": "delete", "table": TABLE, "key": key} for key in KEYS[:50]]
    timed("setting the longest cascades", lab.add_assignment, exercise, questions)


def get_every_cell_wrong_in_the_largest_assignment(student):
    questions = [
        {"type": "key_change", "table": TABLE, "key": KEYS[0], "new_key": longest_text(at, 200)}
        for at in range(200, 250)
    ]
    exercise = largest_exercise(lambda _: 0)
    assignment = timed("setting the largest assignment", lab.add_assignment, exercise, questions)
    assert [shown["edit"] for shown in lab.call(student, "GET", assignment)["questions"]] == questions

    cells = [dict(table=TABLE, key=key, column=column) for key in KEYS for column in LINKS]
    prediction = [dict(cell, effect="emptied") for cell in cells]
    timed("the largest answer", lab.answer, student, assignment, 50, prediction)

    last = timed("its summary", lab.call, lab.ADMIN, "GET", f"{assignment}/summary")["questions"][-1]
    assert last["missed"] == [dict(cell, effect="updated", students=1) for cell in cells[:5]]
    assert last["unexpected"] == [dict(cell, effect="emptied", students=1) for cell in cells[:5]]


def correct(exercise, key, column, value):
    body = {"table": TABLE, "key": key, "column": column, "value": value}
    return lab.call(lab.ADMIN, "POST", f"{exercise}/corrections", body)


def correct_the_largest_exercise(student):
    exercise = largest_exercise(lambda at: at)
    defined = lab.call(student, "GET", exercise)["tables"]
    question = {"type": "delete", "table": TABLE, "key": KEYS[0]}
    assignments = [lab.add_assignment(exercise, [question]) for _ in range(10)]
    for assignment in assignments:
        lab.answer(student, assignment, 1, [])

    reply = timed("the largest correction", correct, exercise, KEYS[-1], LINKS[-1], KEYS[-2])
    ids = [int(assignment.split("/")[-1]) for assignment in assignments]
    assert reply == dict(lab.call(student, "GET", exercise), not_reached=ids)
    assert timed("showing kept rows", lab.call, student, "GET", assignments[-1])["tables"] == defined

    with ThreadPoolExecutor(8) as pool:
        replies = pool.map(lambda column: correct(exercise, KEYS[0], column, None), LINKS[:8])
        timed("eight of them at once", list, replies)

    rows = defined[0]["rows"]
    rows[-1][LINKS[-1]] = KEYS[-2]
    rows[0].update(dict.fromkeys(LINKS[:8]))
    assert lab.call(student, "GET", exercise)["tables"] == defined


def a_class_answers_during_corrections(size=20, rounds=20):
    """Each correction adds a row to the cascade, so an answer shows which rows it was marked on."""
    link = {"table": TABLE, "on_delete": "cascade", "on_key_change": "cascade"}
    rows = [{"id": key} for key in range(size)]
    table = dict(name=TABLE, key="id", columns=["id", "to"], links={"to": link}, rows=rows)
    students = [lab.add_student(f"racer {at}") for at in range(size)]

    def take_turn(exercise, assignment, at):
        if at % 2:
            correct(exercise, at, "to", 0)
        while True:
            shown = lab.call(students[at], "GET", assignment)
            body = {"prediction": [], "revision": shown["revision"]}
            status, reply = lab.send(students[at], "POST", f"{assignment}/questions/1/answer", body)
            if status == 201:
                break
            assert (status, reply["code"]) == (409, "rows_changed"), reply
            assert lab.call(students[at], "GET", assignment)["revision"] > shown["revision"]
        effects = reply["report"]["effects"]
        linked = [row["id"] for row in shown["tables"][0]["rows"] if "to" in row]
        assert [effect["key"] for effect in effects] == [0, *linked]
        assert shown["revision"] == len(linked)
        return effects

    with ThreadPoolExecutor(size) as pool:
        for _ in range(rounds):
            exercise = lab.add_exercise([table])
            assignment = lab.add_assignment(exercise, [{"type": "delete", "table": TABLE, "key": 0}])
            effects = list(pool.map(lambda at: take_turn(exercise, assignment, at), range(size)))
            assert effects == [effects[0]] * size
            corrected = lab.call(lab.ADMIN, "GET", exercise)["tables"][0]["rows"]
            assert corrected == [{"id": key, "to": 0} if key % 2 else {"id": key} for key in range(size)]


def longest_chain():
    link = {"table": TABLE, "on_delete": "cascade", "on_key_change": "cascade"}
    plain = {f"c{at}": "x" * 200 for at in range(14)}
    rows = [{"id": key, "to": key - 1 or None, **plain} for key in range(1, 201)]
    table = dict(name=TABLE, key="id", columns=list(rows[0]), links={"to": link}, rows=rows)
    return lab.add_exercise([table])


def cut_the_chain(student, exercise):
    edit = {"type": "delete", "table": TABLE, "key": 2}
    lab.post(student, f"{exercise}/attempts", {"edit": edit, "prediction": []})


def correct_during_a_first_edit(student, rounds=80):
    exercise = longest_chain()

    def shown():
        return lab.call(student, "GET", f"{exercise}/copy")["tables"][0]["rows"][0]["c0"]

    with ThreadPoolExecutor(1) as pool:
        for value in range(rounds):
            lab.call(student, "DELETE", f"{exercise}/copy", expect=204)
            editing = pool.submit(cut_the_chain, student, exercise)
            correct(exercise, 1, "c0", value)
            first = shown()
            editing.result()
            assert shown() == first


def correct_during_a_stream_of_practice(size=12, most_edits=300):
    """The students stop once the corrections are made, which has to be before they run out."""
    exercise = longest_chain()
    students = [lab.add_student(f"practicer {at}") for at in range(size)]
    is_corrected = threading.Event()

    def practice(student):
        for _ in range(most_edits):
            cut_the_chain(student, exercise)
            lab.call(student, "DELETE", f"{exercise}/copy", expect=204)
            if is_corrected.is_set():
                return True
        return False

    with ThreadPoolExecutor(size) as pool:
        were_stopped = pool.map(practice, students)
        corrections = (correct(exercise, 1, "c0", value) for value in range(5))
        timed("five corrections in a stream of practice", list, corrections)
        is_corrected.set()
        assert all(were_stopped)


def a_class_works_at_once(size=100, edits_each=20):
    link = {"table": "staff", "on_delete": "set_null", "on_key_change": "cascade"}
    rows = [{"id": 0, "boss": None}, {"id": "clerk", "boss": 0}]
    table = dict(name="staff", key="id", columns=["id", "boss"], links={"boss": link}, rows=rows)
    exercise = lab.add_exercise([table])
    students = [lab.add_student(f"student {at}") for at in range(size)]

    def work(at):
        keys = [0] + [f"{at}.{turn}" for turn in range(edits_each)]
        for key, new_key in zip(keys, keys[1:]):
            edit = {"type": "key_change", "table": "staff", "key": key, "new_key": new_key}
            lab.post(students[at], f"{exercise}/attempts", {"edit": edit, "prediction": []})
        copy = lab.call(students[at], "GET", f"{exercise}/copy")
        assert copy["tables"][0]["rows"][1]["boss"] == keys[-1]

    started = time.monotonic()
    with ThreadPoolExecutor(size) as pool:
        list(pool.map(work, range(size)))
    print(f"{size * edits_each} attempts took {time.monotonic() - started:.2f} s")

    tally = {"event": "key_change", "action": "cascade", "tested": edits_each, "wrong": edits_each}
    progress = lab.call(lab.ADMIN, "GET", "/students")["items"]
    assert [student["links"] for student in progress] == [[tally]] * size


with lab.server():
    a_class_works_at_once()
    ann = lab.add_student("ann")
    delete_around_the_longest_cycle(ann)
    expect_one_row_to_take_all_the_others(ann)
    expect_the_largest_cycle_to_go_for_no_reason(ann)
    expect_the_longest_rings_of_keys_to_change(ann)
    miss_a_blocker_behind_the_most_chains(ann)
    change_the_key_that_every_cell_points_at(ann, predicted="updated")
    change_the_key_that_every_cell_points_at(ann, predicted="emptied")
    take_a_key_that_every_cell_would_follow(ann)
    predict_every_blocker_in_russian(ann)
    set_the_longest_cascades()
    get_every_cell_wrong_in_the_largest_assignment(ann)
    correct_the_largest_exercise(ann)
    a_class_answers_during_corrections()
    correct_during_a_first_edit(ann)
    correct_during_a_stream_of_practice()
