#!/usr/bin/env python3
"""Runs the largest exercises, predictions, assignments and corrections through the built server."""
import sys
from concurrent.futures import ThreadPoolExecutor

sys.dont_write_bytecode = True
from support import lab
from support.tables import TABLE, correct, delete_of, key_change_of, link_to, longest_text

KEY, *LINKS = [longest_text(at, 63) for at in range(16)]
*KEYS, NEW_KEY = [longest_text(at, 200) for at in range(201)]
EVERY_ROW_GOES = [dict(table=TABLE, key=key, effect="deleted") for key in KEYS]


def widest_table(rows):
    links = dict.fromkeys(LINKS, link_to(TABLE))
    return dict(name=TABLE, key=KEY, columns=[KEY, *LINKS], links=links, rows=rows)


def largest_exercise(target_of):
    rows = [{KEY: key, **dict.fromkeys(LINKS, KEYS[target_of(at)])} for at, key in enumerate(KEYS)]
    return lab.add_exercise([widest_table(rows)])


def every_link(effect):
    return [dict(table=TABLE, key=key, column=column, effect=effect) for key in KEYS for column in LINKS]


def report_on(student, exercise, edit, prediction):
    """Makes an attempt, and returns its report once that's seen to read back the same."""
    attempt = lab.timed(f"the largest {edit['type']}", lab.practice, student, exercise, edit, prediction)
    assert lab.call(student, "GET", f"/attempts/{attempt['id']}") == attempt
    return attempt["report"]


def delete_around_the_longest_cycle(student):
    exercise = largest_exercise(lambda at: (at + 1) % len(KEYS))
    report = report_on(student, exercise, delete_of(KEYS[0]), EVERY_ROW_GOES)
    assert report["mark"]["is_correct"] and len(report["effects"]) == len(KEYS)
    assert lab.call(student, "GET", f"{exercise}/copy")["tables"][0]["rows"] == []


def expect_one_row_to_take_all_the_others(student):
    exercise = largest_exercise(lambda at: at)
    report = report_on(student, exercise, delete_of(KEYS[0]), EVERY_ROW_GOES)
    assert len(report["mark"]["unexpected"]) == len(KEYS) - 1
    assert report["links"] == [{"event": "delete", "action": "cascade", "is_right": False}]


def expect_the_largest_cycle_to_go_for_no_reason(student):
    exercise = largest_exercise(lambda at: at and at % (len(KEYS) - 1) + 1)
    report = report_on(student, exercise, delete_of(KEYS[0]), EVERY_ROW_GOES)
    assert report["links"] == [{"event": "delete", "action": "cascade", "is_right": False}]


def expect_the_longest_rings_of_keys_to_change(student):
    names = [longest_text(at, 63) for at in range(20)]
    rows = [dict.fromkeys([KEY, *LINKS], key) for key in KEYS[:10]]
    tables = []
    for name, target in zip(names, names[1:] + names[:1]):
        links = dict.fromkeys([KEY, *LINKS], link_to(target))
        tables.append(dict(name=name, key=KEY, columns=[KEY, *LINKS], links=links, rows=rows))
    prediction = [
        dict(table=name, key=row[KEY], column=column, effect="updated")
        for name in names for row in rows for column in row
    ]
    edit = key_change_of(KEYS[0], NEW_KEY, table=names[0])
    report = report_on(student, lab.add_exercise(tables), edit, prediction)
    assert report["mark"]["missed"] == []
    assert report["links"] == [{"event": "key_change", "action": "cascade", "is_right": False}]


def miss_a_blocker_behind_the_most_chains(student):
    """Each row points at the 15 before it, so it takes 15 stops in a row to cut every chain."""
    rows = [
        {KEY: key, **dict(zip(LINKS, reversed(KEYS[:at])))} for at, key in enumerate(KEYS[:-1])
    ]
    block = {KEY: link_to(TABLE, "block")}
    exercise = lab.add_exercise([
        widest_table(rows),
        dict(name="blocker", key=KEY, columns=[KEY], links=block, rows=[{KEY: KEYS[-2]}]),
    ])
    edit = delete_of(KEYS[0])
    for stops, wrong in [(14, ["cascade", "block"]), (15, ["cascade"])]:
        stopped = KEYS[100 : 100 + stops]
        prediction = [dict(table=TABLE, key=key, column=LINKS[0], effect="blocks") for key in stopped]
        report = report_on(student, exercise, edit, prediction)
        assert report["links"] == [dict(event="delete", action=kind, is_right=False) for kind in wrong]


def change_the_key_that_every_cell_points_at(student, predicted):
    exercise = largest_exercise(lambda _: 0)
    report = report_on(student, exercise, key_change_of(KEYS[0], NEW_KEY), every_link(predicted))
    assert len(report["effects"]) == len(KEYS) * len(LINKS) + 1
    assert report["mark"]["is_correct"] == (predicted == "updated")


def take_a_key_that_every_cell_would_follow(student):
    exercise = largest_exercise(lambda _: 0)
    prediction = [dict(table=TABLE, key=KEYS[1], column=KEY, effect="blocks")]
    edit = key_change_of(KEYS[0], KEYS[1])
    report = report_on(student, exercise, edit, prediction)
    assert report["mark"]["is_correct"] and len(report["explanation"]) == len(KEYS) * len(LINKS) + 2


def predict_every_blocker_in_russian(student):
    """Python, like many clients, sends each of these letters as an escape of six bytes."""
    name = "таблица_" * 4
    key, *links = [f"{'колонка_' * 4}{at}" for at in range(16)]
    others = [f"{'ж' * 98}{at}" for at in range(199)]
    link = link_to(name, "block")
    rows = [{key: value, **dict.fromkeys(links, 0)} for value in [0, *others]]
    table = dict(name=name, key=key, columns=[key, *links], links=dict.fromkeys(links, link), rows=rows)
    prediction = [
        dict(table=name, key=value, column=column, effect="blocks") for value in others for column in links
    ]
    edit = delete_of(0, table=name)
    assert report_on(student, lab.add_exercise([table]), edit, prediction)["mark"]["is_correct"]


def set_the_longest_cascades():
    exercise = largest_exercise(lambda at: (at + 1) % len(KEYS))
    questions = [delete_of(key) for key in KEYS[:50]]
    lab.timed("setting the longest cascades", lab.add_assignment, exercise, questions)


def get_every_cell_wrong_in_the_largest_assignment(student):
    questions = [key_change_of(KEYS[0], longest_text(at, 200)) for at in range(200, 250)]
    exercise = largest_exercise(lambda _: 0)
    assignment = lab.timed("setting the largest assignment", lab.add_assignment, exercise, questions)
    assert [shown["edit"] for shown in lab.call(student, "GET", assignment)["questions"]] == questions

    lab.timed("the largest answer", lab.answer, student, assignment, 50, every_link("emptied"))

    last = lab.timed("its summary", lab.call, lab.ADMIN, "GET", f"{assignment}/summary")["questions"][-1]
    assert last["missed"] == [dict(entry, students=1) for entry in every_link("updated")[:5]]
    assert last["unexpected"] == [dict(entry, students=1) for entry in every_link("emptied")[:5]]


def correct_the_largest_exercise(student):
    exercise = largest_exercise(lambda at: at)
    defined = lab.call(student, "GET", exercise)["tables"]
    question = delete_of(KEYS[0])
    assignments = [lab.add_assignment(exercise, [question]) for _ in range(10)]
    for assignment in assignments:
        lab.answer(student, assignment, 1, [])

    reply = lab.timed("the largest correction", correct, exercise, KEYS[-1], LINKS[-1], KEYS[-2])
    ids = [int(assignment.split("/")[-1]) for assignment in assignments]
    assert reply == dict(lab.call(student, "GET", exercise), not_reached=ids)
    assert lab.timed("showing kept rows", lab.call, student, "GET", assignments[-1])["tables"] == defined

    with ThreadPoolExecutor(8) as pool:
        replies = pool.map(lambda column: correct(exercise, KEYS[0], column, None), LINKS[:8])
        lab.timed("eight of them at once", list, replies)

    rows = defined[0]["rows"]
    rows[-1][LINKS[-1]] = KEYS[-2]
    rows[0].update(dict.fromkeys(LINKS[:8]))
    assert lab.call(student, "GET", exercise)["tables"] == defined


with lab.server():
    ann = lab.add_student("ann")
    delete_around_the_longest_cycle(ann)
    expect_one_row_to_take_all_the_others(ann)
    expect_the_largest_cycle_to_go_for_no_reason(ann)
    expect_the_longest_rings_of_keys_to_change(ann)
    miss_a_blocker_behind_the_most_chains(ann)
    change_the_key_that_every_cell_points_at(ann, predicted="updated")
    change_the_key_that_every_cell_points_at(ann, predicted="emptied")
    take_a_key_that_every_cell_would_follow(ann)
    predict_every_blocker_in_russian(ann)
    set_the_longest_cascades()
    get_every_cell_wrong_in_the_largest_assignment(ann)
    correct_the_largest_exercise(ann)
