#!/usr/bin/env python3
"""Has a whole class practice and answer at once on the built server, even during corrections."""
import sys
import threading
from concurrent.futures import ThreadPoolExecutor

sys.dont_write_bytecode = True
from support import lab
from support.tables import TABLE, correct, delete_of, key_change_of, link_to


def a_class_answers_during_corrections(size=20, rounds=20):
    """Each correction adds a row to the cascade, so an answer shows which rows it was marked on."""
    rows = [{"id": key} for key in range(size)]
    table = dict(name=TABLE, key="id", columns=["id", "to"], links={"to": link_to(TABLE)}, rows=rows)
    students = [lab.add_student(f"racer {at}") for at in range(size)]

    def take_turn(exercise, assignment, at):
        if at % 2:
            correct(exercise, at, "to", 0)
        while True:
            shown = lab.call(students[at], "GET", assignment)
            body = {"prediction": [], "revision": shown["revision"]}
            status, reply = lab.send(students[at], "POST", f"{assignment}/questions/1/answer", body)
            if status == 201:
                break
            assert (status, reply["code"]) == (409, "rows_changed"), reply
            assert lab.call(students[at], "GET", assignment)["revision"] > shown["revision"]
        effects = reply["report"]["effects"]
        linked = [row["id"] for row in shown["tables"][0]["rows"] if "to" in row]
        assert [effect["key"] for effect in effects] == [0, *linked]
        assert shown["revision"] == len(linked)
        return effects

    with ThreadPoolExecutor(size) as pool:
        for _ in range(rounds):
            exercise = lab.add_exercise([table])
            assignment = lab.add_assignment(exercise, [delete_of(0)])
            effects = list(pool.map(lambda at: take_turn(exercise, assignment, at), range(size)))
            assert effects == [effects[0]] * size
            corrected = lab.call(lab.ADMIN, "GET", exercise)["tables"][0]["rows"]
            assert corrected == [{"id": key, "to": 0} if key % 2 else {"id": key} for key in range(size)]


def longest_chain():
    plain = {f"c{at}": "x" * 200 for at in range(14)}
    rows = [{"id": key, "to": key - 1 or None, **plain} for key in range(1, 201)]
    table = dict(name=TABLE, key="id", columns=list(rows[0]), links={"to": link_to(TABLE)}, rows=rows)
    return lab.add_exercise([table])


def cut_the_chain(student, exercise):
    lab.practice(student, exercise, delete_of(2), [])


def correct_during_a_first_edit(student, rounds=80):
    exercise = longest_chain()

    def shown():
        return lab.call(student, "GET", f"{exercise}/copy")["tables"][0]["rows"][0]["c0"]

    with ThreadPoolExecutor(1) as pool:
        for value in range(rounds):
            lab.call(student, "DELETE", f"{exercise}/copy", expect=204)
            editing = pool.submit(cut_the_chain, student, exercise)
            correct(exercise, 1, "c0", value)
            first = shown()
            editing.result()
            assert shown() == first


def correct_during_a_stream_of_practice(size=12, most_edits=300):
    """The students stop once the corrections are made, which has to be before they run out."""
    exercise = longest_chain()
    students = [lab.add_student(f"practicer {at}") for at in range(size)]
    is_corrected = threading.Event()

    def practice(student):
        for _ in range(most_edits):
            cut_the_chain(student, exercise)
            lab.call(student, "DELETE", f"{exercise}/copy", expect=204)
            if is_corrected.is_set():
                return True
        return False

    with ThreadPoolExecutor(size) as pool:
        were_stopped = pool.map(practice, students)
        corrections = (correct(exercise, 1, "c0", value) for value in range(5))
        lab.timed("five corrections in a stream of practice", list, corrections)
        is_corrected.set()
        assert all(were_stopped)


def everyones_tallies():
    pages = [lab.call(lab.ADMIN, "GET", "/students")]
    while "next" in pages[-1]:
        pages.append(lab.call(lab.ADMIN, "GET", f"/students?after={pages[-1]['next']}"))
    return [student["links"] for page in pages for student in page["items"]]


def a_class_works_at_once(size=100, edits_each=20):
    link = {"table": "staff", "on_delete": "set_null", "on_key_change": "cascade"}
    rows = [{"id": 0, "boss": None}, {"id": "clerk", "boss": 0}]
    table = dict(name="staff", key="id", columns=["id", "boss"], links={"boss": link}, rows=rows)
    exercise = lab.add_exercise([table])
    earlier = everyones_tallies()
    students = [lab.add_student(f"student {at}") for at in range(size)]

    def work(at):
        keys = [0] + [f"{at}.{turn}" for turn in range(edits_each)]
        for key, new_key in zip(keys, keys[1:]):
            lab.practice(students[at], exercise, key_change_of(key, new_key, table="staff"), [])
        copy = lab.call(students[at], "GET", f"{exercise}/copy")
        assert copy["tables"][0]["rows"][1]["boss"] == keys[-1]

    with ThreadPoolExecutor(size) as pool:
        lab.timed(f"{size * edits_each} attempts", lambda: list(pool.map(work, range(size))))

    tally = {"event": "key_change", "action": "cascade", "tested": edits_each, "wrong": edits_each}
    assert everyones_tallies() == earlier + [[tally]] * size


with lab.server():
    a_class_answers_during_corrections()
    correct_during_a_first_edit(lab.add_student("ann"))
    correct_during_a_stream_of_practice()
    a_class_works_at_once()
