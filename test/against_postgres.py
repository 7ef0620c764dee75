#!/usr/bin/env python3
"""Makes random edits to random exercises, and the same edits to real Postgres tables with real
foreign keys. Both have to block the same edits, and be left with the same rows."""
import collections
import json
import os
import random
import subprocess
import sys

sys.dont_write_bytecode = True
from support import lab

ACTIONS = {"cascade": "cascade", "block": "no action", "set_null": "set null"}
rng = random.Random(1)
seen = collections.Counter()


def random_tables():
    """Each row has a `tag` that never changes, by which it's recognized after an edit."""
    sizes = {f"t{at}": rng.choice([2, 3, 3]) for at in range(rng.randint(1, 4))}
    tables = []
    for name, size in sizes.items():
        rows = [{"id": key, "tag": key, "a": None, "b": None} for key in range(size)]
        links = {}
        for column, chance in [("id", 0.4), ("a", 0.9), ("b", 0.5)]:
            target = rng.choice(list(sizes))
            if rng.random() > chance or (column == "id" and sizes[target] < size):
                continue
            actions = ["cascade"] * 3 + ["block"] + ([] if column == "id" else ["set_null"])
            on_delete, on_key_change = rng.choices(actions, k=2)
            links[column] = {"table": target, "on_delete": on_delete, "on_key_change": on_key_change}
            if column != "id":
                for row in rows:
                    row[column] = rng.choice([None, *range(sizes[target])])
        tables.append(dict(name=name, key="id", columns=list(rows[0]), links=links, rows=rows))
    return tables


def create_sql(tables):
    for table in tables:
        name = table["name"]
        yield f"create temp table {name} (id int primary key, tag int, a int, b int);"
        records = f"json_populate_recordset(null::{name}, '{json.dumps(table['rows'])}')"
        yield f"insert into {name} select * from {records};"
    for table in tables:
        for column, link in table["links"].items():
            yield f"""alter table {table['name']} add foreign key ({column})
                references {link['table']} on delete {ACTIONS[link['on_delete']]}
                on update {ACTIONS[link['on_key_change']]} deferrable initially deferred;"""


def edit_sql(edit, tables):
    """Prints two lines: the edit's SQLSTATE, and then every table's rows."""
    if edit["type"] == "delete":
        yield f"delete from {edit['table']} where id = {edit['key']};"
    else:
        yield f"update {edit['table']} set id = {edit['new_key']} where id = {edit['key']};"
    yield r"\echo :SQLSTATE"
    dump = "(select coalesce(jsonb_agg(r order by tag), '[]') from {name} r)"
    yield f"select jsonb_build_array({', '.join(dump.format(**table) for table in tables)});"


def differences(before, after):
    for old_table, new_table in zip(before, after):
        survivors = {row["tag"]: row for row in new_table["rows"]}
        for row in old_table["rows"]:
            place = {"table": old_table["name"], "key": row["id"]}
            if row["tag"] not in survivors:
                yield {**place, "effect": "deleted"}
                continue
            for column, value in survivors[row["tag"]].items():
                if value != row[column]:
                    effect = "emptied" if value is None else "updated"
                    yield {**place, "column": column, "effect": effect}


def check_report(report, before, after):
    for line in report["explanation"][1:]:
        assert 1 <= line["caused_by"] < line["step"], report
    if report["outcome"] == "succeeded":
        changes = sorted(map(json.dumps, differences(before, after)))
        assert sorted(map(json.dumps, report["effects"])) == changes, (before, report)
    seen.update((report["edit"]["type"], effect["effect"]) for effect in report["effects"])


script, trials = [], []
with lab.server():
    student = lab.add_student("ann")
    for _ in range(250):
        tables = random_tables()
        exercise = lab.add_exercise(tables)
        script += ["discard temp;", *create_sql(tables)]
        for _ in range(5):
            rows = [(table["name"], row["id"]) for table in tables for row in table["rows"]]
            if not rows:
                break
            name, key = rng.choice(rows)
            edit = {"type": "delete", "table": name, "key": key}
            if rng.random() < 0.6:
                edit.update(type="key_change", new_key=rng.choice([k for k in range(8) if k != key]))

            attempt = lab.post(student, f"{exercise}/attempts", {"edit": edit, "prediction": []})
            after = lab.call(student, "GET", f"{exercise}/copy")["tables"]
            check_report(attempt["report"], tables, after)
            script += edit_sql(edit, tables)
            trials.append((tables, attempt["report"], after))
            tables = after

psql = ["psql", "-XqAt", os.environ["DATABASE_URL"]]
run = subprocess.run(psql, input="\n".join(script), capture_output=True, text=True, check=True)
lines = run.stdout.splitlines()
assert len(lines) == 2 * len(trials), run.stderr[-2000:]

# Postgres blocks an edit for a foreign key, or for a key that's taken.
OUTCOMES = {"00000": "succeeded", "23503": "blocked", "23505": "blocked"}
for (before, report, after), state, rows in zip(trials, lines[::2], lines[1::2]):
    assert OUTCOMES[state] == report["outcome"], (before, report, state)
    assert json.loads(rows) == [table["rows"] for table in after], (before, report, rows)

# Each kind of edit has three possible effects, and all of them have to come up often.
assert len(seen) == 6 and min(seen.values()) >= 30, seen
print(f"{len(trials)} edits agree with Postgres")
