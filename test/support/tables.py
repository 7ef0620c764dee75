"""Builds the exercises, edits and corrections that several scripts share."""
from support import lab


def longest_text(number, size):
    """Spells a number in bytes that take six each in JSON, which is the most that any can."""
    return "".join(chr(0x10 + int(digit)) for digit in f"{number:0{size}}")


TABLE = longest_text(0, 63)


def link_to(table, action="cascade"):
    return {"table": table, "on_delete": action, "on_key_change": action}


def delete_of(key, table=TABLE):
    return {"type": "delete", "table": table, "key": key}


def key_change_of(key, new_key, table=TABLE):
    return {"type": "key_change", "table": table, "key": key, "new_key": new_key}


def correct(exercise, key, column, value):
    body = {"table": TABLE, "key": key, "column": column, "value": value}
    return lab.call(lab.ADMIN, "POST", f"{exercise}/corrections", body)
