"""Starts the built server, and calls it."""
import contextlib
import json
import os
import subprocess
import time
import urllib.error
import urllib.request

ADMIN = "the-admin-token-for-scripts"


def send(token, method, path, body=None):
    """Returns the reply's status and its JSON."""
    data = None if body is None else json.dumps(body).encode()
    headers = {"authorization": f"Bearer {token}", "content-type": "application/json"}
    request = urllib.request.Request(os.environ["URL"] + path, data, headers, method=method)
    try:
        reply = urllib.request.urlopen(request, timeout=60)
    except urllib.error.HTTPError as refusal:
        reply = refusal
    text = reply.read()
    return reply.status, json.loads(text) if text else None


def call(token, method, path, body=None, expect=200):
    status, reply = send(token, method, path, body)
    assert status == expect, (method, path, status, str(reply)[:500])
    return reply


def post(token, path, body=None):
    return call(token, "POST", path, body, expect=201)


def add_student(name):
    account = post(ADMIN, "/accounts", {"name": name, "role": "student"})
    return post(ADMIN, f"/accounts/{account['id']}/token")["token"]


def add_exercise(tables):
    """Returns the new exercise's path."""
    exercise = post(ADMIN, "/exercises", {"title": "Generated", "tables": tables})
    return f"/exercises/{exercise['id']}"


def add_assignment(exercise, questions):
    """Takes an exercise's path, and returns the new assignment's."""
    body = {"title": "Generated", "exercise_id": int(exercise.split("/")[-1]), "questions": questions}
    return f"/assignments/{post(ADMIN, '/assignments', body)['id']}"


def practice(token, exercise, edit, prediction):
    return post(token, f"{exercise}/attempts", {"edit": edit, "prediction": prediction})


def answer(token, assignment, number, prediction):
    return post(token, f"{assignment}/questions/{number}/answer", {"prediction": prediction})


def timed(what, action, *arguments):
    started = time.monotonic()
    result = action(*arguments)
    print(f"{what} took {time.monotonic() - started:.2f} s")
    return result


@contextlib.contextmanager
def server():
    with open("server.log", "w") as log:
        environment = {**os.environ, "ADMIN_TOKEN": ADMIN}
        process = subprocess.Popen([os.environ["PROGRAM"]], env=environment, stderr=log)
    try:
        for _ in range(300):
            with contextlib.suppress(OSError):
                urllib.request.urlopen(os.environ["URL"] + "/healthz", timeout=5)
                break
            time.sleep(0.1)
        yield
    except BaseException:
        print(open("server.log").read()[-3000:])
        raise
    finally:
        process.terminate()
        process.wait()
