#!/usr/bin/env python3
"""Plays the largest round against the built server.

A room full of people on one address join, and answer 20 landmarks all at once. The server is then
killed and started again, and its results are compared with ones that are worked out here.
"""
import contextlib
import http.cookiejar
import json
import os
import pathlib
import random
import re
import subprocess
import tempfile
import time
import urllib.request
import uuid
from concurrent.futures import ThreadPoolExecutor

CONTESTANTS = 40
LANDMARKS = 20
PASSWORD = "a-long-enough-password"


class Person:
    def __init__(self):
        cookies = urllib.request.HTTPCookieProcessor(http.cookiejar.CookieJar())
        self.browser = urllib.request.build_opener(cookies, urllib.request.ProxyHandler({}))

    def call(self, export, **arguments):
        headers = {"content-type": "application/json", "idempotency-key": str(uuid.uuid4())}
        address = f"{os.environ['URL']}/_calls/{export}"
        request = urllib.request.Request(address, json.dumps(arguments).encode(), headers)
        with self.browser.open(request, timeout=30) as reply:
            return json.load(reply)


def wait_for_log(log, pattern):
    for _ in range(600):
        if found := re.search(pattern, log.read_text()):
            return found
        time.sleep(0.1)
    raise TimeoutError(f"the log never showed {pattern}:\n{log.read_text()[-2000:]}")


@contextlib.contextmanager
def running_server(folder):
    log = folder / "log"
    settings = {
        "DATA": str(folder / "data"),
        "SMTP": "log",
        "ADMIN_EMAIL": "host@example.com",
        "ADMIN_PASSWORD": PASSWORD,
    }
    with log.open("w") as output:
        server = subprocess.Popen(
            [os.environ["PROGRAM"]], env=os.environ | settings, stdout=output, stderr=output
        )
    try:
        wait_for_log(log, "ready")
        yield log
    finally:
        server.kill()
        server.wait()


def join_everyone(names, log):
    people = {name: Person() for name in names}
    forms = {name: {"name": name, "email": f"{name}@example.com", "password": PASSWORD} for name in names}
    for name in names:
        people[name].call("account/join", **forms[name], code=None)
    for name in names:
        code = wait_for_log(log, f'to "{name}@example.com".*\n.*mail: +(\\S+)').group(1)
        people[name].call("account/join", **forms[name], code=code)
    return people


def open_round(host, truths):
    landmarks = [
        {"form_key": i, "name": f"Landmark {i:02}", "bearing": truth} for i, truth in enumerate(truths)
    ]
    plan = {"title": "Everything", "instructions": "", "landmarks": landmarks}
    round_id = host.call("plans/create", plan=plan)
    host.call("hosting/open", seen=host.call("rounds/get", id=round_id)["heading"])
    return round_id


def answer(person, round_id, guesses):
    for position, guess in enumerate(guesses):
        change = {"was": None, "now": guess}
        person.call("answers/save", id=round_id, position=position, change=change)


def total_error(guesses, truths, turn):
    return sum(abs((guess + turn - truth + 180) % 360 - 180) for guess, truth in zip(guesses, truths))


def check(entries, answers, truths):
    errors = {name: total_error(guesses, truths, 0) for name, guesses in answers.items()}
    turned_errors = {
        name: min(total_error(guesses, truths, turn) for turn in range(360))
        for name, guesses in answers.items()
    }
    assert [entry["name"] for entry in entries] == sorted(answers)
    for entry in entries:
        name, standing = entry["name"], entry["standing"]
        score = standing["score"]
        assert entry["guesses"] == answers[name]
        assert (score["error"], score["turned_error"]) == (errors[name], turned_errors[name])
        assert total_error(answers[name], truths, score["turn"]) == turned_errors[name]
        assert standing["place"] == 1 + sorted(errors.values()).index(errors[name])
        assert standing["turned_place"] == 1 + sorted(turned_errors.values()).index(turned_errors[name])


def play(folder):
    dice = random.Random(1)
    truths = [dice.randrange(360) for _ in range(LANDMARKS)]
    answers = {}
    for number in range(CONTESTANTS):
        turn = dice.randrange(360)
        answers[f"person{number:03}"] = [(truth + turn + dice.randint(-40, 40)) % 360 for truth in truths]

    host = Person()
    with running_server(folder) as log:
        host.call("account/sign_in", email="host@example.com", password=PASSWORD)
        round_id = open_round(host, truths)
        people = join_everyone(answers, log)
        with ThreadPoolExecutor(CONTESTANTS) as room:
            list(room.map(lambda name: answer(people[name], round_id, answers[name]), answers))
        host.call("hosting/close", id=round_id, leaving_out=[])

    with running_server(folder):
        started = time.monotonic()
        entries = host.call("rounds/get", id=round_id)["results"]["entries"]
        print(f"The results took {1000 * (time.monotonic() - started):.0f} ms.")
        check(entries, answers, truths)


with tempfile.TemporaryDirectory() as scratch:
    play(pathlib.Path(scratch))
