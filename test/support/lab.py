"""Runs the built server, and calls it as the page would."""
import contextlib
import http.cookiejar
import json
import os
import re
import subprocess
import time
import urllib.error
import urllib.request
import uuid

PASSWORD = "a-long-enough-password"


class Person:
    def __init__(self):
        cookies = urllib.request.HTTPCookieProcessor(http.cookiejar.CookieJar())
        self.browser = urllib.request.build_opener(cookies, urllib.request.ProxyHandler({}))

    def call(self, export, **arguments):
        headers = {"content-type": "application/json", "idempotency-key": str(uuid.uuid4())}
        address = f"{os.environ['URL']}/_calls/{export}"
        request = urllib.request.Request(address, json.dumps(arguments).encode(), headers)
        with self.browser.open(request, timeout=30) as reply:
            return json.load(reply)


def wait_for_log(log, pattern):
    for _ in range(600):
        if found := re.search(pattern, log.read_text()):
            return found
        time.sleep(0.1)
    raise TimeoutError(f"the log never showed {pattern}:\n{log.read_text()[-2000:]}")


@contextlib.contextmanager
def running_server(folder):
    log = folder / "log"
    settings = {
        "DATA": str(folder / "data"),
        "SMTP": "log",
        "ADMIN_EMAIL": "host@example.com",
        "ADMIN_PASSWORD": PASSWORD,
    }
    with log.open("w") as output:
        server = subprocess.Popen(
            [os.environ["PROGRAM"]], env=os.environ | settings, stdout=output, stderr=output
        )
    try:
        wait_for_log(log, "ready")
        yield log
    finally:
        server.kill()
        server.wait()


def join_everyone(names, log):
    people = {name: Person() for name in names}
    forms = {name: {"name": name, "email": f"{name}@example.com", "password": PASSWORD} for name in names}
    for name in names:
        people[name].call("account/join", **forms[name], code=None)
    for name in names:
        code = wait_for_log(log, f'to "{name}@example.com".*\n.*mail: +(\\S+)').group(1)
        people[name].call("account/join", **forms[name], code=code)
    return people


def open_round(host, truths):
    landmarks = [
        {"form_key": i, "name": f"Landmark {i:02}", "bearing": truth} for i, truth in enumerate(truths)
    ]
    plan = {"title": "Everything", "instructions": "", "landmarks": landmarks}
    round_id = host.call("plans/create", plan=plan)
    return opened(host, round_id)


def open_next_group(host, round_id):
    return opened(host, host.call("series/run_again", id=round_id))


def opened(host, round_id):
    host.call("hosting/open", seen=host.call("rounds/get", id=round_id)["heading"])
    return round_id


def answer(person, round_id, guesses):
    for position, guess in enumerate(guesses):
        change = {"was": None, "now": guess}
        person.call("answers/save", id=round_id, position=position, change=change)


def refusal_to_answer(person, round_id):
    try:
        answer(person, round_id, [0])
    except urllib.error.HTTPError as refusal:
        return refusal.read().decode()
    raise AssertionError("the answer was accepted")
