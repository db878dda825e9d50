#!/usr/bin/env python3
"""Plays the largest round against the built server.

A room full of people on one address join, and answer 20 landmarks all at once. One more gives the
true bearings, and is struck out. After the close the server is killed and started again, and its
results are compared with ones that are worked out here.
"""
import pathlib
import random
import tempfile
import time
from concurrent.futures import ThreadPoolExecutor

from support.lab import PASSWORD, Person, answer, join_everyone, open_round, running_server

CONTESTANTS = 40
LANDMARKS = 20


def total_error(guesses, truths, turn):
    return sum(abs((guess + turn - truth + 180) % 360 - 180) for guess, truth in zip(guesses, truths))


def check(entries, answers, truths):
    errors = {name: total_error(guesses, truths, 0) for name, guesses in answers.items()}
    turned_errors = {
        name: min(total_error(guesses, truths, turn) for turn in range(360))
        for name, guesses in answers.items()
    }
    assert [entry["name"] for entry in entries] == sorted(answers)
    for entry in entries:
        name, standing = entry["name"], entry["standing"]
        score = standing["score"]
        assert entry["guesses"] == answers[name]
        assert (score["error"], score["turned_error"]) == (errors[name], turned_errors[name])
        assert total_error(answers[name], truths, score["turn"]) == turned_errors[name]
        assert standing["place"] == 1 + sorted(errors.values()).index(errors[name])
        assert standing["turned_place"] == 1 + sorted(turned_errors.values()).index(turned_errors[name])


def play(folder):
    dice = random.Random(1)
    truths = [dice.randrange(360) for _ in range(LANDMARKS)]
    answers = {}
    for number in range(CONTESTANTS):
        turn = dice.randrange(360)
        answers[f"person{number:03}"] = [(truth + turn + dice.randint(-40, 40)) % 360 for truth in truths]

    host = Person()
    with running_server(folder) as log:
        host.call("account/sign_in", email="host@example.com", password=PASSWORD)
        round_id = open_round(host, truths)
        people = join_everyone([*answers, "zed"], log)
        with ThreadPoolExecutor(CONTESTANTS) as room:
            list(room.map(lambda name: answer(people[name], round_id, answers[name]), answers))
        answer(people["zed"], round_id, truths)
        *listed, zed_id = [player["id"] for player in host.call("rounds/get", id=round_id)["players"]]
        host.call("hosting/set_struck_out", id=round_id, person_id=zed_id, is_struck_out=True)
        host.call("hosting/close", id=round_id, listed=listed, leaving_out=[])

    with running_server(folder):
        started = time.monotonic()
        entries = host.call("rounds/get", id=round_id)["results"]["entries"]
        print(f"The results took {1000 * (time.monotonic() - started):.0f} ms.")
        check(entries, answers, truths)


with tempfile.TemporaryDirectory() as scratch:
    play(pathlib.Path(scratch))
