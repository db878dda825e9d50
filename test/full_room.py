#!/usr/bin/env python3
"""Plays the largest round against the built server.

A room full of people on one address join, and answer 20 landmarks all at once. One more gives the
true bearings, and is struck out. After the close the server is killed and started again, and its
results are compared with ones that are worked out here. Then more full groups play the same round,
and so are the overall results. Last, the round is copied, and the copy is played.
"""
import pathlib
import random
import tempfile
import time
from concurrent.futures import ThreadPoolExecutor

from support.lab import (
    PASSWORD, Person, answer, join_everyone, open_next_group, open_round, opened, refusal_to_answer,
    running_server,
)

CONTESTANTS = 40
LANDMARKS = 20
GROUPS = 3


def total_error(guesses, truths, turn):
    return sum(abs((guess + turn - truth + 180) % 360 - 180) for guess, truth in zip(guesses, truths))


def check(entries, answers, truths):
    errors = {name: total_error(guesses, truths, 0) for name, guesses in answers.items()}
    turned_errors = {
        name: min(total_error(guesses, truths, turn) for turn in range(360))
        for name, guesses in answers.items()
    }
    assert [entry["name"] for entry in entries] == sorted(answers)
    for entry in entries:
        name, standing = entry["name"], entry["standing"]
        score = standing["score"]
        assert entry["guesses"] == answers[name]
        assert (score["error"], score["turned_error"]) == (errors[name], turned_errors[name])
        assert total_error(answers[name], truths, score["turn"]) == turned_errors[name]
        assert standing["place"] == 1 + sorted(errors.values()).index(errors[name])
        assert standing["turned_place"] == 1 + sorted(turned_errors.values()).index(turned_errors[name])


def made_up_answers(dice, truths, group):
    answers = {}
    for number in range(CONTESTANTS):
        turn = dice.randrange(360)
        guesses = [(truth + turn + dice.randint(-40, 40)) % 360 for truth in truths]
        answers[f"person{group:03}-{number:03}"] = guesses
    return answers


def answer_at_once(people, round_id, answers):
    with ThreadPoolExecutor(CONTESTANTS) as room:
        list(room.map(lambda name: answer(people[name], round_id, answers[name]), answers))


def timed(what, call):
    started = time.monotonic()
    reply = call()
    print(f"{what} took {1000 * (time.monotonic() - started):.0f} ms.")
    return reply


def play(folder):
    dice = random.Random(1)
    truths = [dice.randrange(360) for _ in range(LANDMARKS)]
    answers = made_up_answers(dice, truths, 1)
    host = Person()
    with running_server(folder) as log:
        host.call("account/sign_in", email="host@example.com", password=PASSWORD)
        round_id = open_round(host, truths)
        people = join_everyone([*answers, "zed"], log)
        answer_at_once(people, round_id, answers)
        answer(people["zed"], round_id, truths)
        *listed, zed_id = [player["id"] for player in host.call("rounds/get", id=round_id)["players"]]
        host.call("hosting/set_struck_out", id=round_id, person_id=zed_id, is_struck_out=True)
        host.call("hosting/close", id=round_id, listed=listed, leaving_out=[])

    with running_server(folder):
        shown = timed("The results", lambda: host.call("rounds/get", id=round_id))
        check(shown["results"]["entries"], answers, truths)

    first_name = min(answers)
    for group in range(2, GROUPS + 1):
        with running_server(folder) as log:
            group_id = open_next_group(host, round_id)
            assert "You played in an earlier group" in refusal_to_answer(people[first_name], group_id)
            newcomers = made_up_answers(dice, truths, group)
            answer_at_once(join_everyone(newcomers, log), group_id, newcomers)
            host.call("hosting/close_anyway", id=group_id)
            answers |= newcomers

    with running_server(folder):
        overall = timed("The overall results", lambda: host.call("overall/get", id=round_id))
        entries = [it["entry"] | {"standing": it["standing"]} for it in overall["everyone"]["entries"]]
        entries.sort(key=lambda entry: entry["name"])
        check(entries, answers, truths)
        own = timed("One person's places", lambda: people[first_name].call("overall/get", id=round_id))
        places = {key: entries[0]["standing"][key] for key in ["place", "turned_place"]}
        assert own == {"own": places | {"ranked_count": GROUPS * CONTESTANTS}}, own

        original = timed("The plan to copy", lambda: host.call("plans/copy_of", id=group_id))
        copy_id = opened(host, host.call("plans/create", plan=original["plan"]))
        assert [it["bearing"] for it in host.call("plans/get", id=copy_id)["landmarks"]] == truths
        answer(people[first_name], copy_id, truths)
        host.call("hosting/close_anyway", id=copy_id)
        assert host.call("overall/get", id=round_id) == overall


with tempfile.TemporaryDirectory() as scratch:
    play(pathlib.Path(scratch))
