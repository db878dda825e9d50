#!/usr/bin/env python3
"""Starts the built server on a store that was saved before closed rounds kept their names.

That store has a closed round and an open one, which ann and bo have both finished. After the close,
bo renamed himself "bob". dee has joined, and hasn't played. The closed round is then run again.
"""
import pathlib
import tarfile
import tempfile

from support.lab import PASSWORD, Person, answer, open_next_group, opened, refusal_to_answer, running_server

OLD_STORE = pathlib.Path(__file__).parent / "support" / "before_kept_names.tar.gz"


def signed_in(name):
    person = Person()
    person.call("account/sign_in", email=f"{name}@example.com", password=PASSWORD)
    return person


def rename(person, name):
    person.call("account/rename", change={"was": person.call("account/my_name"), "now": name})


def names_by_stage(viewer):
    headings = [listed["heading"] for listed in viewer.call("rounds/list")]
    return {
        heading["stage"]: [heading["host_name"]]
        + [player["name"] for player in viewer.call("rounds/get", id=heading["id"])["players"]]
        for heading in headings
    }


def run_old_round_again():
    host, ann, dee = signed_in("host"), signed_in("ann"), signed_in("dee")
    headings = [listed["heading"] for listed in host.call("rounds/list")]
    [old_id] = [heading["id"] for heading in headings if heading["stage"] == "closed"]
    plan = host.call("plans/get", id=old_id)
    truths = [landmark["bearing"] for landmark in plan["landmarks"]]
    second_id = open_next_group(host, old_id)
    assert "You played in an earlier group" in refusal_to_answer(ann, second_id)
    answer(dee, second_id, truths)

    # A round that's typed in again is no part of the series.
    twin_id = opened(host, host.call("plans/create", plan=plan))
    answer(ann, twin_id, truths)
    for round_id in [second_id, twin_id]:
        host.call("hosting/close_anyway", id=round_id)
    entries = host.call("overall/get", id=old_id)["everyone"]["entries"]
    groups = sorted((it["entry"]["name"], it["group"]) for it in entries)
    assert groups == [("ann", 1), ("bob", 1), ("dee", 2)], groups
    assert host.call("overall/get", id=twin_id) is None


def play(folder):
    with tarfile.open(OLD_STORE) as archive:
        archive.extractall(folder)

    expected = {"closed": ["Admin", "ann", "bob"], "open": ["Hank", "ann", "ann"]}
    with running_server(folder):
        ann = signed_in("ann")
        rename(signed_in("bo"), "ann")
        rename(signed_in("host"), "Hank")
        assert names_by_stage(ann) == expected, names_by_stage(ann)
        assert list(names_by_stage(signed_in("dee"))) == ["open"]

    # A later start doesn't take the names again.
    with running_server(folder):
        assert names_by_stage(ann) == expected, names_by_stage(ann)
        run_old_round_again()


with tempfile.TemporaryDirectory() as scratch:
    play(pathlib.Path(scratch))
