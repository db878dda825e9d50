#!/usr/bin/env python3
"""Starts the built server on a store that was saved before closed rounds kept their names.

That store has a closed round and an open one, which ann and bo have both finished. After the close,
bo renamed himself "bob". dee has joined, and hasn't played.
"""
import pathlib
import tarfile
import tempfile

from support.lab import PASSWORD, Person, running_server

OLD_STORE = pathlib.Path(__file__).parent / "support" / "before_kept_names.tar.gz"


def signed_in(name):
    person = Person()
    person.call("account/sign_in", email=f"{name}@example.com", password=PASSWORD)
    return person


def rename(person, name):
    person.call("account/rename", change={"was": person.call("account/my_name"), "now": name})


def names_by_stage(viewer):
    headings = [listed["heading"] for listed in viewer.call("rounds/list")]
    return {
        heading["stage"]: [heading["host_name"]]
        + [player["name"] for player in viewer.call("rounds/get", id=heading["id"])["players"]]
        for heading in headings
    }


def play(folder):
    with tarfile.open(OLD_STORE) as archive:
        archive.extractall(folder)

    expected = {"closed": ["Admin", "ann", "bob"], "open": ["Hank", "ann", "ann"]}
    with running_server(folder):
        ann = signed_in("ann")
        rename(signed_in("bo"), "ann")
        rename(signed_in("host"), "Hank")
        assert names_by_stage(ann) == expected, names_by_stage(ann)
        assert list(names_by_stage(signed_in("dee"))) == ["open"]

    # A later start doesn't take the names again.
    with running_server(folder):
        assert names_by_stage(ann) == expected, names_by_stage(ann)


with tempfile.TemporaryDirectory() as scratch:
    play(pathlib.Path(scratch))
