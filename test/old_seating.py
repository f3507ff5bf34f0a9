#!/usr/bin/env python3
"""Gives a guest a table at an evening that was saved in round 2, before anyone could have one.

The build from before that change wrote data/before_own_tables.zip."""
import pathlib
import zipfile

from harness import Person, move_on, serving

SAVED_ROUNDS = [[(1, "ann", "di"), (2, "bo", "cy")], [(1, "ann", "cy"), (2, "bo", "di")]]


def seating(host, evening):
    return [
        [(table["table_number"], table["first"], table["second"]) for table in played["tables"]]
        for played in host.call("rounds/overview", id=evening)["rounds"]
    ]


with zipfile.ZipFile(pathlib.Path(__file__).parent / "data/before_own_tables.zip") as saved:
    saved.extractall("data")

with serving():
    host = Person("admin")
    host.call("account/sign_in", **host.login)
    [listing] = host.call("evenings/list")
    evening = listing["id"]
    rows = {row["name"]: row for row in host.call("door/guests", id=evening)}
    assert [row.get("own_table") for row in rows.values()] == [None] * 4
    assert seating(host, evening) == SAVED_ROUNDS

    change = {"was": None, "now": 12}
    host.call("own_tables/change", id=evening, guest_id=rows["bo"]["id"], typed=change)
    move_on(host, evening, "rounds/start")
    assert seating(host, evening) == SAVED_ROUNDS + [[(1, "cy", "di"), (12, "ann", "bo")]]
