#!/usr/bin/env python3
"""Gives a guest a table at an evening that was saved in round 2, before anyone could have one.

The build from before that change wrote data/before_own_tables.zip."""
from harness import saved_evening

SAVED_ROUNDS = [[(1, "ann", "di"), (2, "bo", "cy")], [(1, "ann", "cy"), (2, "bo", "di")]]


def seating(evening):
    return [
        [(table["table_number"], table["first"], table["second"]) for table in played["tables"]]
        for played in evening.overview()["rounds"]
    ]


with saved_evening("before_own_tables.zip") as evening:
    rows = {row["name"]: row for row in evening.guest_list()}
    assert [row.get("own_table") for row in rows.values()] == [None] * 4
    assert seating(evening) == SAVED_ROUNDS

    evening.give_table(rows["bo"]["id"], 12)
    evening.next_round()
    assert seating(evening) == SAVED_ROUNDS + [[(1, "cy", "di"), (12, "ann", "bo")]]
