#!/usr/bin/env python3
"""Carries on with an evening that was saved in round 2, before a host could choose who meets whom.

The build from before that change wrote data/before_preferences.zip. In it, Ann has met Di and Cy,
and so has Bo."""
from harness import joined, saved_evening

with saved_evening("before_preferences.zip") as evening:
    listing = evening.call("evenings/one")
    assert (listing["details"]["who_meets"], listing["round"]) == ("everyone", 2)

    evening.admit(joined(["ed"]))
    ids = {row["name"]: row["id"] for row in evening.guest_list()}
    evening.call("apart/keep", guest_id=ids["ann"], other_id=ids["bo"])

    third, _ = evening.next_round()
    pairs = sorted((table["first"], table["second"]) for table in third["tables"])
    assert third["number"] == 3
    assert pairs == [("ann", "ed"), ("cy", "di")] and third["sitting_out"] == ["bo"], third
