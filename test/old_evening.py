#!/usr/bin/env python3
"""Carries on with an evening that was saved in round 2, before a host could choose who meets whom.

The build from before that change wrote data/before_preferences.zip. In it, Ann has met Di and Cy,
and so has Bo."""
import pathlib
import zipfile

from harness import Person, move_on, serving

with zipfile.ZipFile(pathlib.Path(__file__).parent / "data/before_preferences.zip") as saved:
    saved.extractall("data")

with serving():
    host, ed = Person("admin"), Person("ed")
    host.call("account/sign_in", **host.login)
    [listing] = host.call("evenings/list")
    evening = listing["id"]
    assert (listing["details"]["who_meets"], listing["round"]) == ("everyone", 2)

    ed.start_joining()
    ed.finish_joining()
    ed.call("tickets/sign_up", id=evening, entry={"tag": {"name": "ed"}, "contact": {}})
    ids = {row["name"]: row["id"] for row in host.call("door/guests", id=evening)}
    host.call("door/check_in", id=evening, guest_id=ids["ed"])
    host.call("apart/keep", id=evening, guest_id=ids["ann"], other_id=ids["bo"])

    move_on(host, evening, "rounds/start")
    third = host.call("rounds/overview", id=evening)["rounds"][2]
    pairs = sorted((table["first"], table["second"]) for table in third["tables"])
    assert pairs == [("ann", "ed"), ("cy", "di")] and third["sitting_out"] == ["bo"], third
