#!/usr/bin/env python3
"""Runs the largest evening that can be planned through the built server, and checks each guest's
tables and matches against answers that are worked out here."""
import concurrent.futures
import http.cookiejar
import json
import os
import random
import re
import subprocess
import time
import urllib.request

URL = os.environ["URL"].rstrip("/")
GUESTS = 200
TABLES_BY_ROUND = [100, 1, 50, 50, 99, 10, 75, 100]
KINDS = {
    "romance": {"romance"},
    "friendship": {"friendship"},
    "both": {"romance", "friendship"},
    "neither": set(),
    None: set(),
}


class Person:
    def __init__(self, name):
        self.name = name
        self.login = {"email": f"{name}@example.com", "password": "a-password"}
        cookies = urllib.request.HTTPCookieProcessor(http.cookiejar.CookieJar())
        self.browser = urllib.request.build_opener(cookies, urllib.request.ProxyHandler({}))

    def call(self, export, **arguments):
        headers = {"content-type": "application/json", "origin": URL}
        request = urllib.request.Request(
            f"{URL}/_calls/{export}", json.dumps(arguments).encode(), headers
        )
        with self.browser.open(request, timeout=60) as reply:
            return json.load(reply)


def wait_for_log(pattern):
    for _ in range(1200):
        with open("server.log") as log:
            if found := re.search(pattern, log.read(), re.DOTALL):
                return found
        time.sleep(0.05)
    raise TimeoutError(f"the server never logged {pattern}")


def all_at_once(work, people):
    with concurrent.futures.ThreadPoolExecutor(4) as pool:
        return list(pool.map(work, people))


def fill_the_room(host, evening):
    def sign_up(guest):
        code = wait_for_log(rf'to "{guest.name}@.*?mail: +(\w+-\w+-\w+)\n')[1]
        guest.call("account/join", name=guest.name, code=code, **guest.login)
        entry = {"tag": {"name": guest.name}, "contact": {"other": f"@{guest.name}"}}
        guest.call("tickets/sign_up", id=evening, entry=entry)

    guests = [Person(f"guest{number}") for number in range(GUESTS)]
    all_at_once(lambda guest: guest.call("account/join", name=guest.name, **guest.login), guests)
    all_at_once(sign_up, guests)
    for row in host.call("door/guests", id=evening):
        host.call("door/check_in", id=evening, guest_id=row["id"])
    return guests


def move_on(host, evening, export):
    host.call(export, seen=host.call("rounds/overview", id=evening)["progress"])


def play_rounds(host, evening):
    """Returns each guest's chats, as (round, table, partner)."""
    chats = {f"guest{number}": [] for number in range(GUESTS)}
    for number, tables in enumerate(TABLES_BY_ROUND, 1):
        plan = host.call("planning/current", id=evening)
        change = {"was": plan, "now": plan | {"tables": tables}}
        host.call("planning/change", id=evening, typed=change)
        started = time.monotonic()
        move_on(host, evening, "rounds/start")
        print(f"round {number}, with {tables} tables, took {time.monotonic() - started:.2f} s")

        seating = host.call("rounds/overview", id=evening)["rounds"][-1]
        assert len(seating["tables"]) == tables
        assert len(seating["sitting_out"]) == GUESTS - 2 * tables
        for table in seating["tables"]:
            chats[table["first"]].append((number, table["table_number"], table["second"]))
            chats[table["second"]].append((number, table["table_number"], table["first"]))
        counts = [len(had) for had in chats.values()]
        assert max(counts) - min(counts) <= 1, "someone has sat out more than their share"
    return chats


def check_results(guest, evening, expected_chats, cards):
    chats = guest.call("chats/mine", id=evening)
    shown = [(chat["id"]["round"], chat["table_number"], chat["partner"]["name"]) for chat in chats]
    assert shown == expected_chats
    assert len({partner for _, _, partner in shown}) == len(shown)
    for chat in chats:
        partner, match = chat["partner"]["name"], chat.get("matched")
        shared = KINDS[cards[guest.name, partner]] & KINDS[cards[partner, guest.name]]
        if shared:
            assert KINDS[match["interest"]] == shared
            assert match["contact"]["other"] == f"@{partner}"
        else:
            assert match is None


def play_namesakes(admin, details, guests):
    """Everyone has the same name, half of them come late, and some are disabled."""
    evening, name = admin.call("planning/plan", details=details | {"tables": 25}), "S" * 30
    entry = {"tag": {"name": name}, "contact": {}}
    all_at_once(lambda guest: guest.call("tickets/sign_up", id=evening, entry=entry), guests)
    ids = [admin.call("people/find", email=guest.login["email"].upper()) for guest in guests]

    def check_in(guest_id):
        admin.call("door/check_in", id=evening, guest_id=guest_id)

    for arrivals in ids[: GUESTS // 2], ids[GUESTS // 2 :]:
        all_at_once(check_in, arrivals)
        for _ in range(2):
            move_on(admin, evening, "rounds/start")
    for guest_id in ids[::10]:
        admin.call("people/set_disabled", id=guest_id, is_disabled=True)

    rows = admin.call("door/guests", id=evening)
    assert {row["name"] for row in rows} == {name} | {f"{name} {n}" for n in range(2, GUESTS + 1)}
    assert {row["id"] for row in rows if row["presence"] == "left"} == set(ids[::10])


def play_evening():
    host = Person("admin")
    host.call("account/sign_in", **host.login)
    details = {"title": "Full House", "venue": "The Hall", "date": "2999-01-01", "starts": "19:30"}
    details["places"] = GUESTS
    evening = host.call("planning/plan", details=details)
    guests = fill_the_room(host, evening)
    chats = play_rounds(host, evening)

    choose = random.Random(1).choice
    cards = {(name, partner): choose(list(KINDS)) for name in chats for _, _, partner in chats[name]}

    def tick_cards(guest):
        for number, _, partner in chats[guest.name]:
            if choice := cards[guest.name, partner]:
                guest.call("chats/tick", chat={"evening": evening, "round": number}, choice=choice)

    move_on(host, evening, "rounds/last_call")
    all_at_once(tick_cards, guests)
    move_on(host, evening, "rounds/end")
    all_at_once(lambda guest: check_results(guest, evening, chats[guest.name], cards), guests)
    play_namesakes(host, details, guests)


settings = {"SMTP": "log", "ADMIN_EMAIL": "admin@example.com", "ADMIN_PASSWORD": "a-password"}
with open("server.log", "w") as output:
    server = subprocess.Popen(
        [os.environ["PROGRAM"]], env=os.environ | settings, stdout=output, stderr=output
    )
try:
    wait_for_log(r"ready \d+")
    play_evening()
finally:
    server.terminate()
    server.wait()
