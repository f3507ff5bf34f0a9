#!/usr/bin/env python3
"""Runs the largest evening that can be planned through the built server, and checks each guest's
tables and matches against answers that are worked out here."""
import concurrent.futures
import random
import time

from harness import Person, move_on, serving

GUESTS = 200
TABLES_BY_ROUND = [100, 1, 50, 50, 99, 10, 75, 100]
KINDS = {
    "romance": {"romance"},
    "friendship": {"friendship"},
    "both": {"romance", "friendship"},
    "neither": set(),
    None: set(),
}


def all_at_once(work, people):
    with concurrent.futures.ThreadPoolExecutor(4) as pool:
        return list(pool.map(work, people))


def fill_the_room(host, evening):
    def sign_up(guest):
        guest.finish_joining()
        entry = {"tag": {"name": guest.name}, "contact": {"other": f"@{guest.name}"}}
        guest.call("tickets/sign_up", id=evening, entry=entry)

    guests = [Person(f"guest{number}") for number in range(GUESTS)]
    all_at_once(Person.start_joining, guests)
    all_at_once(sign_up, guests)
    for row in host.call("door/guests", id=evening):
        host.call("door/check_in", id=evening, guest_id=row["id"])
    return guests


def play_rounds(host, evening):
    """Returns each guest's chats, as (round, table, partner)."""
    chats = {f"guest{number}": [] for number in range(GUESTS)}
    for number, tables in enumerate(TABLES_BY_ROUND, 1):
        plan = host.call("planning/current", id=evening)
        change = {"was": plan, "now": plan | {"tables": tables}}
        host.call("planning/change", id=evening, typed=change)
        started = time.monotonic()
        move_on(host, evening, "rounds/start")
        print(f"round {number}, with {tables} tables, took {time.monotonic() - started:.2f} s")

        seating = host.call("rounds/overview", id=evening)["rounds"][-1]
        assert len(seating["tables"]) == tables
        assert len(seating["sitting_out"]) == GUESTS - 2 * tables
        for table in seating["tables"]:
            chats[table["first"]].append((number, table["table_number"], table["second"]))
            chats[table["second"]].append((number, table["table_number"], table["first"]))
        counts = [len(had) for had in chats.values()]
        assert max(counts) - min(counts) <= 1, "someone has sat out more than their share"
    return chats


def check_results(guest, evening, expected_chats, cards):
    chats = guest.call("chats/mine", id=evening)
    shown = [(chat["id"]["round"], chat["table_number"], chat["partner"]["name"]) for chat in chats]
    assert shown == expected_chats
    assert len({partner for _, _, partner in shown}) == len(shown)
    for chat in chats:
        partner, match = chat["partner"]["name"], chat.get("matched")
        shared = KINDS[cards[guest.name, partner]] & KINDS[cards[partner, guest.name]]
        if shared:
            assert KINDS[match["interest"]] == shared
            assert match["contact"]["other"] == f"@{partner}"
        else:
            assert match is None


def play_namesakes(admin, details, guests):
    """Everyone has the same name, half of them come late, and some are disabled."""
    evening, name = admin.call("planning/plan", details=details | {"tables": 25}), "S" * 30
    entry = {"tag": {"name": name}, "contact": {}}
    all_at_once(lambda guest: guest.call("tickets/sign_up", id=evening, entry=entry), guests)
    ids = [admin.call("people/find", email=guest.login["email"].upper()) for guest in guests]

    def check_in(guest_id):
        admin.call("door/check_in", id=evening, guest_id=guest_id)

    for arrivals in ids[: GUESTS // 2], ids[GUESTS // 2 :]:
        all_at_once(check_in, arrivals)
        for _ in range(2):
            move_on(admin, evening, "rounds/start")
    for guest_id in ids[::10]:
        admin.call("people/set_disabled", id=guest_id, is_disabled=True)

    rows = admin.call("door/guests", id=evening)
    assert {row["name"] for row in rows} == {name} | {f"{name} {n}" for n in range(2, GUESTS + 1)}
    assert {row["id"] for row in rows if row["presence"] == "left"} == set(ids[::10])


def play_by_preference(host, details, guests):
    """60 women want men, and 140 men want women."""
    plan = {"tables": 100, "who_meets": "by_preference", "limits": {"women": 60, "men": 200}}
    evening = host.call("planning/plan", details=details | plan)
    women = {guest.name for guest in guests[:60]}

    def sign_up(guest):
        gender, wish = ("woman", "men") if guest.name in women else ("man", "women")
        entry = {"tag": {"name": guest.name}, "contact": {}, "gender": gender, "wishes": {wish: True}}
        guest.call("tickets/sign_up", id=evening, entry=entry)

    all_at_once(sign_up, guests)
    for row in host.call("door/guests", id=evening):
        host.call("door/check_in", id=evening, guest_id=row["id"])

    for number in range(1, 21):
        forecast = host.call("rounds/overview", id=evening)
        started = time.monotonic()
        host.call("rounds/start", seen=forecast["progress"])
        seconds = time.monotonic() - started
        assert seconds < 2, f"round {number} took {seconds:.2f} s"

        tables = host.call("rounds/overview", id=evening)["rounds"][-1]["tables"]
        assert len(tables) == forecast["next_tables"] == 60
        assert all((table["first"] in women) != (table["second"] in women) for table in tables)
        rows = host.call("door/guests", id=evening)
        waits = [row["sat_out"] for row in rows if row["gender"] == "man"]
        assert max(waits) - min(waits) <= 1, "a man has sat out more than his share"


def play_own_tables(host, details, guests):
    """Each of 100 tables is someone's own. Then half of the others leave, so some have to move."""
    evening = host.call("planning/plan", details=details | {"tables": 100})

    def sign_up(guest):
        guest.call("tickets/sign_up", id=evening, entry={"tag": {"name": guest.name}, "contact": {}})

    all_at_once(sign_up, guests)
    rows = host.call("door/guests", id=evening)
    for row in rows:
        host.call("door/check_in", id=evening, guest_id=row["id"])
    random.Random(2).shuffle(rows)
    own = {row["name"]: number for number, row in enumerate(rows[:100], 1)}
    for row in rows[:100]:
        change = {"was": None, "now": own[row["name"]]}
        host.call("own_tables/change", id=evening, guest_id=row["id"], typed=change)

    for leavers, expected_tables, expected_moves in ([], 100, 0), (rows[150:], 75, 25):
        for row in leavers:
            host.call("door/check_out", id=evening, guest_id=row["id"])
        for _ in range(10):
            progress = host.call("rounds/overview", id=evening)["progress"]
            started = time.monotonic()
            host.call("rounds/start", seen=progress)
            seconds = time.monotonic() - started
            assert seconds < 2, f"a round with own tables took {seconds:.2f} s"

            tables = host.call("rounds/overview", id=evening)["rounds"][-1]["tables"]
            owned = [[own[name] for name in (it["first"], it["second"]) if name in own] for it in tables]
            assert [it["table_number"] for it in tables] == [min(numbers) for numbers in owned]
            assert len(tables) == expected_tables
            assert sum(len(numbers) == 2 for numbers in owned) == expected_moves


def play_evening():
    host = Person("admin")
    host.call("account/sign_in", **host.login)
    details = {"title": "Full House", "venue": "The Hall", "date": "2999-01-01", "starts": "19:30"}
    details["places"] = GUESTS
    evening = host.call("planning/plan", details=details)
    guests = fill_the_room(host, evening)
    chats = play_rounds(host, evening)

    choose = random.Random(1).choice
    cards = {(name, partner): choose(list(KINDS)) for name in chats for _, _, partner in chats[name]}

    def tick_cards(guest):
        for number, _, partner in chats[guest.name]:
            if choice := cards[guest.name, partner]:
                guest.call("chats/tick", chat={"evening": evening, "round": number}, choice=choice)

    move_on(host, evening, "rounds/last_call")
    all_at_once(tick_cards, guests)
    move_on(host, evening, "rounds/end")
    all_at_once(lambda guest: check_results(guest, evening, chats[guest.name], cards), guests)
    play_by_preference(host, details, guests)
    play_own_tables(host, details, guests)
    play_namesakes(host, details, guests)


with serving():
    play_evening()
