#!/usr/bin/env python3
"""Runs four evenings of 200 guests, the most that can be planned, through the built server, and
checks each against answers that are worked out here:

- one for everyone, from the sign-ups to each guest's matches;
- one by preference, with more men than women;
- one at which every table is someone's own;
- one at which everyone has the same name.

They share a server and its 200 accounts, which are slow to make."""
import random

from harness import Evening, all_at_once, joined, serving

GUESTS = 200
TABLES_BY_ROUND = [100, 1, 50, 50, 99, 10, 75, 100]
KINDS = {
    "romance": {"romance"},
    "friendship": {"friendship"},
    "both": {"romance", "friendship"},
    "neither": set(),
    None: set(),
}


def play_for_everyone(host, guests):
    """The number of tables changes at each round, and the cards are ticked at random."""
    evening = Evening.planned(host, places=GUESTS)
    evening.admit(guests, lambda guest: {"contact": {"other": f"@{guest.name}"}})
    chats = play_rounds(evening, guests)

    choose = random.Random(1).choice
    cards = {(name, partner): choose(list(KINDS)) for name in chats for _, _, partner in chats[name]}

    def tick_cards(guest):
        for number, _, partner in chats[guest.name]:
            if choice := cards[guest.name, partner]:
                guest.call("chats/tick", chat={"evening": evening.id, "round": number}, choice=choice)

    evening.move_on("rounds/last_call")
    all_at_once(tick_cards, guests)
    evening.move_on("rounds/end")
    all_at_once(lambda guest: check_results(guest, evening, chats[guest.name], cards), guests)


def play_rounds(evening, guests):
    """Returns each guest's chats, as (round, table, partner)."""
    chats = {guest.name: [] for guest in guests}
    for number, tables in enumerate(TABLES_BY_ROUND, 1):
        plan = evening.call("planning/current")
        evening.call("planning/change", typed={"was": plan, "now": plan | {"tables": tables}})
        seating, seconds = evening.next_round()
        print(f"round {number}, with {tables} tables, took {seconds:.2f} s")

        assert len(seating["tables"]) == tables
        assert len(seating["sitting_out"]) == GUESTS - 2 * tables
        for table in seating["tables"]:
            chats[table["first"]].append((number, table["table_number"], table["second"]))
            chats[table["second"]].append((number, table["table_number"], table["first"]))
        counts = [len(had) for had in chats.values()]
        assert max(counts) - min(counts) <= 1, "someone has sat out more than their share"
    return chats


def check_results(guest, evening, expected_chats, cards):
    chats = guest.call("chats/mine", id=evening.id)
    shown = [(chat["id"]["round"], chat["table_number"], chat["partner"]["name"]) for chat in chats]
    assert shown == expected_chats
    assert len({partner for _, _, partner in shown}) == len(shown)
    for chat in chats:
        partner, match = chat["partner"]["name"], chat.get("matched")
        shared = KINDS[cards[guest.name, partner]] & KINDS[cards[partner, guest.name]]
        if shared:
            assert KINDS[match["interest"]] == shared
            assert match["contact"]["other"] == f"@{partner}"
        else:
            assert match is None


def play_by_preference(host, guests):
    """60 women want men, and 140 men want women."""
    plan = {"tables": 100, "who_meets": "by_preference", "limits": {"women": 60, "men": 200}}
    evening = Evening.planned(host, places=GUESTS, **plan)
    women = {guest.name for guest in guests[:60]}

    def answers(guest):
        gender, wish = ("woman", "men") if guest.name in women else ("man", "women")
        return {"gender": gender, "wishes": {wish: True}}

    evening.admit(guests, answers)
    for number in range(1, 21):
        forecast = evening.overview()["next_tables"]
        seating, seconds = evening.next_round()
        assert seconds < 2, f"round {number} took {seconds:.2f} s"

        tables = seating["tables"]
        assert len(tables) == forecast == 60
        assert all((table["first"] in women) != (table["second"] in women) for table in tables)
        waits = [row["sat_out"] for row in evening.guest_list() if row["gender"] == "man"]
        assert max(waits) - min(waits) <= 1, "a man has sat out more than his share"


def play_own_tables(host, guests):
    """Each of 100 tables is someone's own. Then half of the others leave, so some have to move."""
    evening = Evening.planned(host, places=GUESTS, tables=100)
    evening.admit(guests)
    rows = evening.guest_list()
    random.Random(2).shuffle(rows)
    own = {row["name"]: number for number, row in enumerate(rows[:100], 1)}
    for row in rows[:100]:
        evening.give_table(row["id"], own[row["name"]])

    for leavers, expected_tables, expected_moves in ([], 100, 0), (rows[150:], 75, 25):
        for row in leavers:
            evening.call("door/check_out", guest_id=row["id"])
        for _ in range(10):
            seating, seconds = evening.next_round()
            assert seconds < 2, f"a round with own tables took {seconds:.2f} s"

            tables = seating["tables"]
            owned = [[own[name] for name in (it["first"], it["second"]) if name in own] for it in tables]
            assert [it["table_number"] for it in tables] == [min(numbers) for numbers in owned]
            assert len(tables) == expected_tables
            assert sum(len(numbers) == 2 for numbers in owned) == expected_moves


def play_namesakes(admin, guests):
    """Everyone has the same name, half of them come late, and some are disabled."""
    evening, name = Evening.planned(admin, places=GUESTS, tables=25), "S" * 30
    evening.sign_up(guests, lambda guest: {"tag": {"name": name}})
    ids = [admin.call("people/find", email=guest.login["email"].upper()) for guest in guests]
    for arrivals in ids[: GUESTS // 2], ids[GUESTS // 2 :]:
        all_at_once(evening.check_in, arrivals)
        for _ in range(2):
            evening.next_round()
    for guest_id in ids[::10]:
        admin.call("people/set_disabled", id=guest_id, is_disabled=True)

    rows = evening.guest_list()
    assert {row["name"] for row in rows} == {name} | {f"{name} {n}" for n in range(2, GUESTS + 1)}
    assert {row["id"] for row in rows if row["presence"] == "left"} == set(ids[::10])


with serving() as admin:
    everyone = joined(f"guest{number}" for number in range(GUESTS))
    play_for_everyone(admin, everyone)
    play_by_preference(admin, everyone)
    play_own_tables(admin, everyone)
    play_namesakes(admin, everyone)  # This is last, since it leaves some accounts disabled.
