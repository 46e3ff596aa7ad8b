#!/usr/bin/env python3
"""Sends the built server the largest rotations that its limits allow, and races rotations at it."""
import os
import sys

sys.dont_write_bytecode = True
from served import HARMFUL, INERT, OBJECTS, SETTINGS, Museum, booking, call, dates, expect_winners, timed, with_server

# A full page has 20, which takes minutes to book. slow/full_page_of_rotations.sh asks for that.
ROTATIONS = int(os.environ.get("ROTATIONS", 2))


def largest_rotations(museum):
    """Plans, books and lists them, and then changes a turn, closes one and cancels another."""
    curator, cases = museum.curator, museum.cases

    # The first eighteen alternates harm all that stay, so they're passed over at every turn.
    staying = museum.add_objects(OBJECTS - 20)
    passed_over = museum.add_objects(18, made_of=INERT[1:] + HARMFUL[-1:])
    [delicate], [sturdy] = museum.add_objects(1, yearly_lux_hours=50_000), museum.add_objects(1)

    def largest(first_year):
        return {
            "case_id": cases[0],
            "object_ids": staying,
            "alternates": [[one] for one in passed_over + [sturdy, delicate]],
            **dates(f"{first_year}-01-01", f"{first_year + 25}-07-01"),
            **SETTINGS,
        }

    # The sturdy one is away on 25 firsts of July, so the delicate one then takes a turn.
    for first_year in range(3000, 3000 + 26 * ROTATIONS, 26):
        for year in range(first_year + 1, first_year + 26):
            call(curator, "POST", "/displays", booking(cases[1], [sturdy], f"{year}-07-01", f"{year}-07-01"))

    plan = timed("the largest plan", curator, "POST", "/rotation-checks", largest(3000))
    assert [turn["alternate"] for turn in plan["turns"]] == [19, 20] * 25
    assert len(plan["passed_over"]) == 18 * 50 + 25 and "uncovered_from" not in plan

    booked = timed("booking it", curator, "POST", "/rotations", {"title": "Hoard", **largest(3000)})
    assert [turn["last_day"] for turn in booked["turns"]] == [turn["last_day"] for turn in plan["turns"]]
    for n in range(1, ROTATIONS):
        call(curator, "POST", "/rotations", {"title": "Hoard", **largest(3000 + 26 * n)})

    path = f"/rotations/{booked['id']}"
    assert timed("showing it", curator, "GET", path)["is_cleared"]
    page = timed(f"a page of {ROTATIONS}", curator, "GET", "/rotations")
    assert [(len(shown["turns"]), shown["is_cleared"]) for shown in page["items"]] == [(50, True)] * ROTATIONS

    turn = f"/displays/{booked['turns'][2]['display_id']}/lux"
    for name, lux in [("brightening a turn", 200), ("dimming it", 1)]:
        assert timed(name, curator, "PUT", turn, {"lux": lux})["is_cleared"]

    timed("closing it", curator, "POST", f"{path}/close", {"last_day": "3000-01-02"})
    assert museum.light(staying[0], 3000)["used"] == 1_000
    timed("cancelling another", curator, "DELETE", f"/rotations/{page['items'][1]['id']}")
    assert museum.light(staying[0], 3030)["used"] == 0


def race_to_book_light(museum):
    """Twelve rotations of 28 days arrive at once. Each of their two alternates has light for 50."""
    pair = museum.add_objects(2, yearly_lux_hours=50_000)

    def rotation(month):
        staying = booking(museum.cases[month - 1], [], f"2900-{month:02}-01", f"2900-{month:02}-28")
        return {**staying, "alternates": [[one] for one in pair], "lux": 100}

    expect_winners(3, 201, museum.curator, "POST", [("/rotations", rotation(month)) for month in range(1, 13)])
    used = [museum.light(one, 2900)["used"] for one in pair]
    assert used == [50_000, 34_000], used


def run():
    museum = Museum(12)
    largest_rotations(museum)
    race_to_book_light(museum)


with_server(run)
