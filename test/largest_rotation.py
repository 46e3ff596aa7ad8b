#!/usr/bin/env python3
"""Sends the built server the largest rotations that its limits allow, and races rotations at it."""
import os
import sys
from concurrent.futures import ThreadPoolExecutor

sys.dont_write_bytecode = True
from served import MATERIALS, OBJECTS, call, dates, hire, send, timed, with_server

# A full page has 20, which takes minutes to book. slow/full_page_of_rotations.sh asks for that.
ROTATIONS = int(os.environ.get("ROTATIONS", 2))


def run():
    curator, conservator = hire("curator"), hire("conservator")

    # Lists that have nothing in common take the longest to compare.
    inert, harmful = ([f"{kind}{n}".ljust(60, "x") for n in range(MATERIALS)] for kind in "ih")
    for name in inert + harmful:
        call(conservator, "POST", "/materials", {"name": name})

    def add_case(n):
        return call(conservator, "POST", "/cases", {
            "name": f"Case {n}",
            "humidity": {"min": 0, "max": 100},
            "narrowest_humidity_span": 0,
            "lux": {"min": 1, "max": 300},
            "made_of": inert,
            "is_in_service": True,
        })["id"]

    def add_object(n, yearly_lux_hours, made_of=inert):
        added = call(curator, "POST", "/objects", {"accession_number": f"A.{n}", "title": "Coin"})["id"]
        call(conservator, "PUT", f"/objects/{added}/assessment", {
            "humidity": {"min": 40, "max": 60},
            "yearly_lux_hours": yearly_lux_hours,
            "made_of": made_of,
            "keep_away_from": harmful,
        })
        return added

    # The first eighteen alternates harm all that stay, so they're passed over at every turn.
    cases = [add_case(n) for n in range(12)]
    staying = [add_object(n, 1_000_000) for n in range(OBJECTS - 20)]
    passed_over = [add_object(200 + n, 1_000_000, inert[1:] + harmful[-1:]) for n in range(18)]
    delicate, sturdy = add_object(300, 50_000), add_object(301, 1_000_000)
    settings = {"humidity": {"min": 40, "max": 60}, "lux": 50}

    # The sturdy one is away on 25 firsts of July, so the delicate one then takes a turn.
    def largest(first_year):
        return {
            "case_id": cases[0],
            "object_ids": staying,
            "alternates": [[one] for one in passed_over + [sturdy, delicate]],
            **dates(f"{first_year}-01-01", f"{first_year + 25}-07-01"),
            **settings,
        }

    def send_away(first_year):
        for year in range(first_year + 1, first_year + 26):
            away = {"title": "Loan", "case_id": cases[1], "object_ids": [sturdy], **settings}
            call(curator, "POST", "/displays", {**away, **dates(f"{year}-07-01", f"{year}-07-01")})

    for n in range(ROTATIONS):
        send_away(3000 + 26 * n)

    plan = timed("the largest plan", curator, "POST", "/rotation-checks", largest(3000))
    assert [turn["alternate"] for turn in plan["turns"]] == [19, 20] * 25
    assert len(plan["passed_over"]) == 18 * 50 + 25 and "uncovered_from" not in plan

    booked = timed("booking it", curator, "POST", "/rotations", {"title": "Hoard", **largest(3000)})
    assert [turn["last_day"] for turn in booked["turns"]] == [turn["last_day"] for turn in plan["turns"]]
    for n in range(1, ROTATIONS):
        call(curator, "POST", "/rotations", {"title": "Hoard", **largest(3000 + 26 * n)})

    path = f"/rotations/{booked['id']}"
    assert timed("showing it", curator, "GET", path)["is_cleared"]
    page = timed(f"a page of {ROTATIONS}", curator, "GET", "/rotations")
    assert [(len(shown["turns"]), shown["is_cleared"]) for shown in page["items"]] == [(50, True)] * ROTATIONS

    turn = f"/displays/{booked['turns'][2]['display_id']}/lux"
    for name, lux in [("brightening a turn", 200), ("dimming it", 1)]:
        assert timed(name, curator, "PUT", turn, {"lux": lux})["is_cleared"]

    timed("closing it", curator, "POST", f"{path}/close", {"last_day": "3000-01-02"})
    assert call(curator, "GET", f"/objects/{staying[0]}/light/3000")["used"] == 1_000
    timed("cancelling another", curator, "DELETE", f"/rotations/{page['items'][1]['id']}")
    assert call(curator, "GET", f"/objects/{staying[0]}/light/3030")["used"] == 0

    # Twelve rotations of 28 days arrive at once. Each of their two alternates has light for 50.
    spare = add_object(302, 50_000)

    def book_month(month):
        span = dates(f"2900-{month:02}-01", f"2900-{month:02}-28")
        rotation = {"case_id": cases[month - 1], "object_ids": [], "alternates": [[delicate], [spare]]}
        return send(curator, "POST", "/rotations", {"title": "Race", **rotation, **span, **settings, "lux": 100})[0]

    with ThreadPoolExecutor(12) as pool:
        statuses = sorted(pool.map(book_month, range(1, 13)))
    assert statuses == [201] * 3 + [409] * 9, statuses
    used = [call(curator, "GET", f"/objects/{one}/light/2900")["used"] for one in (delicate, spare)]
    assert used == [50_000, 34_000], used


with_server(run)
