#!/usr/bin/env python3
"""Sends the built server the largest requests that its limits allow, and races writes at it.

The trials share one museum, so each that books anything has years of its own.
"""
import sys

sys.dont_write_bytecode = True
from served import (
    CASES, HARMFUL, INERT, OBJECTS, Museum, booking, call, case, dates, every_page, expect_winners, hire, timed,
    twelve_at_once, with_server,
)


def one_case_too_many(museum):
    assert call(museum.conservator, "POST", "/cases", case(CASES), [409])["code"] == "too_many_cases"


def largest_checks(museum):
    objects = museum.objects
    longest = {"object_ids": objects, **dates("3000-01-01", "3025-12-31")}

    def check(name):
        return timed(name, museum.curator, "POST", "/checks", longest)

    museum.assess(objects, HARMFUL, HARMFUL)
    advice = check("every object harms every other")
    assert len(advice["separations"]) == len(advice["suggested_split"]["groups"]) == OBJECTS

    museum.assess(objects, INERT, INERT, yearly_lux_hours=4_000)
    advice = check("every case harms every object")
    assert len(advice["unsuitable_cases"]) == CASES
    assert advice["suggested_split"]["left_out"] == objects

    museum.assess(objects)
    advice = check("every case suits")
    assert len(advice["suitable_cases"]) == CASES
    assert advice["suitable_cases"][0]["lux"]["max"] == 1_000_000 // 3_660

    call(museum.conservator, "DELETE", f"/objects/{objects[0]}/assessment")
    advice = check("one object is unassessed")
    assert advice["suggested_split"]["groups"][0]["object_ids"] == objects[1:]
    museum.assess(objects[:1])


def largest_displays(museum):
    """Books a full page of them, and then brightens, dims, closes and cancels some."""
    curator, objects = museum.curator, museum.objects
    first, *others = [
        booking(museum.cases[0], objects, f"{3000 + 26 * n}-01-01", f"{3025 + 26 * n}-12-31") for n in range(20)
    ]
    ids = [timed("the largest booking", curator, "POST", "/displays", first)["id"]]
    ids += [call(curator, "POST", "/displays", other)["id"] for other in others]

    page = timed("a full page of those", curator, "GET", "/displays")
    assert [shown["is_cleared"] for shown in page["items"]] == [True] * 20

    for name, lux in [("brightening one", 273), ("dimming it", 1)]:
        assert timed(name, curator, "PUT", f"/displays/{ids[2]}/lux", {"lux": lux})["is_cleared"]
        assert museum.light(objects[-1], 3077)["used"] == lux * 3_650
    refused = call(curator, "PUT", f"/displays/{ids[2]}/lux", {"lux": 274}, [409])  # too much in a leap year
    assert refused["objections"] == [{"reason": "light_allowance_exceeded", "object_ids": objects}]

    timed("closing one", curator, "POST", f"/displays/{ids[0]}/close", {"last_day": "3000-01-02"})
    assert museum.light(objects[0], 3000)["used"] == 1_000
    timed("cancelling one", curator, "DELETE", f"/displays/{ids[1]}")


def many_entries(museum):
    """Makes a thousand of the largest entries of light, and voids all but the last."""
    conservator, lent = museum.conservator, museum.objects[1]
    entries = f"/objects/{lent}/exposures"
    loan = {"year": 2800, "lux_hours": 1_000_000_000, "note": "é" * 500}
    loans = [call(conservator, "POST", entries, loan)["id"] for _ in range(1000)]
    twelve_at_once(lambda entry: call(conservator, "DELETE", f"/exposures/{entry}"), loans[:-1])

    listed = [entry for entry in every_page(museum.curator, entries) if "display_id" not in entry]
    assert [(entry["id"], "voided_by" in entry) for entry in listed] == [(n, n != loans[-1]) for n in loans]
    assert museum.light(lent, 2800)["used"] == 1_000_000_000


def many_accounts(museum):
    """A second admin adds 250 accounts and gives each a token, and every other one is then shut out."""
    deputy = hire("admin")

    def add_account(_):
        account = call(deputy, "POST", "/accounts", {"name": "é" * 100, "role": "curator"})["id"]
        call(deputy, "POST", f"/accounts/{account}/token")
        if account % 2:
            call(deputy, "DELETE", f"/accounts/{account}/token")
        return account

    added = sorted(twelve_at_once(add_account, range(250)))
    listed = every_page(museum.curator, "/accounts")[4:]
    assert [(account["id"], account["can_sign_in"]) for account in listed] == [(n, n % 2 == 0) for n in added]


def race_for_a_number(museum):
    """The longest accession number arrives in twelve spellings at once, and one of them gets it."""
    spellings = [i * 50 + ligature * 50 for ligature in "Ǆǅǆ" for i in "iıIİ"]
    requests = [("/objects", {"accession_number": number, "title": "é" * 500}) for number in spellings]
    expect_winners(1, 201, museum.curator, "POST", requests)


def ten_days_each_month(museum, object_id, year):
    return [
        booking(museum.cases[month], [object_id], f"{year}-{month:02}-01", f"{year}-{month:02}-10")
        for month in range(1, 13)
    ]


def race_to_book_light(museum):
    """Twelve bookings of 5,000 lux-hours each arrive at once, and there's room for three."""
    delicate = museum.objects[0]
    museum.assess([delicate], yearly_lux_hours=15_000)
    requests = [("/displays", body) for body in ten_days_each_month(museum, delicate, 2900)]
    expect_winners(3, 201, museum.curator, "POST", requests)
    assert museum.light(delicate, 2900)["left"] == 0


def race_to_brighten(museum):
    """Twelve displays of 1,000 lux-hours each are doubled at once, and there's room for three."""
    delicate = museum.objects[0]
    museum.assess([delicate], yearly_lux_hours=15_000)
    ids = [
        call(museum.curator, "POST", "/displays", {**body, "lux": 10})["id"]
        for body in ten_days_each_month(museum, delicate, 2899)
    ]
    expect_winners(3, 200, museum.curator, "PUT", [(f"/displays/{one}/lux", {"lux": 20}) for one in ids])
    assert museum.light(delicate, 2899)["left"] == 0


def race_for_a_case_or_an_object(museum):
    """Twelve bookings want one case, and then twelve want one object. Each loser is told so."""
    cases, objects = museum.cases, museum.objects

    def refusal(body):
        reply = call(museum.curator, "POST", "/displays", body, [201, 409])
        return [] if "id" in reply else [objection["reason"] for objection in reply["objections"]]

    for year, reason, wanted in [
        (2901, "case_booked", [(cases[0], [objects[n]]) for n in range(12)]),
        (2902, "object_booked", [(cases[n], objects[:1]) for n in range(12)]),
    ]:
        bodies = [booking(case_id, ids, f"{year}-01-01", f"{year}-01-10") for case_id, ids in wanted]
        assert sorted(twelve_at_once(refusal, bodies)) == [[]] + [[reason]] * 11


def run():
    museum = Museum(CASES)
    museum.add_objects(OBJECTS)
    one_case_too_many(museum)
    largest_checks(museum)
    largest_displays(museum)
    many_entries(museum)
    many_accounts(museum)
    race_for_a_number(museum)
    race_to_book_light(museum)
    race_to_brighten(museum)
    race_for_a_case_or_an_object(museum)


with_server(run)
