#!/usr/bin/env python3
"""Sends the built server the largest requests that its limits allow, and races bookings at it."""
import sys
from concurrent.futures import ThreadPoolExecutor

sys.dont_write_bytecode = True
from served import CASES, MATERIALS, OBJECTS, call, dates, every_page, hire, send, timed, with_server


def run():
    curator, conservator = hire("curator"), hire("conservator")

    # Lists that have nothing in common take the longest to compare.
    inert, harmful = ([f"{kind}{n}".ljust(60, "x") for n in range(MATERIALS)] for kind in "ih")
    for name in inert + harmful:
        call(conservator, "POST", "/materials", {"name": name})

    def case(n):
        return {
            "name": f"Case {n}",
            "humidity": {"min": 0, "max": 100},
            "narrowest_humidity_span": 0,
            "lux": {"min": 1, "max": 300},
            "made_of": inert,
            "is_in_service": True,
        }

    cases = [call(conservator, "POST", "/cases", case(n))["id"] for n in range(CASES)]
    assert call(conservator, "POST", "/cases", case(CASES), [409])["code"] == "too_many_cases"

    objects = [
        call(curator, "POST", "/objects", {"accession_number": f"A.{n}", "title": "Coin"})["id"]
        for n in range(OBJECTS)
    ]

    def assess(ids, made_of, keep_away_from, yearly_lux_hours=1_000_000):
        for object_id in ids:
            call(conservator, "PUT", f"/objects/{object_id}/assessment", {
                "humidity": {"min": 40, "max": 60},
                "yearly_lux_hours": yearly_lux_hours,
                "made_of": made_of,
                "keep_away_from": keep_away_from,
            })

    longest = {"object_ids": objects, **dates("3000-01-01", "3025-12-31")}

    def check(name):
        return timed(name, curator, "POST", "/checks", longest)

    assess(objects, harmful, harmful)
    advice = check("every object harms every other")
    assert len(advice["separations"]) == len(advice["suggested_split"]["groups"]) == OBJECTS

    assess(objects, inert, inert, yearly_lux_hours=4_000)
    advice = check("every case harms every object")
    assert len(advice["unsuitable_cases"]) == CASES
    assert advice["suggested_split"]["left_out"] == objects

    assess(objects, inert, harmful)
    advice = check("every case suits")
    assert len(advice["suitable_cases"]) == CASES
    assert advice["suitable_cases"][0]["lux"]["max"] == 1_000_000 // 3_660

    call(conservator, "DELETE", f"/objects/{objects[0]}/assessment")
    advice = check("one object is unassessed")
    assert advice["suggested_split"]["groups"][0]["object_ids"] == objects[1:]
    assess(objects[:1], inert, harmful)

    settings = {"title": "Hoard", "humidity": {"min": 40, "max": 60}, "lux": 50}
    for n in range(20):
        span = dates(f"{3000 + 26 * n}-01-01", f"{3025 + 26 * n}-12-31")
        booking = {**longest, **span, **settings, "case_id": cases[0]}
        if n == 0:
            display = timed("the largest booking", curator, "POST", "/displays", booking)["id"]
        else:
            call(curator, "POST", "/displays", booking)

    page = timed("a full page of those", curator, "GET", "/displays")
    assert [shown["is_cleared"] for shown in page["items"]] == [True] * 20
    for name, lux in [("brightening one", 273), ("dimming it", 1)]:
        assert timed(name, curator, "PUT", f"/displays/{display + 2}/lux", {"lux": lux})["is_cleared"]
        assert call(curator, "GET", f"/objects/{objects[-1]}/light/3077")["used"] == lux * 3_650
    refused = call(curator, "PUT", f"/displays/{display + 2}/lux", {"lux": 274}, [409])  # too much in a leap year
    assert refused["objections"] == [{"reason": "light_allowance_exceeded", "object_ids": objects}]
    timed("closing one", curator, "POST", f"/displays/{display}/close", {"last_day": "3000-01-02"})
    assert call(curator, "GET", f"/objects/{objects[0]}/light/3000")["used"] == 1_000
    timed("cancelling one", curator, "DELETE", f"/displays/{display + 1}")

    # A thousand of the largest entries are made, and all but the last are voided, twelve at a time.
    entries = f"/objects/{objects[1]}/exposures"
    loan = {"year": 2800, "lux_hours": 1_000_000_000, "note": "é" * 500}
    loans = [call(conservator, "POST", entries, loan)["id"] for _ in range(1000)]
    with ThreadPoolExecutor(12) as pool:
        list(pool.map(lambda entry: call(conservator, "DELETE", f"/exposures/{entry}"), loans[:-1]))
    listed = [entry for entry in every_page(curator, entries) if "display_id" not in entry]
    assert [(entry["id"], "voided_by" in entry) for entry in listed] == [(n, n != loans[-1]) for n in loans]
    assert call(curator, "GET", f"/objects/{objects[1]}/light/2800")["used"] == 1_000_000_000

    # A second admin adds 250 accounts and gives each a token, and every other one is then shut out.
    deputy = hire("admin")

    def add_account(_):
        account = call(deputy, "POST", "/accounts", {"name": "é" * 100, "role": "curator"})["id"]
        call(deputy, "POST", f"/accounts/{account}/token")
        if account % 2:
            call(deputy, "DELETE", f"/accounts/{account}/token")
        return account

    with ThreadPoolExecutor(12) as pool:
        added = sorted(pool.map(add_account, range(250)))
    listed = every_page(curator, "/accounts")[4:]
    assert [(account["id"], account["can_sign_in"]) for account in listed] == [(n, n % 2 == 0) for n in added]

    # The longest accession number arrives in twelve spellings at once, and one of them gets it.
    def register(n):
        number = "iıIİ"[n % 4] * 50 + "Ǆǅǆ"[n // 4] * 50
        return send(curator, "POST", "/objects", {"accession_number": number, "title": "é" * 500})[0]

    with ThreadPoolExecutor(12) as pool:
        statuses = sorted(pool.map(register, range(12)))
    assert statuses == [201] + [409] * 11, statuses

    # Twelve bookings of 5,000 lux-hours each arrive at once, and there's room for three.
    assess(objects[:1], inert, harmful, yearly_lux_hours=15_000)

    def book_month(month):
        span = dates(f"2900-{month:02}-01", f"2900-{month:02}-10")
        booking = {"object_ids": objects[:1], **span, **settings, "case_id": cases[month]}
        return send(curator, "POST", "/displays", booking)[0]

    with ThreadPoolExecutor(12) as pool:
        statuses = sorted(pool.map(book_month, range(1, 13)))
    assert statuses == [201] * 3 + [409] * 9, statuses
    assert call(curator, "GET", f"/objects/{objects[0]}/light/2900")["left"] == 0

    # Twelve displays of 1,000 lux-hours each are doubled at once, and there's room for three.
    def book_dimly(month):
        span = dates(f"2899-{month:02}-01", f"2899-{month:02}-10")
        booking = {"object_ids": objects[:1], **span, **settings, "lux": 10, "case_id": cases[month]}
        return call(curator, "POST", "/displays", booking)["id"]

    paths = [f"/displays/{book_dimly(month)}/lux" for month in range(1, 13)]
    with ThreadPoolExecutor(12) as pool:
        statuses = sorted(pool.map(lambda path: send(curator, "PUT", path, {"lux": 20})[0], paths))
    assert statuses == [200] * 3 + [409] * 9, statuses
    assert call(curator, "GET", f"/objects/{objects[0]}/light/2899")["left"] == 0

    # Twelve bookings want one case, and then twelve want one object. Each loser is told so.
    def refusal(booking):
        reply = call(curator, "POST", "/displays", booking, [201, 409])
        return [] if "id" in reply else [objection["reason"] for objection in reply["objections"]]

    for year, reason, wanted in [
        (2901, "case_booked", [(cases[0], [objects[n]]) for n in range(12)]),
        (2902, "object_booked", [(cases[n], objects[:1]) for n in range(12)]),
    ]:
        span = dates(f"{year}-01-01", f"{year}-01-10")
        bookings = [{"case_id": case_id, "object_ids": ids, **span, **settings} for case_id, ids in wanted]
        with ThreadPoolExecutor(12) as pool:
            assert sorted(pool.map(refusal, bookings)) == [[]] + [[reason]] * 11


with_server(run)
