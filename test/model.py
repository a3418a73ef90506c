#!/usr/bin/env python3
"""Submits three years of a small chain's sales, from several callers at once, and compares the
reports with a plain model of the rules in README.md."""
import random
from collections import Counter
from concurrent.futures import ThreadPoolExecutor
from datetime import date, timedelta
from decimal import ROUND_HALF_UP, Decimal

import server
from server import call

day = date.fromisoformat
YEAR = timedelta(364)
YEARS = [(2022, day("2022-01-30"), 52), (2023, day("2023-01-29"), 53), (2024, day("2024-02-04"), 52)]
WEEKS = {
    first + timedelta(offset): (year, offset // 7 + 1)
    for year, first, weeks in YEARS
    for offset in range(7 * weeks)
}

# Each holiday's dates in consecutive years.
HOLIDAYS = {
    "good-friday": ["2022-04-15", "2023-04-07", "2024-03-29"],
    "easter": ["2022-04-17", "2023-04-09", "2024-03-31"],
    "eid": ["2022-05-02", "2023-04-21", "2024-04-10"],
    "christmas-eve": ["2022-12-24", "2023-12-24", "2024-12-24"],
    "christmas": ["2022-12-25", "2023-12-25", "2024-12-25"],
    "lunar-new-year": ["2022-02-01", "2023-01-22", "2024-02-10", "2025-01-29"],
    "jubilee": ["2022-06-03"],
    "coronation": ["2023-05-08"],
}
HOLIDAY_DAYS = {day(text) for dates in HOLIDAYS.values() for text in dates}

DEPARTMENTS = ["food", "home", "toys"]
STORES = {
    "bath": ("south", "2015-01-01", 0, [("closure", "2024-06-01", None)]),
    "hull": ("north", "2022-10-05", 28, []),
    "leeds": ("north", "2015-01-01", 0, [("refit", "2023-03-20", "2023-04-12")]),
    "rye": ("south", "2015-01-01", 0, []),
    # Every reason overlaps the others, on one day and across the two days of a pair.
    "wells": ("south", "2022-03-01", 420, [
        ("refit", "2022-02-10", "2022-03-20"),
        ("closure", "2022-02-20", "2022-03-10"),
        ("refit", "2023-02-22", "2023-03-04"),
    ]),
    "york": ("north", "2015-01-01", 0, [("refit", "2024-01-20", "2024-02-20"), ("closure", "2024-02-10", "2024-03-01")]),
}


def pair_days():
    """Hands out last year's days: to holidays, then by weekday, and then in exchange."""
    moves = [(day(now), day(before)) for dates in HOLIDAYS.values() for before, now in zip(dates, dates[1:])]
    pairs = dict(moves)
    ordinary = {each for each in WEEKS if each not in HOLIDAY_DAYS}
    pairs.update({each: each - YEAR for each in ordinary if each - YEAR in ordinary})
    for now, before in moves:
        if now.weekday() == before.weekday() and {before + YEAR, now - YEAR} <= ordinary:
            pairs[before + YEAR] = now - YEAR
    pairs = {now: before for now, before in pairs.items() if WEEKS[now][1] != 53}
    assert len(set(pairs.values())) == len(pairs)
    return pairs


PAIRS = pair_days()


def slots(period):
    used = set(PAIRS.values())
    spare = [each - YEAR for each in period if WEEKS[each][1] != 53 and each - YEAR in WEEKS]
    return [(each, PAIRS.get(each)) for each in period] + [(None, each) for each in spare if each not in used]


def faults(sales, store, on):
    """Returns every reason why the store's day doesn't qualify."""
    _, opened, settling, disruptions = STORES[store]
    found = {kind for kind, first, last in disruptions if day(first) <= on <= day(last or "9999-01-01")}
    if on < day(opened) + timedelta(settling):
        found.add("not_yet_open" if on < day(opened) else "settling_in")
    if (store, on) not in sales:
        found.add("not_submitted")
    return found


def first_fault(sales, store, slot):
    """Returns the reason that a slot is left out for, and the day at fault, in NOTES.md's order."""
    if not all(slot):
        return why_unpaired(slot), slot[0] or slot[1]
    order = [(reason, on) for on in slot for reason in ["not_yet_open", "closure", "refit", "settling_in"]]
    order += [("not_submitted", on) for on in slot]
    return next((reason, on) for reason, on in order if reason in faults(sales, store, on))


def is_compared(sales, store, slot):
    return all(on and not faults(sales, store, on) for on in slot)


def growth(sums):
    if sums["last_year"] <= 0:
        return None
    return (100 * (sums["this_year"] / sums["last_year"] - 1)).quantize(Decimal("0.01"), ROUND_HALF_UP)


def figures(sales, period, stores, departments):
    sums = {part: {"this_year": Decimal(0), "last_year": Decimal(0)} for part in ["comparable", "excluded", "total"]}
    for slot in slots(period):
        for store in stores:
            part = "comparable" if is_compared(sales, store, slot) else "excluded"
            for side, on in zip(["this_year", "last_year"], slot):
                amount = sum(sales.get((store, on), {}).get(each, 0) for each in departments)
                sums[part][side] += amount
                sums["total"][side] += amount
    return {**sums, "growth_percent": growth(sums["comparable"]), "total_growth_percent": growth(sums["total"])}


def set_up():
    for year, first, weeks in YEARS:
        call("PUT", f"/calendar/years/{year}", {"first_day": str(first), "weeks": weeks})
    for name, dates in HOLIDAYS.items():
        for text in dates:
            call("PUT", f"/calendar/holidays/{text}", {"name": name})
    for code in DEPARTMENTS:
        call("PUT", f"/departments/{code}", {"name": code})
    for code, (region, opened, settling, disruptions) in STORES.items():
        call("PUT", f"/regions/{region}", {"name": region})
        call("PUT", f"/stores/{code}", {"name": code, "region": region, "opened_on": opened, "settling_days": settling})
        for kind, first, last in disruptions:
            call("POST", f"/stores/{code}/disruptions", {"kind": kind, "first_day": first, "last_day": last})


def submit_sales():
    """Stores go on submitting while they're disrupted, and each misses a few days."""
    rng = random.Random(1)
    sales = {
        (store, on): {each: Decimal(rng.randint(-5_000, 500_000)) / 100 for each in rng.sample(DEPARTMENTS, rng.randint(1, 3))}
        for on in WEEKS
        for store in STORES
        if rng.random() > 0.03
    }

    def submit(key):
        lines = [{"department": each, "amount": float(amount)} for each, amount in sales[key].items()]
        call("PUT", "/stores/{}/sales/{}".format(*key), {"lines": lines})

    with ThreadPoolExecutor(8) as callers:
        list(callers.map(submit, sales))
    return sales


def check_growth(sales, query, period):
    report = call("GET", f"/reports/growth?{query}")
    assert [row["region"] for row in report["regions"]] == ["north", "south"]
    groups = [(row, [code for code in STORES if STORES[code][0] == row["region"]]) for row in report["regions"]]
    for group, stores in [(report, STORES)] + groups:
        assert group["sales"] == figures(sales, period, stores, DEPARTMENTS), query
        assert [row["department"] for row in group["departments"]] == DEPARTMENTS, query
        for row in group["departments"]:
            assert row["sales"] == figures(sales, period, stores, [row["department"]]), query

    submitted = sum(sum(sales.get((store, on), {}).values()) for store in STORES for on in period)
    assert report["sales"]["total"]["this_year"] == submitted, query
    for side in ["this_year", "last_year"]:
        assert sum(row["sales"][side] for row in report["left_out"]) == report["sales"]["excluded"][side], query
    return report


def check_exclusions(sales, query, period, report):
    items = list(server.pages(f"/reports/exclusions?{query}&limit=2"))
    assert [item["store"] for item in items] == list(STORES)
    for item in items:
        store = item["store"]
        assert item["sales"] == figures(sales, period, [store], DEPARTMENTS), query
        expected = [slot for slot in slots(period) if not is_compared(sales, store, slot)]
        assert len(item["left_out"]) == len(expected), query
        for slot, entry in zip(expected, item["left_out"]):
            for side, on in zip(["this_year", "last_year"], slot):
                sold = {"sales": sum(sales[store, on].values())} if (store, on) in sales else {}
                assert entry.get(side) == (on and {"day": str(on), **sold}), entry
            assert (entry["reason"], day(entry["because_of"])) == first_fault(sales, store, slot), entry

    reasons = Counter(entry["reason"] for item in items for entry in item["left_out"])
    assert reasons == {row["reason"]: row["store_days"] for row in report["left_out"]}, query
    assert report["compared_store_days"] + sum(reasons.values()) == len(STORES) * len(slots(period)), query


def why_unpaired(slot):
    now, before = slot
    if now and WEEKS[now][1] == 53:
        return "extra_week"
    if now and now - YEAR not in WEEKS:
        return "no_last_year"
    return "unmatched_holiday" if (now or before) in HOLIDAY_DAYS else "displaced_by_holiday"


with server.running():
    set_up()
    sales = submit_sales()
    for year, _, weeks in YEARS:
        for first, last in [(1, weeks)] + [(week, week) for week in range(1, weeks + 1)]:
            query = f"year={year}&from_week={first}&to_week={last}"
            period = [on for on, week in WEEKS.items() if (year, first) <= week <= (year, last)]
            check_exclusions(sales, query, period, check_growth(sales, query, period))
