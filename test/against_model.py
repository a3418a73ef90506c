#!/usr/bin/env python3
"""Submits three years of a small chain's sales, from several callers at once, and compares the
reports with model.py's, under one calendar after another. CALENDARS sets how many of those are
random. Then it closes the books several times, changing everything in between. Each change is made
to both the server and the model."""
import contextlib
import os
import random
from collections import Counter
from concurrent.futures import ThreadPoolExecutor
from datetime import timedelta
from decimal import Decimal
from itertools import product

import server
from model import Calendar, Model, Store, day
from server import call

DEPARTMENTS = ["food", "home", "toys"]
FIRST_STORES = {
    "bath": Store("south", "2015-01-01", 0, [("closure", "2024-06-01", None)]),
    "hull": Store("north", "2022-10-05", 28, []),
    "leeds": Store("north", "2015-01-01", 0, [("refit", "2023-03-20", "2023-04-12")]),
    "rye": Store("south", "2015-01-01", 0, []),
    # Every reason overlaps the others, on one day and across the two days of a pair.
    "wells": Store("south", "2022-03-01", 420, [
        ("refit", "2022-02-10", "2022-03-20"),
        ("closure", "2022-02-20", "2022-03-10"),
        ("refit", "2023-02-22", "2023-03-04"),
    ]),
    "york": Store("north", "2015-01-01", 0, [("refit", "2024-01-20", "2024-02-20"), ("closure", "2024-02-10", "2024-03-01")]),
}

FIRST_DAY = day("2022-01-30")

# Its week 53 begins on 2024-01-28, and its last day is 2025-02-01.
RETAIL = Calendar(FIRST_DAY, [52, 53, 52], {
    "good-friday": ["2022-04-15", "2023-04-07", "2024-03-29"],
    "easter": ["2022-04-17", "2023-04-09", "2024-03-31"],
    "eid": ["2022-05-02", "2023-04-21", "2024-04-10"],
    "christmas-eve": ["2022-12-24", "2023-12-24", "2024-12-24"],
    "christmas": ["2022-12-25", "2023-12-25", "2024-12-25"],
    "lunar-new-year": ["2022-02-01", "2023-01-22", "2024-02-10", "2025-01-29"],
    "jubilee": ["2022-06-03"],
    "coronation": ["2023-05-08"],
})

AWKWARD = Calendar(FIRST_DAY, [52, 53, 52], {
    "in-week-53": ["2023-01-20", "2024-01-29", "2025-01-15"],
    "in-week-53-same-weekday": ["2023-01-17", "2024-01-30", "2025-01-21"],
    "only-in-week-53": ["2024-02-03"],
    "past-the-end": ["2024-01-10", "2025-02-02"],
    "past-the-end-same-weekday": ["2024-01-11", "2025-02-06"],
    "back-from-past-the-end": ["2024-02-09", "2025-01-24"],
    "before-the-start": ["2022-01-29", "2023-02-06"],
    "before-the-start-same-weekday": ["2022-01-26", "2023-02-08"],
    "90-days-each-way": ["2022-06-01", "2023-08-29", "2024-05-29"],
    "91-days-each-way": ["2022-06-02", "2023-08-31", "2024-05-30"],
})


def random_calendar(seed):
    """The holidays crowd around the turn of each year, and so around week 53 and both ends."""
    rng = random.Random(seed)
    first = FIRST_DAY + timedelta(rng.randint(-10, 10))
    lengths = [rng.choice([52, 53]) for _ in range(rng.randint(2, 3))]
    names = {}
    for name in "abcdefgh":
        weekday = rng.randrange(7)
        for at in range(len(lengths) + 1):
            on = first + timedelta(weeks=sum(lengths[:at]) + rng.randint(-2, 1), days=rng.choice([weekday, rng.randrange(7)]))
            if rng.random() < 0.85:
                names[str(on)] = name
    return Calendar(first, lengths, {name: [on for on in names if names[on] == name] for name in names.values()})


def replace_calendar(model, calendar):
    model.calendar = calendar
    saved = call("GET", "/calendar")
    for row in saved["years"]:
        call("DELETE", f"/calendar/years/{row['year']}")
    for row in saved["holidays"]:
        call("DELETE", f"/calendar/holidays/{row['day']}")
    for year, first, weeks in calendar.years:
        call("PUT", f"/calendar/years/{year}", {"first_day": str(first), "weeks": weeks})
    for on, name in calendar.holidays.items():
        call("PUT", f"/calendar/holidays/{on}", {"name": name})


def set_up(model):
    replace_calendar(model, model.calendar)
    for code in model.departments:
        call("PUT", f"/departments/{code}", {"name": code})
    for code, (region, opened, settling, disruptions) in model.stores.items():
        call("PUT", f"/regions/{region}", {"name": region})
        call("PUT", f"/stores/{code}", {"name": code, "region": region, "opened_on": opened, "settling_days": settling})
        for kind, first, last in disruptions:
            call("POST", f"/stores/{code}/disruptions", {"kind": kind, "first_day": first, "last_day": last})


def quiet_day(rng):
    """Returns a day of zeros, or one that's easily taken for it."""
    amounts = rng.choice([[0], [0, 0], [0, 0, 0], [50, -50], [0, 50, -50], [0, "0.01"], [0, "-0.01"]])
    return dict(zip(rng.sample(DEPARTMENTS, len(amounts)), map(Decimal, amounts)))


def submit_sales(model):
    """Stores go on submitting while they're disrupted, and each misses a few days and has quiet ones."""
    rng = random.Random(1)
    sales = {
        (store, on): {each: Decimal(rng.randint(-5_000, 500_000)) / 100 for each in rng.sample(DEPARTMENTS, rng.randint(1, 3))}
        for on in RETAIL.weeks
        for store in model.stores
        if rng.random() > 0.03
    }
    sales.update({key: quiet_day(rng) for key in sales if rng.random() < 0.2})

    def submit(key):
        lines = [{"department": each, "amount": float(amount)} for each, amount in sales[key].items()]
        call("PUT", "/stores/{}/sales/{}".format(*key), {"lines": lines})

    with ThreadPoolExecutor(8) as callers:
        list(callers.map(submit, sales))
    model.sales = sales


def check_growth(model, query, period):
    report = call("GET", f"/reports/growth?{query}")
    assert [row["region"] for row in report["regions"]] == ["north", "south"]
    groups = [(row, model.stores_in(row["region"])) for row in report["regions"]]
    days = {on for slot in model.calendar.slots(period) for on in slot}
    for group, stores in [(report, model.stores)] + groups:
        assert group["sales"] == model.figures(period, stores), query
        named = {each for store in stores for on in days for each in model.sold(store, on)}
        assert [row["department"] for row in group["departments"]] == sorted(named), query
        for row in group["departments"]:
            assert row["sales"] == model.figures(period, stores, [row["department"]]), query

    submitted = sum(sum(model.sold(store, on).values()) for store in model.stores for on in period)
    assert report["sales"]["total"]["this_year"] == submitted, query
    for side in ["this_year", "last_year"]:
        assert sum(row["sales"][side] for row in report["left_out"]) == report["sales"]["excluded"][side], query
    assert "no_trade" not in [row["reason"] for row in report["left_out"][:-1]], query
    assert report.get("last_trading_year") == model.last_trading_year(period, model.stores), query
    return report


def check_books(model, year):
    """Ties a year's report to that of the year before, as finance would."""
    for among, stores in [("", model.stores), ("&region=south", ["bath", "rye", "wells"]), ("&store=hull", ["hull"])]:
        earlier, report = (call("GET", f"/reports/growth?year={each}{among}") for each in [year - 1, year])
        books = report["last_trading_year"]
        assert books == model.last_trading_year(model.calendar.days_of(year), stores), (year, among)
        omitted, borrowed = (sum(row["sales"] for row in books[name]) for name in ["omitted", "borrowed"])
        tied = report["sales"]["total"]["last_year"] + omitted - borrowed
        assert tied == books["sales"] == earlier["sales"]["total"]["this_year"], (year, among)


def check_exclusions(model, query, period, report):
    items = list(server.pages(f"/reports/exclusions?{query}&limit=2"))
    assert [item["store"] for item in items] == list(model.stores)
    for item in items:
        store = item["store"]
        assert item["sales"] == model.figures(period, [store]), query
        expected = [slot for slot in model.calendar.slots(period) if not model.is_compared(store, slot)]
        assert len(item["left_out"]) == len(expected), query
        for slot, entry in zip(expected, item["left_out"]):
            for side, on in zip(["this_year", "last_year"], slot):
                sold = {"sales": sum(model.sold(store, on).values())} if (store, on) in model.sales else {}
                assert entry.get(side) == (on and {"day": str(on), **sold}), entry
            assert (entry["reason"], day(entry["because_of"])) == model.first_fault(store, slot), entry

    reasons = Counter(entry["reason"] for item in items for entry in item["left_out"])
    assert reasons == {row["reason"]: row["store_days"] for row in report["left_out"]}, query
    assert report["compared_store_days"] + sum(reasons.values()) == len(model.stores) * len(model.calendar.slots(period)), query


def check_pairs(calendar, query, period):
    expected = []
    for slot in calendar.slots(period):
        pair = {"basis": calendar.wanted[slot[0]][1]} if all(slot) else {"reason": calendar.why_unpaired(slot)}
        for side, on in zip(["this_year", "last_year"], slot):
            if on:
                year, week = calendar.weeks[on]
                named = {"holiday": calendar.holidays[on]} if on in calendar.holidays else {}
                pair[side] = {"day": str(on), "year": year, "week": week, **named}
        expected.append(pair)
    assert call("GET", f"/reports/pairs?{query}")["pairs"] == expected, query


def check_calendar(model, title, calendar, single_weeks):
    """Checks each whole year, and those of its weeks."""
    print(f"checking {title}", flush=True)
    replace_calendar(model, calendar)
    for year, _, weeks in calendar.years:
        for first, last in [(1, weeks)] + [(week, week) for week in single_weeks if week <= weeks]:
            query = f"year={year}&from_week={first}&to_week={last}"
            period = [on for on, week in calendar.weeks.items() if (year, first) <= week <= (year, last)]
            check_pairs(calendar, query, period)
            check_exclusions(model, query, period, check_growth(model, query, period))
    for year, _, _ in calendar.years[1:]:
        check_books(model, year)


used_ids = {1}


@contextlib.contextmanager
def someone_in_head_office(rng):
    """Yields the id, name and token of the admin, or of an account that's removed afterwards. Names repeat."""
    if rng.random() < 0.3:
        yield 1, "admin", server.TOKEN
        return
    name = rng.choice(["admin", "ann"])
    account = call("POST", "/accounts", {"name": name, "role": "head_office"})["id"]
    assert account not in used_ids
    used_ids.add(account)
    yield account, name, call("POST", f"/accounts/{account}/token")["token"]
    call("DELETE", f"/accounts/{account}")


def change_sales(model, rng, closed_to):
    """Sends, repeats and withdraws days. Returns the corrections that this should make."""
    sales = model.sales

    def lines(key):
        return [{"department": each, "amount": amount} for each, amount in sorted(sales.get(key, {}).items())]

    corrections = []
    days = [on for on, (_, week) in model.calendar.weeks.items() if week == 1]
    for store, on in [(rng.choice(list(model.stores)), rng.choice(days)) for _ in range(54)]:
        key, path, before = (store, on), f"/stores/{store}/sales/{on}", lines((store, on))
        step = rng.choice(["send", "quieten", "repeat", "withdraw"]) if before else "send"
        with someone_in_head_office(rng) as (account, name, token):
            if step == "withdraw":
                del sales[key]
                call("DELETE", f"{path}?reason={step}", token=token)
            else:
                if step == "send":
                    sales[key] = {each: Decimal(rng.randint(-500, 50_000)) / 100 for each in rng.sample(DEPARTMENTS, 2)}
                elif step == "quieten":
                    sales[key] = quiet_day(rng)
                sent = [{**line, "amount": float(line["amount"])} for line in reversed(lines(key))]
                call("PUT", path, {"lines": sent, "reason": step}, token=token)
        if on <= closed_to and lines(key) != before:
            change = {"store": store, "day": str(on), "before": before, "after": lines(key)}
            corrections.append({**change, "reason": step, "by": name, "account": account})
    return corrections


def change_stores(model, rng):
    """Adds a store, and gives one another region, opening and refit. Each region keeps a store."""
    for code in [f"york-{len(model.stores):02}", rng.choice(["bath", "hull", "wells", "york"])]:
        region, opened, settling = rng.choice(["north", "south"]), rng.choice(["2015-01-01", "2022-02-02"]), rng.randint(0, 3)
        first = FIRST_DAY + timedelta(rng.randrange(700))
        refit = {"kind": "refit", "first_day": str(first), "last_day": str(first + timedelta(60))}
        model.stores[code] = Store(region, opened, settling, [tuple(refit.values())])
        call("PUT", f"/stores/{code}", {"name": code, "region": region, "opened_on": opened, "settling_days": settling})
        for old in call("GET", f"/stores/{code}/disruptions")["items"]:
            call("DELETE", f"/stores/{code}/disruptions/{old['id']}")
        call("POST", f"/stores/{code}/disruptions", refit)


def periods(calendar):
    year = calendar.days_of(2023)
    return {"year=2023": year, "year=2023&to_week=1": year[:7], "year=2023&from_week=30&to_week=30": year[203:210]}


def all_reports(query):
    return {
        "pairs": call("GET", f"/reports/pairs?{query}"),
        "growth": call("GET", f"/reports/growth?{query}"),
        "exclusions": list(server.pages(f"/reports/exclusions?{query}&limit=3")),
    }


def check_restatement(model, rng, query, then, now, closed_growth, growth_now):
    nothing = model.figures([], [])
    both = [{"store": store, "closed": then.get(store, {**now[store], "sales": nothing}), "now": now[store]} for store in now]

    def restate(region, store):
        among = "".join(f"&{name}={code}" for name, code in [("region", region), ("store", store)] if code)
        items = list(server.pages(f"/reports/restatement?{query}{among}&limit=2"))
        assert items == [
            item
            for item in both
            if item["closed"] != item["now"]
            and region in [None, item["closed"]["region"], item["now"]["region"]]
            and store in [None, item["store"]]
        ], (query, among)
        return items

    for region in [None, "north", "south"]:
        restate(region, rng.choice(list(now)))

        # Tie the two growth reports together, as finance would.
        items = restate(region, None)
        was, today = (
            next(row["sales"] for row in [report] + report["regions"] if row.get("region") == region)
            for report in [closed_growth, growth_now]
        )
        for part, side in product(["comparable", "excluded", "total"], ["this_year", "last_year"]):
            lost, gained = (
                sum(item[when]["sales"][part][side] for item in items if region in [None, item[when]["region"]])
                for when in ["closed", "now"]
            )
            assert was[part][side] - lost + gained == today[part][side], (query, region)


def check_closes(model):
    """Each close is of 2023's last week, which only ever moves later."""
    rng, picks = random.Random(2), random.Random(3)
    moved = Calendar(FIRST_DAY + timedelta(3), [52, 53, 52], {"fair": ["2023-01-20", "2024-02-20"]})
    published, corrections = [], []
    replace_calendar(model, RETAIL)
    for number, following in enumerate([RETAIL, RETAIL, AWKWARD, AWKWARD, moved, moved], 1):
        print(f"checking close {number}", flush=True)
        published += [
            (query, number, all_reports(query), model.standings(period))
            for query, period in periods(model.calendar).items()
        ]
        closed_to = model.calendar.days_of(2023)[-1]
        close = call("POST", "/closes", {"year": 2023, "week": 53})
        assert (close["number"], close["last_day"]) == (number, str(closed_to))

        replace_calendar(model, following)
        change_stores(model, rng)
        corrections += change_sales(model, rng, closed_to)
        listed = list(server.pages("/corrections?limit=25"))
        assert [{name: row[name] for name in row if name != "at"} for row in listed] == corrections

        today = {
            query: (check_growth(model, query, period), model.standings(period))
            for query, period in periods(model.calendar).items()
        }
        for query, earlier, reports, then in published:
            growth_now, now = today[query]
            assert all_reports(f"{query}&close={earlier}") == reports, (query, earlier)
            check_restatement(model, picks, f"{query}&close={earlier}", then, now, reports["growth"], growth_now)


def main():
    model = Model(RETAIL, FIRST_STORES, DEPARTMENTS)
    set_up(model)
    submit_sales(model)
    check_calendar(model, "the retail calendar", RETAIL, range(1, 54))
    check_calendar(model, "the awkward calendar", AWKWARD, range(1, 54))
    for seed in range(int(os.environ.get("CALENDARS", 12))):
        check_calendar(model, f"random calendar {seed}", random_calendar(seed), [1, 2, 51, 52, 53])
    check_closes(model)


with server.running():
    main()
