#!/usr/bin/env python3
"""Closes the books again and again while sales pour in, on a real database."""
import itertools
import threading
import time
from concurrent.futures import ThreadPoolExecutor
from datetime import timedelta

import chain
import server
from server import call

FIRST_DAY = chain.first_day_of(2025)
STORES = [f"store-{n}" for n in range(6)]
REGIONS = [f"region-{n}" for n in range(10)]
WEEKS = 30

amounts = itertools.count(1)
next_week = 1
is_over = threading.Event()


def sell(store, week, amount):
    path = f"/stores/{store}/sales/{FIRST_DAY + timedelta(weeks=week - 1)}"
    call("PUT", path, {"lines": [{"department": "food", "amount": amount}], "reason": "a race"})


def keep_selling(store):
    """Always aims at the week that's about to be closed, with an amount that's never been sent."""
    while not is_over.is_set():
        sell(store, next_week, next(amounts))


def keep_moving():
    """Moves a store and then counts the move in its sales, so the count is never ahead."""
    for count in itertools.count(1):
        chain.put_store("mover", REGIONS[count % len(REGIONS)])
        sell("mover", 1, count)
        if is_over.is_set():
            return


def exclusions(week, others=""):
    query = f"year=2025&from_week={week}&to_week={week}{others}"
    return {item["store"]: item for item in server.pages(f"/reports/exclusions?{query}")}


def total(item):
    return item["sales"]["total"]["this_year"]


def close_each_week():
    """Returns each week's report as it was just after its close."""
    global next_week
    published = {}
    for week in range(1, WEEKS + 1):
        next_week = week
        time.sleep(0.05)
        assert call("POST", "/closes", {"year": 2025, "week": week})["number"] == week
        published[week] = exclusions(week, f"&close={week}")

        # A close is of one moment, for sales and stores alike.
        mover = exclusions(1, f"&close={week}")["mover"]
        assert (REGIONS.index(mover["region"]) - int(total(mover))) % len(REGIONS) in [0, 1], mover
    return published


def check(week, published, corrections):
    """The day's corrections lead from the published figure to today's, without a gap."""
    assert exclusions(week, f"&close={week}") == published, week
    day = str(FIRST_DAY + timedelta(weeks=week - 1))
    for store, now in exclusions(week).items():
        amount = total(published[store])
        for correction in corrections:
            if (correction["store"], correction["day"]) == (store, day):
                assert sum(line["amount"] for line in correction["before"]) == amount, correction
                amount = sum(line["amount"] for line in correction["after"])
        assert amount == total(now), (store, week)


with server.running():
    chain.add_years(2025)
    call("PUT", "/departments/food", {"name": "Food"})
    for region in REGIONS:
        call("PUT", f"/regions/{region}", {"name": region})
    for store in STORES + ["mover"]:
        chain.put_store(store, REGIONS[0])

    with ThreadPoolExecutor(16) as callers:
        busy = [callers.submit(keep_selling, store) for store in STORES + STORES[:2]] + [callers.submit(keep_moving)]
        try:
            published = close_each_week()
        finally:
            is_over.set()
        for each in busy:
            each.result()

    corrections = list(server.pages("/corrections?limit=500"))
    print(f"{next(amounts) - 1} submissions, {len(corrections)} corrections")
    for week, report in published.items():
        check(week, report, corrections)
