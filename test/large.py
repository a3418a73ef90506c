#!/usr/bin/env python3
"""Times the largest requests. STORES sets the size of the chain, each of whose stores has two years
of sales in 20 departments."""
import os
import time
from concurrent.futures import ThreadPoolExecutor
from decimal import Decimal

import chain
import server
from server import call, run_sql, timed

STORES = int(os.environ.get("STORES", 20))


def set_up():
    chain.add_years(2024, 2025, 2026)
    chain.add_departments(1300)
    chain.spread_stores(STORES)
    for year, amount in [(2024, 1000), (2025, 1025)]:
        chain.sell_daily(chain.first_day_of(year), chain.last_day_of(year), departments=20, amount=amount)


def submit(store, departments, amount, day="2026-02-01"):
    lines = [{"department": f"d{n}", "amount": amount} for n in range(1, departments + 1)]
    call("PUT", f"/stores/store-{store}/sales/{day}", {"lines": lines, "reason": "r" * 200})


def submit_everywhere(day="2026-02-01"):
    with ThreadPoolExecutor(32) as callers:
        list(callers.map(lambda store: submit(store, 20, 1, day), range(1, STORES + 1)))


def submit_during_reports():
    """Asks for more reports at once than the server has database connections."""
    with ThreadPoolExecutor(20) as callers:
        reports = [callers.submit(call, "GET", "/reports/growth?year=2025&to_week=13") for _ in range(20)]
        time.sleep(0.2)
        timed("a submission during 20 reports", lambda: submit(1, 20, 1))
        assert all(report.result() == reports[0].result() for report in reports)


def time_a_close():
    """Every store corrects a day after the close, so every store is restated."""
    periods = {"week": "year=2025&to_week=1", "year": "year=2025"}
    published = {name: call("GET", f"/reports/growth?{period}") for name, period in periods.items()}
    close = timed("a close", lambda: call("POST", "/closes", {"year": 2025, "week": 52}))["number"]

    def restate(period):
        return list(server.pages(f"/reports/restatement?{period}&close={close}"))

    for name, period in periods.items():
        assert timed(f"a {name}'s empty restatement", lambda: restate(period)) == []
    timed("every store's correction at once", lambda: submit_everywhere("2025-02-03"))
    for name, period in periods.items():
        closed = timed(f"a {name}'s growth at the close", lambda: call("GET", f"/reports/growth?{period}&close={close}"))
        assert closed == published[name]
        assert len(timed(f"a {name}'s full restatement", lambda: restate(period))) == STORES


def time_the_largest_corrections():
    """A full page has 500, each of which has the longest submission twice."""
    for at in range(2):
        submit(2, 1300, 9_999_999_999 - at, "2025-02-04")
    run_sql("""
        insert into correction (after_close, store, day, before, after, reason, by, at)
        select after_close, store, day, before, after, reason, by, at
        from correction, generate_series(1, 500) where id = (select max(id) from correction)""")
    page = timed("a full page of corrections", lambda: call("GET", "/corrections?store=store-2"))
    assert len(page["items"]) == 500
    assert len(page["items"][-1]["before"]) == len(page["items"][-1]["after"]) == 1300


def time_a_year_of_zeros():
    """Every line has to be looked at, and every pair is listed. This goes behind the close's back, so it comes last."""
    call("DELETE", "/calendar/holidays/2025-01-26")
    run_sql("update sale set amount = 0 where day < '2025-02-02'; analyze sale")
    year = timed("growth against a year of zeros", lambda: call("GET", "/reports/growth?year=2025"))
    assert [(row["reason"], row["store_days"]) for row in year["left_out"]] == [("no_trade", STORES * 364)]
    items = timed("its exclusions", lambda: list(server.pages("/reports/exclusions?year=2025")))
    assert [entry["reason"] for item in items for entry in item["left_out"]] == ["no_trade"] * STORES * 364


with server.running():
    timed("loading", set_up)

    week = timed("a week's growth", lambda: call("GET", "/reports/growth?year=2025&to_week=1"))
    year = timed("a year's growth", lambda: call("GET", "/reports/growth?year=2025"))
    assert week["sales"]["growth_percent"] == year["sales"]["growth_percent"] == Decimal("2.50")
    assert year["sales"]["comparable"]["this_year"] == STORES * 20 * 364 * 1025

    # A holiday that moves into 2026 has the report read a day that it doesn't count.
    for day in ["2025-01-26", "2026-02-08"]:
        call("PUT", f"/calendar/holidays/{day}", {"name": "fair"})
    books = timed("with an omitted day", lambda: call("GET", "/reports/growth?year=2025"))["last_trading_year"]
    assert books["sales"] == STORES * 20 * 364 * 1000
    assert [row["sales"] for row in books["omitted"] + books["borrowed"]] == [STORES * 20 * 1000, STORES * 20 * 1025]

    # The calendar's first year has every day left out.
    items = timed("a year's exclusions", lambda: list(server.pages("/reports/exclusions?year=2024")))
    assert sum(len(item["left_out"]) for item in items) == STORES * 364

    submit_during_reports()
    timed("every store submitting at once", submit_everywhere)
    timed("a submission near the body's limit", lambda: submit(1, 1300, 9_999_999_999.99))
    today = call("GET", "/reports/growth?from=2026-02-01&to=2026-02-01")
    assert today["sales"]["total"]["this_year"] == (STORES - 1) * 20 + 1300 * Decimal("9999999999.99")

    time_a_close()
    time_the_largest_corrections()
    time_a_year_of_zeros()
