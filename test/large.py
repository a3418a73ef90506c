#!/usr/bin/env python3
"""Times the largest requests. STORES sets the size of the chain, each of whose stores has two years
of sales in 20 departments."""
import os
import subprocess
import time
from concurrent.futures import ThreadPoolExecutor
from decimal import Decimal

import server
from server import call

STORES = int(os.environ.get("STORES", 20))


def timed(what, action):
    start = time.monotonic()
    result = action()
    print(f"{what}: {time.monotonic() - start:.2f} s", flush=True)
    return result


def fill_database():
    """Adds the sales a day at a time, as they'd really be laid out."""
    statements = f"""
        insert into region select 'region-' || n, 'A region' from generate_series(0, 9) n;
        insert into department select 'd' || n, 'A department' from generate_series(1, 1300) n;
        insert into store select 'store-' || n, 'A store', 'region-' || n % 10, '2020-01-01', 0
          from generate_series(1, {STORES}) n;
        insert into sale
          select code, date '2024-02-04' + n, 'd' || d, case when n < 364 then 1000 else 1025 end
          from generate_series(0, 727) n, store, generate_series(1, 20) d order by n, code;
        analyze sale"""
    psql = ["psql", "-q", "-v", "ON_ERROR_STOP=1", os.environ["DATABASE_URL"]]
    subprocess.run(psql, input=statements, text=True, check=True)


def submit(store, departments, amount):
    lines = [{"department": f"d{n}", "amount": amount} for n in range(1, departments + 1)]
    call("PUT", f"/stores/store-{store}/sales/2026-02-01", {"lines": lines})


def close_the_day():
    with ThreadPoolExecutor(32) as callers:
        list(callers.map(lambda store: submit(store, 20, 1), range(1, STORES + 1)))


def submit_during_reports():
    """Asks for more reports at once than the server has database connections."""
    with ThreadPoolExecutor(20) as callers:
        reports = [callers.submit(call, "GET", "/reports/growth?year=2025&to_week=13") for _ in range(20)]
        time.sleep(0.2)
        timed("a submission during 20 reports", lambda: submit(1, 20, 1))
        assert all(report.result() == reports[0].result() for report in reports)


with server.running():
    for year, first_day in [(2024, "2024-02-04"), (2025, "2025-02-02"), (2026, "2026-02-01")]:
        call("PUT", f"/calendar/years/{year}", {"first_day": first_day, "weeks": 52})
    timed("loading", fill_database)

    week = timed("a week's growth", lambda: call("GET", "/reports/growth?year=2025&to_week=1"))
    year = timed("a year's growth", lambda: call("GET", "/reports/growth?year=2025"))
    assert week["sales"]["growth_percent"] == year["sales"]["growth_percent"] == Decimal("2.50")
    assert year["sales"]["comparable"]["this_year"] == STORES * 20 * 364 * 1025

    # A holiday that moves into 2026 has the report read a day that it doesn't count.
    for day in ["2025-01-26", "2026-02-08"]:
        call("PUT", f"/calendar/holidays/{day}", {"name": "fair"})
    books = timed("with an omitted day", lambda: call("GET", "/reports/growth?year=2025"))["last_trading_year"]
    assert books["sales"] == STORES * 20 * 364 * 1000
    assert [row["sales"] for row in books["omitted"] + books["borrowed"]] == [STORES * 20 * 1000, STORES * 20 * 1025]

    # The calendar's first year has every day left out.
    items = timed("a year's exclusions", lambda: list(server.pages("/reports/exclusions?year=2024")))
    assert sum(len(item["left_out"]) for item in items) == STORES * 364

    submit_during_reports()
    timed("every store submitting at once", close_the_day)
    timed("a submission near the body's limit", lambda: submit(1, 1300, 9_999_999_999.99))
    today = call("GET", "/reports/growth?from=2026-02-01&to=2026-02-01")
    assert today["sales"]["total"]["this_year"] == (STORES - 1) * 20 + 1300 * Decimal("9999999999.99")
