#!/usr/bin/env python3
"""Asks for one day's growth of the largest chain, whose 1,000 stores each sell in 700 departments."""
from decimal import Decimal

import server
from server import call, run_sql, timed

GROWTH = "/reports/growth?from=2026-06-07&to=2026-06-07"


def fill_database():
    """Checking the foreign keys would take most of the script's time."""
    run_sql("""
        alter table sale drop constraint sale_store_fkey, drop constraint sale_department_fkey;
        insert into region values ('north', 'North');
        insert into department select 'd' || n, 'A department' from generate_series(1, 700) n;
        insert into store select 'store-' || n, 'A store', 'north', '2020-01-01', 0 from generate_series(1, 1000) n;
        insert into sale select store.code, day, department.code, 1234.56
          from store, unnest(array[date '2025-06-08', date '2026-06-07']) day, department;
        analyze sale""")


def is_flat(row, amount):
    both = {"this_year": amount, "last_year": amount}
    return row["sales"]["comparable"] == both and row["sales"]["growth_percent"] == 0


with server.running():
    for year, first_day in [(2025, "2025-02-02"), (2026, "2026-02-01")]:
        call("PUT", f"/calendar/years/{year}", {"first_day": first_day, "weeks": 52})
    timed("loading", fill_database)

    report = timed("growth", lambda: call("GET", GROWTH))
    assert is_flat(report, Decimal("864192000.00"))
    assert len(report["departments"]) == 700
    assert all(is_flat(row, Decimal("1234560.00")) for row in report["departments"])
    call("POST", "/closes", {"year": 2026, "week": 19})
    for others in ["&region=north", "&close=1"]:
        assert timed(others, lambda: call("GET", GROWTH + others)) == report
