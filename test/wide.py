#!/usr/bin/env python3
"""Asks for one day's growth of the largest chain, whose 1,000 stores each sell in 700 departments.
It has to get its figures however long its codes are, and however it's split among its regions.
slow/splits.py tries more splits."""
import random
from collections import Counter
from decimal import Decimal

import chain
import server
from server import call, run_sql, timed

GROWTH = "/reports/growth?from=2026-06-07&to=2026-06-07"
STORES, DEPARTMENTS, REGIONS = 1000, 700, 500


def replace_chain(code_size):
    """Codes are numbers, padded with zeros."""
    code = f"lpad(n::text, {code_size}, '0')"
    run_sql(f"""
        truncate sale;
        delete from store; delete from region; delete from department;
        insert into region select {code}, 'A region' from generate_series(0, {REGIONS - 1}) n;
        insert into department select {code}, 'A department' from generate_series(1, {DEPARTMENTS}) n;
        insert into store select {code}, 'A store', (select min(code) from region), '2020-01-01', 0
          from generate_series(1, {STORES}) n;
        insert into sale select store.code, day, department.code, 1234.56
          from store, unnest(array[date '2025-06-08', date '2026-06-07']) day, department;
        analyze sale""")


def check_figures(group, stores):
    """The group is the chain or a region."""
    assert len(group["departments"]) == DEPARTMENTS
    for row, lines in [(group, stores * DEPARTMENTS)] + [(row, stores) for row in group["departments"]]:
        amount = lines * Decimal("1234.56")
        assert row["sales"]["comparable"] == {"this_year": amount, "last_year": amount}
        assert row["sales"]["growth_percent"] == 0


def check_split(code_size, regions):
    """Puts each store in the region at its place in the list, and returns the chain's report."""
    codes = [str(region).zfill(code_size) for region in regions]
    run_sql(f"update store set region = (array{codes})[code::int]")
    sizes = Counter(codes)
    report = timed(f"codes of {code_size}, {len(sizes)} regions", lambda: call("GET", GROWTH))
    check_figures(report, STORES)
    assert [row["region"] for row in report["regions"]] == sorted(sizes)
    for row in report["regions"]:
        check_figures(row, sizes[row["region"]])
    return report


def evenly(regions):
    return [store % regions for store in range(STORES)]


def unevenly(regions, rng):
    """Every region has a store, and the first has most of the rest."""
    rest = rng.choices(range(regions), [2 * regions] + [1] * (regions - 1), k=STORES - regions)
    return rng.sample(list(range(regions)) + rest, STORES)


def check_chain(code_size, splits):
    """The last split is also tried at a close, and by region."""
    timed("loading", lambda: replace_chain(code_size))
    for regions in splits:
        report = check_split(code_size, regions)
    close = call("POST", "/closes", {"year": 2026, "week": 19})["number"]
    assert timed("at a close", lambda: call("GET", f"{GROWTH}&close={close}")) == report
    first = report["regions"][0]
    narrowed = timed("by region", lambda: call("GET", f"{GROWTH}&region={first['region']}"))
    assert narrowed["regions"] == [first]
    assert (narrowed["sales"], narrowed["departments"]) == (first["sales"], first["departments"])


def set_up():
    chain.add_years(2025, 2026)
    chain.skip_checks_on_sales()


if __name__ == "__main__":
    with server.running():
        set_up()
        check_chain(4, [evenly(1)])
        check_chain(40, [unevenly(100, random.Random(1))])
