#!/usr/bin/env python3
"""Times the restatement of 19 weeks for a chain of 1,000 stores, and for one of its ten regions."""
import sys
import time
from pathlib import Path

sys.path.insert(0, str(Path(__file__).parent.parent / "test"))
import server
from server import call, run_sql, timed


def fill_database():
    """Adds the sales a day at a time, as they'd really be laid out."""
    run_sql("""
        alter table sale drop constraint sale_store_fkey, drop constraint sale_department_fkey;
        insert into region select 'region-' || n, 'A region' from generate_series(0, 9) n;
        insert into department select 'd' || n, 'A department' from generate_series(1, 20) n;
        insert into store select 'store-' || n, 'A store', 'region-' || n % 10, '2020-01-01', 0
          from generate_series(1, 1000) n;
        insert into sale select store.code, date '2025-02-02' + n, department.code, 100
          from generate_series(0, date '2026-06-13' - date '2025-02-02') n, store, department
          order by n, store.code;
        analyze sale""")


def seconds_to_restate(others):
    start = time.monotonic()
    assert call("GET", f"/reports/restatement?year=2026&to_week=19&close=1{others}") == {"items": []}
    return time.monotonic() - start


with server.running():
    for year, first_day in [(2025, "2025-02-02"), (2026, "2026-02-01")]:
        call("PUT", f"/calendar/years/{year}", {"first_day": first_day, "weeks": 52})
    timed("loading", fill_database)
    call("POST", "/closes", {"year": 2026, "week": 19})

    # The best of three leaves out the first reading from the disk.
    whole, region, store = (
        min(seconds_to_restate(others) for _ in range(3)) for others in ["", "&region=region-3", "&store=store-3"]
    )
    print(f"the chain: {whole:.2f} s, a region: {region:.2f} s, a store: {store:.2f} s")
    assert region < whole / 4 and store < whole / 40
