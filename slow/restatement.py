#!/usr/bin/env python3
"""Times the restatement of 19 weeks for a chain of 1,000 stores, and for one of its ten regions."""
import sys
import time
from datetime import date
from pathlib import Path

sys.path.insert(0, str(Path(__file__).parent.parent / "test"))
import chain
import server
from server import call, timed


def set_up():
    chain.add_years(2025, 2026)
    chain.add_departments(20)
    chain.spread_stores(1000)
    chain.skip_checks_on_sales()
    chain.sell_daily(chain.first_day_of(2025), date(2026, 6, 13), departments=20, amount=100)


def seconds_to_restate(others):
    start = time.monotonic()
    assert call("GET", f"/reports/restatement?year=2026&to_week=19&close=1{others}") == {"items": []}
    return time.monotonic() - start


with server.running():
    timed("loading", set_up)
    call("POST", "/closes", {"year": 2026, "week": 19})

    # The best of three leaves out the first reading from the disk.
    whole, region, store = (
        min(seconds_to_restate(others) for _ in range(3)) for others in ["", "&region=region-3", "&store=store-3"]
    )
    print(f"the chain: {whole:.2f} s, a region: {region:.2f} s, a store: {store:.2f} s")
    assert region < whole / 4 and store < whole / 40
