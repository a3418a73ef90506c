#!/usr/bin/env python3
"""Pages through the corrections while long and short ones are being made, through two servers."""
from concurrent.futures import ThreadPoolExecutor

import chain
import server
from server import call, timed

# Each store's number of lines, and of corrections.
STORES = {"bath": (700, 100), "hull": (1, 1000), "leeds": (1, 1000), "york": (1, 1000)}


def set_up():
    chain.add_years(2026)
    chain.add_departments(700)
    call("PUT", "/regions/north", {"name": "North"})
    for store in STORES:
        chain.put_store(store, "north")
    call("POST", "/closes", {"year": 2026, "week": 19})


def keep_correcting(store, replica):
    size, times = STORES[store]
    for amount in range(times):
        lines = [{"department": f"d{n}", "amount": amount} for n in range(1, size + 1)]
        call("PUT", f"/stores/{store}/sales/2026-06-07", {"lines": lines, "reason": "a race"}, replica)


def follow(path, writers):
    """Asks for a page again until it has a `next`, or the writers have finished."""
    items, after = [], ""
    while True:
        is_over = all(writer.done() for writer in writers)
        page = call("GET", path + after)
        if "next" in page:
            items, after = items + page["items"], f"&after={page['next']}"
        elif is_over:
            return items + page["items"]


with server.running(), server.running(1):
    set_up()
    with ThreadPoolExecutor(6) as callers:
        writers = [callers.submit(keep_correcting, store, at % 2) for at, store in enumerate(STORES)]
        whole = callers.submit(follow, "/corrections?limit=5", writers)
        narrowed = callers.submit(follow, "/corrections?limit=5&store=leeds", writers)
        timed("correcting", lambda: [writer.result() for writer in writers])

    fresh = list(server.pages("/corrections?limit=500"))
    assert len(fresh) == 3100
    assert whole.result() == fresh, f"the reader got {len(whole.result())}"
    assert narrowed.result() == [row for row in fresh if row["store"] == "leeds"]
    for store in STORES:
        own = [row for row in fresh if row["store"] == store]
        assert [row["before"] for row in own] == [[]] + [row["after"] for row in own[:-1]]
