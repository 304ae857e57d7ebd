#!/usr/bin/env python3
"""A guardian is in a great many of a child's conversations. One save takes him out of them all."""
import sys, time
from concurrent.futures import ThreadPoolExecutor

sys.dont_write_bytecode = True
from league import league

COUNT = 20_000
MAX_SECONDS = 8  # It takes under a second.

with league() as cast:
    adult_ids = [cast.dana.id, cast.ben.id]
    plan = {"subject": "x" * 120, "player_ids": [cast.maya.id], "adult_ids": adult_ids}
    with ThreadPoolExecutor(16) as pool:
        ids = list(pool.map(lambda _: cast.cal.call("starting/start", plan=plan), range(COUNT)))

    was = next(it["details"] for it in cast.registrar.call("people/list") if it["id"] == cast.maya.id)
    change = {"was": was, "now": was | {"guardian_ids": []}}
    began = time.monotonic()
    cast.registrar.call("people/update", id=cast.maya.id, change=change)
    seconds = time.monotonic() - began
    assert seconds < MAX_SECONDS, f"the save took {seconds:.1f} s"

    assert cast.ben.call("inbox/list") == []
    cast.registrar.call("oversight/allow_back", id=ids[0], adult_id=cast.ben.id)
    barred_ids = {it["id"] for it in cast.registrar.call("oversight/list") if it["barred"]}
    assert barred_ids == set(ids[1:])
