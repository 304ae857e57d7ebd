#!/usr/bin/env python3
"""Sends the longest lists of ids that fit in a request. Nobody can leave while a change runs."""
import sys, time

sys.dont_write_bytecode = True
from league import Team, league

MADE_UP = [f"{number:06x}" for number in range(200_000)]
MAX_SECONDS = 5  # Each takes under a tenth of a second, and over ten if its work is quadratic.

with league() as cast:
    def start(player_ids, adult_ids):
        return {"plan": {"subject": "Hello", "player_ids": player_ids, "adult_ids": adult_ids}}

    def check(caller, route, arguments, expected):
        began = time.monotonic()
        status, body = caller.ask(route, **arguments)
        seconds = time.monotonic() - began
        assert seconds < MAX_SECONDS, f"{route} took {seconds:.1f} s"
        assert status == expected, f"{route} got {status}: {body[:200]}"

    mayas, danas = [cast.maya.id] * 50_000, [cast.dana.id] * 50_000
    for route, arguments, expected in [
        ("starting/start", start([cast.maya.id], MADE_UP), 400),
        ("starting/start", start(MADE_UP, [cast.dana.id]), 400),
        ("starting/start", start(mayas[:25_000], danas[:25_000]), 200),
        ("starting/is_acceptable", {"adult_ids": MADE_UP}, 200),
        ("starting/is_acceptable", {"adult_ids": danas}, 200),
        ("starting/second_adults", {"player_ids": MADE_UP}, 400),
        ("starting/second_adults", {"player_ids": mayas}, 200),
    ]:
        check(cast.cal, route, arguments, expected)

    hawks = Team(cast, "Hawks", mayas)
    for ids, saving, starting in [(MADE_UP, 400, 403), (mayas, 200, 200)]:
        check(cast.cal, "starting/start", start(ids, [cast.dana.id]), starting)
        check(cast.cal, "starting/second_adults", {"player_ids": ids}, starting)
        was = hawks.lineup | {"player_ids": [cast.maya.id]}
        change = {"was": was, "now": was | {"player_ids": ids}}
        check(cast.registrar, "teams/update", {"id": hawks.id, "change": change}, saving)
        lineup = {"id": hawks.id, "coach_ids": [], "player_ids": ids}
        check(cast.registrar, "teams/would_take_out", lineup, 200)
