#!/usr/bin/env python3
"""A coach buries a message under more text than one request may hold. It can still be read."""
import sys
from concurrent.futures import ThreadPoolExecutor

sys.dont_write_bytecode = True
from league import league

FLOOD_SIZE = 20_000
LONGEST = "😀" * 4_000

with league() as cast:
    def say(text):
        cast.cal.call("messages/post", id=cast.talk, typed_from=1, text=text)

    say("Our secret")
    with ThreadPoolExecutor(16) as pool:
        list(pool.map(say, [LONGEST] * FLOOD_SIZE))

    # Every conversation's screen waits for this list.
    assert [it["id"] for it in cast.ben.call("inbox/list")] == [cast.talk]
    lines = cast.ben.call("messages/timeline", id=cast.talk, count=FLOOD_SIZE + 2)["lines"]
    assert "Our secret" in str(lines[1])
