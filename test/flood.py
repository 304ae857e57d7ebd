#!/usr/bin/env python3
"""A coach buries a message under more text than one request may hold. It can still be read."""
import sys
from concurrent.futures import ThreadPoolExecutor

sys.dont_write_bytecode = True
from league import Team, league

FLOOD_SIZE = 20_000
LONGEST = "😀" * 4_000

with league() as cast:
    hawks = Team(cast, "Hawks", [cast.maya.id])
    talk = hawks.start()

    def say(text):
        cast.cal.call("messages/post", id=talk, typed_from=1, text=text)

    say("Our secret")
    with ThreadPoolExecutor(16) as pool:
        list(pool.map(say, [LONGEST] * FLOOD_SIZE))

    # Whatever any screen asks for, on behalf of anyone, is answered, and is of a modest size.
    asked = [(cast.registrar, "oversight/list", {})]
    asked += [(cast.dana, "membership/addable", {"id": talk})]
    asked += [(cast.cal, "starting/own_teams", {}), (cast.registrar, "teams/list", {})]
    for reader in [cast.ben, cast.dana, cast.maya, cast.cal]:
        asked += [
            (reader, "inbox/list", {}),
            (reader, "conversations/summary", {"id": talk}),
            (reader, "messages/timeline", {"id": talk, "count": FLOOD_SIZE}),
        ]

    def check(asked):
        for reader, route, arguments in asked:
            status, body = reader.ask(route, **arguments)
            assert status == 200 and len(body) < 10_000_000, f"{route} got {status}: {body[:200]}"

        assert {it["id"] for it in cast.ben.call("inbox/list")} == {talk, cast.talk}
        lines = cast.ben.call("messages/timeline", id=talk, count=100, until=100)["lines"]
        assert "Our secret" in str(lines[1])

    check(asked)

    # The same goes once Maya is off the team, which takes Cal out.
    assert hawks.would_take_out([]) == ["cal"]
    hawks.save([])
    check([it for it in asked if it[0] is not cast.cal])
    cast.dana.call("membership/leave", id=talk)
