#!/usr/bin/env python3
"""Saves a team that has a great many conversations, and one that has every player in the league."""
import sys, time
from concurrent.futures import ThreadPoolExecutor

sys.dont_write_bytecode = True
from league import Team, league

CONVERSATION_COUNT = 10_000
PLAYER_COUNT = 600
MAX_SECONDS = 15  # Each takes under two.


def promptly(what, work):
    began = time.monotonic()
    result = work()
    seconds = time.monotonic() - began
    print(f"{what}: {seconds:.2f} s")
    assert seconds < MAX_SECONDS, f"{what} took {seconds:.1f} s"
    return result


with league() as cast:
    def invite(number):
        household_id = cast.registrar.call("households/add", name=f"home {number}")
        details = {"name": f"player {number}", "household_id": household_id}
        return cast.registrar.call("people/invite", email=f"{number}@example.com", details=details)

    everyone = [invite(number) for number in range(PLAYER_COUNT)]
    squad = Team(cast, "Everyone", everyone)
    talks = [squad.start() for _ in range(20)]
    assert len(promptly("listing the players", lambda: cast.cal.call("starting/players"))) == PLAYER_COUNT
    promptly("naming the adults", lambda: cast.cal.call("starting/second_adults", player_ids=[], team_id=squad.id))
    promptly("taking everyone off", lambda: squad.save([cast.maya.id]))
    promptly("putting them back", lambda: squad.save(everyone))
    assert cast.ben.call("messages/timeline", id=talks[0], count=1)["entry_count"] == PLAYER_COUNT + 3

    hawks = Team(cast, "Hawks", [cast.maya.id])
    with ThreadPoolExecutor(16) as pool:
        ids = list(pool.map(lambda _: hawks.start(cast.ben.id), range(CONVERSATION_COUNT)))

    warned = promptly("the warning", lambda: hawks.would_take_out([everyone[0]]))
    assert warned == ["ben"]
    promptly("swapping a player", lambda: hawks.save([everyone[0]]))
    listed = promptly("her guardian's list", lambda: cast.ben.call("inbox/list"))
    assert {it["id"] for it in listed if it["place"] == "cut_off"} == set(ids + talks)
    barred_ids = {it["id"] for it in cast.registrar.call("oversight/list") if it["barred"]}
    assert barred_ids == set(ids + [cast.talk])  # Cal lost that one when Maya first went.
