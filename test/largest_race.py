#!/usr/bin/env python3
"""Six people race the longest road on the built server, planting whenever they can, first in a
single race and then on an expedition of six legs. The server is killed partway through each, and at
the end every coin has to be accounted for."""
import contextlib
import http.cookiejar
import json
import os
import re
import subprocess
import time
import urllib.error
import urllib.request
import uuid

LOOTS = [12, 11, 10, 9, 8, 7]
waited_in = set()  # the races in which a turn has been left to play itself


def wait_for_log(pattern):
    for _ in range(600):
        with open("server.log") as log:
            if found := re.search(pattern, log.read(), re.S | re.M):
                return found
        time.sleep(0.05)
    raise TimeoutError(f"the server never logged {pattern}")


def start_server():
    with open("server.log", "w") as log:
        settings = {**os.environ, "SMTP": "log"}
        return subprocess.Popen([os.environ["PROGRAM"]], env=settings, stdout=log, stderr=log)


class Player:
    def __init__(self, name):
        cookies = urllib.request.HTTPCookieProcessor(http.cookiejar.CookieJar())
        self.browser = urllib.request.build_opener(cookies, urllib.request.ProxyHandler({}))
        details = {"name": name, "email": f"{name}@example.com", "password": "a-long-password"}
        self.call("account/join", **details)
        code = wait_for_log(rf'to "{name}@example.com".*?mail: +(\S+)\n')[1]
        self.call("account/join", **details, code=code)

    def call(self, export, **arguments):
        request = urllib.request.Request(
            f"{os.environ['URL']}/_calls/{export}",
            json.dumps(arguments).encode(),
            {"Content-Type": "application/json", "Idempotency-Key": str(uuid.uuid4())},
        )
        with self.browser.open(request, timeout=30) as reply:
            return json.loads(reply.read() or "null")

    def sight(self, code):
        return self.call("games/one", code=code)["scene"]["road"]


def set_off(players, **terms):
    code = players[0].call("lobby/open", terms={"road_length": 25, "pace": "steady", **terms})
    for player, loot in zip(players, LOOTS):
        player.call("lobby/join", code=code)
        player.call("lobby/pack", code=code, loot=loot)
    players[0].call("turns/start", code=code)
    put_in_order(players, code)
    return code


def put_in_order(players, code):
    players.sort(key=lambda player: player.sight(code)["seat"])


def take_turn(players, code, leg=1):
    """Returns False if the race is over."""
    seat = players[0].sight(code).get("turn")
    if seat is None:
        return False
    game = players[seat].call("games/one", code=code)
    sight = game["scene"]["road"]
    if sight.get("turn") != seat:
        return True  # It has just played itself.
    packs = [piece.get("coins") for piece in sight["frames"][-1]["pieces"]]
    assert [i for i, coins in enumerate(packs) if coins is not None] == [seat], packs
    nearby = sight["within_reach"]
    move = {"plant": nearby[sight["round"] % len(nearby)]} if nearby and packs[seat] else "walk"
    if not game["turn_plays_itself"]:
        players[seat].call("turns/move", code=code, round=sight["round"], move=move, leg=leg)
        return True

    # The first such turn of each race is left to the server, and the rest are hurried along.
    assert move == "walk"
    if code not in waited_in:
        waited_in.add(code)
        for _ in range(600):
            if len(players[seat].sight(code)["frames"]) > len(sight["frames"]):
                break
            time.sleep(0.05)
    else:
        # It's refused if the server got there first.
        with contextlib.suppress(urllib.error.HTTPError):
            players[seat].call("turns/move", code=code, round=sight["round"], move=move, leg=leg)
    assert players[seat].sight(code)["frames"][len(sight["frames"])]["happening"] == {"walked": seat}
    return True


def restart():
    global server
    server.kill()
    server.wait()
    server = start_server()
    wait_for_log("^ready")


def coins_eaten(frames):
    return sum(frame["happening"]["bit"][1] for frame in frames if "bit" in frame["happening"])


def go_on_expedition(players):
    code = set_off(players, legs=6)
    for leg in range(1, 7):
        if leg == 4:
            restart()
        if leg > 1:
            for player in players:
                most = player.call("games/one", code=code)["expedition"]["most_loot"]
                player.call("lobby/pack", code=code, loot=most, leg=leg)
            put_in_order(players, code)
        while take_turn(players, code, leg):
            pass

    sights = [players[0].call("games/earlier_leg", code=code, leg=n)["sight"] for n in range(1, 6)]
    eaten = sum(coins_eaten(sight["frames"]) for sight in sights + [players[0].sight(code)])
    accounts = players[0].call("games/one", code=code)["expedition"]["accounts"]
    assert all(len(it["hauls"]) == 6 and it["hoard"] == 0 for it in accounts), accounts
    assert eaten and sum(it["total"] for it in accounts) + eaten == 6 * 42
    assert players[0].call("home/record")["races"] == 2


server = start_server()
try:
    wait_for_log("^ready")
    players = [Player(name) for name in ["ann", "bo", "cy", "di", "ed", "flo"]]
    code = set_off(players)
    for _ in range(20):
        assert take_turn(players, code)

    restart()
    while take_turn(players, code):
        pass

    frames = players[0].sight(code)["frames"]
    brought_home = sum(piece["coins"] for piece in frames[-1]["pieces"])
    assert coins_eaten(frames) and brought_home + coins_eaten(frames) == sum(LOOTS)
    go_on_expedition(players)
    assert len(waited_in) == 2
finally:
    server.kill()
