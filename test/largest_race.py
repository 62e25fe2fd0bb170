#!/usr/bin/env python3
"""Six people race the longest road on the built server, planting whenever they can. The server is
killed partway through, and at the end every coin has to be accounted for."""
import http.cookiejar
import json
import os
import re
import subprocess
import time
import urllib.request
import uuid

LOOTS = [12, 11, 10, 9, 8, 7]


def wait_for_log(pattern):
    for _ in range(600):
        with open("server.log") as log:
            if found := re.search(pattern, log.read(), re.S | re.M):
                return found
        time.sleep(0.05)
    raise TimeoutError(f"the server never logged {pattern}")


def start_server():
    with open("server.log", "w") as log:
        settings = {**os.environ, "SMTP": "log"}
        return subprocess.Popen([os.environ["PROGRAM"]], env=settings, stdout=log, stderr=log)


class Player:
    def __init__(self, name):
        cookies = urllib.request.HTTPCookieProcessor(http.cookiejar.CookieJar())
        self.browser = urllib.request.build_opener(cookies, urllib.request.ProxyHandler({}))
        details = {"name": name, "email": f"{name}@example.com", "password": "a-long-password"}
        self.call("account/join", **details)
        code = wait_for_log(rf'to "{name}@example.com".*?mail: +(\S+)\n')[1]
        self.call("account/join", **details, code=code)

    def call(self, export, **arguments):
        request = urllib.request.Request(
            f"{os.environ['URL']}/_calls/{export}",
            json.dumps(arguments).encode(),
            {"Content-Type": "application/json", "Idempotency-Key": str(uuid.uuid4())},
        )
        with self.browser.open(request, timeout=30) as reply:
            return json.loads(reply.read() or "null")

    def sight(self, code):
        return self.call("games/one", code=code)["scene"]["road"]


def set_off(players):
    code = players[0].call("lobby/open", terms={"road_length": 25, "pace": "steady"})
    for player, loot in zip(players, LOOTS):
        player.call("lobby/join", code=code)
        player.call("lobby/pack", code=code, loot=loot)
    players[0].call("turns/start", code=code)
    players.sort(key=lambda player: player.sight(code)["seat"])
    return code


def take_turn(players, code):
    """Returns False if the race is over."""
    seat = players[0].sight(code).get("turn")
    if seat is None:
        return False
    sight = players[seat].sight(code)
    packs = [piece.get("coins") for piece in sight["frames"][-1]["pieces"]]
    assert [i for i, coins in enumerate(packs) if coins is not None] == [seat], packs
    nearby = sight["within_reach"]
    move = {"plant": nearby[sight["round"] % len(nearby)]} if nearby and packs[seat] else "walk"
    players[seat].call("turns/move", code=code, round=sight["round"], move=move)
    return True


server = start_server()
try:
    wait_for_log("^ready")
    players = [Player(name) for name in ["ann", "bo", "cy", "di", "ed", "flo"]]
    code = set_off(players)
    for _ in range(20):
        assert take_turn(players, code)

    server.kill()
    server.wait()
    server = start_server()
    wait_for_log("^ready")
    while take_turn(players, code):
        pass

    frames = players[0].sight(code)["frames"]
    bites = [frame["happening"]["bit"] for frame in frames if "bit" in frame["happening"]]
    brought_home = sum(piece["coins"] for piece in frames[-1]["pieces"])
    assert bites and brought_home + sum(coins for _, coins in bites) == sum(LOOTS)
finally:
    server.kill()
