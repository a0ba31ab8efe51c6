#!/usr/bin/env python3
"""The game outlasts a crash after the clock is put back, and the clearing of the site's data."""
import sys, time

sys.dont_write_bytecode = True
from support import chromium, game


def check(tab, address):
    tab.visit(address, "Start folding")
    game.start(tab, "A friend")
    game.play(tab, ["AB", "KL"], pause=0.6)
    stamp = tab.run("JSON.parse(localStorage.game).stamp")
    tab.run("{ const now = Date.now; Date.now = () => now() - 24 * 60 * 60 * 1000 }")
    tab.click("Undo")
    game.play(tab, ["GH"])
    assert tab.run("JSON.parse(localStorage.game).stamp") == stamp + 2, "the page didn't see the clock go back"
    tab = game.crash(tab, address)
    assert game.units(tab, ",") == ["AB", "GH"] and game.news(tab)[1] == "Indigo inserted GH."

    tab.call("Storage.clearDataForOrigin", origin=tab.run("location.origin"), storageTypes="all")
    time.sleep(1)
    assert tab.run("localStorage.length") == 0 and game.units(tab, ",") == ["AB", "GH"]
    game.play(tab, ["AC"], pause=0.6)
    tab.visit(address + "?again", "Indigo to play")
    assert game.units(tab, ",") == ["AB", "AC", "GH"] and game.news(tab)[1] == "Coral inserted AC."


chromium.run(check)
