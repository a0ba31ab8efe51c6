#!/usr/bin/env python3
"""Kills Chromium two seconds after the last thing that was done, and opens the page again."""
import sys, time

sys.dont_write_bytecode = True
from support import chromium, game


def moves_and_undo(tab, address):
    tab.visit(address, "Start folding")
    game.start(tab, "A friend")
    game.play(tab, game.ALPHABETICAL[:12], pause=1.5)
    tab = game.crash(tab, address)
    assert game.news(tab) == ["Coral to play", "Indigo inserted CH, which locked CG."], game.news(tab)
    assert tab.texts(".total") == ["2", "1"]
    assert game.units(tab, "locked") == ["AB", "AC", "AD", "BC", "BF", "CG"]

    tab.click("Undo")
    tab = game.crash(tab, address)
    assert game.news(tab)[0] == "Indigo to play"
    assert "CH" in game.units(tab, "empty") and "CG" in game.units(tab, "loose")


def finished_and_new_games(tab, address):
    tab.visit(address, "Start folding")
    game.start(tab, "A friend")
    game.play(tab, game.ALPHABETICAL, pause=0.5)
    tab = game.crash(tab, address)
    assert game.news(tab)[0] == "Coral wins, 7 to 5"
    tab.click("Shelf")
    tab.wait_for("1 finished ball,")

    tab.click("New game")
    game.start(tab, "1 pull for Coral", "2 pulls for Indigo")
    game.play(tab, ["AB", "KL", "KL", "GH"], pause=0.6)
    tab = game.crash(tab, address)
    assert game.units(tab, ",") == ["AB", "GH"] and game.news(tab)[0] == "Coral to play"
    assert tab.texts(".pulls") == ["0 pulls left", "2 pulls left"]
    tab.click("Shelf")
    tab.wait_for("1 finished ball,")


def clock_put_back_and_data_cleared(tab, address):
    tab.visit(address, "Start folding")
    game.start(tab, "A friend")
    game.play(tab, ["AB", "KL"], pause=0.6)
    stamp = tab.run("JSON.parse(localStorage.game).stamp")
    tab.run("{ const now = Date.now; Date.now = () => now() - 24 * 60 * 60 * 1000 }")
    tab.click("Undo")
    game.play(tab, ["GH"])
    assert tab.run("JSON.parse(localStorage.game).stamp") == stamp + 2, "the page didn't see the clock go back"
    tab = game.crash(tab, address)
    assert game.units(tab, ",") == ["AB", "GH"] and game.news(tab)[1] == "Indigo inserted GH."

    tab.call("Storage.clearDataForOrigin", origin=tab.run("location.origin"), storageTypes="all")
    time.sleep(1)
    assert tab.run("localStorage.length") == 0 and game.units(tab, ",") == ["AB", "GH"]
    game.play(tab, ["AC"], pause=0.6)
    tab.visit(address + "?again", "Indigo to play")
    assert game.units(tab, ",") == ["AB", "AC", "GH"] and game.news(tab)[1] == "Coral inserted AC."


for check in [moves_and_undo, finished_and_new_games, clock_put_back_and_data_cleared]:
    chromium.run(check)
