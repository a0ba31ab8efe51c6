#!/usr/bin/env python3
"""Kills Chromium two seconds after the last thing that was done, and opens the page again."""
import sys

sys.dont_write_bytecode = True
from support import chromium, game


def moves_and_undo(tab, address):
    tab.visit(address, "Start folding")
    game.start(tab, "A friend")
    game.play(tab, game.ALPHABETICAL[:12], pause=1.5)
    tab = game.crash(tab, address)
    assert game.news(tab) == ["Coral to play", "Indigo inserted CH, which locked CG."], game.news(tab)
    assert tab.texts(".total") == ["2", "1"]
    assert game.units(tab, "locked") == ["AB", "AC", "AD", "BC", "BF", "CG"]

    tab.click("Undo")
    tab = game.crash(tab, address)
    assert game.news(tab)[0] == "Indigo to play"
    assert "CH" in game.units(tab, "empty") and "CG" in game.units(tab, "loose")


def finished_and_new_games(tab, address):
    tab.visit(address, "Start folding")
    game.start(tab, "A friend")
    game.play(tab, game.ALPHABETICAL, pause=0.5)
    tab = game.crash(tab, address)
    assert game.news(tab)[0] == "Coral wins, 7 to 5"
    tab.click("Shelf")
    tab.wait_for("1 finished ball,")

    tab.click("New game")
    game.start(tab, "1 pull for Coral", "2 pulls for Indigo")
    game.play(tab, ["AB", "KL", "KL", "GH"], pause=0.6)
    tab = game.crash(tab, address)
    assert game.units(tab, ",") == ["AB", "GH"] and game.news(tab)[0] == "Coral to play"
    assert tab.texts(".pulls") == ["0 pulls left", "2 pulls left"]
    tab.click("Shelf")
    tab.wait_for("1 finished ball,")


for check in [moves_and_undo, finished_and_new_games]:
    chromium.run(check)
