#!/usr/bin/env python3
"""After a crash, neither the computer nor the person plays over the game that's coming back."""
import sys, time

sys.dont_write_bytecode = True
from support import chromium, game


def the_computers_moves(tab, address):
    tab.visit(address, "Start folding")
    game.start(tab, "Boat", "Go second")
    for _ in range(4):
        tab.wait_for("Your turn")
        game.play(tab, game.units(tab, "empty")[:1], pause=0.3)
    tab.wait_for("Your turn")
    before = game.news(tab), tab.texts("option, .pulls")
    tab = game.crash(tab, address)
    for pause in [0, 10]:
        time.sleep(pause)
        assert (game.news(tab), tab.texts("option, .pulls")) == before


chromium.run(the_computers_moves)
