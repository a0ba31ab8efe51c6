#!/usr/bin/env python3
"""After a crash, neither the computer nor the person plays over the game that's coming back."""
import json, sys, time

sys.dont_write_bytecode = True
from support import chromium, game

# Keeps every other tab from reading the site's files until `isFreed` is set, as a slow disk would.
HOLD_FILES = """new Promise(held => indexedDB.open("stet-files/").onsuccess = event => {
  const files = event.target.result.transaction("files", "readwrite").objectStore("files")
  const linger = () => { held(true); if (!window.isFreed) files.count().onsuccess = linger }
  linger()
})"""

PRESS_EVERYTHING = """(async () => {
  for (const step of [
    () => [...document.querySelectorAll("button")].find(it => it.innerText == "New game")?.click(),
    () => document.querySelector("form")?.requestSubmit(),
    () => document.querySelector("[aria-label='Unit to inspect'] ~ button")?.click(),
    () => document.querySelector(".page").dispatchEvent(new KeyboardEvent("keydown", { key: "u", bubbles: true })),
  ]) await new Promise(done => setTimeout(done, 200, step()))
  return true
})()"""


def the_computers_moves(tab, address):
    tab.visit(address, "Start folding")
    game.start(tab, "Boat", "Go second")
    for _ in range(4):
        tab.wait_for("Your turn")
        game.play(tab, game.units(tab, "empty")[:1], pause=0.3)
    tab.wait_for("Your turn")
    before = game.news(tab), tab.texts("option, .pulls")
    tab = game.crash(tab, address)
    for pause in [0, 10]:
        time.sleep(pause)
        assert (game.news(tab), tab.texts("option, .pulls")) == before


def a_slow_disk(tab, address):
    tab.visit(address, "Start folding")
    game.start(tab, "Boat", "Go second")
    tab.wait_for("Your turn")
    game.play(tab, game.units(tab, "empty")[:1], pause=0.3)
    thinking = tab.run("({ ...localStorage })")
    tab.wait_for("Your turn")
    before = game.news(tab), tab.texts("option, .pulls")

    # The crash leaves the game on the computer's turn, and the page is slow to learn better.
    holder = game.restart(tab)
    holder.visit(address + "assets/", "Directory listing")
    holder.run(f"Object.assign(localStorage, {json.dumps(thinking)})")
    assert holder.run(HOLD_FILES)
    tab = chromium.Tab(holder.browser)
    tab.visit(address, "Shelf")
    time.sleep(2)
    assert not game.news(tab), f"a game that's out of date is showing: {game.news(tab)}"
    assert tab.run(PRESS_EVERYTHING)
    holder.run("isFreed = true")
    tab.wait_for("Back to your game")
    tab.click("Back to your game")
    tab.wait_for("Your turn")
    assert (game.news(tab), tab.texts("option, .pulls")) == before


for check in [the_computers_moves, a_slow_disk]:
    chromium.run(check)
