#!/usr/bin/env python3
"""Shows one game against the computer in two windows. Name some opponents to play a game with each."""
import sys, time

sys.dont_write_bytecode = True
from support import chromium, game

# Notes each report of a move that the window shows, however briefly.
WATCH = """{
  window.reports = []
  new MutationObserver(() => {
    const report = document.querySelector(".news p")?.textContent
    if (/inserted|pulled/.test(report) && report != reports.at(-1)) reports.push(report)
  }).observe(document.body, { subtree: true, childList: true, characterData: true })
}"""


def open_both(tab, address, opponent):
    tab.visit(address, "Start folding")
    game.start(tab, opponent)
    other = chromium.Tab(tab.browser)
    other.visit(address, "Your turn")
    return tab, other


def whole_game(tab, address, opponent):
    windows = open_both(tab, address, opponent)
    for window in windows:
        window.run(WATCH)
    while tab.texts(".to-move"):
        if game.news(tab)[0] == "Your turn":
            game.play(tab, game.units(tab, "empty")[:1])
        time.sleep(0.02)

    time.sleep(1)
    seen = [window.run("reports") for window in windows]
    for reports in seen:
        assert len(reports) >= 15
    # A window may be too slow to draw a move, but it never shows one that isn't in the game.
    tab.click("Shelf")
    tab.wait_for("1 finished ball,")
    tab.click(" moves")
    tab.wait_for("Move ")
    moves = tab.texts(".moves b")
    for reports in seen:
        rest = iter(enumerate(moves))
        for report in reports:
            verb = "pulled out" if "pulled" in report else "inserted"
            assert any(report.startswith(f"{['You', opponent][turn % 2]} {verb} {unit}") for turn, unit in rest), (report, reports)
    assert seen[0][-1] == seen[1][-1]


def one_window_closes(tab, address, closing):
    windows = open_both(tab, address, "Boat")
    game.play(tab, ["AB"], pause=0.8)
    tab.browser.call("Target.closeTarget", **windows[closing].target)
    windows[1 - closing].wait_for("Your turn")
    assert game.news(windows[1 - closing])[1].startswith("Boat ")


for opponent in sys.argv[1:] or ["Boat"]:
    chromium.run(lambda tab, address: whole_game(tab, address, opponent))
for closing in [0, 1]:
    chromium.run(lambda tab, address: one_window_closes(tab, address, closing))
