#!/usr/bin/env python3
"""What a page test can't do to the built site: serve it from a folder, paste in its address bar,
refuse it the clipboard or its database, change its shelf unheard, and give it a very long shelf."""
import json, random, sys, time

sys.dont_write_bytecode = True
from support import chromium, game

MOVES = "AB AE AC AF AD BF BC BK BG CH CG CD DE DH DI GH EF EI EJ GL FJ HI FK JL GK IJ IL JK HL KL".split()
LINK = "amber-crane-second-" + "-".join(MOVES)
PULLS = ["", "0-2-", "3-1-"]
LONG_SHELF = 10_000


def links(tab, page):
    tab.visit(page, "Start folding")
    tab.visit(f"{page}#{LINK}", "Move 30 of 30")
    tab.click("See how to fold it")
    tab.wait_for("Fold this ball")
    tab.visit(f"{page}#{LINK}", "Move 30 of 30")

    tab.refuse_clipboard()
    tab.click("Copy link")
    tab.wait_for("wouldn’t copy the link")
    shown = tab.run("document.querySelector('textarea').value")
    assert shown == f"{page}#{LINK}", shown

    tab.click("Keep")
    tab.wait_for("Kept")
    tab.click("Shelf")
    tab.wait_for("1 finished ball")
    assert tab.run("location.href") == page


def store_unheard(tab, entries):
    """Stores each link's entry as Stet stores a file, but tells no tab."""
    files = [
        {"key": f"shelf/{link}", "body": json.dumps(entry), "name": "", "type": "", "lastModified": 0}
        for link, entry in entries.items()
    ]
    assert tab.run("""new Promise(done => indexedDB.open("stet-files/").onsuccess = event => {
      const writing = event.target.result.transaction("files", "readwrite")
      for (const file of %s) writing.objectStore("files").put(file)
      writing.oncomplete = () => done(true)
    })""" % json.dumps(files))


def waking_tab(tab, page):
    # Another tab finished a game and removed it, and this one hears of the game first.
    tab.click("New game")
    store_unheard(tab, {"coral-friend-first-" + "-".join(sorted(MOVES)): "removed"})
    tab.run(f"""document.body.appendChild(document.createElement("iframe"))
      .contentWindow.localStorage.game = {json.dumps(game.FINISHED)}""")
    tab.wait_for("Back to your game")
    time.sleep(1)
    tab.visit(page + "&awake", "The ball is finished")
    tab.click("Shelf")
    tab.wait_for("newest first")
    assert tab.run("document.querySelectorAll('.entry').length") == 1


def long_shelf(tab, page):
    # Any order of the thirty inserts is a game, whatever the pulls. These are all newer than the one
    # that was kept.
    shuffle, now = random.Random(1), int(time.time() * 1000)
    store_unheard(tab, {
        "coral-friend-first-" + PULLS[place % 3] + "-".join(shuffle.sample(MOVES, 30)): {"kept": now + place}
        for place in range(1, LONG_SHELF)
    })
    start = time.time()
    tab.visit(page + "&again", "The ball is finished")
    tab.click("Shelf")
    tab.wait_for(f"{LONG_SHELF:,} finished balls")
    print(f"a shelf of {LONG_SHELF:,} showed in {time.time() - start:.1f} s")
    while not tab.run("scrollTo(0, 1e9), document.body.innerText.includes('Crane played Amber')"):
        time.sleep(0.1)
    assert tab.run("document.querySelectorAll('canvas').length") < 50
    tab.click("Crane played Amber")
    tab.wait_for("Move 30 of 30")


def no_database(tab, page):
    refuse = "indexedDB.open = () => { throw new DOMException('refused', 'SecurityError') }"
    tab.call("Page.addScriptToEvaluateOnNewDocument", source=refuse)
    tab.visit(page, "The ball is finished")
    tab.wait_for("couldn’t store your shelf")
    tab.click("Shelf")
    tab.wait_for("won’t let the page read your shelf")


def check(tab, address):
    tab.call("Page.enable")
    for part in [links, waking_tab, long_shelf, no_database]:
        part(tab, address + "index.html?from=ann")


chromium.run(check)
