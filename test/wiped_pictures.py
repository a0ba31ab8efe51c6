#!/usr/bin/env python3
"""A browser that loses its graphics process wipes each canvas, and then fires `contextrestored`.
A page test can't wipe one, so this does the same to the built site, in Chromium."""
import json, sys

sys.dont_write_bytecode = True
from support import chromium, game

# Each screen's words, how many pictures the page then has, and the button that leads to the next.
SCREENS = [
    ("The ball is finished", 2, "Rules"),
    ("How to play", 6, "Close"),
    ("The ball is finished", 2, "See how to fold it"),
    ("Fold this ball", 7, "New game"),
    ("Play against", 1, "Shelf"),
    ("1 finished ball", 1, "30 moves"),
    ("Move 30 of 30", 2, "Back to your game"),
]

# Wipes the pictures, and gives how many there are and the labels of those that don't come back.
WIPE = """(async () => {
  const frames = async () => { for (let i = 0; i < 5; i++) await new Promise(requestAnimationFrame) }
  const ink = it => it.getContext("2d").getImageData(0, 0, it.width, it.height).data
    .reduce((sum, byte) => sum + byte, 0)
  await frames()
  const pictures = [...document.querySelectorAll("canvas")], before = pictures.map(ink)
  for (const it of pictures) {
    it.getContext("2d").reset()
    it.dispatchEvent(new Event("contextrestored"))
  }
  await frames()
  // A canvas that has been read may be drawn by the CPU, which smooths edges a little differently.
  const lost = pictures.filter((it, i) => !(Math.abs(ink(it) / before[i] - 1) < 0.01))
  return [pictures.length, lost.map(it => it.ariaLabel)]
})()"""


def check(tab, address):
    tab.call("Page.enable")
    save = f"localStorage.game = {json.dumps(game.FINISHED)}"
    tab.call("Page.addScriptToEvaluateOnNewDocument", source=save)
    # Otherwise the welcome screen's ball spins, and is painted again at each frame anyway.
    stillness = {"name": "prefers-reduced-motion", "value": "reduce"}
    tab.call("Emulation.setEmulatedMedia", features=[stillness])
    tab.call("Page.navigate", url=address)
    for text, pictures, way_on in SCREENS:
        tab.wait_for(text)
        found = tab.run(WIPE)
        assert found == [pictures, []], (text, found)
        tab.click(way_on)


chromium.run(check)
