#!/usr/bin/env python3
"""With forced colors, light or dark, the page still shows its papers and gold rims."""
import sys

sys.dont_write_bytecode = True
from support import chromium, screens

COLORS = {
    "coral": "e8553a", "indigo": "2f4b9e", "amber": "d6850a", "teal": "0d6b70", "rose": "e2608f", "pine": "275c3a",
    "gold": "ffd24d",
}

# On each screen, the colors that show in each element that a selector matches.
EXPECTED = {
    "welcome": {".swatch": ["coral indigo", "amber teal", "rose pine", "coral", "indigo"]},
    "inspector": {
        ".tally i": ["coral", "coral", "", "", "indigo", "coral", "", "", "", ""],
        ".player": ["coral", "indigo"],
    },
    "finished game": {".point": ["coral gold"] * 7 + ["indigo gold"] * 5},
    "diagram": {".supplies li": ["coral", "indigo"]},
    "replay": {".moves li": ["amber", "teal"] * 15},
}


def force_colors(tab, scheme):
    features = {"forced-colors": "active" if scheme else "none", "prefers-color-scheme": scheme or "light"}
    tab.call("Emulation.setEmulatedMedia", features=[{"name": name, "value": value} for name, value in features.items()])
    tab.run("document.getAnimations().forEach(it => it.finish())")


def photograph(tab):
    """Gives the page `colorsIn(element)`, which names the colors that the screen has in and around it."""
    picture = tab.call("Page.captureScreenshot")["data"]
    assert tab.run("""(async (picture, colors) => {
      const bitmap = await createImageBitmap(new Blob([Uint8Array.from(atob(picture), it => it.charCodeAt(0))]))
      const pen = new OffscreenCanvas(bitmap.width, bitmap.height).getContext("2d")
      pen.drawImage(bitmap, 0, 0)
      window.colorsIn = element => {
        const margin = 2, { x, y, width, height } = element.getBoundingClientRect()
        const { data } = pen.getImageData(x - margin, y - margin, width + 2 * margin, height + 2 * margin), counts = {}
        for (let at = 0; at < data.length; at += 4) {
          const color = data[at] << 16 | data[at + 1] << 8 | data[at + 2]
          counts[color] = (counts[color] ?? 0) + 1
        }
        return Object.keys(colors).filter(name => counts[parseInt(colors[name], 16)] >= 20)
      }
      return true
    })(%r, %r)""" % (picture, COLORS))


def check(tab, address):
    faults = []
    tab.resize(1280, 2200, 16)
    for screen in screens.walk(tab, address):
        for scheme in ["light", "dark"]:
            force_colors(tab, scheme)
            photograph(tab)
            for selector, expected in EXPECTED.get(screen, {}).items():
                found = tab.run(f"[...document.querySelectorAll({selector!r})].map(it => colorsIn(it).join(' '))")
                if found != expected:
                    faults.append(f"{screen}, {scheme}: {selector} has {found}")
    assert not faults, "".join("\n" + fault for fault in faults)


chromium.run(check)
