#!/usr/bin/env python3
"""With forced colors, light or dark, the page still shows its papers and gold rims."""
import sys

sys.dont_write_bytecode = True
from support import chromium, screens

COLORS = {
    "coral": "e8553a", "indigo": "2f4b9e", "amber": "d6850a", "teal": "0d6b70", "rose": "e2608f", "pine": "275c3a",
    "gold": "ffd24d",
}

# On each screen, the colors that show in each element that a selector matches.
EXPECTED = {
    "welcome": {".swatch": ["coral indigo", "amber teal", "rose pine", "coral", "indigo"]},
    "inspector": {
        ".tally i": ["coral", "coral", "", "", "indigo", "coral", "", "", "", ""],
        ".player": ["coral", "indigo"],
    },
    "finished game": {".point": ["coral gold"] * 7 + ["indigo gold"] * 5},
    "diagram": {".supplies li": ["coral", "indigo"]},
    "replay": {".moves li": ["amber", "teal"] * 15},
}

# Notes each element that the ordinary page marks with a paper's color or gold, wherever that is.
NOTE_MARKS = """window.marks = [...(document.querySelector("dialog[open]") ?? document).querySelectorAll("*")]
  .filter(it => it.checkVisibility() && !it.closest("svg"))
  .flatMap(it => {
    const paint = [getComputedStyle(it), getComputedStyle(it, "::before")].filter(style => style.content != "none")
      .map(style => [style.background, style.boxShadow, parseFloat(style.borderBottomWidth) && style.borderBottomColor]).join()
    const rgb = hex => `rgb(${hex.match(/../g).map(pair => parseInt(pair, 16)).join(", ")})`
    return Object.entries(%r).filter(([_, hex]) => paint.includes(rgb(hex))).map(([color]) => [it, color])
  })""" % COLORS

LOST_MARKS = """marks.filter(([it, color]) => !colorsIn(it).includes(color))
  .map(([it, color]) => `${it.localName}.${it.className} has lost its ${color}`)"""

# Text and buttons in colors that the person didn't choose, and states that look like their neighbors'.
UNCHOSEN = """{
  const probe = document.body.appendChild(document.createElement("p"))
  const chosen = ["Canvas", "CanvasText", "ButtonFace", "ButtonText", "Field", "FieldText", "GrayText", "Highlight", "HighlightText"]
    .map(name => (probe.style.color = name, getComputedStyle(probe).color))
  probe.remove()
  const isChosen = color => chosen.includes(color) || color.endsWith(", 0)"), faults = []
  for (const it of document.querySelectorAll("body :not(option)")) {
    const style = getComputedStyle(it), name = `${it.localName}.${it.className}`
    if ([...it.childNodes].some(node => node.data?.trim()) && !isChosen(style.color)) faults.push(`${name} has its own text color`)
    if (it.matches("button") && !isChosen(style.backgroundColor)) faults.push(`${name} has its own background`)
  }
  const look = it => [getComputedStyle(it).backgroundColor, getComputedStyle(it).outline].join()
  for (const [marked, rest] of [
    [".to-move", ".player:not(.to-move)"], ["[aria-current]", ".moves button:not([aria-current])"],
    ["[aria-pressed=true]", "[aria-pressed=false]"],
  ]) for (const it of document.querySelectorAll(marked)) {
    if (look(it) == look(document.querySelector(rest))) faults.push(`${marked} isn't marked`)
  }
  faults
}"""


def force_colors(tab, scheme):
    features = {"forced-colors": "active" if scheme else "none", "prefers-color-scheme": scheme or "light"}
    tab.call("Emulation.setEmulatedMedia", features=[{"name": name, "value": value} for name, value in features.items()])
    tab.run("document.getAnimations().forEach(it => it.finish())")


def photograph(tab):
    """Gives the page `colorsIn(element)`, which names the colors that the screen has in and around it."""
    picture = tab.call("Page.captureScreenshot")["data"]
    assert tab.run("""(async (picture, colors) => {
      const bitmap = await createImageBitmap(new Blob([Uint8Array.from(atob(picture), it => it.charCodeAt(0))]))
      const pen = new OffscreenCanvas(bitmap.width, bitmap.height).getContext("2d")
      pen.drawImage(bitmap, 0, 0)
      window.colorsIn = element => {
        const margin = 2, { x, y, width, height } = element.getBoundingClientRect()
        const { data } = pen.getImageData(x - margin, y - margin, width + 2 * margin, height + 2 * margin), counts = {}
        for (let at = 0; at < data.length; at += 4) {
          const color = data[at] << 16 | data[at + 1] << 8 | data[at + 2]
          counts[color] = (counts[color] ?? 0) + 1
        }
        return Object.keys(colors).filter(name => counts[parseInt(colors[name], 16)] >= 20)
      }
      return true
    })(%r, %r)""" % (picture, COLORS))


def check(tab, address):
    faults = []
    tab.resize(1280, 2200, 16)
    for screen in screens.walk(tab, address):
        force_colors(tab, None)
        tab.run(NOTE_MARKS + ", true")
        for scheme in ["light", "dark"]:
            force_colors(tab, scheme)
            photograph(tab)
            faults += [f"{screen}, {scheme}: {fault}" for fault in sorted({*tab.run(LOST_MARKS), *tab.run(UNCHOSEN)})]
            for selector, expected in EXPECTED.get(screen, {}).items():
                found = tab.run(f"[...document.querySelectorAll({selector!r})].map(it => colorsIn(it).join(' '))")
                if found != expected:
                    faults.append(f"{screen}, {scheme}: {selector} has {found}")
    assert not faults, "".join("\n" + fault for fault in faults)


chromium.run(check)
