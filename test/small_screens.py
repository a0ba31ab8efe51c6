#!/usr/bin/env python3
"""Every screen fits a narrow window, with a larger font too. A page test can't choose the font."""
import sys

sys.dont_write_bytecode = True
from support import chromium, screens

SIZES = [(280, 640, 16), (320, 640, 20), (360, 640, 24)]

SPILLS = """[document.documentElement, ...document.querySelectorAll(".player, .pulls")]
  .filter(it => it.scrollWidth > it.clientWidth)
  .map(it => `${it.className || "the page"} is ${it.scrollWidth - it.clientWidth} px too wide`)"""


def check(tab, address):
    faults = []
    for screen in screens.walk(tab, address):
        for size in SIZES:
            tab.resize(*size)
            faults += [f"{screen} at {size}: {fault}" for fault in tab.run(SPILLS)]
    assert not faults, "\n".join(faults)


chromium.run(check)
