#!/usr/bin/env python3
"""Every screen fits the narrowest window for its font, and wider ones. A page test can't choose the font."""
import pathlib, sys

sys.dont_write_bytecode = True
from support import chromium, screens

NARROWEST = {16: 280, 20: 320, 24: 360}
MISFITS = (pathlib.Path(__file__).parent / "support/misfits.js").read_text()


def sizes():
    """Upright and sideways, in steps that are finest where there's least room."""
    for font, narrowest in NARROWEST.items():
        widths = [*range(narrowest, 24 * font, font), *range(24 * font + 1, 40 * font, 2 * font)]
        for width in widths + [rems * font + 1 for rems in [32, 35, 48, 52, 60, 68]]:
            yield width, 640, font
            if width > 480:
                yield width, 320, font


def check(tab, address):
    faults = {}
    for screen in screens.walk(tab, address):
        for width, height, font in sizes():
            tab.resize(width, height, font)
            for fault in tab.run(f"{MISFITS}({font})"):
                faults.setdefault(fault, f"{screen}, {width} by {height} at {font} px")
    assert not faults, "".join(f"\n{place}: {fault}" for fault, place in faults.items())


chromium.run(check)
