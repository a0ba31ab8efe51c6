"""Steps and questions about the game, which the scripts share."""
import json, time

from .chromium import Tab

ALPHABETICAL = "AB AC AD AE AF BC BF BG BK CD CG CH DE DH DI EF EI EJ FJ FK GH GK GL HI HL IJ IL JK JL KL".split()

# An older page's save of a whole game between friends, whose units went in alphabetically.
FINISHED = json.dumps({"setup": {"opponent": "friend"}, "moves": list(range(30))})


def start(tab, *choices):
    """Makes these choices on the welcome screen, and starts the game."""
    tab.wait_for("Play against")
    for choice in choices:
        tab.click(choice)
    tab.run("document.querySelector('form').requestSubmit()")
    tab.wait_for("Looking ahead")


def inspect(tab, unit):
    tab.run(f"""(list => {{
      list.value = "{unit}"
      list.dispatchEvent(new Event("change", {{ bubbles: true }}))
      return new Promise(requestAnimationFrame)
    }})(document.querySelector("select"))""")


def play(tab, units, pause=0):
    for unit in units:
        inspect(tab, unit)
        tab.click(f" {unit}")
        time.sleep(pause)


def units(tab, state):
    """The units whose state the inspector's list gives with this word."""
    return [option[:2] for option in tab.texts("option") if state in option]


def news(tab):
    return tab.texts(".news h2, .news p")


def restart(tab):
    """Kills the browser two seconds from now, and gives a blank tab in the same profile."""
    time.sleep(2)
    tab.browser.kill()
    tab.browser.start()
    return Tab(tab.browser)


def crash(tab, address):
    """Gives a tab with the first game that the page shows after a crash."""
    tab = restart(tab)
    tab.visit(address, "Shelf")
    while not news(tab):
        assert not tab.texts(".welcome"), "the game is gone"
        time.sleep(0.1)
    return tab
