"""A walk through every screen."""
import time

from . import game

MOVES = "-".join(game.ALPHABETICAL)


def walk(tab, address):
    """Stops at each screen, and gives its name."""
    tab.visit(address, "Start folding")
    yield "welcome"
    tab.click("Shelf")
    tab.wait_for("The shelf is empty")
    yield "empty shelf"
    tab.click("New game")
    game.start(tab, "A friend")
    yield "new game"
    tab.click("Hint")
    tab.wait_for("Moves ahead")
    yield "hint"
    tab.click("Rules")
    tab.wait_for("How to play")
    yield "rules"
    tab.click("Close")
    game.play(tab, game.ALPHABETICAL[:3])
    game.inspect(tab, "AB")
    yield "inspector"
    tab.click("New game")
    tab.wait_for("Start over")
    yield "welcome back"
    tab.click("Back to your game")
    tab.wait_for("Looking ahead")
    game.play(tab, game.ALPHABETICAL[3:])
    yield "finished game"
    tab.click("See how to fold it")
    tab.wait_for("Fold this ball")
    yield "diagram"

    tab.visit(f"{address}#amber-dragon-second-3-0-{MOVES}", "Move 30 of 30")
    tab.click("Keep")
    tab.wait_for("Kept")
    yield "replay"
    tab.refuse_clipboard()
    tab.visit(f"{address}#coral-dragon-second-AB-AC-AD-AD-AE-AD-{MOVES[12:]}", "Move 32 of 32")
    tab.click("Previous")
    tab.click("Hint")
    tab.wait_for("Moves ahead")
    tab.click("Copy link")
    tab.wait_for("wouldn’t copy the link")
    yield "replay with a hint"
    tab.click("Shelf")
    tab.wait_for("2 finished balls")
    yield "shelf"
    tab.click("Remove")
    tab.wait_for("Remove this ball?")
    yield "question"
    tab.click("Cancel")
    while tab.texts("dialog"):
        time.sleep(0.1)
    tab.visit(f"{address}#coral-heron", "This link doesn")
    yield "refused link"
    tab.click("Start a new game")
    game.start(tab, "Dragon", "Go second")
    tab.wait_for("Your turn")
    yield "against the computer"
