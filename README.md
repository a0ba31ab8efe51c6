# Thirty Folds Make a Ball

A game for two on a 30-unit Sonobe ball. Play a friend, or one of three computer opponents. When the
ball is full, the page gives you a diagram to print, for folding that same ball from paper. Finished
games stay on a shelf, to replay or to send as a link.

It's written in Stet, whose pages are experimental. It has been tried only in Chromium.

    stet run --watch    # serves the page, and needs Node 22.15 or later
    stet prove          # proves the claims
    stet test           # runs the tests, which need Chromium
    stet test --scripts # also runs test/ on the built site, which needs Python 3.10 or later
    slow/two_windows.sh # plays seven games in two windows, which the scripts have no time for
    stet release        # writes the site to site/dist

## How to play

- On your turn, **insert** a unit in an empty slot, or **pull** out a rival's loose, striped unit.
- A unit **locks** once both of the neighbors that tuck into it are there, whoever they belong to.
- Three of a point's five units **claim** it. When all thirty are in, more points wins.

Drag the ball to turn it, and click a unit on the ball or on the flat map to play it. With a finger,
tap once to inspect and again to play. With a keyboard, Tab to the ball and use the arrows and Enter.
T turns the ball over, U undoes and H gives a hint. On a phone held sideways, the ball, whose turn it
is and both scores show together, in a window as small as 568 by 320. Scroll down for the rest.

Every screen fits a window **280 pixels wide with a font of 16 px, 320 with 20 px, and 360 with 24 px,**
and any that's wider. Nothing scrolls sideways, no word is cut off or covered, and the text keeps the size
that you chose. With a larger font, a phone held sideways may have one column to scroll down.

In **high contrast,** light or dark, text and buttons have the colors that you chose. Whatever is told by a
paper's color or a gold rim still shows. The card of whoever is to play, the move that you're at and
your choices on the welcome screen are marked in your highlight color.

So that nothing is played or lost by accident:

- A finger's first tap after a move, Undo or a change of screen only inspects.
- The second half of a mouse's double click on the ball or the map does nothing.
- A shortcut acts once, however long its key is held.
- A hint turns the ball to its move, unless you've chosen a unit since asking, or are holding the ball.

The brief left these open, so they're this page's choices:

- A pulled slot can't be refilled on the next turn, or a pull would achieve nothing.
- A lock is for good, even if a neighbor that made it is pulled. A claim isn't: a pull can undo it.
- Six points each is a draw. That's common between equals: the computer draws about half to three
  quarters of its games against itself.

A hint names an insert by its unit, as in "Try GK", and every pull as "pulling out BF".

A hint's **Turned copies skipped** counts the times that the search skipped a position because it had
already weighed a turned copy: a different position on the ball, held still, that a turn makes the
same. A position that's reached again by other moves is skipped too, but isn't counted. Copies among
your own next moves aren't in the figure, since the panel's first line gives those.

## Crashes and other windows

The game is kept in your browser, and every window shows the same one. Any move, Undo or new game from
**two seconds or more before a crash** is there afterwards, with the game's choices and pulls.

- A spare copy of the game goes to the disk after each change. The page reads it as it opens, and until
  then shows neither your game nor the welcome screen. If that takes long, it says that it's looking.
- If the browser won't store the spare, you can still play, and the page says that a crash could lose
  the latest moves.
- A game that an older page saved still opens, and has a spare from then on.
- Each turn of the computer's has one move, the same in every window that's showing the game. It varies
  among equally good moves from game to game, and may answer differently after an Undo.

**Reload any tab that still has an older page open.** Once this page has replaced it at the same address
and opened the game, that tab's saves are refused, and it says "Your changes couldn't be saved on this
device". Its moves then show only there. A page from before the choice of pulls also takes every game for
three each, so it may shelve a finished game a second time, as three each. Only an older page at another
address of the same site can still save over the game, dropping the pulls if it's from before that choice.

This always holds: a move that you've been shown is taken back only by Undo or a new game, even with two
windows open, or a crash two seconds later. That's for one person, who presses in one window at a time. If
two moves are pressed in two windows at once, before either has heard of the other, only the later stands.

## Evening up a game

Each player begins with 0, 1, 2 or 3 **pulls**, as chosen on the welcome screen. It's three each on a
first visit, and in any game, shelf entry or link from an older page. One number is for the paper that
goes first and one for the paper that goes second, whoever plays them. They take effect when the game
starts, and last through Undo and a reload.

A player's card has a hand for each pull that they began with, and fades the spent ones. Rules gives
both numbers unless they're three each. In a replay, the cards, hints and Rules go by that game's.

These always hold:

- Nobody, person or computer, ever pulls more often than they were given.
- A game with three pulls each plays, and is hinted, exactly as it was before there was a choice.

## The shelf, replays and links

Every game goes on the **shelf** as it finishes, and so does a finished game that an older page saved.
The shelf is kept in your browser, newest first, and has no limit.

- Two games are the same if they have the same moves, papers, opponent, side and starting pulls. Side
  doesn't count between friends. A game that's already there stays one entry, in its place.
- Unless the pulls were three each, an entry and Remove's question both give them, first paper first,
  as in "Pulls: Amber 3, Teal 0".
- Remove asks first. A removed game stays off until it's finished or kept again, and is then the newest.
  To remember that, the browser keeps its link, marked as removed.
- If a game can't be stored, the page says so until it has been. The shelf lists it meanwhile, and Keep
  or the next change tries again. A damaged entry is left out, and the rest still show.

Choose an entry to **replay** it. You can go to any move, inspect any unit, ask for a hint and see how
to fold the finished ball, but nothing can be played or undone. Players go by their papers. The
inspector goes to each move's unit, as it does when you play one. In the list of moves, the arrows, Home
and End go from move to move. Your own game waits meanwhile, even on the computer's turn, and comes back
with its ball turned as you left it.

**Copy link** gives the page's address, then `#`, then the first paper, the opponent, your side and the
moves, as in `#amber-crane-second-AB-AE-AC` and so on. Opening it shows the replay, and stores nothing
until you press Keep.

- Unless the pulls were three each, the first paper's number and the second's come before the moves, as
  in `#amber-crane-second-0-2-AB-AE-AC`. Three each is never written, so a link with `3-3` is refused.
- A link with an unknown word, a forbidden move, too few moves or too many is refused whole. Words
  have to be spelled just as the page writes them, capitals included.
- Between friends the page always writes `first`, and reads `second` as the same game.
- Leaving a link's replay takes it out of the address, so a reload shows your own game. The browser's
  Back returns to the link.

These always hold:

- A finished ball leaves the shelf only when you remove it, even with two tabs open.
- The shelf, a replay or a link never changes the game under way. Only a move, Undo or a new game can.
- Every finished game's link opens exactly that game, and no link or shelf entry ever shows a move
  that the rules forbid.

## Known limits

- The diagram can open unasked. If you leave it showing, start a new game in another tab and play that
  out in the first, the last move goes straight to "Fold this ball". Nothing is lost.
- Clearing the site's data doesn't end a game that's showing. Its next move saves it again.

## What's proved

The proofs are about the rules, the search, the ball's layout, the order of saves, links and the shelf's
list. They stop short of the page: what it draws and says, what a press does, and what's stored in the
browser are only tested. Facts about the ball's fixed layout are checked by trying every case when the page is built.

The brief's rules:

- **Each unit belongs to exactly two points,** and each point has five units.
- **A locked unit is never removed,** loosened or recolored, by any run of moves. Undo isn't a move:
  it goes back to an earlier position. The compiler checks that the saved game is written only by a
  move, Undo, a new game, or catching up with a save that's been found. That those happen only when
  they should, and save the right moves, is only tested, as is the spare copy.
- **Positions that differ only by turning the ball get the same evaluation,** with the same score,
  depth and counts. That covers all sixty ways to turn the ball, and no mirror image. Turning it
  doesn't change what's allowed, what a move does or either score.
- **Units on the far side can always be reached.** However the ball is held, the four arrow keys
  lead to the four units that touch this one, and five presses at most lead from any unit to any
  other. Each of the thirty can also be picked at its middle on the flat map, or by its name. That
  the ball then turns to show the unit is only tested.

Playing:

- The moves that are allowed are just those in "How to play", and each is counted once.
  Each puts in or takes out one unit and passes the turn, and only a pull costs a pull or bars a slot.
- **Nobody pulls more often than they were given,** in any game, whoever makes its moves. What a player
  has left is what they began with, less the units that they took out. That a game gets the numbers
  that were chosen on the welcome screen, and keeps them through Undo and a reload, is only tested.
- A game with three each opens in the position that every game used to. That its hints are still the
  same is only tested.
- A unit locks when both of the neighbors that tuck into it are in, and no sooner. They're the next
  units counterclockwise round its two points.
- A point is claimed by whoever has three of its units, and a score is the number of such points. A
  point is sealed, which its gold rim shows, when three alike are locked. It then never changes hands.
- A game is what its moves lead to from an empty ball and its starting pulls, and a saved one is cut off
  at its first forbidden move. Taking back a player's move leaves just the moves before their latest one.
- Whatever the pulls, nobody is ever stuck, and the ball is complete within 42 moves. Then every unit
  is locked, each player has fifteen, every point is claimed, and the higher score wins.
- The order of assembly has every unit once, and makes each tuck once, as the later of its units
  goes in. On a finished ball, each unit belongs to whoever last played in its slot.

The search:

- It gives the same score and good moves as a plain search of the same depth, with no pruning,
  memory or turning. It suggests only moves that are allowed, and at least one in any unfinished game.
- When a hint says "With best play", the search has looked to the end of the game. Its result is then
  the true one, and its moves are just those that lead to it.
- It always ends. That it never panics isn't proved, so these claims, and the one about turning, are
  about the searches that return.

Saves:

- A move, Undo or new game makes a later save than the one before, whatever the clock says. Of two saves,
  the later is chosen, unless its stamp is impossibly high.
- The computer's answer, however late it comes, is never chosen over what the person has done since.
- The computer's move is one of the good moves that it's given to choose from. That every window gives it
  the same ones, and goes by the chosen save, is only tested.

Links and the shelf:

- **Every finished game's link reads back as exactly that game,** with its starting pulls. A link is read
  as a game only if its words spell all of that game and nothing more, though between friends it may
  name either side. A game with three each has no numbers in its link.
- **No link or shelf entry opens if it has a forbidden move,** such as a pull too many for its own
  numbers, or if it stops before the ball is full. Each position in a replay is just what the game's
  moves up to there lead to.
- Of the entries that it can read, the shelf lists every game that's kept and no other, newest first.
  A game that's already on the shelf stays in its place if it's kept again. Any other goes to the front,
  whatever the clock says, though a damaged entry could stay ahead of it.
- The compiler checks that reading a link and switching to its replay stores nothing. That the replay
  then stores nothing until you press Keep is only tested.

## What's only tested

- Any unit can be brought to the front of the ball and picked there, from generated poses and on the
  page. Each arrow leads the way that it points. These rest on sines and cosines.
- The sixty turns move the ball that's drawn rigidly, and the flaps that are drawn are those that lock.
- How deep the search gets within its budget, beyond two moves, and that each opponent outscores the
  one below it, with three pulls each. Before the end, an estimate is only a guess.
- Where no two positions that can still arise are turns of each other, a hint counts no turned copies.
- All that the page shows and does, including the words of a hint, the diagram's steps, gold rims and
  colors read back from its canvases, interrupted gestures, damaged saves and two tabs at once.
- That an older page's saved game opens, with three pulls each if it has no numbers.
- That the game outlasts a killed browser, and that nothing is played over it while it comes back. A power
  cut hasn't been tried. What an older page's tab does was tried by hand.
- That two windows show one move for each turn of the computer's, and that it varies between games.
- That every screen fits at each font, in Chromium with one machine's typefaces, and shows its papers in
  high contrast. Those are scripts, since a page test can't choose either.
- That a tap, click or key plays the move that was meant, and no other.
- That a finished game gets stored, and stays until you press Remove and agree, with two tabs, full or
  refused storage and damaged entries. A shelf of 10,000 games opens in about a second.
- That nothing in a replay plays or undoes a move in your own game, and that a hint stays with its position.
- Getting a link into the clipboard, and out of the address.
- That each picture is painted again if the browser wipes it.

The five pictures of folding a unit were worked out from its geometry, and not tried on paper.

## The code

| In site/src | |
|-|-|
| rules/ | The ball, the moves, the sixty turns and the order of assembly. Start here. |
| search/ | Alpha-beta search, which files a position's turned copies as one. It runs as Wasm, in a worker. |
| record/ | What's chosen before a game, the order of saves, a finished game, its link, and the order of the shelf. |
| shape/ | The geometry of the ball and of the flat map. |
| paint/ | Painting a scene on a 2D canvas. |
| state/ | The saved game and its spare, the shelf, the camera, and what the person is looking at. shown.stet says whose game is on the screen. |
| views/ | The screens. |

Claims stand beside the code that they're about, and longer proofs are in the `_proof` files.
search/best_play.stet defines what the search is proved to find.

It uses Stet's look, icons, dialog, shortcuts, list_keys and extra/gestures. It leaves extra/zoomable,
since the ball turns and doesn't pan, and extra/undo, since the saved moves are already the history. It
leaves tooltips too, which attach to elements, and the units are shapes on a canvas. It leaves
extra/data_table, since the shelf is a list of pictures in one fixed order, and toasts, since a failed
save has to show for just as long as it's true, and a link that wasn't copied has to be selected.
The saved game isn't in storage's `:unsent` area, which outlasts a crash but doesn't say when it's back.
