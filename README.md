# Thirty Folds Make a Ball

This web page is a game for two, played by slotting paper units into a Sonobe ball. Thirty units meet in
fives at twelve points. When the ball is full, the page gives you a diagram for folding that same ball
from paper. Finished games stay on a shelf, to replay or to send as a link.

It's written in Stet, whose pages are experimental, and it has been tried only in Chromium. Run the first
of these commands, and open the address that it prints.

    stet run --watch    # serves the page, and needs Node 22.15 or later
    stet prove          # proves the claims
    stet test           # runs the tests, which need Chromium
    stet test --scripts # also runs test/ on the built site, which needs Python 3.10 or later
    slow/two_windows.sh # plays seven games in two windows, which takes a few minutes
    stet release        # writes the site to site/dist

## How to play

On the welcome screen, choose an opponent, two papers, your side and each player's pulls. You can play
a friend on the same screen, or one of three computer opponents. **Boat** is the gentlest, and looks one
move ahead. **Crane** looks two ahead. **Dragon** is the strongest, and searches as deeply as a hint does.

The points are lettered A to L, and each unit is named for the two that it joins, as AB is.

- On your turn, **insert** a unit in an empty slot, or spend a **pull** to take out a rival's loose, striped
  unit. A pulled slot can't be refilled on the next turn.
- A unit **locks** once both of the neighbors that tuck into it are there, whoever they belong to. It stays
  locked even if one of them is pulled.
- Three of a point's five units **claim** it, though a pull can undo that. When three alike are locked, the
  point is **sealed,** and gets a gold rim.
- When all thirty units are in, whoever has more points wins. Six each is a draw, which is common between equals.

Drag the ball to turn it, and click a unit on the ball or on the flat map to play it. With a finger, tap
once to inspect and again to play. With a keyboard, Tab to the ball and use the arrows and Enter. T turns
the ball over, U undoes and H gives a hint.

### An example

On a first visit, choose "A friend" and press "Start folding". For each move, pick its unit from the list
that says "Inspect a unit…", and press the button under it.

| Move | The page says |
|-|-|
| AB | Coral inserted AB. |
| AC | Indigo inserted AC. |
| BF | Coral inserted BF, which locked AB. |
| BF | Indigo pulled out BF. |
| AD | Coral inserted AD. |
| KL | Indigo inserted KL. |
| AE | Coral inserted AE, which claimed point A. |

Now fill the empty slots in alphabetical order, from AF to JL. The page says "Coral wins, 8 to 4".
Press "See how to fold it" for the diagram, which you can print. The game is now on your shelf too, and its
link is the page's address followed by this:

    #coral-friend-first-AB-AC-BF-BF-AD-KL-AE-AF-BC-BF-BG-BK-CD-CG-CH-DE-DH-DI-EF-EI-EJ-FJ-FK-GH-GK-GL-HI-HL-IJ-IL-JK-JL

## Rules that always hold

1. Each unit belongs to exactly two points, and a locked unit is never removed, short of undoing moves.
2. Positions that differ only by turning the ball get the same evaluation.
3. Units on the far side can always be reached for inspection.
4. Nobody, person or computer, pulls more often than they were given.
5. Only a move, Undo or a new game changes the game under way, and never the shelf, a replay or a link. A
   move that you've been shown is taken back only by Undo or a new game, even with two windows open.
6. A move, Undo or new game outlasts a crash two seconds later, along with the game's choices and pulls.
7. A finished ball leaves the shelf only when you remove it, even with two tabs open.
8. Every finished game's link opens exactly that game, and no link or shelf entry shows a forbidden move.

## The other rules

### Pulls

- Each player begins with 0, 1, 2 or 3 pulls, and it's three each on a first visit. The two numbers belong
  to the first paper and the second, whoever plays them. They take effect when the game starts, and last
  through Undo and a reload.
- A player's card has a hand for each pull that they began with, and fades the spent ones.
- Unless they're three each, both numbers are given by Rules, a shelf entry, Remove's question and a link,
  with the first paper's first, as in "Pulls: Amber 3, Teal 0".

### Hints and the computer

- A hint names an insert by its unit, as in "Try GK", and every pull as "pulling out BF". It turns the ball
  to its move, unless you're holding the ball or have chosen a unit since asking.
- "Turned copies skipped" counts the times that the search skipped a position because it had already weighed
  a different one that a turn makes the same. It doesn't count a position that's reached again by other
  moves, or copies among your own next moves, which the panel's first line gives.
- The computer makes one move on each turn, the same in every window. It varies among its good moves from
  game to game, and may answer differently after an Undo.

### Controls and screens

- A finger's first tap after a move, Undo or a change of screen only inspects. The second half of a double
  click on the ball or the map does nothing. A shortcut acts once, however long its key is held.
- Every screen fits a window 280 pixels wide with a font of 16 px, 320 with 20 px, and 360 with 24 px, and
  any that's wider. Nothing scrolls sideways, no word is cut off or covered, and the text keeps your size.
- A phone held sideways shows the ball, whose turn it is and both scores together, down to 568 by 320, with
  the rest below. With a larger font, it may have one column to scroll down.
- In high contrast, light or dark, text and buttons have your colors, and papers and gold rims still show.
  Your highlight color marks whose turn it is, the move that you're at and your choices on the welcome screen.

### Saving

- The game is kept in your browser, and every window shows the same one. A damaged save is cut off at its
  first forbidden move.
- A spare copy goes to the disk after each change. Until the page has read it, neither your game nor the
  welcome screen shows, and if that takes long, the page says that it's looking.
- If the browser won't store the spare, you can still play, and the page says that a crash could lose the
  latest moves.
- A game that an older version of the page saved opens too. It gets a spare, and goes on the shelf if it's
  finished. A save, shelf entry or link with no numbers has three pulls each.

### The shelf and replays

- Every game goes on the shelf as it finishes. The shelf is kept in your browser, newest first, with no limit.
- Two games are the same if they have the same moves, papers, opponent, side and starting pulls, though side
  doesn't count between friends. A game that's already there stays one entry, in its place.
- Remove asks first. The browser then keeps the game's link, marked as removed, so that it stays off until
  it's finished or kept again. It then comes back as the newest.
- If a game can't be stored, the page says so until it has been. The shelf lists it meanwhile, and Keep or the
  next change tries again. A damaged entry is left out, and the rest still show.
- Choose an entry to replay it. You can go to any move, inspect any unit, ask for a hint and see the diagram,
  but not play or undo. Players go by their papers, and the cards, hints and Rules go by that game's pulls.
- The inspector goes to each move's unit, as it does in play. The arrows, Home and End go through the list
  of moves.
- Your own game waits during a replay, even on the computer's turn, and comes back turned as you left it.

### Links

- "Copy link" gives the page's address and `#`, and then the first paper, the opponent, your side, any numbers
  of pulls and the moves. Here are the example's moves against Crane, with no pulls for Amber and one for Teal:

      #amber-crane-second-0-1-AB-AC-BF-BF-AD-KL-AE-AF-BC-BF-BG-BK-CD-CG-CH-DE-DH-DI-EF-EI-EJ-FJ-FK-GH-GK-GL-HI-HL-IJ-IL-JK-JL

- Opening a link shows its replay, and stores nothing until you press Keep.
- A link is refused whole if it has a forbidden move, too few moves or too many, or any word that the page
  wouldn't write, so capitals matter and `3-3` is refused. Between friends the page writes `first`, but it
  reads `second` too.
- Leaving a link's replay takes the link out of the address, so a reload shows your own game. The browser's
  Back returns to the link.

## Known limits

- Rule 5 is for one person, who presses in one window at a time. Of two moves that are pressed in two windows
  at once, before either has heard of the other, only the later is kept.
- Clearing the site's data doesn't end a game that's showing. Its next move saves it again.
- The diagram can open unasked. If you leave it showing, start a new game in another tab and play that out in
  the first, the last move goes straight to "Fold this ball". Nothing is lost.
- Reload any tab that has an older version of the page. Once this one has opened the game at the same address,
  that tab says "Your changes couldn't be saved on this device", and its moves show only there. An older page
  at another address of the same site can still save over the game. One from before the choice of pulls takes
  every game for three each, so it drops the numbers when it saves, and may shelve a game a second time.

## What's proved

The proofs stop short of the page. What it draws and says, what a press does and what the browser stores are
only tested. Facts about the ball's fixed layout are checked by trying every case when the page is built.

**The proofs assume** that the search's `evaluate`, `Saved.followed_by` and `Saved.answered` return. A claim
says nothing about a call that panics, and it isn't proved that those three never do. The proofs also assume
that memory and time don't run out and that nothing is canceled, and they trust Stet's compiler, libraries
and runtime.

**Playing**

- Rules 1 and 4 hold for any run of moves. Each point has five units, a locked unit is never loosened or
  recolored, and a sealed point never changes hands. A player's pulls are those that they began with, less
  the units that they took out.
- Moves, locks, claims, seals and the winner are as "How to play" says, and each allowed move is counted once.
  The neighbors that lock a unit are the next ones counterclockwise round its two points.
- A game is what its moves lead to from an empty ball and its starting pulls, up to any that's forbidden.
  Taking back a player's move leaves just the moves before their latest one.
- Nobody is ever stuck, and the ball is complete within 42 moves. Then every unit is locked, each player has
  fifteen, and every point is claimed.
- For rule 3, the four arrow keys lead to the four units that touch this one, however the ball is held, and
  five presses at most lead to any other. Each unit can also be picked by name, or at its middle on the map.
- The order of assembly has every unit once, and makes each tuck once, as the later of its units goes in. On a
  finished ball, each unit belongs to whoever last played in its slot.

**The search**

- Rule 2 holds for the score, depth and counts, under all sixty turns and no mirror image. A turn doesn't
  change what's allowed, what a move does or either score.
- The search always ends, and gives the same score and good moves as a plain one of the same depth, with no
  pruning, memory or turning. It suggests only allowed moves, and at least one in any unfinished game.
- A search that calls itself exact, which a hint words as "With best play", has looked to the end of the game.
  Its result is the true one, and a hint's moves are just those that lead to it.

**Saves**

- A move, Undo or new game makes a later save than the one before, whatever the clock says. Of two saves, the
  later is chosen, unless its stamp is impossibly high.
- The computer's move is one of the good moves that it's given. However late it comes, it's never chosen over
  what the person has done since.
- The compiler checks that the saved game is written only by a move, Undo, a new game, or catching up with a
  save that's been found. It also checks that reading a link and switching to its replay stores nothing.

**Links and the shelf**

- Rule 8 holds for reading and writing links and entries. A link is read as a game only if its words spell all
  of a finished game and nothing more, though between friends it may name either side. Each position in a
  replay is what the moves up to there lead to.
- Of the entries that it can read, the shelf lists every kept game and no other, newest first. A game that's
  kept again stays in its place. Any other goes to the front, whatever the clock says, though a damaged entry
  could stay ahead of it.

## What's only tested

- Rules 5, 6 and 7 are tested with a killed browser, two windows, full or refused storage and damaged saves.
  So are the spare copy, and that every window gives the computer the same moves to choose from. A power cut
  hasn't been tried, and an older page's tab was tried only by hand.
- Page tests check that a game gets the pulls that were chosen, and that a tap, click or key plays the move that
  was meant. They read back the words, the diagram's steps and each canvas's colors, and play the example above.
- The drawn ball rests on sines and cosines. So it's only tested that it turns to show any unit, that each
  arrow leads the way that it points, and that its turns and flaps are those of the rules.
- Tests show how deep the search gets beyond two moves, that it counts no turned copies where there are none,
  and that each opponent outscores the one below it with three pulls each. Before the end, an estimate is a guess.
- Scripts check the fonts and high contrast with one machine's typefaces, that a picture is painted again if
  the browser wipes it, and that a shelf of 10,000 games opens, which takes about a second.

The five pictures of folding a unit were worked out from its geometry, and not tried on paper.

## The code

| In site/src | What it has |
|-|-|
| rules/ | The ball, the moves, the sixty turns and the order of assembly. Start here. |
| search/ | Alpha-beta search, which runs as Wasm in a worker. best_play.stet defines what it's proved to find. |
| record/ | A game's choices, its players' names, the order of saves, links and the order of the shelf. |
| shape/ | The geometry of the ball and of the flat map. |
| paint/ | Painting a scene on a 2D canvas. |
| state/ | The game under way and its saving, the shelf, the camera, and in shown.stet, whose game is showing. |
| views/ | The screens and their parts, each beside its styles. |

Claims and tests stand beside the code that they're about, and longer proofs are in the `_proof` files.

The page uses Stet's look, icons, dialog, shortcuts, list_keys and extra/gestures. It leaves these:

- extra/zoomable is for a picture that pans, and the ball turns.
- extra/undo isn't needed, since the saved moves are already the history.
- Tooltips attach to elements, and the units are shapes on a canvas.
- extra/data_table doesn't suit the shelf, which is a list of pictures in one fixed order.
- Toasts go away, but a failed save has to show for as long as it's true, and an uncopied link has to be selected.
- Storage's `:unsent` area outlasts a crash, but doesn't say when it's back.
