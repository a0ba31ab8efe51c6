# Thirty Folds Make a Ball

A game for two on a 30-unit Sonobe ball. Play a friend, or one of three computer opponents. When the
ball is full, the page gives you a diagram to print, for folding that same ball from paper.

It's written in Stet, whose pages are experimental. It has been tried only in Chromium.

    stet run --watch    # serves the page, and needs Node 22.15 or later
    stet prove          # proves the claims
    stet test           # runs the tests, which need Chromium
    stet release        # writes the site to site/dist

## How to play

- On your turn, **insert** a unit in an empty slot, or **pull** out a rival's loose, striped unit.
- A unit **locks** once both of the neighbors that tuck into it are there, whoever they belong to.
- Three of a point's five units **claim** it. When all thirty are in, more points wins.

Drag the ball to turn it, and click a unit on the ball or on the flat map to play it. With a finger,
tap once to inspect and again to play. With a keyboard, Tab to the ball and use the arrows and Enter.
T turns the ball over, U undoes and H gives a hint. The game is kept in your browser. On a phone
held sideways, the ball, whose turn it is and both scores show together, in a window as small as
568 by 320. Scroll down for the rest.

The brief left these open, so they're this page's choices:

- Each player has three pulls.
- A pulled slot can't be refilled on the next turn, or a pull would achieve nothing.
- A lock is for good, even if a neighbor that made it is pulled. A claim isn't: a pull can undo it.
- Six points each is a draw. That's common between equals: the computer draws about half to three
  quarters of its games against itself.

A hint names an insert by its unit, as in "Try GK", and every pull as "pulling out BF".

A hint's **Turned copies skipped** counts the times that the search skipped a position because it had
already weighed a turned copy: a different position on the ball, held still, that a turn makes the
same. A position that's reached again by other moves is skipped too, but isn't counted. Copies among
your own next moves aren't in the figure, since the panel's first line gives those.

## What's proved

- **Each unit belongs to exactly two points,** and each point has five units.
- **A locked unit is never removed,** loosened or recolored, by any run of moves. Undo isn't a move:
  it goes back to an earlier position.
- **Positions that differ only by turning the ball get the same evaluation,** whenever the search
  returns. That covers its score, its depth and its counts. That the sixty turns in the table really
  are the ball's rotations is only tested.
- The moves that are allowed are just the ones above. Each puts in or takes out one unit and passes
  the turn, and only a pull costs a pull or bars a slot.
- A unit locks when both its holders are in, and no sooner. A point is claimed by whoever has three
  of its units. Which neighbors hold a unit, and counting them and a point's units, are only tested.
- After any move on an unfinished ball, it's complete or has an open slot, so nobody is ever stuck.
- On a complete ball every point is claimed, and the higher score wins. Adding up that score is only
  tested.
- The search only ever suggests moves that are allowed.

## What's only tested

- **Units on the far side can always be reached.** From generated poses, each of the thirty can be
  brought to the front and picked, and the arrow keys reach them all. The flat map shows all thirty
  at once, and the inspector lists them.
- The search gives the same scores and moves as a plain one with no pruning, memory or turning.
- Where no two positions that can still arise are turns of each other, a hint counts no turned copies.
- A game ends within 42 moves, with fifteen units each. A gold-rimmed point never changes hands.
- The diagram has every unit once, in its player's color, and has all sixty tucks.
- All that the page shows and does, including colors read back from its canvases, interrupted
  gestures, damaged saves and two tabs at once.

The five pictures of folding a unit were worked out from its geometry, and not tried on paper.

## The code

| In site/src | |
|-|-|
| rules/ | The ball, the moves, the sixty turns and the order of assembly. Start here. |
| search/ | Alpha-beta search, which files a position's turned copies as one. It runs as Wasm, in a worker. |
| shape/ | The geometry of the ball and of the flat map. |
| paint/ | Painting a scene on a 2D canvas. |
| state/ | The saved game, the camera, and what the person is looking at. |
| views/ | The screens. |

It uses Stet's look, icons, dialog, shortcuts and extra/gestures. It leaves extra/zoomable, since the
ball turns and doesn't pan, and extra/undo, since the saved moves are already the history. It leaves
tooltips too, which attach to elements, and the units are shapes on a canvas.
