# Reviews

## 2027-01-08, at ef67d37

**No bug found.** I drove the built site in Chromium, by mouse, finger and keyboard.

### What I tried

- Replays of 32 random games, two for each choice of pulls, against a separate model of the rules. All
  1,138 positions had the right units, locks, scores and pulls. All 204 "With best play" hints had the
  true result and moves. A turned copy of each game got the same verdict and counts at move 9.
- Six whole games against Boat, Crane and Dragon with fewer pulls, from either side, with Undo, reloads,
  repeated hints, trips to the shelf and a second tab. Each opponent outscored the one below it at five
  other choices of pulls, on a small budget, though Dragon only just did.
- Links that were cut short, percent-encoded, 900 KB long, or had bad numbers or a pull too many. A link
  opened over Remove's question. Damaged saves, full storage, no worker, and a reload on the last move.
- Double presses on the buttons that change the screen, looking for overlaps at 15 window sizes. Held
  keys, the arrows to all thirty units, dark mode, and the diagram's tucks against its folding pictures.

### For the owner to decide

1. **A tab with the older page open undoes the choice of pulls, even if nobody touches it.** README.md
   names this gap. Leave the page from fb87099 open on a game. In another window, with today's page,
   choose Crane, "Go second" and 0 pulls for Coral, and start. The old tab makes Crane's first move and
   saves the game as three each. Today's page then gives Crane "3 pulls left", with no warning, and a
   reload doesn't bring the numbers back. It happened five times in five. The old tab also shelves a
   finished 0-and-1 game a second time. Is "reload it" enough, given that nobody may ever pull more often
   than they were given?
2. **Games that differ only in their pulls look the same on the shelf.** Keep
   `#amber-crane-first-0-0-` and `#amber-crane-first-3-0-`, each followed by the thirty units in
   alphabetical order. Both entries say "Amber wins, 7 to 5", "30 moves" and "Crane played Teal", and
   Remove's question doesn't give the pulls either. Nor does the list show that a win had a handicap.
   Should it?
