# Reviews

## 2027-01-08, at ef67d37

**No bug found.** I drove the built site in Chromium, by mouse, finger and keyboard.

### What I tried

- Replays of 32 random games, two for each choice of pulls, against a separate model of the rules. All
  1,138 positions had the right units, locks, scores and pulls. All 204 "With best play" hints had the
  true result and moves. A turned copy of each game got the same verdict and counts at move 9.
- Six whole games against Boat, Crane and Dragon with fewer pulls, from either side, with Undo, reloads,
  repeated hints, trips to the shelf and a second tab. Each opponent outscored the one below it at five
  other choices of pulls, on a small budget, though Dragon only just did.
- Links that were cut short, percent-encoded, 900 KB long, or had bad numbers or a pull too many. A link
  opened over Remove's question. Damaged saves, full storage, no worker, and a reload on the last move.
- Double presses on the buttons that change the screen, looking for overlaps at 15 window sizes. Held
  keys, the arrows to all thirty units, dark mode, and the diagram's tucks against its folding pictures.

### For the owner to decide

1. **A tab with the older page open undoes the choice of pulls, even if nobody touches it.** README.md
   names this gap. Leave the page from fb87099 open on a game. In another window, with today's page,
   choose Crane, "Go second" and 0 pulls for Coral, and start. The old tab makes Crane's first move and
   saves the game as three each. Today's page then gives Crane "3 pulls left", with no warning, and a
   reload doesn't bring the numbers back. It happened five times in five. The old tab also shelves a
   finished 0-and-1 game a second time. Is "reload it" enough, given that nobody may ever pull more often
   than they were given?
2. **Games that differ only in their pulls look the same on the shelf.** Keep
   `#amber-crane-first-0-0-` and `#amber-crane-first-3-0-`, each followed by the thirty units in
   alphabetical order. Both entries say "Amber wins, 7 to 5", "30 moves" and "Crane played Teal", and
   Remove's question doesn't give the pulls either. Nor does the list show that a win had a handicap.
   Should it?

## 2027-01-08, second review, at 39c0eec

**No bug found.** I drove the built site in Chromium, and looked where the review above didn't.

### What I tried

- Twelve games played by mouse with random pulls, against a separate model of the rules and the sixty
  turns. In all 434 positions, the count of moves, how many differ, the words for the last move and what
  the inspector said of one unit were right. 82 of them had turned copies among their moves.
- Printing the diagram on Letter, on A4 and sideways. High contrast, larger fonts, and widths from 280 to 3840.
- Quitting the browser and killing it. Coming Back to a cached page, and thawing a frozen one, after
  another tab had changed the game and the shelf. Site data cleared during a game, and storage that
  fills and then recovers. Four games against the computer with two windows open.
- Going offline, missing Wasm, a slow worker, and Back and Forward from links at odd addresses.
- A pen, two fingers, a long press, a drag that ends outside the ball or where it began, and a press
  that's held through the computer's move. Enter held on buttons, and shortcuts typed in the list of units.
- Tab through a shelf of 121. Remove's question while the list scrolls away, the window turns or
  another tab keeps a game. The right ball went each time.
- 150 hints and 60 trips to the diagram in one tab. Memory stayed level, and no hint took over 1.5 s.

### For the owner to decide

The two questions above are still open. These are new, worst first.

3. **A browser that's killed loses its latest moves, with no warning.** Between friends, play the first
   twelve units in alphabetical order, 1.5 s apart. Wait 20 s, kill Chromium's processes, and open the page.
   It has four moves, so units that had locked are gone. It was the same twice after a wait of 2 s. Nothing
   was lost after 70 s, or on quitting normally. A game that had just finished was safe on the shelf, but
   came back as the current game too, at move 10. `stet doc storage.slot` warns of this, and README.md says
   only "The game is kept in your browser". Should the game outlast a crash?
4. **In high contrast, the inspector shows every point as empty.** Turn on forced colors, play AB AC AD,
   and point at AB. A has five blank diamonds, though Coral has two of its units and Indigo one. The ball,
   the map and the label for screen readers are right. Should the page support that mode?
5. **With two windows open, the computer can seem to change its move.** Show one game against Boat or Crane
   in both, and play in one. Once or twice a game, a window showed one answer and then another in its place,
   as in "Crane inserted JL." and then "Crane inserted GH." Where I timed it, the first lasted about a tenth
   of a second at most. The windows always ended up agreeing, and none of my moves was lost. Is that acceptable?
6. **The diagram can open unasked.** Finish a game and press "See how to fold it". Start a new game in
   another tab, and play it out in the first. Its last move goes straight to "Fold this ball", and not to
   the finished ball and the scores. Nothing is lost. Is it worth mending?
7. **With a larger font, a narrow window scrolls sideways.** At 360 by 640, with the browser's font at
   20 px, "3 pulls left" runs out of both cards, and the game is 10 px too wide and the diagram 30. A phone
   280 wide does much the same with the usual font. Should those fit?
