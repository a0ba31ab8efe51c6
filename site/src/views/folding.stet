// How to fold one Sonobe unit. The folds lean the way that gives the tucks in the diagram.

pub view Folding() {
  <ol class="folds">
    <Fold caption="With the color down, fold the top and bottom edges to the middle.">
      <path class="back" d="M10 10H90V90H10Z"/>
      <path class="crease" d="M10 50H90"/>
      <path class="valley" d="M10 30H90 M10 70H90"/>
      <path d="M50 13Q62 30 50 47m0 -5v5l5 -2 M50 87Q62 70 50 53m0 5v-5l5 2"/>
    </Fold>
    <Fold caption="Fold one corner of each strip under, out of sight.">
      <path class="front" d="M10 30H90V70H10Z M10 50H90"/>
      <path class="mountain" d="M10 30L30 50 M70 50L90 70"/>
    </Fold>
    <Fold caption="Fold the lower left corner up, and the upper right one down.">
      <path class="front" d="M10 30H90V70H10Z M10 50H90"/>
      <path class="back" d="M10 30L30 50H10Z M90 70L70 50H90Z"/>
      <path class="valley" d="M10 30L50 70 M50 30L90 70"/>
      <path d="M14 66Q38 60 47 34m-4 4l4 -4l1 5 M86 34Q62 40 53 66m4 -4l-4 4l-1 -5"/>
    </Fold>
    <Fold caption="Slip each of those corners under the strip that it lies on.">
      <path class="front" d="M10 30H50L90 70H50Z M50 30V70"/>
      <path class="crease" d="M30 50H70"/>
      <path d="M43 57V39m-3 4l3 -4l3 4 M57 43V61m-3 -4l3 4l3 -4"/>
    </Fold>
    <Fold caption="The cross holds the pockets. Fold the two flaps back, and the middle forward.">
      <path class="front" d="M10 30H50L90 70H50Z M30 50H70"/>
      <path class="mountain" d="M30 50L50 30 M50 70L70 50"/>
      <path class="valley" d="M50 20V80"/>
    </Fold>
  </ol>
}

view Fold(caption: Str, children: view()) {
  <li>
    <svg viewBox="6 6 88 88" aria-hidden="true">children()</svg>
    {caption}
  </li>
}
