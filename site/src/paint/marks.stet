// The signs that go on top of the paper.
import ../rules/assembly
import ../rules/ball { Point, Unit }
import ../shape/space { Spot }
import ./paper { ink, white }
import ./pen { Pen }
import ./scene { Scene }

pub const gold = paper.hex("#ffd24d")

// A point's letter, on its claimant's color. A sealed point has a gold rim.
pub fn paint_badge(pen: Pen, scene: Scene, point: Point, center: Spot, radius: F64) {
  color = scene.point_color(point)
  pen.circle(center, radius)
  pen.fill(if scene.position.is_sealed(point) { gold.css() } else { white.css() })
  pen.stroke(ink.css(opacity: 0.35), radius * 0.07)
  pen.circle(center, radius * 0.78)
  pen.fill((color else white).css())
  pen.write(
    ball.point_name(point),
    center,
    radius * 1.05,
    if color is none { ink.css() } else { white.css() },
  )
}

// Goes over the pen's shape with a line that stands out on any paper.
pub fn highlight(pen: Pen, width: F64) {
  pen.stroke(ink.css(), width * 1.7)
  pen.stroke(gold.css(), width)
}

// A ring on the unit that just went in, or a cross where one just came out.
pub fn paint_last_move(pen: Pen, scene: Scene, unit: Unit, center: Spot, size: F64) {
  if scene.position.slots[unit] == :barred {
    for arm in [Spot { x: size, y: size }, Spot { x: size, y: -size }] {
      pen.path([center - arm * 1.3, center + arm * 1.3])
      pen.stroke(ink.css(), size * 0.6)
    }
  } else {
    pen.circle(center, size)
    pen.stroke(white.css(), size * 0.6)
  }
}

pub fn paint_number(pen: Pen, scene: Scene, unit: Unit, center: Spot, size: F64) {
  pen.circle(center, size * 0.75)
  pen.fill((scene.unit_color(unit) else ink).shaded(0.25).css())
  pen.write("{assembly.number_of(unit)}", center, size * 0.9, white.css())
}
