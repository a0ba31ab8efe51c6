// The signs that go on top of the paper.
import ../rules/ball { Point }
import ../shape/space { Spot }
import ./paper { ink, white }
import ./pen { Pen }
import ./scene { Scene }

pub const gold = paper.hex("#ffd24d")

// A point's letter, on its claimant's color. A sealed point has a gold rim.
pub fn paint_badge(pen: Pen, scene: Scene, point: Point, center: Spot, radius: F64) {
  color = scene.point_color(point)
  pen.circle(center, radius)
  pen.fill(if scene.position.is_sealed(point) { gold.css() } else { white.css() })
  pen.stroke(ink.css(opacity: 0.35), radius * 0.07)
  pen.circle(center, radius * 0.78)
  pen.fill((color else white).css())
  pen.write(
    ball.point_name(point),
    center,
    radius * 1.05,
    if color is none { ink.css() } else { white.css() },
  )
}
