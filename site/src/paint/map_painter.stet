// Paints the ball pressed flat.
import ../rules/ball { Unit }
import ../shape/flat
import ../shape/solid
import ../shape/space { Spot }
import ./marks
import ./paper { ink, white }
import ./pen { Pen }
import ./scene { Scene }

pub fn paint(pen: Pen, scene: Scene) {
  pen.circle(Spot {}, flat.rim_radius)
  pen.fill((scene.point_color(flat.rim_point) else white).css())
  pen.stroke(ink.css(opacity: 0.35), 0.006)
  for unit in ball.units { paint_unit(pen, scene, unit) }
  for facet in solid.facets {
    color = scene.unit_color(facet.holder) else continue
    pen.polygon(flat.outline(facet.flap()))
    pen.fill(color.css())
    pen.stroke(white.css(opacity: 0.3), 0.004)
  }

  for unit in ball.units {
    if not scene.position.slots[unit].is_filled() { continue }
    pen.polygon(flat.outline(solid.diamond(unit)))
    pen.stroke(white.css(), 0.011)
  }

  paint_marks(pen, scene)
}

fn paint_marks(pen: Pen, scene: Scene) {
  for unit in scene.outlined {
    pen.polygon(flat.outline(solid.diamond(unit)))
    marks.highlight(pen, 0.018)
  }

  if scene.last_move is some(unit) {
    marks.paint_last_move(pen, scene, unit, flat.project(solid.middle(unit)), 0.028)
  }

  for unit in scene.numbered {
    marks.paint_number(pen, scene, unit, flat.project(solid.middle(unit)), 0.06)
  }

  for point in ball.points {
    for spot in flat.badge_spots(point) {
      marks.paint_badge(pen, scene, point, spot, flat.badge_radius)
    }
  }
}

fn paint_unit(pen: Pen, scene: Scene, unit: Unit) {
  pen.polygon(flat.outline(solid.diamond(unit)))
  pen.fill((scene.unit_color(unit) else scene.blank_color(unit)).css())
  pen.stroke(ink.css(opacity: 0.5), 0.007)
  if scene.position.slots[unit] is not :loose(_) { return }
  for (from, to) in solid.facets_of(unit).flat_map(facet => facet.stripes()) {
    pen.path(flat.curve(from, to))
    pen.stroke(white.css(opacity: 0.55), 0.008)
  }
}
