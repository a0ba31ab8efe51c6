// Paints the ball in the round. Empty slots are tracing paper, so the far side shows through them.
import ../rules/ball { Unit }
import ../shape/solid { Facet }
import ../shape/space { Spot, Vector }
import ./marks
import ./paper { Color, ink, white }
import ./pen { Pen }
import ./scene { Flight, Scene }

const light = Vector { x: -0.42, y: 0.58, z: 0.7 }

pub fn paint(pen: Pen, scene: Scene) {
  flight = scene.flight else return paint_at_rest(pen, scene)

  // The slot is empty for as long as its unit is in the air.
  var under = Scene { ..scene, position: flight.before, last_move: none }
  under.position.slots[flight.unit] = :open
  paint_at_rest(pen, under)
  paint_flying(pen, scene, flight)
}

fn paint_flying(pen: Pen, scene: Scene, flight: Flight) {
  pulled = flight.before.slots[flight.unit].owner()
  color = scene.color_of(pulled else flight.before.mover).mixed(white, 0.15)
  height = (if pulled is none { 1.0 - flight.progress } else { flight.progress }).powi(2)
  pen.faded(2.0 * (1.0 - height), () => {
    for resting in solid.facets_of(flight.unit) {
      facet = resting.lifted(height)
      if scene.pose.see(facet.peak).z > 0.0 {
        paint_paper(pen, scene, facet, lit(scene, facet, color), 1.0)
      }
    }
  })
}

fn paint_at_rest(pen: Pen, scene: Scene) {
  for facet in solid.far_to_near(scene.pose) {
    if facet.faces(scene.pose) {
      paint_outside(pen, scene, facet)
    } else {
      paint_inside(pen, scene, facet)
    }
  }

  for unit in scene.outlined { paint_highlight(pen, scene, unit) }
  if scene.last_move is some(unit) { paint_last_move(pen, scene, unit) }
  paint_badges(pen, scene)
  for unit in scene.numbered {
    marks.paint_number(pen, scene, unit, center_of(scene, unit), 0.1)
  }
}

// The outline shows faintly where the unit is out of sight, so that it's easy to find.
fn paint_highlight(pen: Pen, scene: Scene, unit: Unit) {
  is_near = scene.pose.see(solid.middle(unit)).z > -0.1
  for facet in solid.facets_of(unit) {
    pen.path(outline(scene, [facet.foot, facet.peak, facet.toe]))
    pen.faded(
      if is_near and facet.faces(scene.pose) { 1.0 } else { 0.2 },
      () => marks.highlight(pen, 0.011),
    )
  }
}

fn paint_last_move(pen: Pen, scene: Scene, unit: Unit) {
  center = center_of(scene, unit)
  if solid.unit_at(scene.pose, center) == unit {
    marks.paint_last_move(pen, scene, unit, center, 0.022)
  }
}

fn paint_badges(pen: Pen, scene: Scene) {
  for point in ball.points {
    if not solid.shows_point(scene.pose, point) { continue }
    place = solid.places[point]
    pen.faded((scene.pose.see(place).z - 0.15) * 20.0, () => {
      marks.paint_badge(pen, scene, point, solid.project(scene.pose, place), solid.badge_radius)
    })
  }
}

fn outline(scene: Scene, corners: [Vector]) -> List<Spot> {
  corners.map(corner => solid.project(scene.pose, corner))
}

fn center_of(scene: Scene, unit: Unit) -> Spot {
  [facet, _] = solid.facets_of(unit)
  solid.project(scene.pose, facet.foot.toward(facet.toe, 0.5))
}

fn lit(scene: Scene, facet: Facet, color: Color) -> Color {
  brightness = scene.pose.see(facet.outward()).dot(light) - 0.8
  if brightness > 0.0 {
    color.mixed(white, brightness * 0.45)
  } else {
    color.shaded(brightness * -0.3)
  }
}

fn paint_inside(pen: Pen, scene: Scene, facet: Facet) {
  pen.polygon(outline(scene, facet.corners()))
  if scene.unit_color(facet.unit) is some(color) { pen.fill(color.css()) }
  pen.stroke(ink.css(opacity: 0.12), 0.003)
}

fn paint_outside(pen: Pen, scene: Scene, facet: Facet) {
  color = scene.unit_color(facet.unit)
  match color {
    some(paper_color) => paint_paper(pen, scene, facet, lit(scene, facet, paper_color), 1.0)
    none => paint_paper(
      pen,
      scene,
      facet,
      lit(scene, facet, scene.blank_color(facet.unit)).mixed(white, 0.35),
      0.95,
    )
  }

  if scene.position.slots[facet.unit] is :loose(_) {
    for (from, to) in facet.stripes() {
      pen.path(outline(scene, [from, to]))
      pen.stroke(white.css(opacity: 0.5), 0.007)
    }
  }

  // Only the ridges get a line, so that a unit's two facets read as one piece.
  pen.path(outline(scene, [facet.foot, facet.peak, facet.toe]))
  pen.stroke(ink.css(opacity: if color is none { 0.4 } else { 0.75 }), 0.006)
  if scene.unit_color(facet.holder) is some(flap_color) {
    pen.polygon(outline(scene, facet.flap()))
    pen.fill(lit(scene, facet, flap_color).css())
    pen.stroke(ink.css(opacity: 0.3), 0.003)
  }
}

// The paper darkens from its peak down to its fold.
fn paint_paper(pen: Pen, scene: Scene, facet: Facet, color: Color, opacity: F64) {
  [foot, toe, peak] = outline(scene, facet.corners()) else panic("a facet is a triangle")
  top = color.mixed(white, 0.08).css(opacity: opacity)
  bottom = color.shaded(0.05).css(opacity: opacity)
  pen.polygon([foot, toe, peak])
  pen.fill_between(peak, top, (foot + toe) / 2.0, bottom)

  // Without this, a hairline of the far side would show along the fold.
  pen.path([foot, toe])
  pen.stroke(bottom, 0.002)
}
