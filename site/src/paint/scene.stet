// What a picture of the ball shows.
import ../rules/ball { Point, Unit }
import ../rules/position { Player, Position }
import ../shape/space { Pose }
import ./paper { Color, Papers, white }

// A move that's being played out. Its progress runs from 0 to 1.
pub data Flight { unit: Unit, before: Position, progress: F64 }

pub data Scene {
  position: Position,
  papers: Papers,
  pose: Pose = Pose {},
  outlined: List<Unit> = [],
  // An empty slot to tint, as a taste of the mover's unit.
  preview: Unit? = none,
  last_move: Unit? = none,
  flight: Flight? = none,
  // The units to label with their places in the order of assembly.
  numbered: List<Unit> = [],
}

pub fn Scene.color_of(self, player: Player) -> Color { @papers.of_player(player).color() }

// A unit is paler while it's loose, and takes its full color when it locks.
pub fn Scene.unit_color(self, unit: Unit) -> Color? {
  match @position.slots[unit] {
    :locked(owner) => @color_of(owner)
    :loose(owner) => @color_of(owner).mixed(white, 0.25)
    :open | :barred => none
  }
}

pub fn Scene.blank_color(self, unit: Unit) -> Color {
  if @preview == unit { white.mixed(@color_of(@position.mover), 0.18) } else { white }
}

pub fn Scene.point_color(self, point: Point) -> Color? { @color_of(try @position.claimant(point)) }
