// What a picture of the ball shows.
import ../rules/ball { Point, Unit }
import ../rules/position { Player, Position }
import ../shape/space { Pose }
import ./paper { Color, Papers, white }

pub data Scene { position: Position, papers: Papers, pose: Pose = Pose {} }

pub fn Scene.color_of(self, player: Player) -> Color { @papers.of_player(player).color() }

// A unit is paler while it's loose, and takes its full color when it locks.
pub fn Scene.unit_color(self, unit: Unit) -> Color? {
  match @position.slots[unit] {
    :locked(owner) => @color_of(owner)
    :loose(owner) => @color_of(owner).mixed(white, 0.25)
    :open | :barred => none
  }
}

pub fn Scene.point_color(self, point: Point) -> Color? { @color_of(try @position.claimant(point)) }
