// What the page calls each player.
import ../rules/position { Player }
import ./setup { Setup }

// A replay or a shelf entry may be of someone else's game, so nobody in one is "You".
pub type Voice = own_game | on_record

pub type Called = you | computer | paper

// A player's card has `aside` in small letters, after `title`.
pub data Name { called: Called, title: Text, aside: Text? = none }

pub data Names { setup: Setup, voice: Voice }

pub fn Names.of_player(self, player: Player) -> Name {
  (paper, computer) = (@setup.papers.of_player(player).title, @setup.opponent.title)
  if @setup.opponent == :friend { return Name { called: :paper, title: paper } }
  match (@voice, @setup.is_computer(player)) {
    (:own_game, false) => Name { called: :you, title: "You", aside: paper }
    (:own_game, true) => Name { called: :computer, title: computer, aside: paper }
    (:on_record, false) => Name { called: :paper, title: paper }
    (:on_record, true) => Name { called: :paper, title: paper, aside: computer }
  }
}
