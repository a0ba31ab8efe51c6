// What's chosen before a game begins.
import json { Json }
import ../paint/paper { Papers }
import ../rules/position { Allowance, Player, three_each }
import ../search/opponent { Opponent }

// `seat` is the side that the person takes against the computer.
pub data Setup {
  papers: Papers = :sunset,
  opponent: Opponent = :boat,
  seat: Player = :first,
  allowance: Allowance = three_each,
}

pub Setup is Json { allowance as "pulls" }

pub fn Setup.is_computer(self, player: Player) -> Bool { @opponent != :friend and player != @seat }
