// What's chosen before a game begins.
import json { Json }
import ../paint/paper { Papers }
import ../rules/position { Player }
import ../search/opponent { Opponent }

// `seat` is the side that the person takes against the computer.
pub data Setup { papers: Papers = :sunset, opponent: Opponent = :boat, seat: Player = :first }
pub Setup is Json
