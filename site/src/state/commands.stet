// The keyboard's shortcuts during a game or a replay.
import widgets/shortcuts { Command }
import ./shown

pub type Action = turn_over | undo | hint | rules

pub const all: List<Command<Action>> = [
  Command { id: Action.turn_over, label: "Turn the ball over", keys: "t" },
  Command { id: Action.undo, label: "Undo", keys: "u" },
  Command { id: Action.hint, label: "Hint", keys: "h" },
  Command { id: Action.rules, label: "Rules", keys: "?" },
]

pub live available = all.filter(command => not (shown.is_replay and command.id == :undo))
