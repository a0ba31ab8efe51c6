// The keyboard's shortcuts during a game.
import widgets/shortcuts { Command }

pub type Action = turn_over | undo | hint | rules

pub const all: List<Command<Action>> = [
  Command { id: Action.turn_over, label: "Turn the ball over", keys: "t" },
  Command { id: Action.undo, label: "Undo", keys: "u" },
  Command { id: Action.hint, label: "Hint", keys: "h" },
  Command { id: Action.rules, label: "Rules", keys: "?" },
]
