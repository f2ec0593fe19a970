// The keyboard shortcuts.
import widgets/shortcuts { Command }

pub type Action = undo | start_over | hint | menu | help

pub const commands: List<Command<Action>> = [
  Command { id: :undo, label: "Undo", keys: "z" },
  Command { id: :start_over, label: "Start over", keys: "r" },
  Command { id: :hint, label: "Hint", keys: "h" },
  Command { id: :menu, label: "Menu", keys: "m" },
  Command { id: :help, label: "How to play", keys: "?" },
]
