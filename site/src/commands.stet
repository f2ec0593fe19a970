// The keyboard shortcuts.
import widgets/shortcuts { Command }
import ./kitchen { Tool }

pub type Action =
  | undo
  | start_over
  | hint
  | menu
  | help
  | choose_tool(Tool)
  | undo_edit
  | drop_noodle

pub const commands: List<Command<Action>> = [
  Command { id: :undo, label: "Undo", keys: "z" },
  Command { id: :start_over, label: "Start over", keys: "r" },
  Command { id: :hint, label: "Hint", keys: "h" },
  Command { id: :menu, label: "Menu", keys: "m" },
  Command { id: :help, label: "How to play", keys: "?" },
]

pub const kitchen_commands: List<Command<Action>> = Tool.all.map(command_for) + [
  Command { id: Action.undo_edit, label: "Undo", keys: "z" },
  Command { id: Action.drop_noodle, label: "Drop noodle", keys: "escape" },
  Command { id: Action.help, label: "How to play", keys: "?" },
]

fn command_for(tool: Tool) -> Command<Action> {
  Command { id: :choose_tool(tool), label: tool.label, keys: "{Int(tool) + 1}" }
}
