// The keys that are shortcuts, which the help lists too.
import widgets/shortcuts { Command, keys_of }

pub type Shortcut =
  | pencil
  | chalk
  | wipe
  | ink_in
  | rub_out
  | unpick
  | undo
  | redo
  | back
  | forward
  | hint

pub const commands: List<Command<Shortcut>> = [
  Command { id: :pencil, label: "Switch between ink and pencil", keys: "." },
  Command { id: :chalk, label: "Switch between ink and chalk", keys: "," },
  Command { id: :wipe, label: "Wipe chalk", keys: "-" },
  Command { id: :ink_in, label: "Ink it in", keys: "=" },
  Command { id: :rub_out, label: "Rub out", keys: "backspace" },
  Command { id: :unpick, label: "Let go of the box", keys: "escape" },
  Command { id: :undo, label: "Undo", keys: "mod+z" },
  Command { id: :redo, label: "Redo", keys: "mod+shift+z" },
  Command { id: :back, label: "Replay back a turn", keys: "[" },
  Command { id: :forward, label: "Replay forward a turn", keys: "]" },
  Command { id: :hint, label: "Hint", keys: "!" },
]

// A held key only goes on if each step can be taken back by its opposite.
pub fn Shortcut.repeats(self) -> Bool { self is :undo | :redo | :back | :forward }

// The shortcut that this key would be if Shift weren't held.
pub fn unshifted_shortcut(key: KeyEvent) -> Shortcut? {
  keys = try keys_of(KeyEvent { ..key, shift: false })
  commands.first_where(command => command.keys == keys)?.id
}
