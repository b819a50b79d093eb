test unshifted_shortcut {
  KeyEvent { key: "Backspace" }                => :rub_out
  KeyEvent { key: "Backspace", shift: true }   => :rub_out
  KeyEvent { key: "Escape", code: "CapsLock" } => :unpick
  KeyEvent { key: "CapsLock", code: "Escape" } => none
  KeyEvent { key: "Backspace", ctrl: true }    => none
  KeyEvent { key: "Backspace", meta: true }    => none
  KeyEvent { key: "Escape", alt: true }        => none
  KeyEvent { key: "Delete" }                   => none
}
