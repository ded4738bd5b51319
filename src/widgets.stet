// Pieces that several screens use.
import extra/term_ui as ui
import extra/tui { Style }

pub const strong = Style { bold: true }
pub const muted = Style { dim: true }
pub const warning = Style { color: :yellow }
pub const alarm = Style { color: :red, bold: true }

pub const dialog_width = ui.Length.fixed(64)

pub type Reply = waiting | submitted | canceled

// A dialog that asks for one line of text.
pub fn prompt(title: Str, hint: Str, edit typed: Text, error: Str) -> Reply {
  var reply = Reply.waiting
  ui.dialog("prompt {title}", title, width: dialog_width, () => {
    ui.text(hint, style: muted)
    if ui.text_input("answer", edit typed) { reply = :submitted }
    if not error.is_empty() { ui.text(error, style: alarm) }
    if ui.is_pressed(:escape) { reply = :canceled }
    ui.label("Enter accept  Ctrl-U clear  Esc cancel", style: muted)
  })

  reply
}

// The bottom of a screen: a notice, which lasts until the next key, and the keys that work now.
pub fn footer(edit notice: Text, outlasts_enter: Bool = false) {
  ui.intercept_keys(event => {
    if not (outlasts_enter and event is :key(:enter, _)) { notice.clear() }
    false
  })

  if not notice.is_empty() { ui.text(notice, style: warning) }
  ui.key_help()
}
