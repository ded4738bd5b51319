// The page that lists the product's name, its options and their values.
import extra/term_ui as ui
import ./dialog { ask, merge_menu, remove_option_menu }
import ./editor { Editor }
import ./form { Form }
import ./widgets { muted, strong }

type Row = product | option(Size) | value(option: Size, value: Size)

fn rows_of(form: Form) -> List<Row> {
  var rows: List<Row> = [:product]
  for at, option in form.options {
    rows.push(:option(at))
    for value in 0..option.values.size { rows.push(:value(at, value)) }
  }

  rows
}

pub fn show(edit editor: Editor) {
  draft = editor.draft
  rows = rows_of(draft.form)
  selected = ui.list("options", rows.size, editor.row(), at => show_row(draft.form, rows[at]))
  editor.select(selected)
  if draft.form.options.is_empty() {
    ui.text(
      "Press o to add an option, such as Size. Without any, the product is one variant.",
      style: muted,
    )
  }

  if ui.is_pressed(:char('o'), help: "new option") { editor.dialog = ask(:new_option_name) }
  match rows[selected] {
    :product => if is_rename_pressed() { editor.dialog = ask(:product_name, draft.form.name) }
    :option(option) => option_keys(edit editor, draft.form, option)
    :value(option, value) => value_keys(edit editor, draft.form, option, value)
  }
}

fn show_row(form: Form, row: Row) {
  match row {
    :product => ui.text("Product: {form.name}")
    :option(option) => ui.text(form.options[option].name, style: strong)
    :value(option, value) => ui.row(() => {
      ui.label("  ")
      ui.text(form.options[option].values[value].name, width: :fill)
    })
  }
}

fn option_keys(edit editor: Editor, form: Form, option: Size) {
  if ui.is_pressed(:char('a'), help: "add values") { editor.dialog = ask(:more_values(option)) }
  if is_rename_pressed() {
    editor.dialog = ask(:option_name(option), form.options[option].name)
  }

  if ui.is_pressed(:char('d'), help: "delete") { editor.dialog = remove_option_menu(form, option) }
  if pressed_move(option, form.options.size) is some(to) {
    editor.perform(:swap_options(option, to))
    select_row(edit editor, :option(to))
  }
}

fn value_keys(edit editor: Editor, form: Form, option: Size, value: Size) {
  values = form.options[option].values
  if ui.is_pressed(:char('a'), help: "add values") { editor.dialog = ask(:more_values(option)) }
  if is_rename_pressed() {
    editor.dialog = ask(:value_name(option, value), values[value].name)
  }

  if values.size > 1 and ui.is_pressed(:char('m'), help: "merge") {
    editor.dialog = merge_menu(form, option, value)
  }

  if ui.is_pressed(:char('d'), help: "delete") {
    if values.size > 1 {
      editor.perform(:remove_value(option, value))
    } else {
      editor.notice = "An option needs a value. To do without it, delete the option itself."
    }
  }

  if pressed_move(value, values.size) is some(to) {
    editor.perform(:swap_values(option, value, to))
    select_row(edit editor, :value(option, to))
  }
}

fn is_rename_pressed() -> Bool {
  ui.is_pressed(:char('r'), help: "rename") or ui.is_pressed(:enter)
}

// Returns the position that the user wants this item moved to.
fn pressed_move(at: Size, count: Size) -> Size? {
  if at > 0 and ui.is_pressed(:char('['), help: "move up") { return at - 1 }
  if at + 1 < count and ui.is_pressed(:char(']'), help: "move down") { return at + 1 }
  none
}

fn select_row(edit editor: Editor, row: Row) {
  editor.select(rows_of(editor.draft.form).find(row) else panic("what was moved has a row"))
}
