// The page that lists the variants that the form makes, with their codes, prices and stock.
import extra/term_ui as ui
import extra/tui { Style }
import ./dialog { ask, ask_own_price }
import ./editor { Editor }
import ./widgets { alarm, muted }
import ./wording { delivered_line, moved_in_text, price_source, price_text }

const columns = [
  ui.TableColumn { title: "Code", width: :fit },
  ui.TableColumn { title: "Variant" },
  ui.TableColumn { title: "Price", width: :fit, align: :right },
  ui.TableColumn { title: "Stock", width: :fit, align: :right },
  ui.TableColumn { title: "", width: :fixed(14) },
]

pub fn show(edit editor: Editor) {
  listed = editor.listed
  if listed.is_empty() {
    ui.text("Every combination is excluded.", style: muted)
    return ui.spacer()
  }

  selected = ui.table_list("variants", columns, listed.size, editor.row(), (row, column) => {
    position = listed[row]
    style = if editor.review.fates[position].is_problem() { alarm } else { Style {} }
    ui.text(cell_text(editor, position, column), style: style, align: columns[column].align)
  })

  editor.select(selected)

  position = listed[selected]
  offer = copy editor.review.offer_at(position)
  draft = editor.draft
  ui.text(price_source(draft.value, offer) + delivered_line(draft.value, position), style: muted)
  if moved_in_text(draft.value, editor.review.value, position) is some(moved) {
    ui.text("{moved}, so {editor.review.stocks[position]} will be saved.", style: muted)
  }

  if ui.is_pressed(:char('p'), help: "own price") {
    editor.dialog = ask_own_price(editor.draft.value, offer.values)
  }

  if ui.is_pressed(:char('c'), help: "count stock") {
    if position < editor.draft.holdings.size {
      editor.dialog = ask(:stock(position))
    } else {
      editor.notice = "Save first (page 5). A variant needs its code before it can be stocked."
    }
  }

  if ui.is_pressed(:char('x'), help: "not made") { editor.perform(:add_exclusion(offer.values)) }
}

fn cell_text(editor: Editor, position: Size, column: Size) -> Text {
  draft = editor.draft
  offer = editor.review.offer_at(position)
  is_new = position >= draft.holdings.size
  match column {
    0 => draft.saved.code_at(position)
    1 => draft.form.describe(offer.values)
    2 => price_text(offer)
    3 => if is_new { "-" } else { "{draft.holdings[position].stock}" }
    else => {
      var marks = List<Str>()
      if is_new { marks.push("new") }
      if offer.pricing is :own(_) { marks.push("own price") }
      marks.join(", ")
    }
  }
}
