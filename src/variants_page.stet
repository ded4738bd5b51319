// The page that lists the variants that the form makes, with their codes, prices and stock.
import extra/term_ui as ui
import extra/tui { Run, Style }
import ./dialog { ask, ask_own_price }
import ./draft { Draft }
import ./editor { Editor }
import ./name_table
import ./review { Review }
import ./widgets { alarm, muted }
import ./wording { delivered_line, moved_in_text, price_source, price_text }

const columns = [
  ui.TableColumn { title: "Code", width: :fit },
  ui.TableColumn { title: "Variant" },
  ui.TableColumn { title: "Price", width: :fit, align: :right },
  ui.TableColumn { title: "Stock", width: :fit, align: :right },
  ui.TableColumn { title: "", width: :fixed(14) },
]

pub fn show(edit editor: Editor) {
  listed = editor.listed
  if listed.is_empty() {
    ui.text("Every combination is excluded.", style: muted)
    return ui.spacer()
  }

  selected = name_table.show_explained(
    "variants",
    columns,
    listed.size,
    editor.row(),
    (row, column) => Run {
      text: cell_text(editor, listed[row], column),
      style: if editor.review.fates[listed[row]].is_problem() { alarm } else { Style {} },
    },
    row => explanation(editor.draft.value, editor.review.value, listed[row]),
  )

  editor.select(selected)

  position = listed[selected]
  offer = copy editor.review.offer_at(position)
  if ui.is_pressed(:char('p'), help: "own price") {
    editor.dialog = ask_own_price(editor.draft.value, offer.values)
  }

  if ui.is_pressed(:char('c'), help: "count stock") {
    if position < editor.draft.holdings.size {
      editor.dialog = ask(:stock(position))
    } else {
      editor.notice = "Save first (page 5). A variant needs its code before it can be stocked."
    }
  }

  if ui.is_pressed(:char('x'), help: "not made") { editor.perform(:add_exclusion(offer.values)) }
}

fn explanation(draft: Draft, review: Review, position: Size) -> Text {
  text = price_source(draft, review.offer_at(position)) + delivered_line(draft, position)
  moved = moved_in_text(draft, review, position) else return text
  "{text}\n{moved}, so {review.stocks[position]} will be saved."
}

fn cell_text(editor: Editor, position: Size, column: Size) -> Text {
  draft = editor.draft
  offer = editor.review.offer_at(position)
  is_new = position >= draft.holdings.size
  match column {
    0 => draft.saved.code_at(position)
    1 => draft.form.describe(offer.values)
    2 => price_text(offer)
    3 => if is_new { "-" } else { "{draft.holdings[position].stock}" }
    else => {
      var marks = List<Str>()
      if is_new { marks.push("new") }
      if offer.pricing is :own(_) { marks.push("own price") }
      marks.join(", ")
    }
  }
}
