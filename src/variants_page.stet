// The page that lists the variants that the form makes, with their codes, prices and stock.
import extra/term_ui as ui
import extra/tui { Run, Style }
import ./dialog { ask, ask_own_price }
import ./draft { Draft }
import ./editor { Editor }
import ./name_table { Column, Columns, Names }
import ./review { Offer, Review }
import ./widgets { alarm, muted }
import ./wording { delivered_line, lines_text, moved_in_text, price_source, price_text }

// A variant that will be on sale, given by its position in the review.
data Row { draft: read Draft, review: read Review, position: Size }

const columns = Columns<Row> {
  before: [Column { title: "Code", cell: code_cell }],
  names: Names { title: "Variant", cell: name_cell },
  after: [
    Column { title: "Price", cell: price_cell, align: :right },
    Column { title: "Stock", cell: stock_cell, align: :right },
    Column { title: "", cell: marks_cell, width: 14 },
  ],
}

pub fn show(edit editor: Editor) {
  listed = editor.listed
  if listed.is_empty() {
    ui.text("Every combination is excluded.", style: muted)
    return ui.spacer()
  }

  selected = name_table.show_explained(
    "variants",
    columns,
    listed.size,
    editor.row(),
    row => Row { draft: editor.draft.value, review: editor.review.value, position: listed[row] },
    explanation,
  )

  editor.select(selected)

  position = listed[selected]
  offer = copy editor.review.offer_at(position)
  if ui.is_pressed(:char('p'), help: "own price") {
    editor.dialog = ask_own_price(editor.draft.value, offer.values)
  }

  if ui.is_pressed(:char('c'), help: "count stock") {
    if position < editor.draft.holdings.size {
      editor.dialog = ask(:stock(position))
    } else {
      editor.notice = "Save first (page 5). A variant needs its code before it can be stocked."
    }
  }

  if ui.is_pressed(:char('x'), help: "not made") { editor.perform(:add_exclusion(offer.values)) }
}

fn explanation(row: Row) -> Text {
  lines_text([
    price_source(row.draft, row.offer()),
    delivered_line(row.draft, row.position),
    moved_in_line(row),
  ])
}

fn moved_in_line(row: Row) -> Text? {
  moved = try moved_in_text(row.draft, row.review, row.position)
  "{moved}, so {row.review.stocks[row.position]} will be saved."
}

fn Row.offer(self) -> read Offer { @review.offer_at(@position) }

fn Row.is_new(self) -> Bool { @position >= @draft.holdings.size }

fn Row.styled(self, take text: Text) -> Run {
  Run { text, style: if @review.fates[@position].is_problem() { alarm } else { Style {} } }
}

fn code_cell(row: Row) -> Run { row.styled(row.draft.saved.code_at(row.position)) }

fn name_cell(row: Row) -> Run { row.styled(row.draft.form.describe(row.offer().values)) }

fn price_cell(row: Row) -> Run { row.styled(price_text(row.offer())) }

fn stock_cell(row: Row) -> Run {
  row.styled(if row.is_new() { "-" } else { "{row.draft.holdings[row.position].stock}" })
}

fn marks_cell(row: Row) -> Run {
  var marks = List<Str>()
  if row.is_new() { marks.push("new") }
  if row.offer().pricing is :own(_) { marks.push("own price") }
  row.styled(marks.join(", "))
}
