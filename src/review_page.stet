// The page that shows what a save would do to each variant, and takes decisions about stock.
import extra/term_ui as ui
import extra/tui { Run, Style }
import ./dialog { ask_own_price, move_stock_menu }
import ./draft { Draft }
import ./editor { Editor }
import ./name_table { Column, Columns, Names }
import ./review { Disposal, Fate, Review }
import ./widgets { alarm, strong, warning }
import ./wording { delivered_line, lines_text, price_source, price_text, totals_text }

// A variant, given by its position in the review.
data Row { draft: read Draft, review: read Review, position: Size }

const columns = Columns<Row> {
  before: [
    Column { title: "", cell: fate_cell, width: 10 },
    Column { title: "Code", cell: code_cell },
  ],
  names: Names { title: "Variant", cell: name_cell },
  after: [
    Column { title: "Price", cell: price_cell, align: :right },
    Column { title: "Stock", cell: stock_cell, align: :right },
  ],
}

pub fn show(edit editor: Editor) {
  draft = editor.draft
  review = editor.review
  rows = editor.reviewed
  totals(review.value)
  selected = name_table.show_explained(
    "review",
    columns,
    rows.size,
    editor.row(),
    row => Row { draft: draft.value, review: review.value, position: rows[row] },
    explanation,
  )

  editor.select(selected)

  position = rows.get(selected) else return
  fate = review.fates[position]
  if fate.offer() is some(offer) and ui.is_pressed(:char('p'), help: "own price") {
    editor.dialog = ask_own_price(draft.value, offer.values)
  }

  if fate is :retires(disposal) and disposal is not :no_stock { stock_keys(edit editor, position) }
  if draft.holdings.any(holding => holding.awaits_merged_move())
      and ui.is_pressed(:char('a'), help: "move all merged stock") {
    editor.perform(:move_merged_stock)
  }
}

fn stock_keys(edit editor: Editor, position: Size) {
  if not editor.listed.is_empty() and ui.is_pressed(:char('m'), help: "move stock") {
    editor.dialog = move_stock_menu(editor.draft.value, editor.review.value, position)
  }

  if ui.is_pressed(:char('w'), help: "write off") { editor.perform(:decide(position, :write_off)) }
}

fn totals(review: Review) {
  ui.row(gap: 2, () => {
    ui.label(totals_text(review), style: strong)
    if review.problem_count() > 0 { ui.label("Settle what's marked ! to save.", style: alarm) }
  })
}

fn Row.fate(self) -> read Fate { @review.fates[@position] }

fn Row.style(self) -> Style {
  if @fate().is_problem() { return alarm }
  if @draft.dropped_count(@position) is not none { return warning }
  match @fate() {
    :appears(_) => Style { color: :green }
    :retires(_) => warning
    :continues(_) | :already_retired => Style {}
  }
}

fn Row.styled(self, take text: Text) -> Run { Run { text, style: @style() } }

fn fate_cell(row: Row) -> Run {
  fate = row.fate()
  row.styled(if fate.is_problem() { "{verb(fate)}!" } else { verb(fate) })
}

fn code_cell(row: Row) -> Run { row.styled(row.draft.saved.code_at(row.position)) }

fn name_cell(row: Row) -> Run { row.styled(description(row.draft, row.fate(), row.position)) }

fn price_cell(row: Row) -> Run {
  row.styled(price_change(row.draft, row.fate(), row.position))
}

fn stock_cell(row: Row) -> Run {
  change = stock_change(row.draft, row.review, row.position)
  row.styled(change + dropped_mark(row.draft, row.position))
}

table verb(fate: Fate) -> Str {
  :continues(_)    => "continues"
  :appears(_)      => "appears"
  :retires(_)      => "retires"
  :already_retired => "retired"
}

fn description(draft: Draft, fate: Fate, position: Size) -> Text {
  offer = fate.offer() else return draft.saved.variants[position].description
  now = draft.form.describe(offer.values)
  before = draft.saved.variants.get(position)?.description else return now
  if before == now { now } else { "{now} (was {before})" }
}

fn price_change(draft: Draft, fate: Fate, position: Size) -> Text {
  offer = fate.offer() else return ""
  now = price_text(offer)
  some(:on_sale(listing)) = draft.saved.variants.get(position)?.status else return now
  change_text("{listing.price}", now)
}

fn stock_change(draft: Draft, review: Review, position: Size) -> Text {
  saved = draft.saved.variants.get(position) else return "{review.stocks[position]}"
  :retires(disposal) =
    review.fates[position] else return change_text("{saved.stock()}", "{review.stocks[position]}")
  units = change_text("{saved.stock()}", "{draft.holdings[position].stock}")
  disposal_text(draft, disposal, units)
}

fn dropped_mark(draft: Draft, position: Size) -> Text {
  if draft.dropped_count(position) is some(count) { " (count of {count} dropped)" } else { "" }
}

fn disposal_text(draft: Draft, disposal: Disposal, units: Str) -> Text {
  match disposal {
    :no_stock => units
    :undecided => "{units} undecided"
    :written_off => "{units} written off"
    :moved_to(target) => "{units} to {draft.saved.code_at(target)}"
  }
}

fn change_text(before: Str, after: Str) -> Text {
  if before == after { after } else { "{before} → {after}" }
}

fn explanation(row: Row) -> Text {
  lines_text([
    fate_line(row.draft, row.fate(), row.position),
    delivered_line(row.draft, row.position),
  ])
}

fn fate_line(draft: Draft, fate: Fate, position: Size) -> Text {
  if fate.offer() is some(offer) { return price_source(draft, offer) }
  cause = match draft.holdings[position].place {
    :merged_into(target) if draft.form.makes(target) =>
      "It was merged into {draft.form.describe(target)}."
    else => "It's no longer made."
  }

  if fate.is_problem() {
    "{cause} Move its stock, or write it off."
  } else {
    "{cause} Its code won't be used again."
  }
}
