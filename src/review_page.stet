// The page that shows what a save would do to each variant, and takes decisions about stock.
import extra/term_ui as ui
import extra/tui { Run, Style }
import ./dialog { ask_own_price, move_stock_menu }
import ./draft { Draft }
import ./editor { Editor }
import ./name_table
import ./review { Disposal, Fate, Review }
import ./widgets { alarm, strong, warning }
import ./wording { delivered_line, price_source, price_text, totals_text }

const columns = [
  ui.TableColumn { title: "", width: :fixed(10) },
  ui.TableColumn { title: "Code", width: :fit },
  ui.TableColumn { title: "Variant" },
  ui.TableColumn { title: "Price", width: :fit, align: :right },
  ui.TableColumn { title: "Stock", width: :fit, align: :right },
]

pub fn show(edit editor: Editor) {
  draft = editor.draft
  review = editor.review
  rows = editor.reviewed
  totals(review.value)
  selected = name_table.show_explained(
    "review",
    columns,
    rows.size,
    editor.row(),
    (row, column) => Run {
      text: cell_text(draft.value, review.value, rows[row], column),
      style: style_of(draft.value, review.value, rows[row]),
    },
    row => explanation(draft.value, review.fates[rows[row]], rows[row])
      + delivered_line(draft.value, rows[row]),
  )

  editor.select(selected)

  position = rows.get(selected) else return
  fate = review.fates[position]
  if fate.offer() is some(offer) and ui.is_pressed(:char('p'), help: "own price") {
    editor.dialog = ask_own_price(draft.value, offer.values)
  }

  if fate is :retires(disposal) and disposal is not :no_stock { stock_keys(edit editor, position) }
  if draft.holdings.any(holding => holding.awaits_merged_move())
      and ui.is_pressed(:char('a'), help: "move all merged stock") {
    editor.perform(:move_merged_stock)
  }
}

fn stock_keys(edit editor: Editor, position: Size) {
  if not editor.listed.is_empty() and ui.is_pressed(:char('m'), help: "move stock") {
    editor.dialog = move_stock_menu(editor.draft.value, editor.review.value, position)
  }

  if ui.is_pressed(:char('w'), help: "write off") { editor.perform(:decide(position, :write_off)) }
}

fn totals(review: Review) {
  ui.row(gap: 2, () => {
    ui.label(totals_text(review), style: strong)
    if review.problem_count() > 0 { ui.label("Settle what's marked ! to save.", style: alarm) }
  })
}

fn style_of(draft: Draft, review: Review, position: Size) -> Style {
  fate = review.fates[position]
  if fate.is_problem() { return alarm }
  if draft.dropped_count(position) is not none { return warning }
  match fate {
    :appears(_) => Style { color: :green }
    :retires(_) => warning
    :continues(_) | :already_retired => Style {}
  }
}

fn cell_text(draft: Draft, review: Review, position: Size, column: Size) -> Text {
  fate = review.fates[position]
  match column {
    0 => if fate.is_problem() { "{verb(fate)}!" } else { verb(fate) }
    1 => draft.saved.code_at(position)
    2 => description(draft, fate, position)
    3 => price_change(draft, fate, position)
    else => stock_change(draft, review, position) + dropped_mark(draft, position)
  }
}

table verb(fate: Fate) -> Str {
  :continues(_)    => "continues"
  :appears(_)      => "appears"
  :retires(_)      => "retires"
  :already_retired => "retired"
}

fn description(draft: Draft, fate: Fate, position: Size) -> Text {
  offer = fate.offer() else return draft.saved.variants[position].description
  now = draft.form.describe(offer.values)
  before = draft.saved.variants.get(position)?.description else return now
  if before == now { now } else { "{now} (was {before})" }
}

fn price_change(draft: Draft, fate: Fate, position: Size) -> Text {
  offer = fate.offer() else return ""
  now = price_text(offer)
  some(:on_sale(listing)) = draft.saved.variants.get(position)?.status else return now
  change_text("{listing.price}", now)
}

fn stock_change(draft: Draft, review: Review, position: Size) -> Text {
  saved = draft.saved.variants.get(position) else return "{review.stocks[position]}"
  :retires(disposal) =
    review.fates[position] else return change_text("{saved.stock()}", "{review.stocks[position]}")
  units = change_text("{saved.stock()}", "{draft.holdings[position].stock}")
  disposal_text(draft, disposal, units)
}

fn dropped_mark(draft: Draft, position: Size) -> Text {
  if draft.dropped_count(position) is some(count) { " (count of {count} dropped)" } else { "" }
}

fn disposal_text(draft: Draft, disposal: Disposal, units: Str) -> Text {
  match disposal {
    :no_stock => units
    :undecided => "{units} undecided"
    :written_off => "{units} written off"
    :moved_to(target) => "{units} to {draft.saved.code_at(target)}"
  }
}

fn change_text(before: Str, after: Str) -> Text {
  if before == after { after } else { "{before} → {after}" }
}

fn explanation(draft: Draft, fate: Fate, position: Size) -> Text {
  if fate.offer() is some(offer) { return price_source(draft, offer) }
  cause = match draft.holdings[position].place {
    :merged_into(target) if draft.form.makes(target) =>
      "It was merged into {draft.form.describe(target)}."
    else => "It's no longer made."
  }

  if fate.is_problem() {
    "{cause} Move its stock, or write it off."
  } else {
    "{cause} Its code won't be used again."
  }
}
