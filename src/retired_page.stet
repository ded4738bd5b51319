// The page that lists the codes that earlier saves retired, and what became of their stock.
import extra/term_ui as ui
import extra/tui { Run }
import ./catalog { Retirement, Variant }
import ./editor { Editor }
import ./name_table { Column, Columns, Names }
import ./widgets { muted }

data Row { variant: read Variant, retirement: read Retirement }

const columns = Columns<Row> {
  before: [Column { title: "Code", cell: code_cell }],
  names: Names { title: "Variant", cell: name_cell },
  after: [Column { title: "Its stock", cell: stock_cell }],
}

pub fn show(edit editor: Editor) {
  saved = editor.draft.saved
  var rows = List<Row>()
  for variant in saved.variants {
    if variant.status is :retired(retirement) { rows.push(Row { variant, retirement }) }
  }

  ui.text(
    if rows.is_empty() { "No codes have retired." } else { "These codes won't be used again." },
    style: muted,
  )
  selected = name_table.show("retired", columns, rows.size, editor.row(), row => rows[row])
  editor.select(selected)
}

fn code_cell(row: Row) -> Run { Run { text: row.variant.code } }

fn name_cell(row: Row) -> Run { Run { text: row.variant.description } }

fn stock_cell(row: Row) -> Run { Run { text: stock_text(row.retirement) } }

fn stock_text(retirement: Retirement) -> Text {
  if retirement.moved is some(move) { return "{move.units} moved to {move.to}" }
  if retirement.written_off is some(units) { "{units} written off" } else { "none" }
}
