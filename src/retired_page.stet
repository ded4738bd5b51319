// The page that lists the codes that earlier saves retired, and what became of their stock.
import extra/term_ui as ui
import extra/tui { Run }
import ./catalog { Retirement }
import ./editor { Editor }
import ./name_table
import ./widgets { muted }

const columns = [
  ui.TableColumn { title: "Code", width: :fit },
  ui.TableColumn { title: "Variant" },
  ui.TableColumn { title: "Its stock", width: :fit },
]

pub fn show(edit editor: Editor) {
  saved = editor.draft.saved
  var rows = List<(Size, Retirement)>()
  for position, variant in saved.variants {
    if variant.status is :retired(retirement) { rows.push((position, retirement)) }
  }

  ui.text(
    if rows.is_empty() { "No codes have retired." } else { "These codes won't be used again." },
    style: muted,
  )
  selected = name_table.show("retired", columns, rows.size, editor.row(), (row, column) => {
    (position, retirement) = rows[row]
    text = match column {
      0 => saved.variants[position].code
      1 => saved.variants[position].description
      else => stock_text(retirement)
    }

    Run { text }
  })

  editor.select(selected)
}

fn stock_text(retirement: Retirement) -> Text {
  if retirement.moved is some(move) { return "{move.units} moved to {move.to}" }
  if retirement.written_off is some(units) { "{units} written off" } else { "none" }
}
