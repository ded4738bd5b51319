// The list of products, from which the editor opens. A view runs again after every key, so the
// state changes only inside a handler.
import extra/term_ui as ui
import extra/tui { Run }
import ./app { App, NewProduct }
import ./catalog { Product }
import ./editor_view
import ./name_table { Column, Columns, Names }
import ./widgets { footer, muted, prompt }

data Row { product: read Product }

const product_columns = Columns<Row> {
  before: [Column { title: "Prefix", cell: prefix_cell }],
  names: Names { title: "Product", cell: name_cell },
  after: [
    Column { title: "On sale", cell: on_sale_cell, align: :right },
    Column { title: "Stock", cell: stock_cell, align: :right },
  ],
}

pub fn show(edit app: App) {
  claim before App.save { last editor_view.show returned some(:save) }

  edit editor = app.editor else return product_list(edit app)
  match editor_view.show(edit editor) {
    none => {}
    some(:save) => app.save()
    some(:close) => app.close()
  }
}

fn product_list(edit app: App) {
  products = app.catalog.products
  ui.panel("Products in {app.file.path.display()}", height: :fill, padding: (1, 0), () => {
    if products.is_empty() {
      return ui.text("There are none yet. Press n to describe one.", style: muted)
    }

    app.selected = name_table.show(
      "products",
      product_columns,
      products.size,
      app.selected,
      row => Row { product: products[row] },
    )
  })

  if not products.is_empty() and ui.is_pressed(:enter, help: "open") { app.open_selected() }
  if ui.is_pressed(:char('n'), help: "new product") { app.new_product = NewProduct {} }
  if ui.is_pressed(:char('q'), help: "quit") { ui.quit() }
  footer(edit app.notice)
  new_product_dialog(edit app)
}

fn prefix_cell(row: Row) -> Run { Run { text: row.product.prefix } }

fn name_cell(row: Row) -> Run { Run { text: row.product.form.name } }

fn on_sale_cell(row: Row) -> Run {
  Run { text: "{row.product.variants.count(variant => variant.status is :on_sale(_))}" }
}

fn stock_cell(row: Row) -> Run {
  Run { text: "{row.product.variants.sum(variant => variant.stock())}" }
}

fn new_product_dialog(edit app: App) {
  edit asked = app.new_product else return
  (title, hint) = if asked.name is none {
    ("New product", "What's it called?")
  } else {
    ("Code prefix", "Its stock codes begin with this, for good. Keep it short.")
  }

  match prompt(title, hint, edit asked.typed, asked.error) {
    :waiting => {}
    :canceled => app.new_product = none
    :submitted => app.answer_new_product() catch refused {
      if edit app.new_product is some(again) { again.error = refused.reason }
    }
  }
}
