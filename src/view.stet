// The list of products, from which the editor opens. A view runs again after every key, so the
// state changes only inside a handler.
import extra/term_ui as ui
import extra/tui { Run }
import ./app { App, NewProduct }
import ./catalog { Product }
import ./editor_view
import ./name_table
import ./widgets { footer, muted, prompt }

const product_columns = [
  ui.TableColumn { title: "Prefix", width: :fit },
  ui.TableColumn { title: "Product" },
  ui.TableColumn { title: "On sale", width: :fit, align: :right },
  ui.TableColumn { title: "Stock", width: :fit, align: :right },
]

pub fn show(edit app: App) {
  claim before App.save { last editor_view.show returned some(:save) }

  edit editor = app.editor else return product_list(edit app)
  match editor_view.show(edit editor) {
    none => {}
    some(:save) => app.save()
    some(:close) => app.close()
  }
}

fn product_list(edit app: App) {
  products = app.catalog.products
  ui.panel("Products in {app.file.path.display()}", height: :fill, padding: (1, 0), () => {
    if products.is_empty() {
      return ui.text("There are none yet. Press n to describe one.", style: muted)
    }

    app.selected = name_table.show(
      "products",
      product_columns,
      products.size,
      app.selected,
      (row, column) => Run { text: product_cell(products[row], column) },
    )
  })

  if not products.is_empty() and ui.is_pressed(:enter, help: "open") { app.open_selected() }
  if ui.is_pressed(:char('n'), help: "new product") { app.new_product = NewProduct {} }
  if ui.is_pressed(:char('q'), help: "quit") { ui.quit() }
  footer(edit app.notice)
  new_product_dialog(edit app)
}

fn product_cell(product: Product, column: Size) -> Text {
  match column {
    0 => product.prefix
    1 => product.form.name
    2 => "{product.variants.count(variant => variant.status is :on_sale(_))}"
    else => "{product.variants.sum(variant => variant.stock())}"
  }
}

fn new_product_dialog(edit app: App) {
  edit asked = app.new_product else return
  (title, hint) = if asked.name is none {
    ("New product", "What's it called?")
  } else {
    ("Code prefix", "Its stock codes begin with this, for good. Keep it short.")
  }

  match prompt(title, hint, edit asked.typed, asked.error) {
    :waiting => {}
    :canceled => app.new_product = none
    :submitted => app.answer_new_product() catch refused {
      if edit app.new_product is some(again) { again.error = refused.reason }
    }
  }
}
