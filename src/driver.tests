// Runs the whole interface with no terminal, for the tests of its screens.
import io
import extra/term_ui as ui
import extra/tui { Frame }
import ./app { App }
import ./catalog { Catalog, Product }
import ./catalog_file { CatalogFile }
import ./catalog_format
import ./review { publish }
import ./samples { restocked, stocks }
import ./view

pub const up = "\x1b[A"
pub const down = "\x1b[B"
pub const right = "\x1b[C"
pub const left = "\x1b[D"
pub const home = "\x1b[H"
pub const escape = "\x1b"
pub const clear = "\x15"

// On the options page, these select the first value of the first option, and merge it into the
// next.
pub const to_small = down.repeat(2)
pub const merge_small_into_medium = "{to_small}m\r"

pub const file = "catalog.json"
pub const elsewhere = "elsewhere.json"  // Where the file is while it's moved away.

// Returns the keys that open a page and select a row of it.
pub fn go_to(page: Int, row: Size) -> Text { "{page}{home}{down.repeat(row)}" }

// Joins a screen's lines, for a notice or an explanation that may wrap anywhere.
pub fn one_line(screen: Str) -> Text { screen.replace("\n", " ") }

pub data Driver { app: App, session: ui.Session }

pub fn write_catalog(products: List<Product>) {
  io.save(file, catalog_format.encode(Catalog { products }))
}

pub fn saved_products() -> List<Product> {
  var fresh = CatalogFile.new(file)
  fresh.load().products
}

// Returns the figures of the file's first product.
pub fn saved_stocks() -> List<Int> { stocks(saved_products()[0]) }

// Another program changes a figure of the file's only product.
pub fn restock(variant: Size, units: Int) {
  write_catalog([restocked(saved_products()[0], variant, units)])
}

pub fn Driver.new() -> Driver {
  Driver { app: App.new(file), session: ui.Session.new((80, 24)) }
}

// Starts with this product in the file, and opens it.
pub fn Driver.editing(product: Product) -> Driver {
  write_catalog([product])
  var driver = Driver.new()
  _ = driver.press("\r")
  driver
}

pub fn Driver.render(edit self) -> Frame {
  @session.render((edit provider) => with ui.View = edit provider { view.show(edit @app) })
}

// Types the keys, and returns the screen with one space between the words of each line.
pub fn Driver.press(edit self, keys: Str) -> ignorable Text {
  @session.send_keys(keys)
  @render().text().lines().map(line => line.words().list().join(" ")).join("\n")
}

// Types a count or a delivery for this row of the variants page.
pub fn Driver.enter_stock(edit self, row: Size, typed: Str) -> ignorable Text {
  @press("{go_to(4, row)}c{typed}\r")
}

// Asks to save from the review, and answers yes.
pub fn Driver.save(edit self) -> ignorable Text { @press("5s\r") }

// Expects a save to go through, and returns the figures that are then in the file.
pub fn Driver.stocks_after_saving(edit self) -> List<Int> {
  expect @save().contains("Saved to")
  saved_stocks()
}

// Returns what a save would make of the product that's open.
pub fn Driver.published(self) -> Product {
  editor = @app.editor else panic("no product is open")
  publish(editor.draft.value)
}
