// Runs the whole interface with no terminal, for the tests of its screens.
import io
import extra/term_ui as ui
import extra/tui { Frame }
import ./app { App }
import ./catalog { Catalog, Product }
import ./catalog_file { CatalogFile }
import ./catalog_format
import ./review { publish }
import ./view

pub const up = "\x1b[A"
pub const down = "\x1b[B"
pub const right = "\x1b[C"
pub const left = "\x1b[D"
pub const escape = "\x1b"
pub const clear = "\x15"

pub const file = "catalog.json"

pub data Driver { app: App, session: ui.Session }

pub fn write_catalog(products: List<Product>) {
  io.save(file, catalog_format.encode(Catalog { products }))
}

pub fn saved_products() -> List<Product> {
  var fresh = CatalogFile.new(file)
  fresh.load().products
}

pub fn Driver.new() -> Driver {
  Driver { app: App.new(file), session: ui.Session.new((80, 24)) }
}

// Starts with this product in the file, and opens it.
pub fn Driver.editing(product: Product) -> Driver {
  write_catalog([product])
  var driver = Driver.new()
  _ = driver.press("\r")
  driver
}

pub fn Driver.render(edit self) -> Frame {
  @session.render((edit provider) => with ui.View = edit provider { view.show(edit @app) })
}

// Types the keys, and returns the screen with one space between the words of each line.
pub fn Driver.press(edit self, keys: Str) -> ignorable Text {
  @session.send_keys(keys)
  @render().text().lines().map(line => line.words().list().join(" ")).join("\n")
}

// Returns what a save would make of the product that's open.
pub fn Driver.published(self) -> Product {
  editor = @app.editor else panic("no product is open")
  publish(editor.draft.value)
}
