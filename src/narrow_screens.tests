// However wide the figures are, every name in a table has to be readable to its end.
import system { FakeDisk }
import extra/term_ui as ui
import ./catalog { Product }
import ./driver { Driver, down, saved_products, write_catalog }
import ./pricing { Rule }
import ./samples { restocked, saved_after }

with Fs, Disk, FileInfo, FileControl = FakeDisk.new()

const home = "\x1b[H"

fn Driver.row(self) -> Size { @app.editor?.row() else @app.selected }

// Goes down the whole list with this key, and returns the words that each row showed when selected.
fn Driver.read_rows(edit self, key: Str = down) -> List<List<Text>> {
  @press(home)
  var rows = List<List<Text>>()
  loop {
    before = (@row(), @render().text())
    rows.grow_to(@row() + 1, [])
    rows[@row()].append(ui.highlighted_text(@render()).words().map(word => copy word))
    @press(key)
    if (@row(), @render().text()) == before { return rows }
  }
}

fn expect_words(shown: [Text], expected: Str) {
  expect expected.words().filter(word => not shown.has(word)).is_empty()
}

test "the review's names and figures can all be read, with a price change, a move and a dropped count" {
  unstocked = saved_after(Product.blank("TSHIRT"), [
    :rename_product("T-shirt"),
    :add_option("Size", ["Small", "Medium"], 0),
    :add_option("Color", ["Heather Grey Melange"], 0),
    :add_option("Material", ["Organic Cotton", "Organic Linen"], 0),
    :add_rule(Rule { values: [], price: 120 }),
  ])
  var driver = Driver.editing(saved_after(unstocked, [:count_stock(0, 25)]))
  driver.session.resize((each(80, 58), 24))
  driver.press("4c16\r3+\r5\r1{down}{down}m\r")
  write_catalog([restocked(saved_products()[0], 0, 24)])
  driver.press("5as\ra")

  rows = driver.read_rows()
  color = "Heather Grey Melange"
  expect rows.size == 4
  expect_words(rows[0], "TSHIRT-001 Small {color} Cotton 24 to TSHIRT-003 (count of 16 dropped)")
  expect_words(rows[1], "TSHIRT-002 Small {color} Linen")
  expect_words(rows[2], "TSHIRT-003 Medium {color} Cotton 120.00 → 125.00 24")
  expect_words(rows[3], "TSHIRT-004 Medium {color} Linen 120.00 → 125.00")
}
