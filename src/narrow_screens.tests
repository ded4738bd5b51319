// However wide the figures are, every name in a table has to be readable to its end.
import system { FakeDisk }
import extra/term_ui as ui
import ./catalog { Product }
import ./driver { Driver, down, home, restock, up, write_catalog }
import ./pricing { Money, Rule }
import ./samples { saved_after, stocks }

with Fs, Disk, FileInfo, FileControl = FakeDisk.new()

fn Driver.row(self) -> Size { @app.editor?.row() else @app.selected }

// Goes down the whole list with this key, and returns the words that each row showed when selected.
fn Driver.read_rows(edit self, key: Str = down) -> List<List<Text>> {
  @press(home)
  var rows = List<List<Text>>()
  loop {
    before = (@row(), @render().text())
    rows.grow_to(@row() + 1, [])
    rows[@row()].append(ui.highlighted_text(@render()).words().map(word => copy word))
    @press(key)
    if (@row(), @render().text()) == before { return rows }
  }
}

fn expect_words(shown: [Text], expected: Str) {
  expect expected.words().filter(word => not shown.has(word)).is_empty()
}

test "the review's names and figures can all be read, with a price change, a move and a dropped count" {
  unstocked = saved_after(Product.blank("TSHIRT"), [
    :rename_product("T-shirt"),
    :add_option("Size", ["Small", "Medium"], 0),
    :add_option("Color", ["Heather Grey Melange"], 0),
    :add_option("Material", ["Organic Cotton", "Organic Linen"], 0),
    :add_rule(Rule { values: [], price: 120 }),
  ])
  var driver = Driver.editing(saved_after(unstocked, [:count_stock(0, 25)]))
  driver.session.resize((each(80, 58), 24))
  driver.press("4c16\r3+\r5\r1{down}{down}m\r")
  restock(0, 24)
  driver.press("5as\ra")

  rows = driver.read_rows()
  color = "Heather Grey Melange"
  expect rows.size == 4
  expect_words(rows[0], "TSHIRT-001 Small {color} Cotton 24 to TSHIRT-003 (count of 16 dropped)")
  expect_words(rows[1], "TSHIRT-002 Small {color} Linen")
  expect_words(rows[2], "TSHIRT-003 Medium {color} Cotton 120.00 → 125.00 24")
  expect_words(rows[3], "TSHIRT-004 Medium {color} Linen 120.00 → 125.00")
}

type PrefixSize = Size where 1 <= it <= 40
type Digits = Size where 1 <= it <= 18
type Words = Size where 1 <= it <= 80
type Columns = Size where 58 <= it <= 120
type Rows = Size where 24 <= it <= 40

// Each word is different, and takes the 12 columns that a name is promised.
fn name(first: Str, words: Words) -> Text {
  List.filled_by(words, at => "{first}{at}".pad_end(12, 'x')).join(" ")
}

// S and M are on sale, and L has retired. Their stock and price have this many digits.
fn shirt(prefix: PrefixSize, digits: Digits, words: Words) -> Product {
  figure = 10.pow(digits - 1)
  unstocked = saved_after(Product.blank("P".repeat(prefix)), [
    :rename_product(name("Shirt", words)),
    :add_option("Size", ["S", "M", "L"].map(size => name(size, words)), 0),
    :add_rule(Rule { values: [1], price: Money.units(figure) }),
    :add_rule(Rule { values: [], price: Money.units(figure) }),
  ])
  saved_after(unstocked, [
    :count_stock(0, figure),
    :count_stock(2, figure),
    :add_exclusion([3]),
    :decide(2, :move_to([2])),
  ])
}

fn expect_readable(prefix: PrefixSize, digits: Digits, words: Words, size: (Int, Int)) {
  product = shirt(prefix, digits, words)
  (small, medium) = (name("S", words), name("M", words))
  figure = 10.pow(digits - 1)
  prices = "{Money.units(figure)} → {Money.units(figure + 500)}"

  // The keys that open a table, and what each of its rows has to show.
  tables: List<(Text, List<Text>)> = [
    (
      "\r3+\r5\r1{down}{down}m\r5a",
      [
        "retires {product.code_at(0)} {small} {figure} to {product.code_at(1)}",
        "continues {product.code_at(1)} {medium} {prices} {figure} → {2 * figure}",
      ],
    ),
    ("\r4", ["{product.code_at(0)} {small} {figure}", "{product.code_at(1)} {medium} {figure}"]),
    ("\r6", ["{product.code_at(2)} {name("L", words)} {figure} moved to {product.code_at(1)}"]),
    ("\r3", ["Size {small} {Money.units(figure)}", "Every variant {Money.units(figure)}"]),
    ("", ["{product.prefix} {name("Shirt", words)} {2 * figure}"]),
  ]
  write_catalog([product])
  for (keys, expected) in tables {
    var driver = Driver.new()
    driver.session.resize(size)
    driver.press(keys)
    rows = driver.read_rows()
    expect rows.size == expected.size
    for row, text in expected { expect_words(rows[row], text) }
  }
}

test "from 58 by 24 upward, every table's names and figures can be read, with no word split" (
  prefix: PrefixSize,
  digits: Digits,
  words: Words,
  columns: Columns,
  rows: Rows,
) {
  set_time_limit(120s)
  expect_readable(prefix, digits, words, (columns, rows))
}

test "the end of a name that's taller than the screen can be reached" {
  expect_readable(each(3, 40), each(1, 18), 80, (58, 24))
}

const page_up = "\x1b[5~"
const page_down = "\x1b[6~"
const wheel_up = "\x1b[<64;10;8M"
const wheel_down = "\x1b[<65;10;8M"

test "the arrows, the page keys and the wheel all move through a tall row, both ways" {
  (forward, back) = each((down, up), (page_down, page_up), (wheel_down, wheel_up))
  var driver = Driver.editing(shirt(3, 1, 80))
  driver.session.resize((58, 24))
  top = driver.press("5")
  expect driver.press(forward) != top and driver.press(back) == top
  expect_words(driver.read_rows(forward)[0], name("S", 80))
}

test "a tall row leaves the arrows to a menu that's open" {
  var driver = Driver.editing(saved_after(shirt(3, 1, 80), [:add_values(0, ["XL"])]))
  driver.session.resize((58, 24))
  driver.press("4x5m{down}\r")
  expect stocks(driver.published()) == [0, 1, 0, 1]
}
