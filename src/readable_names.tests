// Staff choose by name, so every name has to be readable to its end: in every list and menu, and in
// every table however wide its figures are.
import system { FakeDisk }
import extra/term_ui as ui
import ./catalog { Product }
import ./driver { Driver, down, home, merge_small_into_medium, restock, right, up, write_catalog }
import ./pricing { Money, Rule }
import ./samples { saved_after, stocked_tee, stocks, surcharge }

with Fs, Disk, FileInfo, FileControl = FakeDisk.new()

// Only tables scroll through a tall row, so the names for the other lists have to fit on the
// screen.
type ShortWords = Size where it <= 24
type ExtraColumns = Size where it <= 80

// Only its last word, such as #S, tells a name from the others.
fn tagged_name(words: ShortWords, last: Str) -> Text { "{"word ".repeat(words)}#{last}" }

// The variants are S and M in Red and Blue, and the first has stock. Those in L have retired.
fn shirt_for_lists(words: ShortWords) -> Product {
  first = saved_after(Product.blank("TEE"), [
    :rename_product(tagged_name(words, "Shirt")),
    :add_option(
      tagged_name(words, "Size"),
      ["S", "M", "L"].map(last => tagged_name(words, last)),
      0,
    ),
    :add_option(
      tagged_name(words, "Color"),
      ["Red", "Blue"].map(last => tagged_name(words, last)),
      0,
    ),
    :add_rule(Rule { values: [], price: 20 }),
  ])
  saved_after(first, [
    :count_stock(0, 5),
    :add_exclusion([3, 4]),
    :add_exclusion([3, 5]),
    :add_rule(Rule { values: [2, 5], price: 22 }),
    surcharge([1, 4], 2),
  ])
}

// Returns the last words of the names in the selected row, in alphabetical order.
fn Driver.selected_names(edit self) -> Text {
  selected = ui.highlighted_text(@render())
  selected.words().filter_map(word => word.strip_prefix("#")).sorted().join(" ")
}

test "every list shows the whole of its names" (words: ShortWords, extra: ExtraColumns) {
  set_time_limit(120s)

  // The keys that open a list, and the names in each of its rows.
  lists: List<(Text, List<Text>)> = [
    ("", ["Shirt"]),
    ("\r", ["Shirt", "Size", "S", "M", "L", "Color", "Red", "Blue"]),
    ("\r{down}d", ["S", "M", "L"]),
    ("\r{down}{down}m", ["M", "L"]),
    ("\roFit\r{tagged_name(words, "Slim")},{tagged_name(words, "Wide")}\r", ["Slim", "Wide"]),
    ("\r2", ["Color L Red Size", "Blue Color L Size"]),
    ("\r2a{right}", ["S Size", "Color"]),
    ("\r3", ["", "Blue Color M Size", "Color Red S Size"]),
    ("\r4", ["Red S", "Blue S", "M Red", "Blue M"]),
    ("\r4x5", ["Red S", "Blue S", "M Red", "Blue M"]),
    ("\r4x5m", ["Blue S", "M Red", "Blue M"]),
    ("\r6", ["L Red", "Blue L"]),
  ]
  write_catalog([shirt_for_lists(words)])
  for (keys, rows) in lists {
    var driver = Driver.new()
    driver.session.resize((80 + extra, 50))
    driver.press(keys)
    for names in rows {
      expect driver.selected_names() == names
      driver.press(down)
    }
  }
}

test "variants with long names can be told apart when stock is moved" {
  shirt = saved_after(stocked_tee(), [
    :rename_value(0, 1, "Extra large (46-48), organic cotton poplin"),
    :rename_value(1, 0, "Midnight navy heather"),
    :rename_value(1, 1, "Midnight navy stripe"),
  ])
  var driver = Driver.editing(shirt)
  driver.press("{merge_small_into_medium}5m")
  expect ui.highlighted_text(driver.render()).contains("heather")
  driver.press(down)
  expect ui.highlighted_text(driver.render()).contains("stripe")
}

fn Driver.row(self) -> Size { @app.editor?.row() else @app.selected }

// Goes down the whole list with this key, and returns the words that each row showed when selected.
fn Driver.read_rows(edit self, key: Str = down) -> List<List<Text>> {
  @press(home)
  var rows = List<List<Text>>()
  loop {
    before = (@row(), @render().text())
    rows.grow_to(@row() + 1, [])
    rows[@row()].append(ui.highlighted_text(@render()).words().map(word => copy word))
    @press(key)
    if (@row(), @render().text()) == before { return rows }
  }
}

fn expect_words(shown: [Text], expected: Str) {
  expect expected.words().filter(word => not shown.has(word)).is_empty()
}

test "the review's names and figures can all be read, with a price change, a move and a dropped count" {
  unstocked = saved_after(Product.blank("TSHIRT"), [
    :rename_product("T-shirt"),
    :add_option("Size", ["Small", "Medium"], 0),
    :add_option("Color", ["Heather Grey Melange"], 0),
    :add_option("Material", ["Organic Cotton", "Organic Linen"], 0),
    :add_rule(Rule { values: [], price: 120 }),
  ])
  var driver = Driver.editing(saved_after(unstocked, [:count_stock(0, 25)]))
  driver.session.resize((each(80, 58), 24))
  driver.press("4c16\r3+\r5\r1{down}{down}m\r")
  restock(0, 24)
  driver.press("5as\ra")

  rows = driver.read_rows()
  color = "Heather Grey Melange"
  expect rows.size == 4
  expect_words(rows[0], "TSHIRT-001 Small {color} Cotton 24 to TSHIRT-003 (count of 16 dropped)")
  expect_words(rows[1], "TSHIRT-002 Small {color} Linen")
  expect_words(rows[2], "TSHIRT-003 Medium {color} Cotton 120.00 → 125.00 24")
  expect_words(rows[3], "TSHIRT-004 Medium {color} Linen 120.00 → 125.00")
}

type PrefixSize = Size where 1 <= it <= 40
type Digits = Size where 1 <= it <= 18
type WideWords = Size where 1 <= it <= 80
type Columns = Size where 58 <= it <= 120
type Rows = Size where 24 <= it <= 40

// Each word is different, and takes the 12 columns that a name is promised.
fn wide_name(first: Str, words: WideWords) -> Text {
  List.filled_by(words, at => "{first}{at}".pad_end(12, 'x')).join(" ")
}

// S and M are on sale, and L has retired. Their stock and price have this many digits.
fn shirt_for_tables(prefix: PrefixSize, digits: Digits, words: WideWords) -> Product {
  figure = 10.pow(digits - 1)
  unstocked = saved_after(Product.blank("P".repeat(prefix)), [
    :rename_product(wide_name("Shirt", words)),
    :add_option("Size", ["S", "M", "L"].map(size => wide_name(size, words)), 0),
    :add_rule(Rule { values: [1], price: Money.units(figure) }),
    :add_rule(Rule { values: [], price: Money.units(figure) }),
  ])
  saved_after(unstocked, [
    :count_stock(0, figure),
    :count_stock(2, figure),
    :add_exclusion([3]),
    :decide(2, :move_to([2])),
  ])
}

fn expect_readable(prefix: PrefixSize, digits: Digits, words: WideWords, size: (Int, Int)) {
  product = shirt_for_tables(prefix, digits, words)
  (small_name, medium_name) = (wide_name("S", words), wide_name("M", words))
  figure = 10.pow(digits - 1)
  prices = "{Money.units(figure)} → {Money.units(figure + 500)}"

  // The keys that open a table, and what each of its rows has to show.
  tables: List<(Text, List<Text>)> = [
    (
      "\r3+\r5\r1{down}{down}m\r5a",
      [
        "retires {product.code_at(0)} {small_name} {figure} to {product.code_at(1)}",
        "continues {product.code_at(1)} {medium_name} {prices} {figure} → {2 * figure}",
      ],
    ),
    (
      "\r4",
      ["{product.code_at(0)} {small_name} {figure}", "{product.code_at(1)} {medium_name} {figure}"],
    ),
    (
      "\r6",
      ["{product.code_at(2)} {wide_name("L", words)} {figure} moved to {product.code_at(1)}"],
    ),
    ("\r3", ["Size {small_name} {Money.units(figure)}", "Every variant {Money.units(figure)}"]),
    ("", ["{product.prefix} {wide_name("Shirt", words)} {2 * figure}"]),
  ]
  write_catalog([product])
  for (keys, expected) in tables {
    var driver = Driver.new()
    driver.session.resize(size)
    driver.press(keys)
    rows = driver.read_rows()
    expect rows.size == expected.size
    for row, text in expected { expect_words(rows[row], text) }
  }
}

test "from 58 by 24 upward, every table's names and figures can be read, with no word split" (
  prefix: PrefixSize,
  digits: Digits,
  words: WideWords,
  columns: Columns,
  rows: Rows,
) {
  set_time_limit(120s)
  expect_readable(prefix, digits, words, (columns, rows))
}

test "the end of a name that's taller than the screen can be reached" {
  expect_readable(each(3, 40), each(1, 18), 80, (58, 24))
}

const page_up = "\x1b[5~"
const page_down = "\x1b[6~"
const wheel_up = "\x1b[<64;10;8M"
const wheel_down = "\x1b[<65;10;8M"

test "the arrows, the page keys and the wheel all move through a tall row, both ways" {
  (forward, back) = each((down, up), (page_down, page_up), (wheel_down, wheel_up))
  var driver = Driver.editing(shirt_for_tables(3, 1, 80))
  driver.session.resize((58, 24))
  top = driver.press("5")
  expect driver.press(forward) != top and driver.press(back) == top
  expect_words(driver.read_rows(forward)[0], wide_name("S", 80))
}

test "a tall row leaves the arrows to a menu that's open" {
  var driver = Driver.editing(saved_after(shirt_for_tables(3, 1, 80), [:add_values(0, ["XL"])]))
  driver.session.resize((58, 24))
  driver.press("4x5m{down}\r")
  expect stocks(driver.published()) == [0, 1, 0, 1]
}
