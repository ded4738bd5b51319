// Staff choose by name, so the selected row of every list has to show its names in full.
import system { FakeDisk }
import extra/term_ui as ui
import ./catalog { Product }
import ./driver { Driver, down, right, write_catalog }
import ./pricing { Rule }
import ./samples { saved_after, surcharge }

with Fs, Disk, FileInfo, FileControl = FakeDisk.new()

type Words = Size where it <= 24
type ExtraColumns = Size where it <= 80

// Only its last word, such as #S, tells a name from the others.
fn name(words: Words, last: Str) -> Text { "{"word ".repeat(words)}#{last}" }

// The variants are S and M in Red and Blue, and the first has stock. Those in L have retired.
fn shirt(words: Words) -> Product {
  first = saved_after(Product.blank("TEE"), [
    :rename_product(name(words, "Shirt")),
    :add_option(name(words, "Size"), ["S", "M", "L"].map(last => name(words, last)), 0),
    :add_option(name(words, "Color"), ["Red", "Blue"].map(last => name(words, last)), 0),
    :add_rule(Rule { values: [], price: 20 }),
  ])
  saved_after(first, [
    :count_stock(0, 5),
    :add_exclusion([3, 4]),
    :add_exclusion([3, 5]),
    :add_rule(Rule { values: [2, 5], price: 22 }),
    surcharge([1, 4], 2),
  ])
}

// Returns the last words of the names in the selected row, in alphabetical order.
fn Driver.selected_names(edit self) -> Text {
  selected = ui.highlighted_text(@render())
  selected.words().filter_map(word => word.strip_prefix("#")).sorted().join(" ")
}

test "every list shows the whole of its names" (words: Words, extra: ExtraColumns) {
  set_time_limit(120s)

  // The keys that open a list, and the names in each of its rows.
  lists: List<(Text, List<Text>)> = [
    ("", ["Shirt"]),
    ("\r", ["Shirt", "Size", "S", "M", "L", "Color", "Red", "Blue"]),
    ("\r{down}d", ["S", "M", "L"]),
    ("\r{down}{down}m", ["M", "L"]),
    ("\roFit\r{name(words, "Slim")},{name(words, "Wide")}\r", ["Slim", "Wide"]),
    ("\r2", ["Color L Red Size", "Blue Color L Size"]),
    ("\r2a{right}", ["S Size", "Color"]),
    ("\r3", ["", "Blue Color M Size", "Color Red S Size"]),
    ("\r4", ["Red S", "Blue S", "M Red", "Blue M"]),
    ("\r4x5", ["Red S", "Blue S", "M Red", "Blue M"]),
    ("\r4x5m", ["Blue S", "M Red", "Blue M"]),
    ("\r6", ["L Red", "Blue L"]),
  ]
  write_catalog([shirt(words)])
  for (keys, rows) in lists {
    var driver = Driver.new()
    driver.session.resize((80 + extra, 50))
    driver.press(keys)
    for names in rows {
      expect driver.selected_names() == names
      driver.press(down)
    }
  }
}
