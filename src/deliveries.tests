// Typing +12 for a variant's stock books a delivery, which adds to its figure.
import system { FakeDisk }
import ./driver { Driver, clear, down, escape, restock, saved_products }
import ./samples { owing_tees, restocked, summary }

with Fs, Disk, FileInfo, FileControl = FakeDisk.new()

const asks_to_discard = "Discard your changes?"

fn shows(screen: Str, row: Str, delivered: Int?) -> Bool {
  units = delivered else return screen.lines().has(row) and not screen.contains("deliver")
  screen.lines().has(row)
    and screen.lines().has("{units} delivered since it was last counted or saved.")
}

test "a delivery is shown, reviewed and saved once" {
  var driver = Driver.editing(owing_tees())
  expect shows(driver.enter_stock(0, "+12"), "TEE-001 S / Red 20.00 17", 12)
  expect shows(driver.press(down), "TEE-001 S / Red 20.00 17", none)
  expect shows(driver.press("5"), "continues TEE-001 S / Red 20.00 5 → 17", 12)
  expect driver.stocks_after_saving() == [17, 0, 8, -4, 0, 0]
  expect shows(driver.press("4"), "TEE-001 S / Red 20.00 17", none)
  expect driver.stocks_after_saving() == [17, 0, 8, -4, 0, 0]
  driver.enter_stock(0, "+1")
  expect driver.stocks_after_saving() == [18, 0, 8, -4, 0, 0]
  expect saved_products() == [restocked(owing_tees(), 0, 18)]
}

test "deliveries add up, and are undone one at a time" {
  var driver = Driver.editing(owing_tees())
  driver.enter_stock(1, "+6")
  expect shows(driver.enter_stock(1, "+4"), "TEE-002 S / Black 20.00 10", 10)
  expect shows(driver.press("u"), "TEE-002 S / Black 20.00 6", 6)
  expect shows(driver.press("u"), "TEE-002 S / Black 20.00 0", none)
  expect driver.press("q").contains("Products in")
}

test "a delivery adds to a count, and a count replaces a delivery" {
  var driver = Driver.editing(owing_tees())
  driver.enter_stock(2, "6")
  expect shows(driver.enter_stock(2, "+10"), "TEE-003 M / Red 20.00 16", 10)
  expect not driver.press("5").contains("dropped")
  expect shows(driver.enter_stock(2, "15"), "TEE-003 M / Red 20.00 15", none)
  expect driver.stocks_after_saving() == [5, 0, 15, -4, 0, 0]
}

test "a delivery adds to what's owed" {
  var driver = Driver.editing(owing_tees())
  driver.enter_stock(3, "+3")
  expect driver.stocks_after_saving() == [5, 0, 8, -1, 0, 0]
  driver.enter_stock(3, "+3")
  expect driver.stocks_after_saving() == [5, 0, 8, 2, 0, 0]
}

test "a refused entry leaves the question open, says why and changes nothing" {
  (typed, reason) = each(
    ("+0", "1 or more directly after the +"),
    ("+", "1 or more directly after the +"),
    ("+ 3", "1 or more directly after the +"),
    ("++3", "1 or more directly after the +"),
    ("+1.5", "1 or more directly after the +"),
    ("-3", "a whole number of 0 or more"),
    ("+9223372036854775807", "more stock than can be added up"),
    ("+99999999999999999999", "more stock than can be added up"),
  )
  var driver = Driver.editing(owing_tees())
  screen = driver.enter_stock(0, typed)
  expect screen.contains("Stock of TEE-001") and screen.contains(reason)
  expect shows(driver.press(escape), "TEE-001 S / Red 20.00 5", none)
  expect driver.press("q").contains("Products in")
}

test "a delivery isn't discarded unasked, and follows its variant through renaming and reordering" {
  var driver = Driver.editing(owing_tees())
  driver.enter_stock(4, "+2")
  expect driver.press("q").contains(asks_to_discard)
  driver.press(escape)
  driver.press("1{down.repeat(4)}r{clear}2XL\r{down}[")
  expect driver.stocks_after_saving() == [5, 0, 8, -4, 2, 0]
  expect summary(saved_products()[0])[4] == "TEE-005 Red / 2XL 20.00"
}

test "a variant has to be saved before it can take a delivery" {
  var driver = Driver.editing(owing_tees())
  expect driver.press("{down}aL\r4{down.repeat(6)}c").contains("Save first")
  expect driver.stocks_after_saving() == [5, 0, 8, -4, 0, 0, 0, 0]
  driver.enter_stock(6, "+24")
  expect driver.stocks_after_saving() == [5, 0, 8, -4, 0, 0, 24, 0]
  expect summary(saved_products()[0])[6] == "TEE-007 L / Red 20.00"
}

test "the question says that both can be typed" {
  var driver = Driver.editing(owing_tees())
  expect driver.press("4c").contains("Type a count, or + and a number for a delivery, as in +12.")
}

test "what was delivered to a variant that retires needs a decision" {
  var driver = Driver.editing(owing_tees())
  driver.enter_stock(1, "+6")
  expect shows(driver.press("x5"), "retires! TEE-002 S / Black 0 → 6 undecided", 6)
  driver.press("m\r")
  expect driver.stocks_after_saving() == [11, 0, 8, -4, 0, 0]
}

test "a delivery is added to a figure that changes in the file, however often it does" {
  var driver = Driver.editing(owing_tees())
  driver.enter_stock(0, "+12")
  restock(0, 3)
  screen = driver.save()
  expect screen.contains("has changed. Your deliveries are added to it.")
  expect shows(screen, "continues TEE-001 S / Red 20.00 3 → 15", 12)

  restock(0, -1)
  expect shows(driver.press("s\r"), "continues TEE-001 S / Red 20.00 -1 → 11", 12)
  expect driver.press("q").contains(asks_to_discard)
  driver.press(escape)
  expect driver.stocks_after_saving() == [11, 0, 8, -4, 0, 0]
}

test "the file's figure replaces a count, but not the deliveries after it" {
  var driver = Driver.editing(owing_tees())
  for (row, typed) in [(0, "6"), (0, "+10"), (1, "+10"), (1, "9"), (2, "7"), (2, "+1")] {
    driver.enter_stock(row, typed)
  }

  for row, figure in [4, 1, 7] { restock(row, figure) }
  screen = driver.save()
  expect screen.contains("2 counts were dropped")
  expect screen.contains("""
    continues TEE-001 S / Red 20.00 4 → 14 (count of 6 dropped)
    continues TEE-002 S / Black 20.00 1 (count of 9 dropped)
    continues TEE-003 M / Red 20.00 7 → 8

    """)

  expect driver.stocks_after_saving() == [14, 1, 8, -4, 0, 0]
}

test "two people who each book 12 add 24" {
  var first = Driver.editing(owing_tees()), second = Driver.editing(owing_tees())
  first.enter_stock(0, "+12")
  second.enter_stock(0, "+12")
  expect first.stocks_after_saving() == [17, 0, 8, -4, 0, 0]
  expect shows(second.save(), "continues TEE-001 S / Red 20.00 17 → 29", 12)
  expect second.stocks_after_saving() == [29, 0, 8, -4, 0, 0]
}
