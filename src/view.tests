import io
import system { FakeDisk }
import ./catalog { Variant }
import ./driver { Driver, clear, down, escape, file, saved_products, saved_stocks, write_catalog }
import ./samples { saved_after, six_tees, stocked_tee, summary }

with Fs, Disk, FileInfo, FileControl = FakeDisk.new()

test "the list shows each product, and Enter opens one" {
  write_catalog([stocked_tee()])
  var driver = Driver.new()
  expect driver.press("").contains("TEE T-shirt 4 13")
  expect driver.press("\r").contains("T-shirt (TEE)")
  expect driver.press("q").contains("Products in")
}

test "a product is opened as the file has it now" {
  write_catalog([stocked_tee()])
  var driver = Driver.new()
  io.save(file, "oops")
  expect driver.press("\r").contains("Can't read the catalog")
  write_catalog([saved_after(stocked_tee(), [:rename_product("Vest")])])
  expect driver.press("\r").contains("Vest (TEE)")
  write_catalog([])
  expect driver.press("q\r").contains("TEE is no longer in the catalog.")
}

test "a new product needs a name and a prefix of its own" {
  write_catalog([stocked_tee()])
  var driver = Driver.new()
  expect driver.press("n \r").contains("A name can't be blank.")
  expect driver.press("Tee dress\r\r").contains("Another product's codes begin with TEE.")
  expect driver.press("-\r").contains("Use the letters A to Z")
  expect driver.press("{clear}td\r").contains("Tee dress (TD)")
}

test "a prefix is suggested from the name's letters and digits, if it has any" {
  var driver = Driver.new()
  expect driver.press("nT-shirt\r").contains("│ TSH │")
  driver.press(escape)
  expect driver.press("n赤\r").contains("Code prefix") and driver.app.new_product?.typed == ""
  expect driver.press("\r").contains("Use the letters A to Z and digits, as in TEE.")
  expect driver.press("aka1\r").contains("赤 (AKA1)")
}

test "Esc drops a new product" {
  var driver = Driver.new()
  expect driver.press("nMug\r{escape}").contains("There are none yet.")
  expect driver.app.new_product is none and driver.app.editor is none
}

test "the file is written only from the review page" {
  var driver = Driver.new()
  expect driver.press("nCap\r\roSize\rS, M\r3a\r9\rs").contains("appears CAP-002 M 9.00 0")
  expect not io.exists(file)
  screen = driver.press("s\r")
  expect screen.contains("Saved to catalog.json.") and not screen.contains("not saved")
  expect saved_products().map(product => summary(product)) == [["CAP-001 S 9.00", "CAP-002 M 9.00"]]
  expect driver.press("q").contains("CAP Cap 2 0")
}

test "a save waits for the stock to be settled, and then can't be undone" {
  var driver = Driver.editing(stocked_tee())
  expect driver.press("{down}{down}dss").contains("Not saved: 1 still to settle.")
  expect saved_products() == [stocked_tee()]
  expect driver.press("m\rs\ru6")
    .contains("TEE-001 S / Red 5 moved to TEE-003\nTEE-002 S / Blue none")
  expect saved_stocks() == [0, 0, 12, 1] and driver.published() == saved_products()[0]
}

test "the second of two people to save a product is told, and overwrites nothing" {
  var first = Driver.editing(stocked_tee()), second = Driver.editing(stocked_tee())
  first.press("{down}aL\rss\r")
  expect second.press("{down}aXL\rss\r").contains("Somebody else has changed this product")
  expect saved_products() == [first.published()]
  expect second.press("y\r4").contains("TEE-005 L / Red")
}

test "stock that arrives during an edit needs a decision, and the edits are kept" {
  var driver = Driver.editing(stocked_tee())
  driver.press("4{down.repeat(2)}c9\r1{down}{down}d5w")
  write_catalog([saved_after(stocked_tee(), [:count_stock(0, 6), :count_stock(1, 2)])])
  screen = driver.press("s\r")
  expect screen.contains("the stock in the file has changed")
  expect screen.contains("TEE-001 S / Red 6 undecided\nretires! TEE-002 S / Blue 2 undecided")
  expect driver.press("w{down}m\rs\r").contains("Saved to")
  expect saved_stocks() == [0, 0, 11, 1]
}

test "a new product whose prefix has been taken meanwhile is given another" {
  var driver = Driver.new()
  driver.press("nTeeth\r\r3a\r9\r")
  write_catalog([stocked_tee()])
  expect driver.press("ss\r").contains("taken the prefix TEE")
  expect driver.press("tth\rs\r").contains("Saved to")
  expect saved_products()[0] == stocked_tee()
    and summary(saved_products()[1]) == ["TTH-001 Teeth 9.00"]
}

test "a new product is asked for another prefix until it has one that's free" {
  write_catalog([six_tees()])
  var first = Driver.new(), second = Driver.new()
  first.press("nMug\r\r3a\r5\r")
  second.press("nMug\r\r3a\r6\r")
  expect first.save().contains("Saved to")

  expect second.save().contains("taken the prefix MUG")
  expect second.press("tee\r").contains("The codes have changed. Save again.")
  expect second.press("s\r").contains("taken the prefix TEE")
  expect second.press("cup\rs\r").contains("Saved to")
  expect saved_products()[0] == six_tees()
  expect saved_products()[1..].map(product => summary(product))
    == [["MUG-001 Mug 5.00"], ["CUP-001 Mug 6.00"]]
}

// No save may change a code, bring back a retired variant or drop stock without a trace.
fn expect_no_harm(before: [Variant], after: [Variant]) {
  expect after.size >= before.size
  for position, variant in before {
    expect after[position].code == variant.code
    if variant.status is :retired(_) { expect after[position] == variant }
    if variant.stock() != 0 and after[position].status is :retired(retirement) {
      expect retirement.moved is not none or retirement.written_off is not none
    }
  }
}

test "no keys or clicks panic, or harm the catalog" (choices: List<(u8, u8)>) {
  var driver = Driver.editing(stocked_tee()), before = stocked_tee()
  for (kind, choice) in choices {
    // Typing and saving take several keys, which would seldom be drawn in a row.
    events = driver.session.active_events()
    match kind % 8 {
      0 => driver.session.send_keys("{clear}{choice % 5}\r")
      1 => driver.session.send_keys("5aws\r")
      else => driver.session.send_event(events[choice % events.size])
    }

    _ = driver.render()
    after = saved_products().first_where(product => product.prefix == "TEE") else panic("it's gone")
    expect_no_harm(before.variants, after.variants)
    before = after
  }
}

test "every page can be drawn at any size" (columns: u8, rows: u8) {
  var driver = Driver.editing(stocked_tee())
  driver.session.resize((Int(columns), Int(rows)))
  for keys in ["{down}{down}m", "\r2a", "\r3a\r", "1\r4", "5", "6", "q"] { driver.press(keys) }
}
