// A new product needs a name, and a prefix that nobody else has taken by the time that it's saved.
import system { FakeDisk }
import ./driver { Driver, clear, escape, saved_products, write_catalog }
import ./samples { six_tees, stocked_tee, summary }

with Fs, Disk, FileInfo, FileControl = FakeDisk.new()

test "a new product needs a name and a prefix of its own" {
  write_catalog([stocked_tee()])
  var driver = Driver.new()
  expect driver.press("n \r").contains("A name can't be blank.")
  expect driver.press("Tee dress\r\r").contains("Another product's codes begin with TEE.")
  expect driver.press("-\r").contains("Use the letters A to Z")
  expect driver.press("{clear}td\r").contains("Tee dress (TD)")
}

test "a prefix is suggested from the name's letters and digits, if it has any" {
  var driver = Driver.new()
  expect driver.press("nT-shirt\r").contains("│ TSH │")
  driver.press(escape)
  expect driver.press("n赤\r").contains("Code prefix") and driver.app.new_product?.typed == ""
  expect driver.press("\r").contains("Use the letters A to Z and digits, as in TEE.")
  expect driver.press("aka1\r").contains("赤 (AKA1)")
}

test "Esc drops a new product" {
  var driver = Driver.new()
  expect driver.press("nMug\r{escape}").contains("There are none yet.")
  expect driver.app.new_product is none and driver.app.editor is none
}

test "a new product whose prefix has been taken meanwhile is given another" {
  var driver = Driver.new()
  driver.press("nTeeth\r\r3a\r9\r")
  write_catalog([stocked_tee()])
  expect driver.press("ss\r").contains("taken the prefix TEE")
  expect driver.press("tth\rs\r").contains("Saved to")
  expect saved_products()[0] == stocked_tee()
    and summary(saved_products()[1]) == ["TTH-001 Teeth 9.00"]
}

test "a new product is asked for another prefix until it has one that's free" {
  write_catalog([six_tees()])
  var first = Driver.new(), second = Driver.new()
  first.press("nMug\r\r3a\r5\r")
  second.press("nMug\r\r3a\r6\r")
  expect first.save().contains("Saved to")

  expect second.save().contains("taken the prefix MUG")
  expect second.press("tee\r").contains("The codes have changed. Save again.")
  expect second.press("s\r").contains("taken the prefix TEE")
  expect second.press("cup\rs\r").contains("Saved to")
  expect saved_products()[0] == six_tees()
  expect saved_products()[1..].map(product => summary(product))
    == [["MUG-001 Mug 5.00"], ["CUP-001 Mug 6.00"]]
}
