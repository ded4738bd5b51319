import system { FakeDisk }
import ./driver { Driver, clear, down }
import ./samples { stocked_tee, stocks, summary, tee }

with Fs, Disk, FileInfo, FileControl = FakeDisk.new()

test "variants are listed in the form's order, whatever their codes" {
  var driver = Driver.editing(stocked_tee())
  expect driver.press("{down.repeat(4)}aTan\r4").contains("""
    TEE-001 S / Red 20.00 5
    TEE-002 S / Blue 20.00 0
    TEE-005 S / Tan 20.00 - new
    TEE-003 M / Red 20.00 7
    """)
}

test "a variant is given its own price, and then goes back to the rules" {
  var driver = Driver.editing(tee())
  expect driver.press("4{down}").contains("Priced by the rule for Every variant.")
  expect driver.press("p17.5\r").contains("TEE-002 S / Blue 17.50 0 own price")
  expect summary(driver.published())[1] == "TEE-002 S / Blue 17.50"
  expect not driver.press("p{clear}\r").contains("not saved")
}

test "a variant says which rules disagree about it" {
  var driver = Driver.editing(tee())
  screen = driver.press("3a\r21\r4")
  expect screen.contains("TEE-001 S / Red tied 0")
  expect screen.contains("Rules disagree: 20.00 for Every variant, and 21.00 for Every variant.")
}

test "stock is counted in whole units" {
  var driver = Driver.editing(stocked_tee())
  expect driver.press("4c{each("", "-1", "1.5", "99999999999999999999")}\r")
    .contains("Type a whole number")
  expect driver.press("{clear}{Int.max_value()}\r").contains("more stock than can be added up")
  driver.press("{clear}12\r")
  expect stocks(driver.published()) == [12, 0, 7, 1]
}

test "a variant can't be stocked before it has a code" {
  var driver = Driver.new()
  expect driver.press("nMug\r\r4c").contains("Save first")
}

test "x excludes the selected variant, down to the last" {
  var driver = Driver.editing(tee())
  expect not driver.press("4{down}x").contains("S / Blue")
  expect driver.press("xxxx").contains("Every combination is excluded.")
}

test "the page opens when an edit elsewhere has taken away the row that was selected" {
  var driver = Driver.editing(tee())
  expect driver.press("4{down}x1{down}d\r4").contains("TEE-001 Red 20.00 0")
}
