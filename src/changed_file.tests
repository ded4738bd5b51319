// Somebody else changes the product in the file while it's open. dropped_counts.tests and
// deliveries.tests have what that does to a count and to a delivery.
import system { FakeDisk }
import ./driver { Driver, down, saved_products, saved_stocks, write_catalog }
import ./samples { saved_after, stocked_tee }

with Fs, Disk, FileInfo, FileControl = FakeDisk.new()

test "the second of two people to save a product is told, and overwrites nothing" {
  var first = Driver.editing(stocked_tee()), second = Driver.editing(stocked_tee())
  first.press("{down}aL\rss\r")
  expect second.press("{down}aXL\rss\r").contains("Somebody else has changed this product")
  expect saved_products() == [first.published()]
  expect second.press("y\r4").contains("TEE-005 L / Red")
}

test "stock that arrives during an edit needs a decision, and the edits are kept" {
  var driver = Driver.editing(stocked_tee())
  driver.press("4{down.repeat(2)}c9\r1{down}{down}d5w")
  write_catalog([saved_after(stocked_tee(), [:count_stock(0, 6), :count_stock(1, 2)])])
  screen = driver.press("s\r")
  expect screen.contains("the stock in the file has changed")
  expect screen.contains("TEE-001 S / Red 6 undecided\nretires! TEE-002 S / Blue 2 undecided")
  expect driver.press("w{down}m\rs\r").contains("Saved to")
  expect saved_stocks() == [0, 0, 11, 1]
}
