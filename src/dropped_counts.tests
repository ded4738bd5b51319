// A newer figure in the file replaces a count, and staff have to be told which counts went.
import system { FakeDisk }
import ./driver { Driver, down, saved_products, write_catalog }
import ./samples { restocked, stocks, three_sizes }

with Fs, Disk, FileInfo, FileControl = FakeDisk.new()

const home = "\x1b[H"

fn Driver.count(edit self, variant: Size, units: Int) -> ignorable Text {
  @press("4{home}{down.repeat(variant)}c{units}\r")
}

fn restock(variant: Size, units: Int) {
  write_catalog([restocked(saved_products()[0], variant, units)])
}

test "a count that the file's figure replaces is reported, and marked until the save" {
  var driver = Driver.editing(three_sizes())
  for variant, units in [12, 7, 4] { driver.count(variant, units) }
  restock(0, 3)
  restock(2, 4)

  screen = driver.press("5s\r\r\r")
  expect stocks(saved_products()[0]) == [3, 0, 4]
  expect screen.contains("1 count was dropped")
  expect screen.contains("""
    continues TEE-001 S 20.00 3 (count of 12 dropped)
    continues TEE-002 M 20.00 0 → 7
    continues TEE-003 L 20.00 4

    """)

  expect not driver.press("s\r").contains("dropped")
  expect stocks(saved_products()[0]) == [3, 7, 4]
}
