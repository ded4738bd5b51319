// The example in README.md, step by step.
import system { FakeDisk }
import ./driver { Driver, down, left, saved_products, saved_stocks }
import ./samples { summary }

with Fs, Disk, FileInfo, FileControl = FakeDisk.new()

test "the example in README.md runs as it's shown" {
  var driver = Driver.new()
  driver.press("nTee\r\r")
  driver.press("oSize\rS, M, L\roColor\rRed, Blue\r")
  driver.press("3a\r20\r")
  driver.press("+{left}\r2\r")
  expect driver.press("ss\r").contains("Saved to")
  driver.press("4c5\rc+12\r")
  expect driver.press("1{down}{down}m\rs").contains("""
    4 continuing, 0 appearing, 2 retiring Settle what's marked ! to save.
    Code Variant Price Stock
    retires! TEE-001 S / Red 0 → 17 undecided
    retires TEE-002 S / Blue 0
    continues TEE-003 M / Red 20.00 0
    continues TEE-004 M / Blue 20.00 0
    continues TEE-005 L / Red 22.00 0
    continues TEE-006 L / Blue 22.00 0

    """)

  driver.press("m\rs\rqq")
  expect driver.session.has_quit() and saved_stocks() == [0, 0, 17, 0, 0, 0]
  expect summary(saved_products()[0])[0] == "TEE-001 retired"
}
