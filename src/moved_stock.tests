// A move is added to its destination's figure, so whoever counts that variant has to be told of it.
import system { FakeDisk }
import ./driver { Driver, down, escape, saved_products }
import ./samples { six_tees, stocks }

with Fs, Disk, FileInfo, FileControl = FakeDisk.new()

const merge_small_into_medium = "{down}{down}m\r"

test "the variants page and the question about stock say what's being moved in" {
  var driver = Driver.editing(six_tees())
  screen = driver.press("{merge_small_into_medium}5a4")
  expect screen.lines().has("TEE-003 M / Red 20.00 8")
  expect screen.lines().has("5 being moved in, so 13 will be saved.")
  expect driver.press("c").contains("5 being moved in. Leave those 5 out of a count.")
  expect driver.press("7\r").lines().has("5 being moved in, so 12 will be saved.")

  for keys in ["{down}{down}", "c"] {
    other = driver.press(keys)
    expect other.contains("TEE-005") and not other.contains("move") and not other.contains("Leave")
  }

  driver.press(escape)
  expect driver.press("5s\r").contains("Saved to") and stocks(saved_products()[0])[2] == 12
  expect not driver.press("4\x1b[H").contains("move")
}
