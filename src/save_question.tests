// A save can't be undone, so a key that bounces or is held must never make one.
import system { FakeDisk }
import ./driver { Driver, down, escape, saved_products }
import ./samples { summary, three_sizes }

with Fs, Disk, FileInfo, FileControl = FakeDisk.new()

const question = "Save this product?"
const delete_large = "{down.repeat(4)}d"

test "s asks whether to save, and only Enter does" {
  var driver = Driver.editing(three_sizes())
  screen = driver.press("{delete_large}sssss")
  expect saved_products() == [three_sizes()]
  expect screen.contains(question) and screen.contains("│ 2 continuing, 0 appearing, 1 retiring")

  review = driver.press(escape)
  expect not review.contains(question) and review.contains("retires TEE-003 L")
  expect saved_products() == [three_sizes()]

  expect driver.press("s\r").contains("Saved to")
  expect summary(saved_products()[0]) == ["TEE-001 S 20.00", "TEE-002 M 20.00", "TEE-003 retired"]
}
