// Another program may leave a figure below 0 in the file, which means that units are owed.
import io
import system { FakeDisk }
import ./driver { Driver, down, escape, file, saved_products, write_catalog }
import ./samples { saved_after, stocks, three_sizes }

with Fs, Disk, FileInfo, FileControl = FakeDisk.new()

const to_small = down.repeat(2)

// Opens the Tee after these figures have been put in the text of its file.
fn editing_with(figures: [Int; 3]) -> Driver {
  write_catalog([
    saved_after(three_sizes(), [:count_stock(0, 100), :count_stock(1, 101), :count_stock(2, 102)]),
  ])
  var text = io.read_text(file)
  for at, figure in figures {
    text = text.replace("\"stock\": {100 + at}", "\"stock\": {figure}")
  }

  io.save(file, text)

  var driver = Driver.new()
  driver.press("\r")
  driver
}

test "what's owed is shown, needs a decision, and is added to where it's moved" {
  var driver = editing_with([-2, 5, 0])
  expect driver.press("4").contains("TEE-001 S 20.00 -2\nTEE-002 M 20.00 5")
  expect driver.press("1{to_small}m\rss\r").contains("Not saved: 1 still to settle.")
  expect stocks(saved_products()[0]) == [-2, 5, 0]

  expect driver.press(each("m\r", "a")).contains("S -2 to TEE-002\ncontinues TEE-002 M 20.00 5 → 3")
  expect driver.press("s\r6").contains("TEE-001 S -2 moved to TEE-002")
  expect stocks(saved_products()[0]) == [0, 3, 0]
}

test "what's owed can't be typed, is recorded when it's written off, and is otherwise kept" {
  var driver = editing_with([-2, 0, -1])
  expect driver.press("4c-1\r").contains("Type a whole number of 0 or more.")
  driver.press(escape)
  expect driver.press("1{to_small}d5ws\r6").contains("TEE-001 S -2 written off")
  expect stocks(saved_products()[0]) == [0, 0, -1]
}
