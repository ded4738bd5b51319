// Another program may leave a figure below 0 in the file, which means that units are owed.
import io
import system { FakeDisk }
import ./driver {
  Driver, escape, file, merge_small_into_medium, saved_stocks, to_small, write_catalog,
}
import ./samples { three_sizes }
import ./wording { Refused }

with Fs, Disk, FileInfo, FileControl = FakeDisk.new()

// Opens the Tee after these figures have been put in the text of its file.
fn editing_with(figures: [Int; 3]) -> Driver {
  write_catalog([three_sizes()])
  pieces = io.read_text(file).split_text(`"stock": 0`).map(piece => copy piece)
  var text = copy pieces[0]
  for at, figure in figures { text.add("\"stock\": {figure}{pieces[at + 1]}") }
  io.save(file, text)

  var driver = Driver.new()
  driver.press("\r")
  driver
}

test "what's owed is shown, needs a decision, and is added to where it's moved" {
  var driver = editing_with([-2, 5, 0])
  expect driver.press("4").contains("TEE-001 S 20.00 -2\nTEE-002 M 20.00 5")
  expect driver.press("1{merge_small_into_medium}ss\r").contains("Not saved: 1 still to settle.")
  expect saved_stocks() == [-2, 5, 0]

  expect driver.press(each("m\r", "a")).contains("S -2 to TEE-002\ncontinues TEE-002 M 20.00 5 → 3")
  expect driver.press("s\r6").contains("TEE-001 S -2 moved to TEE-002")
  expect saved_stocks() == [0, 3, 0]
}

test "what's owed can't be typed, is recorded when it's written off, and is otherwise kept" {
  var driver = editing_with([-2, 0, -1])
  expect driver.press("4c-1\r").contains("Type a whole number of 0 or more.")
  driver.press(escape)
  expect driver.press("1{to_small}d5ws\r6").contains("TEE-001 S -2 written off")
  expect saved_stocks() == [0, 0, -1]
}

// Staff may move any of the variants' stock together.
fn fits_however_moved(figures: [Int; 3]) -> Bool {
  [a, b, c] = figures
  [i128(a) + b, i128(a) + c, i128(b) + c, i128(a) + b + c].all(
    total => Int.min_value() <= total <= Int.max_value()
  )
}

fn expect_kept_or_refused(figures: [Int; 3]) {
  if not fits_however_moved(figures) {
    expect editing_with(figures) fails Refused {
      reason: "Can't read the catalog: in TEE, there's too much stock to add up",
    }

    return
  }

  [first, second, third] = figures
  var driver = editing_with(figures)
  expect driver.press("ss\r").contains("Saved to") and saved_stocks() == figures
  expect driver.press("1{merge_small_into_medium}5as\r").contains("Saved to")
  expect saved_stocks() == [0, first + second, third]
  expect driver.press("1{merge_small_into_medium}5as\r").contains("Saved to")
  expect driver.press("q").contains("TEE Tee 1 {first + second + third}")
}

test "any figures that can be added up are read, and no save changes their total" (
  figures: [Int; 3],
) {
  expect_kept_or_refused(figures)
}

test "figures are refused only past the very limit, in either direction" {
  near_limits = [Int.min_value(), Int.min_value() + 1, -1, 1, Int.max_value() - 1, Int.max_value()]
  expect_kept_or_refused([each(near_limits), each(near_limits), each(-1, 0, 1)])
}

test "a variant that owed stock needs a decision even after it's counted as 0" {
  var driver = editing_with([-2, 0, 0])
  expect driver.press("4c0\r1{to_small}d5").contains("retires! TEE-001 S -2 → 0 undecided")
}

test "the menu says that what's being moved is owed" {
  var driver = editing_with([-2, 0, 0])
  expect driver.press("1{to_small}d5m").contains("Add the -2 of S, which is owed, to:")
}
