// A file that has gone while the editor runs isn't a new catalog, in which every code is free.
import io
import system { FakeDisk }
import ./driver { Driver, elsewhere, escape, file, saved_stocks, write_catalog }
import ./samples { six_tees, three_sizes }

with Fs, Disk, FileInfo, FileControl = FakeDisk.new()

const missing = "the file is missing"

test "while the file is away nothing opens or saves, and when it's back both work" {
  var driver = Driver.editing(three_sizes())
  driver.press("4c12\r")
  io.rename(file, elsewhere)
  expect driver.press("ss\r").contains(missing) and not io.exists(file)
  io.rename(elsewhere, file)
  expect driver.press("s\r").contains("Saved to") and saved_stocks() == [12, 0, 0]

  driver.press("q")
  io.rename(file, elsewhere)
  expect driver.press("\r").contains(missing)
  expect driver.press("nMug\r\r3a\r8\rss\r").contains(missing) and not io.exists(file)
  io.rename(elsewhere, file)
  expect driver.press("s\r").contains("Saved to")
  expect driver.press("q\r").contains("Tee (TEE)")
}

test "with the file away, a save says Not saved only if there's a change to save" {
  reason = "since the file is missing. Put it back, and save again."
  var driver = Driver.editing(six_tees())
  io.rename(file, elsewhere)
  expect driver.save().lines().has("Can't save now, {reason}")
  expect driver.press("4c9\r5s\r").lines().has("Not saved, {reason}")

  io.rename(elsewhere, file)
  expect driver.press("s\r").contains("Saved to")
  expect saved_stocks() == [9, 0, 8, 0, 0, 0]
}

type Outside = create | damage | move_away | put_back
type FileStep = outside(Outside) | open | describe_new | save
type FileSteps = List<FileStep> where it.size <= 12

fn change_file(change: Outside) {
  match change {
    :create => write_catalog([three_sizes()])
    :damage => io.save(file, "oops")
    :move_away => if io.exists(file) { io.rename(file, elsewhere) }
    :put_back => if io.exists(elsewhere) { io.rename(elsewhere, file) }
  }
}

fn Driver.close(edit self) {
  if @app.editor is not none { @press("qy") }
}

// Presses keys that use the file. `has_met_file` is whether this run has read or written it.
fn Driver.use_file(edit self, keys: Str, edit has_met_file: Bool) -> ignorable Text {
  is_missing = has_met_file and not io.exists(file)
  (listed, draft) = (@app.catalog, @app.editor?.draft)
  screen = @press(keys)
  expect screen.contains(missing) == is_missing
  if is_missing {
    expect not io.exists(file) and @app.catalog == listed and @app.editor?.draft == draft
  }

  if io.exists(file) { has_met_file = true }
  screen
}

fn expect_no_second_file(starts_with_file: Bool, steps: List<FileStep>) {
  if starts_with_file { change_file(:create) }
  var driver = Driver.new(), has_met_file = starts_with_file
  for at, step in steps {
    match step {
      :outside(change) => change_file(change)
      :open => {
        driver.close()
        if not driver.app.catalog.products.is_empty() { driver.use_file("\r", edit has_met_file) }
      }
      :describe_new => {
        driver.close()
        driver.press("nP{at}\r\r3a\r9\r")
      }
      :save => if driver.app.editor is not none {
        is_new_catalog = not has_met_file and not io.exists(file)
        screen = driver.use_file("5s\r", edit has_met_file)
        if is_new_catalog { expect screen.contains("Saved to") }
        if driver.app.editor?.dialog is not none { driver.press(escape) }
      }
    }
  }
}

test "the file is reported missing just when this run has read or written it" (
  starts_with_file: Bool,
  steps: FileSteps,
) {
  set_time_limit(120s)
  expect_no_second_file(starts_with_file, steps + [:outside(:move_away), :describe_new, :save])
}

test "a save that's refused has still read the file" {
  var driver = Driver.new()
  driver.press("nTee\r\r3a\r9\r")
  room = Fs.free_bytes
  if each(some(Outside.create), some(:damage), none) is some(change) {
    change_file(change)
  } else {
    write_catalog([])
    Fs.free_bytes = 0
  }

  expect driver.press("ss\r").contains("Not saved")
  Fs.free_bytes = room
  change_file(:move_away)
  driver.press(escape)
  expect driver.press("s\r").contains(missing) and not io.exists(file)
}
