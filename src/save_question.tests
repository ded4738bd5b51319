// A save can't be undone, so a key that bounces or is held must never make one.
import io
import system { FakeDisk }
import extra/tui { Event }
import ./driver { Driver, down, escape, file, left, saved_products, saved_stocks, write_catalog }
import ./samples { restocked, saved_after, stocked_tee, summary, three_sizes }

with Fs, Disk, FileInfo, FileControl = FakeDisk.new()

const question = "Save this product?"
const delete_large = "{down.repeat(4)}d"

test "the file is written only from the review page" {
  var driver = Driver.new()
  expect driver.press("nCap\r\roSize\rS, M\r3a\r9\rs").contains("appears CAP-002 M 9.00 0")
  expect not io.exists(file)
  screen = driver.press("s\r")
  expect screen.contains("Saved to catalog.json.") and not screen.contains("not saved")
  expect saved_products().map(product => summary(product)) == [["CAP-001 S 9.00", "CAP-002 M 9.00"]]
  expect driver.press("q").contains("CAP Cap 2 0")
}

test "s asks whether to save, and only Enter does" {
  var driver = Driver.editing(three_sizes())
  screen = driver.press("{delete_large}sssss")
  expect saved_products() == [three_sizes()]
  expect screen.contains(question) and screen.contains("│ 2 continuing, 0 appearing, 1 retiring")

  review = driver.press(escape)
  expect not review.contains(question) and review.contains("retires TEE-003 L")
  expect saved_products() == [three_sizes()]

  expect driver.press("s\r").contains("Saved to")
  expect summary(saved_products()[0]) == ["TEE-001 S 20.00", "TEE-002 M 20.00", "TEE-003 retired"]
}

test "nothing behind the question can be changed" {
  var driver = Driver.editing(three_sizes())
  click_on_first_tab = "\x1b[<0;3;2M\x1b[<0;3;2m"
  screen = driver.press("{delete_large}ss{each("1", left, "u", "q", "y", click_on_first_tab)}")
  expect screen.contains(question) and screen.contains("retires TEE-003 L")
  expect driver.press("\r").contains("Saved to")
}

test "with a problem to settle, s refuses and doesn't ask" {
  var driver = Driver.editing(three_sizes())
  screen = driver.press("3dsss")
  expect screen.contains("Not saved: 3 still to settle.") and not screen.contains(question)
}

test "a save waits for the stock to be settled, and then can't be undone" {
  var driver = Driver.editing(stocked_tee())
  expect driver.press("{down}{down}dss").contains("Not saved: 1 still to settle.")
  expect saved_products() == [stocked_tee()]
  expect driver.press("m\rs\ru6")
    .contains("TEE-001 S / Red 5 moved to TEE-003\nTEE-002 S / Blue none")
  expect saved_stocks() == [0, 0, 12, 1] and driver.published() == saved_products()[0]
}

test "after a refusal, saving again takes s and Enter" {
  var driver = Driver.editing(three_sizes())
  newer = restocked(three_sizes(), 0, 3)
  write_catalog([newer])
  screen = driver.press("{delete_large}ss\r\r\r")
  expect screen.contains("the stock in the file has changed") and not screen.contains(question)
  expect driver.press("sss").contains(question) and saved_products() == [newer]
  expect driver.press("\r").contains("Saved to")
}

// What a save of the open product would run into.
type Obstacle = nothing | no_price | new_stock | newer_version | taken_prefix | damage | full_disk

// Returns an editor with changes to save.
fn facing(obstacle: Obstacle) -> Driver {
  if obstacle is :taken_prefix {
    write_catalog([])
    var late = Driver.new()
    late.press("nTee\r\r3a\r9\r")
    write_catalog([three_sizes()])
    return late
  }

  var driver = Driver.editing(three_sizes())
  driver.press(delete_large)
  match obstacle {
    :nothing | :taken_prefix => {}
    :no_price => driver.press("3d")
    :new_stock => write_catalog([restocked(three_sizes(), 0, 3)])
    :newer_version => write_catalog([saved_after(three_sizes(), [:rename_product("Vest")])])
    :damage => io.save(file, "oops")
    :full_disk => Fs.free_bytes = 0
  }

  driver
}

// Sends the event, and then holds it down. Only the first may save, and only as an answer.
fn Driver.hold(edit self, event: Event, obstacle: Obstacle) {
  before = io.read(file)
  is_answer = @press("").contains(question) and event == :key(:enter, :plain)
  for _ in 0..5 {
    @session.send_event(event)
    screen = @press("")
    expect (io.read(file) != before) == (is_answer and obstacle is :nothing)

    // Nor may the repeats wipe out what the save had to say.
    if is_answer {
      expect screen.contains(if obstacle is :nothing { "Saved to" } else { "Not saved" })
    }
  }
}

test "no held key both asks to save and saves, or gets past a refusal" {
  set_time_limit(120s)
  obstacle = each(Obstacle.all)
  start = each("1", "2", "3", "4", "5", "6", "5s", "5s\r")
  room = Fs.free_bytes
  var first = facing(obstacle)
  first.press(start)
  for event in first.session.active_events() + [:key(:char('s'), :plain), :key(:enter, :plain)] {
    Fs.free_bytes = room
    var driver = facing(obstacle)
    driver.press(start)
    driver.hold(event, obstacle)
  }
}
