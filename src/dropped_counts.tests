// A newer figure in the file replaces a count, and staff have to be told which counts went.
import system { FakeDisk }
import ./driver { Driver, down, restock, saved_stocks }
import ./samples { six_tees, three_sizes }

with Fs, Disk, FileInfo, FileControl = FakeDisk.new()

test "a count that the file's figure replaces is reported, and marked until the save" {
  var driver = Driver.editing(three_sizes())
  for variant, units in [12, 7, 4] { driver.enter_stock(variant, "{units}") }
  restock(0, 3)
  restock(2, 4)

  screen = driver.press("5s\r\r\r")
  expect saved_stocks() == [3, 0, 4]
  expect screen.contains("1 count was dropped")
  expect screen.contains("""
    continues TEE-001 S 20.00 3 (count of 12 dropped)
    continues TEE-002 M 20.00 0 → 7
    continues TEE-003 L 20.00 4

    """)

  expect not driver.press("s\r").contains("dropped")
  expect saved_stocks() == [3, 7, 4]
}

// Returns an editor in which L was counted as 12, and has since become 3 in the file.
fn with_dropped_count() -> Driver {
  var driver = Driver.editing(three_sizes())
  driver.enter_stock(2, "12")
  restock(2, 3)
  driver.save()
  driver
}

test "a dropped count is listed first, and stays marked through edits and undo" {
  var driver = with_dropped_count()
  marked = "Stock\ncontinues TEE-003 L 20.00 3 (count of 12 dropped)"
  expect driver.press("1{down}aXL\r5").contains(marked)
  expect driver.press("1{down.repeat(3)}d5")
    .contains("retires! TEE-003 L 3 undecided (count of 12 dropped)")
  expect driver.press("uu").contains(marked)
}

test "counting again removes the mark, even if the count is the file's figure" {
  var driver = with_dropped_count()
  driver.enter_stock(2, each("3", "12"))
  expect not driver.press("5").contains("dropped")
  expect driver.press("u").contains("(count of 12 dropped)")
}

test "neither a mark nor a count that agrees with the file is a change to save" {
  var driver = with_dropped_count()
  expect not driver.enter_stock(0, "0").contains("not saved")
  expect not driver.press("q\r5").contains("dropped")
}

test "a count that was written off is dropped with its decision, and the file's figure is used" {
  var driver = Driver.editing(six_tees())
  driver.enter_stock(0, "9")
  expect driver.press("x5w").lines().has("retires TEE-001 S / Red 5 → 9 written off")

  restock(0, 4)
  refusal = driver.press("s\r")
  expect refusal.contains("Not saved") and refusal.contains("1 count was dropped")
  expect refusal.lines().has("retires! TEE-001 S / Red 4 undecided (count of 9 dropped)")
  expect driver.press("ws\r").contains("Saved to")
  expect driver.press("6").lines().has("TEE-001 S / Red 4 written off")
}

// There are few figures, so that a count often equals the file's old or new one.
type Which = Size where it < 3
type Typed = Int where 0 <= it <= 2
type FileFigure = Int where -1 <= it <= 2

type StockStep =
  | count(Which, Typed)
  | deliver(Which, Typed)
  | restock(Which, FileFigure)
  | save
  | reopen

type StockSteps = List<StockStep> where it.size <= 12

// What staff know of one variant.
data Shelf { last_read: Int = 0, count: Int? = none, is_dropped: Bool = false, delivered: Int = 0 }

fn Shelf.to_save(self) -> Int {
  @delivered + if @is_dropped { @last_read } else { @count else @last_read }
}

fn shelves_in_file() -> List<Shelf> { saved_stocks().map(last_read => Shelf { last_read }) }

fn Driver.save_and_check_counts(edit self, edit shelves: List<Shelf>) {
  in_file = saved_stocks()
  wanted = shelves.map(shelf => shelf.to_save())
  screen = @save()
  is_there_already = in_file == wanted and shelves.all(shelf => shelf.delivered == 0)
  if in_file == shelves.map(shelf => shelf.last_read) or is_there_already {
    expect screen.contains("Saved to") and saved_stocks() == wanted
    shelves = shelves_in_file()
    return
  }

  for at, figure in in_file {
    edit shelf = shelves[at]
    if figure == shelf.last_read { continue }
    shelf.last_read = figure
    shelf.is_dropped = shelf.count is some(count) and count != figure
  }

  expect screen.contains(match shelves.count(shelf => shelf.is_dropped) {
    0 if shelves.any(shelf => shelf.delivered > 0) => "has changed. Your deliveries are added"
    0 => "has changed. Check"
    1 => " 1 count was dropped"
    else => " {shelves.count(shelf => shelf.is_dropped)} counts were dropped"
  })
}

test "every count is either saved or marked as dropped" (first: StockSteps, later: StockSteps) {
  set_time_limit(120s)
  var driver = Driver.editing(three_sizes()), shelves = shelves_in_file()
  for step in first + [:save] + later + [:save, :save] {
    match step {
      :count(at, units) => {
        driver.enter_stock(at, "{units}")
        shelves[at] = Shelf { last_read: shelves[at].last_read, count: units }
      }
      :deliver(at, units) => {
        driver.enter_stock(at, "+{units + 1}")
        shelves[at].delivered += units + 1
      }
      :restock(at, units) => restock(at, units)
      :save => driver.save_and_check_counts(edit shelves)
      :reopen => {
        driver.press("qy\r")
        shelves = shelves_in_file()
      }
    }

    rows = driver.press("5").lines().map(line => copy line)
    for at, shelf in shelves {
      row = rows.first_where(line => line.contains("TEE-00{at + 1}")) else panic("it has no row")
      expect row.contains("dropped") == shelf.is_dropped
      if shelf.is_dropped and shelf.count is some(count) {
        added = if shelf.delivered == 0 { "" } else { " → {shelf.to_save()}" }
        expect row.ends_with(" {shelf.last_read}{added} (count of {count} dropped)")
      }
    }
  }
}
