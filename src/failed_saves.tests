// Saves that meet a disk error or a damaged file. One that fails while writing may be in the file
// all the same.
import io
import system { At, FakeDisk }
import ./catalog { Catalog, Product }
import ./catalog_format { encode }
import ./driver {
  Driver, clear, down, elsewhere, escape, file, home, one_line, restock, saved_products,
  saved_stocks, write_catalog,
}
import ./samples { owing_tees, restocked, six_tees, stocked_tee, stocks, summary }

with Fs, Disk, FileInfo, FileControl = FakeDisk.new()

const in_the_file = "The save is in the file"
const in_doubt = "may have been saved"
const disk_error = "the system reported an error"
const check_the_shelf = "Check your deliveries against the shelf"
const describe_mug = "nMug\r\r3a\r5\r"
const reprice = "3\r\r{clear}6\r"

// What happens to the file between a save's failure and the next look at it.
type Meanwhile = nothing | unreadable | sale | moved_away

// Steps in at a read that comes after the save has given up its lock, which is a second file.
type Meddler { meanwhile: Meanwhile }

Meddler is Fs {
  forward begin,
    write,
    list,
    list_with_stat,
    stat_path,
    prefetch,
    mkdir,
    mkdir_above,
    rename,
    remove

  fn read(self, at: At, max_bytes: Int) -> Fs.read {
    if Fs.files.keys() == [file] {
      if @meanwhile is :unreadable { return :failed(:denied) }
      if @meanwhile is :sale {
        sell_one() catch _ { panic("the sale failed") }
      }

      if @meanwhile is :moved_away {
        // The disk may still be failing its syncs.
        io.rename(file, elsewhere, durable: false) catch _ { panic("the move failed") }
      }
    }

    match Fs.read(at, max_bytes) {
      :ok(contents) => :ok(contents)
      :failed(reason) => :failed(reason)
      else => panic("the fake disk answers at once")
    }
  }
}

fn after_sale(product: Product) -> Product { restocked(product, 0, stocks(product)[0] - 1) }

// Another program sells one of each product's first variant.
fn sell_one() {
  products = saved_products().map(product => after_sale(product))
  expect Fs.write(file, encode(Catalog { products })) is :done
}

// Returns the screen as one line.
fn Driver.save_with(edit self, meanwhile: Meanwhile) -> Text {
  with Fs = Meddler { meanwhile } { one_line(@save()) }
}

// The disk's error comes after the file is replaced.
fn Driver.save_with_late_error(edit self, meanwhile: Meanwhile = :nothing) -> ignorable Text {
  Fs.syncs_before_failure = 1
  screen = @save_with(meanwhile)
  Fs.syncs_before_failure = none
  screen
}

fn Driver.save_to_full_disk(edit self, meanwhile: Meanwhile = :nothing) -> Text {
  Disk.write_at.answer_next(:failed(:full))
  @save_with(meanwhile)
}

fn denies_saving(screen: Str) -> Bool {
  screen.lower_ascii().contains("not saved") or screen.contains("haven't been saved")
}

test "after a full disk, the draft can still be saved" {
  var driver = Driver.editing(stocked_tee())
  room = Fs.free_bytes
  Fs.free_bytes = 0
  expect driver.press("r{clear}Vest\rss\r").contains("Not saved")
  expect saved_products() == [stocked_tee()]
  Fs.free_bytes = room
  expect driver.press("s\r").contains("Saved to") and saved_products()[0].form.name == "Vest"
}

test "a file that's damaged during an edit is left alone, and the draft is saved once it's mended" {
  var driver = Driver.editing(stocked_tee())
  io.save(file, "oops")
  expect driver.press("r{clear}Vest\rss\r").contains("Not saved, since the file is damaged")
  expect io.read_text(file) == "oops"
  write_catalog([stocked_tee()])
  expect driver.press("s\r").contains("Saved to") and saved_products()[0].form.name == "Vest"
}

test "a delivery that a full disk kept out of the file is saved once there's room" {
  var driver = Driver.editing(six_tees())
  driver.press("4c+12\r")
  expect driver.save_to_full_disk().contains("Not saved")
  expect driver.save().contains("Saved to") and saved_stocks()[0] == 17
}

test "a failed save that left the file as it was leaves a delivery as it was" {
  var driver = Driver.editing(owing_tees())
  driver.enter_stock(0, "+12")
  room = Fs.free_bytes
  if each(true, false) { Fs.free_bytes = 0 } else { Fs.denied = [file] }
  screen = driver.save()
  expect screen.contains("Not saved")
  expect screen.lines().has("continues TEE-001 S / Red 20.00 5 → 17")
  expect screen.lines().has("12 delivered since it was last counted or saved.")

  Fs.free_bytes = room
  Fs.denied = []
  sold = each(3, 17)
  restock(0, sold)
  driver.press("s\r")
  expect driver.stocks_after_saving() == [sold + 12, 0, 8, -4, 0, 0]
}

test "a save that's in the file is said to be, and the editor carries on from it" {
  var driver = Driver.editing(six_tees())
  driver.press("4{down}x")
  screen = driver.save_with_late_error()
  expect screen.contains(in_the_file) and screen.contains(disk_error) and not denies_saving(screen)
  expect not driver.press("u4").contains("TEE-002")

  driver.press("{home}c9\r")
  expect driver.save().contains("Saved to")
  expect saved_stocks()[0] == 9
  expect summary(saved_products()[0])[1] == "TEE-002 retired"
}

test "a new product that's in the file isn't taken for somebody else's" {
  var driver = Driver.new()
  driver.press(describe_mug)
  driver.save_with_late_error()
  driver.press(reprice)
  expect driver.save().contains("Saved to")
  expect saved_products().map(product => summary(product)) == [["MUG-001 Mug 6.00"]]
}

// Returns an editor whose save of two deliveries reached the file, but then failed to sync.
fn after_failed_sync() -> Driver {
  var driver = Driver.editing(owing_tees())
  driver.enter_stock(0, "+12")
  driver.enter_stock(3, "+3")
  screen = driver.save_with_late_error()
  expect screen.contains(in_the_file) and screen.contains(check_the_shelf)
  expect saved_stocks() == [17, 0, 8, -1, 0, 0]
  driver
}

test "deliveries that were saved despite an error can't be undone, and aren't added again" {
  var driver = after_failed_sync()
  driver.press("u")
  expect driver.stocks_after_saving() == [17, 0, 8, -1, 0, 0]
}

test "deliveries that were saved despite an error aren't added again after another one and a sale" {
  var driver = after_failed_sync()
  driver.enter_stock(0, "+1")
  restock(3, -2)
  expect driver.save().lines().has("continues TEE-004 M / Black 20.00 -2")
  expect driver.stocks_after_saving() == [18, 0, 8, -2, 0, 0]
}

test "a new product that may be in the file isn't offered another prefix" {
  var driver = Driver.new()
  driver.press(describe_mug)
  expect driver.save_with_late_error(:unreadable).contains("Mug {in_doubt}")
  driver.press(reprice)
  screen = one_line(driver.save())
  expect screen.contains("Close it and look") and not screen.contains("Choose another")
  expect driver.press("y").contains("MUG Mug 1 0")
  expect saved_products().map(product => summary(product)) == [["MUG-001 Mug 5.00"]]
}

test "after a sale during a failed write, deliveries are to be checked against the shelf" {
  var driver = Driver.editing(six_tees())
  driver.press("4c+12\r")
  screen = driver.save_to_full_disk(:sale)
  expect saved_stocks()[0] == 4
  expect screen.contains(check_the_shelf) and not screen.contains("Save again")
}

test "deliveries that may be in the file become counts, so that none is added twice" {
  var driver = Driver.editing(six_tees())
  driver.press("4c+12\r{down}c+3\r")
  screen = driver.save_with_late_error(:unreadable)
  expect screen.contains("Tee {in_doubt}") and screen.contains(disk_error)
  expect screen.contains(check_the_shelf)

  driver.press("u4{home}c+1\r")
  restock(1, 2)
  refusal = one_line(driver.save())
  expect refusal.contains("TEE-002 S / Black 20.00 2 (count of 3 dropped)")
  expect refusal.contains(check_the_shelf) and not denies_saving(refusal)
  expect driver.save().contains("Saved to") and saved_stocks() == [18, 2, 8, 0, 0, 0]
  expect driver.press("q").contains("Products in")
}

test "a save that's in doubt can't be undone, and closing asks even with no change left" {
  var driver = Driver.editing(six_tees())
  driver.press("4{down}x")
  screen = driver.save_with_late_error(each(:unreadable, :sale))
  expect screen.contains(in_doubt) and not screen.contains("shelf")
  expect not driver.press("u4").contains("TEE-002")
  expect driver.press("2d{each("q", "\x03")}").contains("Discard your changes?")
  expect driver.press("y").contains("TEE Tee 5 ")
}

test "a save is in doubt while its file is away, and adds its delivery once when that's back" {
  var driver = Driver.editing(six_tees())
  driver.press("4c+12\r")
  expect driver.save_with_late_error(:moved_away).starts_with("Tee (TEE) 6 variants save in doubt")

  refusal = one_line(driver.save())
  expect refusal.contains("Can't save now, since the file is missing")
  expect refusal.contains("Your earlier save may be in the file.")
  question = driver.press("q")
  expect question.contains("Discard your changes?")
  expect question.contains("Those in your earlier save may be in the file.")

  driver.press(escape)
  io.rename(elsewhere, file)
  screen = driver.save()
  expect screen.contains("Saved to") and not screen.contains("doubt")
  expect saved_stocks() == [17, 0, 8, 0, 0, 0]
  expect driver.press("q").contains("Products in")
}

test "a new product that's closed while its save is in doubt is listed, and keeps its prefix" {
  var driver = Driver.new()
  driver.press(describe_mug)
  driver.save_with_late_error(:unreadable)
  expect driver.press("qy").contains("MUG Mug 1 0")
  expect driver.press("nMug\r\r").contains("Another product's codes begin with MUG.")
}

test "wherever the disk fails in a save, saving again adds the delivery once" {
  var driver = Driver.editing(owing_tees())
  driver.enter_stock(0, "+12")
  if each(true, false) {
    Disk.power_loss_after = each(0..12)
    driver.save()
    Disk.restart(each(0..4))
  } else {
    Fs.failing_calls = [each(0..40)]
    driver.save()
    Fs.failing_calls = []
  }

  expect driver.stocks_after_saving() == [17, 0, 8, -4, 0, 0]
}

// These keys start at the list of products, and leave something to save.
const changes = ["\r4{down}x", "\r4{down}{down}c9\r", "\r4c+12\r", "\r{down}aL\r", describe_mug]

fn is_in_file(product: Product) -> Bool {
  saved_products().any(found => found == product or found == after_sale(product))
}

// What staff may try next. A fault may come back, or the file may stay out of reach.
type Next = undo | close | save | save_with_late_error | save_without_access

fn Driver.go_on(edit self, next: Next) -> Text {
  match next {
    :undo => @press("u")
    :close => @press("q")
    :save => @save()
    :save_with_late_error => @save_with_late_error()
    :save_without_access => {
      Fs.denied = [file]
      screen = @save()
      Fs.denied = []
      screen
    }
  }
}

test "whichever call fails, no screen denies a save that's in the file, or claims one that isn't" {
  set_time_limit(120s)
  write_catalog([six_tees()])
  var driver = Driver.new()
  driver.press(each(changes))
  product = driver.published()
  calls_that_work = each(0..=30)
  Fs.failing_calls = [calls_that_work]
  screen = driver.save_with(each(:nothing, :unreadable, :sale))
  if calls_that_work == 30 { expect not Fs.failing_calls.is_empty() }  // So none was left out.
  Fs.failing_calls = []

  if not is_in_file(product) {
    expect screen.contains("Not saved") or screen.contains(in_doubt)
    return
  }

  expect not denies_saving(screen)
  for next in [each(Next.all), :save] {
    if driver.app.editor is not none { expect not denies_saving(one_line(driver.go_on(next))) }
    expect not driver.press("").contains("Choose another")
  }
}
