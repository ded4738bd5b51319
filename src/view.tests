// Whatever is pressed, and whatever size the screen is, nothing panics or harms the catalog.
import system { FakeDisk }
import ./catalog { Variant }
import ./driver { Driver, clear, down, saved_products }
import ./samples { stocked_tee }

with Fs, Disk, FileInfo, FileControl = FakeDisk.new()

// No save may change a code, bring back a retired variant or drop stock without a trace.
fn expect_no_harm(before: [Variant], after: [Variant]) {
  expect after.size >= before.size
  for position, variant in before {
    expect after[position].code == variant.code
    if variant.status is :retired(_) { expect after[position] == variant }
    if variant.stock() != 0 and after[position].status is :retired(retirement) {
      expect retirement.moved is not none or retirement.written_off is not none
    }
  }
}

test "no keys or clicks panic, or harm the catalog" (choices: List<(u8, u8)>) {
  var driver = Driver.editing(stocked_tee()), before = stocked_tee()
  for (kind, choice) in choices {
    // Typing and saving take several keys, which would seldom be drawn in a row.
    events = driver.session.active_events()
    match kind % 8 {
      0 => driver.session.send_keys("{clear}{choice % 5}\r")
      1 => driver.session.send_keys("5aws\r")
      else => driver.session.send_event(events[choice % events.size])
    }

    _ = driver.render()
    after = saved_products().first_where(product => product.prefix == "TEE") else panic("it's gone")
    expect_no_harm(before.variants, after.variants)
    before = after
  }
}

test "every page can be drawn at any size" (columns: u8, rows: u8) {
  var driver = Driver.editing(stocked_tee())
  driver.session.resize((Int(columns), Int(rows)))
  for keys in ["{down}{down}m", "\r2a", "\r3a\r", "1\r4", "5", "6", "q"] { driver.press(keys) }
}
