// Closing a product with q, or the program with Ctrl-C, asks before it discards changes.
import system { FakeDisk }
import ./driver { Driver, down, escape }
import ./samples { tee }

with Fs, Disk, FileInfo, FileControl = FakeDisk.new()

const delete_red = "{down.repeat(5)}d"

test "closing asks before it discards changes" {
  var driver = Driver.editing(tee())
  expect driver.press("{delete_red}{each("q", "\x03")}").contains("Discard your changes?")
  expect driver.press(escape).contains("2 variants not saved")
  expect driver.press("qy\r").contains("4 variants")
}

test "Ctrl-C in a dialog asks too, and a second one ends the program" {
  var driver = Driver.editing(tee())
  expect driver.press("{delete_red}r\x03").contains("Discard your changes?")
  expect not driver.session.has_quit()
  driver.press("\x03")
  expect driver.session.has_quit()
}
