// A file that has gone while the editor runs isn't a new catalog, in which every code is free.
import io
import system { FakeDisk }
import ./driver { Driver, file, saved_products }
import ./samples { stocks, three_sizes }

with Fs, Disk, FileInfo, FileControl = FakeDisk.new()

const elsewhere = "elsewhere.json"
const missing = "the file is missing"

test "while the file is away nothing opens or saves, and when it's back both work" {
  var driver = Driver.editing(three_sizes())
  driver.press("4c12\r")
  io.rename(file, elsewhere)
  expect driver.press("ss\r").contains(missing) and not io.exists(file)
  io.rename(elsewhere, file)
  expect driver.press("s\r").contains("Saved to") and stocks(saved_products()[0]) == [12, 0, 0]

  driver.press("q")
  io.rename(file, elsewhere)
  expect driver.press("\r").contains(missing)
  expect driver.press("nMug\r\r3a\r8\rss\r").contains(missing) and not io.exists(file)
  io.rename(elsewhere, file)
  expect driver.press("s\r").contains("Saved to")
  expect driver.press("q\r").contains("Tee (TEE)")
}
