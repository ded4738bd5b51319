// The first screen, which lists the products in the file.
import io
import system { FakeDisk }
import ./driver { Driver, file, write_catalog }
import ./samples { saved_after, stocked_tee }

with Fs, Disk, FileInfo, FileControl = FakeDisk.new()

test "the list shows each product, and Enter opens one" {
  write_catalog([stocked_tee()])
  var driver = Driver.new()
  expect driver.press("").contains("TEE T-shirt 4 13")
  expect driver.press("\r").contains("T-shirt (TEE)")
  expect driver.press("q").contains("Products in")
}

test "a product is opened as the file has it now" {
  write_catalog([stocked_tee()])
  var driver = Driver.new()
  io.save(file, "oops")
  expect driver.press("\r").contains("Can't read the catalog")
  write_catalog([saved_after(stocked_tee(), [:rename_product("Vest")])])
  expect driver.press("\r").contains("Vest (TEE)")
  write_catalog([])
  expect driver.press("q\r").contains("TEE is no longer in the catalog.")
}
