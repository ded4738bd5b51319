// A code that has been given out stays taken, even if its variant is cut from the file by hand.
import io
import system { FakeDisk }
import ./app { App }
import ./driver { Driver, clear, down, file, saved_products, write_catalog }
import ./samples { summary, three_sizes }
import ./wording { Refused }

with Fs, Disk, FileInfo, FileControl = FakeDisk.new()

// The Tee as it was written before products recorded their number of codes.
const older_file = """
  \{"products": [\{
    "prefix": "TEE",
    "form": \{
      "name": "Tee",
      "options": [\{"name": "Size", "values": [
        \{"id": 1, "name": "S"}, \{"id": 2, "name": "M"}, \{"id": 3, "name": "L"}
      ]}],
      "exclusions": [],
      "rules": [\{"values": [], "price": 20.00}],
      "next_id": 4
    },
    "variants": [
      \{"code": "TEE-001", "description": "S", "status":
        \{"on_sale": \{"values": [1], "price": 20.00, "has_own_price": false, "stock": 0}}},
      \{"code": "TEE-002", "description": "M", "status":
        \{"on_sale": \{"values": [2], "price": 20.00, "has_own_price": false, "stock": 0}}},
      \{"code": "TEE-003", "description": "L", "status":
        \{"on_sale": \{"values": [3], "price": 20.00, "has_own_price": false, "stock": 0}}}
    ]
  }]}
  """

const to_large = down.repeat(4)

fn expect_refused_without_last_variant() {
  var product = saved_products()[0]
  _ = product.variants.pop()
  write_catalog([product])
  cut = io.read(file)
  expect App.new(file) fails Refused {
    reason: "Can't read the catalog: in TEE, the number of codes given out is 3, but it lists 2",
  }

  expect io.read(file) == cut
}

test "a file whose last, retired variant has been cut is refused" {
  var driver = Driver.editing(three_sizes())
  expect driver.press("{to_large}dss\r").contains("Saved to")
  expect_refused_without_last_variant()
}

test "an older file opens, and once its product is saved, a cut is refused" {
  io.save(file, older_file)
  var driver = Driver.new()
  expect driver.press("\r{to_large}r{clear}Large\rss\r").contains("Saved to")
  expect summary(saved_products()[0])[2] == "TEE-003 Large 20.00"
  expect_refused_without_last_variant()
}

test "a combination with no variant isn't taken for a cut, and gets the next code" {
  var product = three_sizes()
  product.form.add_values(0, ["XL"])
  var driver = Driver.editing(product)
  expect driver.press("5").contains("appears TEE-004 XL")
  expect driver.press("s\r").contains("Saved to") and saved_products()[0].codes_given == 4
}

test "a product gains its number of codes when it's saved, and not before" {
  io.save(file, older_file)
  var driver = Driver.new()
  driver.press("nMug\r\r3a\r8\rss\r")
  expect saved_products().map(product => product.codes_given) == [none, 1]
  driver.press("q\rss\r")
  expect saved_products().map(product => product.codes_given) == [3, 1]
}

test "a save that only adds the number doesn't make somebody else's draft out of date" {
  io.save(file, older_file)
  var first = Driver.new(), second = Driver.new()
  second.press("\r{to_large}r{clear}Large\r")
  first.press("\r")
  if each(false, true) {
    first.press("4c5\rss\r")
    expect second.press("ss\r").contains("the stock in the file has changed")
  } else {
    first.press("ss\r")
    second.press("s")
  }

  expect second.press("s\r").contains("Saved to")
  expect summary(saved_products()[0])[2] == "TEE-003 Large 20.00"
}
