// Two names that look the same would each get codes of their own.
import system { FakeDisk }
import ./driver { Driver, clear, down, saved_products, saved_stocks }
import ./samples { six_tees }

with Fs, Disk, FileInfo, FileControl = FakeDisk.new()

const to_color = down.repeat(5)
const to_black = down.repeat(7)

fn pasted(text: Str) -> Text { "{clear}\x1b[200~{text}\x1b[201~\r" }

test "Red with a zero-width space is refused beside Red" {
  var driver = Driver.editing(six_tees())
  driver.press(each("{to_color}a", "{to_black}r"))
  expect driver.press(pasted("Red\u{200b}")).contains("Red is already there.")
  expect driver.published() == six_tees()
}

test "a name that can't be seen is refused as blank" {
  var driver = Driver.editing(six_tees())
  driver.press(each("{to_color}a", "{to_black}r", "o", "oFit\r", "{to_color}r", "r", "qn"))
  expect driver.press(pasted(each("\u{200b}", "\u{2060}\u{feff}"))).contains("can't be blank")
}

test "names in any script are accepted as they're typed" {
  name = each("Rosé", "赤", "نیم\u{200c}رخ")
  var driver = Driver.editing(six_tees())
  driver.press("{to_color}a{pasted(name)}")
  expect driver.published().form.options[1].values[2].name == name
}

test "a file that has such names opens and saves" {
  var product = six_tees()
  product.form.options[1].values[1].name = each("Red\u{200b}", "\u{200b}")
  var driver = Driver.editing(product)
  expect driver.press("{to_color}aBlue\r4c9\r5s\r").contains("Saved to")
  expect saved_stocks()[0] == 9
  expect saved_products()[0].form.options[1].values[..2] == product.form.options[1].values
}
