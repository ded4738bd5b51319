// Surcharges as staff meet them: by keys, on the screen and in the file.
import system { FakeDisk }
import ./catalog { Product }
import ./driver {
  Driver, clear, down, escape, go_to, left, one_line, right, saved_products, write_catalog,
}
import ./editor { Editor }
import ./pricing { Money, Rule }
import ./samples { edited, restocked, saved_after, stocks, summary, surcharge, unstocked_six_tees }

with Fs, Disk, FileInfo, FileControl = FakeDisk.new()

// The keys that choose a value in a new rule or surcharge.
const pick_small = right
const pick_medium = right.repeat(2)
const pick_xxl = left
const pick_black = "{down}{left}"

// XXL is 4.00 more, and Black is 2.00 more.
fn surcharged_tees() -> Product {
  saved_after(unstocked_six_tees(), [surcharge([3], 4), surcharge([5], 2)])
}

fn prices(product: Product) -> Text {
  product.variants
    .map(variant => if variant.status is :on_sale(listing) { "{listing.price}" } else { "retired" })
    .join(" ")
}

test "surcharges are entered, saved as totals, and follow a new base price" {
  var driver = Driver.editing(unstocked_six_tees())
  screen = driver.press("3+{pick_xxl}\r+4\r+{pick_black}\r+2\r")
  expect screen.contains("""
    Every variant 20.00 prices 6 variants
    Size XXL +4.00 surcharge on 2 variants
    Color Black +2.00 surcharge on 3 variants
    """)
  expect not screen.contains("to settle")
  expect driver.press("ss\r").contains("Saved to") and saved_products() == [surcharged_tees()]
  expect prices(saved_products()[0]) == "20.00 22.00 20.00 22.00 24.00 26.00"

  var restarted = Driver.new()
  expect restarted.press("\r3\r\r{clear}21.50\r5").contains("TEE-006 XXL / Black 26.00 → 27.50")
}

test "an own price gets no surcharge, and a more specific rule does" {
  var driver = Driver.editing(surcharged_tees())
  expect driver.press("{go_to(4, 5)}p25\r").contains("TEE-006 XXL / Black 25.00")
  expect driver.press("3")
    .contains("+4.00 surcharge on 1 variant\nColor Black +2.00 surcharge on 2 variants")
  expect driver.press("a{pick_medium}{pick_black}\r30\r4").contains("TEE-004 M / Black 32.00")
  expect driver.press("p{clear}\r").contains("TEE-006 XXL / Black 26.00")
}

test "a total of 0.00 is fine, and one below 0 has to be settled" {
  var driver = Driver.editing(surcharged_tees())
  screen = driver.press("3+{pick_small}\r-22\r")
  expect screen.contains("Size S -22.00 surcharge on 2 variants")
    and screen.contains(" 1 to settle")
  expect screen.contains("Every variant 20.00 prices 6 variants")
  expect driver.press("4").contains("TEE-001 S / Red below 0 0\nTEE-002 S / Black 0.00 0")
  expect driver.press("5").contains("continues! TEE-001 S / Red 20.00 → below 0")
  expect one_line(driver.press("")).contains(
    "Its total is below 0. Priced by the rule for Every variant. That's 20.00, with -22.00 for Size S."
  )
  expect driver.press("s\r").contains("Not saved: 1 still to settle.")
  expect saved_products() == [surcharged_tees()]
  expect driver.press("p5\rs\r").contains("Saved to")
  expect prices(saved_products()[0]) == "5.00 0.00 20.00 22.00 24.00 26.00"
}

test "surcharges don't settle a tie, or price a variant that has no rule" {
  var driver = Driver.editing(surcharged_tees())
  expect driver.press("3d").contains("Size XXL +4.00 surcharge on 2 variants")
  expect driver.press("4").count(" no price ") == 6
  expect driver.press("3a{pick_small}\r18\ra{pick_black}\r19\r4").contains("""
    TEE-001 S / Red 18.00 0
    TEE-002 S / Black tied 0
    TEE-003 M / Red no price 0
    TEE-004 M / Black 21.00 0
    TEE-005 XXL / Red no price 0
    TEE-006 XXL / Black 25.00 0
    """)
}

test "a merge removes a surcharge, and the others cover a new option" {
  var driver = Driver.editing(surcharged_tees())
  expect driver.press("{go_to(1, 7)}m\r").contains("That also removed 1 surcharge.")
  expect prices(driver.published()) == "20.00 retired 20.00 retired 24.00 retired"
  screen = driver.press("uoMaterial\rCotton, Organic\r\r3+{down}{down}{left}\r+5\r5")
  expect screen.contains("appears TEE-012 XXL / Black / Organic 31.00")
  expect summary(driver.published())[5] == "TEE-006 XXL / Black / Cotton 26.00"
}

test "deleting an option adds up the surcharges that come to have the same values" {
  var driver = Driver.editing(surcharged_tees())
  expect driver.press("3+{pick_xxl}{pick_black}\r+1.50\r4").contains("TEE-006 XXL / Black 27.50")
  expect not driver.press("{go_to(1, 5)}d{down}\r").contains("removed")
  expect driver.press("3").contains("""
    Every variant 20.00 prices 3 variants
    Size XXL +5.50 surcharge on 1 variant
    Every variant +2.00 surcharge on 3 variants

    """)
  expect prices(driver.published()) == "retired 22.00 retired 22.00 retired 27.50"
}

test "an amount may have a sign" {
  var driver = Driver.editing(surcharged_tees())
  (typed, shown) = each(("4", "+4.00"), ("+4", "+4.00"), ("-1.5", "-1.50"), ("-0", "+0.00"))
  expect driver.press("3+\r{typed}\r").contains("Every variant {shown} surcharge on 6 variants")
}

test "anything else is refused as an amount" {
  var driver = Driver.editing(surcharged_tees())
  typed = each("4%", "2e4", "1.005", "+-1", "", " ", "92233720368547758.08")
  expect driver.press("3+\r{typed}\r").contains("Type an amount")
  expect not driver.press(escape).contains("not saved")
}

test "a second surcharge for the same values is refused" {
  var driver = Driver.editing(surcharged_tees())
  keys = each("3+{pick_black}\r", "{go_to(3, 1)}\r{right}{pick_black}\r")
  expect driver.press(keys).contains("There's already a surcharge for exactly those values.")
  expect not driver.press(escape).contains("not saved")
}

test "a surcharge is changed and deleted, and both can be undone" {
  var driver = Driver.editing(surcharged_tees())
  expect driver.press("{go_to(3, 2)}\r\r{clear}3\r").contains("Color Black +3.00")
  expect driver.press("\r{pick_small}\r\r")
    .contains("Size S + Color Black +3.00 surcharge on 1 variant")
  expect not driver.press("d").contains("Black")
  expect prices(driver.published()) == "20.00 20.00 20.00 20.00 24.00 24.00"
  expect not driver.press("uuu").contains("not saved") and driver.published() == surcharged_tees()
}

test "a surcharge outlasts a change of stock, and refuses a colleague's older draft" {
  var first = Driver.editing(surcharged_tees())
  first.press("{go_to(3, 2)}\r\r{clear}+3\r")
  write_catalog([restocked(surcharged_tees(), 1, 7)])
  var second = Driver.new()
  second.press("\rr{clear}Vest\r")

  expect first.press("ss\r").contains("the stock in the file has changed")
  expect saved_products() == [restocked(surcharged_tees(), 1, 7)]
  expect first.press("s\r").contains("Saved to")
  saved = saved_products()[0]
  expect summary(saved)[1] == "TEE-002 S / Black 23.00" and stocks(saved)[1] == 7

  expect second.press("ss\r").contains("Somebody else has changed this product")
  expect saved_products() == [saved] and saved.surcharges[1].amount == 3
}

test "a colleague's surcharge refuses a save even if it changed no price" {
  var driver = Driver.editing(surcharged_tees())
  theirs = restocked(saved_after(surcharged_tees(), [surcharge([], 0)]), 1, each(0, 7))
  write_catalog([theirs])
  expect driver.press("r{clear}Vest\rss\r").contains("Somebody else has changed this product")
  expect saved_products() == [theirs]
}

test "a variant's price is explained by its rule, and then each surcharge" {
  var driver = Driver.editing(surcharged_tees())
  page = each(4, 5)
  expect one_line(driver.press(go_to(page, 0))).contains("for Every variant. That's 20.00. ")
  expect one_line(driver.press(go_to(page, 5)))
    .contains("That's 20.00, with +4.00 for Size XXL and +2.00 for Color Black.")
  expect not driver.press("p25\r").contains("+4.00")
}

test "a total that's too large to hold is a problem, and says so" {
  var driver = Driver.editing(surcharged_tees())
  expect driver.press("3+{pick_small}\r92233720368547738.07\r4")
    .contains("TEE-001 S / Red 92233720368547758.07 0\nTEE-002 S / Black too large 0")
  screen = driver.press("ss\r")
  expect screen.contains("Its total is too large to hold.") and screen.contains("1 still to settle")
}

type OptionCount = Size where 1 <= it <= 6
type ExtraWords = Size where it <= 3

test "an explanation accounts for every surcharge, however many there are" (
  options: OptionCount,
  words: ExtraWords,
  cents: Int,
) {
  // There's one variant, and a surcharge for each set of its values.
  var draft = edited(Product.blank("BOX"), [:add_rule(Rule { values: [], price: 20 })])
  for at in 0..options {
    draft.apply(:add_option("{"word ".repeat(words)}{at}", ["x"], 0))
  }

  count = 1 << options
  for set in 0..count {
    values = List.filled_by(options, at => Size(at + 1)).filter(id => ((set >> (id - 1)) & 1) == 1)
    draft.apply(surcharge(values, Money.units(cents)))
  }

  var driver = Driver.editing(surcharged_tees())
  driver.app.editor = Editor.new(draft)
  screen = one_line(driver.press(each("4", "5")))
  sign = if cents < 0 { "" } else { "+" }
  named = screen.count("{sign}{Money.units(cents)} for ")
  expect screen.contains("BOX-001") and named >= min(count, 3)
  if named == count {
    expect not screen.contains(" more that ")
    return
  }

  (_, some(rest)) =
    screen.cut_text(" and {count - named} more that ") else panic("it says how many")
  sum = rest.words().get(2) else panic("it says what they come to")
  expected = i128(cents) * (count - named)
  digits = "{if expected < 0 { -expected } else { expected }}".pad_start(3, '0')
  expect sum
    == "{if cents < 0 { "-" } else { "+" }}{digits[..digits.size - 2]}.{digits[digits.size - 2..]}."
}

test "a rule's price or an own price that begins with + is refused" {
  var driver = Driver.editing(surcharged_tees())
  open = each("3a{pick_xxl}\r", "3\r\r", "4p", "5p")
  expect driver.press("{open}{clear}{each("+4", " +4")}\r").contains("For a surcharge, press +")
  expect driver.published() == surcharged_tees()
}
