import system { FakeDisk }
import extra/term_ui as ui
import ./catalog { Product }
import ./driver {
  Driver, clear, down, escape, merge_small_into_medium, right, saved_products, to_small, up,
}
import ./pricing { Money, Rule }
import ./samples {
  blue, medium, red, restocked, saved_after, six_tees, small, summary, surcharge, tee,
  unstocked_six_tees,
}

with Fs, Disk, FileInfo, FileControl = FakeDisk.new()

// The keys that select each of the T-shirt's rows.
const to_size = down
const to_red = down.repeat(5)

fn result_of(keys: Str) -> Product {
  var driver = Driver.editing(tee())
  driver.press(keys)
  driver.published()
}

test "a new product's options are typed with commas between the values" {
  var driver = Driver.new()
  screen = driver.press("nCap\r\roSize\rS, M,\roColor\rRed,Blue,Sea green\r")
  expect screen.contains("Cap (CAP) 6 variants 6 to settle not saved")
  expect screen.contains("Product: Cap\nSize\nS\nM\nColor\nRed\nBlue\nSea green\n")
}

test "the product, an option and a value can be renamed" {
  product = result_of("r{clear}Vest\r{to_size}r{clear}Fit\r{down}\r{clear}Small, slim\r")
  expect product.form.name == "Vest" and product.form.options[0].name == "Fit"
  expect summary(product)[0] == "TEE-001 Small, slim / Red 20.00"
}

test "a name that's refused stays in its dialog, to be corrected" {
  var driver = Driver.editing(tee())
  expect driver.press("osize\r").contains("Size is already there.")
  expect driver.press("s\rA, a\r").contains("A is already there.")
  expect not driver.press(escape).contains("not saved")
}

test "the selection stays with what's moved" {
  expect summary(result_of("{to_size}]"))[0] == "TEE-001 Red / S 20.00"
  expect result_of("{to_size}]][") == tee() and result_of("{to_small}]][") == tee()
}

test "a new option asks which value the existing variants have" {
  expect summary(result_of("oMaterial\rLinen, Cotton\r{down}\r"))[0]
    == "TEE-001 S / Red / Cotton 20.00"
}

test "values are added, merged and deleted, and an option is deleted" {
  expect summary(result_of("{to_small}aL\r"))[4] == "TEE-005 L / Red 20.00"
  expect result_of(merge_small_into_medium) == saved_after(tee(), [:merge_values(0, 0, 1)])
  expect result_of("{to_red}d") == saved_after(tee(), [:remove_value(1, 0)])
  expect result_of("{to_size}d{down}\r") == saved_after(tee(), [:remove_option(0, 1)])
}

test "deleting an option starts on a value that's made, and refuses one that isn't" {
  no_red =
    saved_after(six_tees(), [:add_exclusion([4]), :decide(0, :write_off), :decide(2, :write_off)])
  var driver = Driver.editing(no_red)
  menu = driver.press("{down.repeat(5)}d")
  expect ui.highlighted_text(driver.render()).ends_with("\nBlack")
  expect menu.contains("Red (not made)") and not menu.contains("Black (not made)")

  expect driver.press("{up}\r").contains("Red isn't made") and driver.published() == no_red
  expect driver.press("{down}\r5").contains("3 continuing, 0 appearing, 0 retiring")
  expect summary(driver.published()).filter(line => not line.ends_with("retired"))
    == ["TEE-002 S 20.00", "TEE-004 M 20.00", "TEE-006 XXL 20.00"]
}

test "if nothing is made, an option can be deleted with any value" {
  var driver = Driver.editing(saved_after(tee(), [:add_exclusion([])]))
  driver.press("{to_size}d{each("", down)}\r")
  expect driver.published().form.options.size == 1
}

test "a merge into a value that isn't made retires what's left, and can be undone" {
  var driver = Driver.editing(unstocked_six_tees())
  expect driver.press("2a{down}{right}\r5s\r").contains("Saved to")

  review = driver.press("1{down.repeat(7)}m\r5")
  expect review.lines().has("0 continuing, 0 appearing, 3 retiring")
  expect review.contains("\nIt's no longer made.")

  undone = driver.press("u").lines().map(line => copy line)
  expect undone.has("Undone.") and undone.has("3 continuing, 0 appearing, 0 retiring")
  expect driver.press("q").contains("Products in")
}

test "an option's last value can't be deleted" {
  var driver = Driver.editing(tee())
  expect driver.press("{to_small}dd").contains("An option needs a value.")
}

test "a merge says what it took with it, and can be undone" {
  product = saved_after(tee(), [:add_rule(Rule { values: [small], price: 15 })])
  var driver = Driver.editing(product)
  expect driver.press(merge_small_into_medium).contains("That also removed 1 price rule.")
  expect not driver.press("u").contains("not saved") and driver.published() == product
}

test "deleting or merging a value says which surcharges went with it" {
  var driver = Driver.editing(saved_after(tee(), [
    :add_rule(Rule { values: [small], price: 15 }),
    :add_exclusion([small, blue]),
    surcharge([small], 1),
    surcharge([small, red], 2),
    surcharge([medium], 3),
  ]))
  expect driver.press("{to_small}{each("d", "m\r")}")
    .contains("That also removed 1 price rule, 1 exclusion and 2 surcharges.")
  expect summary(driver.published())[2] == "TEE-003 M / Red 23.00"
}

test "deleting an option tells the surcharges that went from those that were added up" {
  var driver = Driver.editing(saved_after(tee(), [
    surcharge([], 1),
    surcharge([small], 2),
    surcharge([medium], 3),
  ]))
  expect driver.press("{to_size}d\r")
    .contains("That also removed 1 surcharge. 2 surcharges were added up into 1")
}

test "deleting an option is refused if a sum of surcharges is too large" {
  least = Money.units(Int.min_value())
  product = saved_after(tee(), [
    :set_own_price([small, red], 1),
    :set_own_price([medium, red], 1),
    surcharge([red], least),
    surcharge([small, red], -1),
  ])
  var driver = Driver.editing(product)
  expect driver.press("{to_size}d\r").contains("their sum is too large to hold")
  expect driver.published() == product
}

test "with no ids left, a new value or option is refused with a reason, and other edits are saved" {
  var product = six_tees()
  product.form.next_id = 72057594037927936
  var driver = Driver.editing(product)
  screen = driver.press(each("{down.repeat(5)}aBlue\r", "oFit\rSlim\r"))
  expect screen.contains("That can't be added") and not screen.contains("bug")
  expect driver.published() == product

  driver.press(escape)
  expect driver.press("4c9\r5s\r").contains("Saved to")
  expect saved_products() == [restocked(product, 0, 9)]
}

test "a huge number of combinations has to be confirmed" {
  var driver = Driver.new()
  values = List.filled_by(317, at => "{at}").join(",")
  expect driver.press("nCap\r\roA\r\x1b[200~{values}\x1b[201~\roB\r\x1b[200~{values}\x1b[201~\r")
    .contains("100,489 combinations")
  expect driver.press("n").contains("317 variants")
}

test "an edit that had to be confirmed outlasts the undo of a later one" {
  var driver = Driver.new()
  values = "\x1b[200~{List.filled_by(317, at => "{at}").join(",")}\x1b[201~"
  expect driver.press("nCap\r\roA\r{values}\roB\r{values}\ry{to_size}]u")
    .contains("100,489 variants")
  expect driver.press("u").contains("317 variants")
}
