// A move is added to its destination's figure, so whoever counts that variant has to be told of it.
import system { FakeDisk }
import ./driver {
  Driver, down, escape, go_to, home, merge_small_into_medium, restock, saved_stocks,
}
import ./samples { restocked, six_tees, stocks }

with Fs, Disk, FileInfo, FileControl = FakeDisk.new()

test "the variants page and the question about stock say what's being moved in" {
  var driver = Driver.editing(six_tees())
  screen = driver.press("{merge_small_into_medium}5a4")
  expect screen.lines().has("TEE-003 M / Red 20.00 8")
  expect screen.lines().has("5 being moved in, so 13 will be saved.")
  expect driver.press("c").contains("5 being moved in. Leave that stock out of a count.")
  expect driver.press("7\r").lines().has("5 being moved in, so 12 will be saved.")

  for keys in ["{down}{down}", "c"] {
    other = driver.press(keys)
    expect other.contains("TEE-005") and not other.contains("move") and not other.contains("Leave")
  }

  driver.press(escape)
  expect driver.save().contains("Saved to") and saved_stocks()[2] == 12
  expect not driver.press("4{home}").contains("move")
}

test "a move and a delivery are both explained, and both added to a figure that changes in the file" {
  var driver = Driver.editing(six_tees())
  screen = driver.press("{merge_small_into_medium}5a4c+12\r")
  expect screen.lines().has("TEE-003 M / Red 20.00 20")
  expect screen.contains("""
    Priced by the rule for Every variant. That's 20.00.
    12 delivered since it was last counted or saved.
    5 being moved in, so 25 will be saved.

    """)

  restock(2, 6)
  refusal = driver.save()
  expect refusal.contains("Not saved") and saved_stocks() == [5, 0, 6, 0, 0, 0]
  expect refusal.lines().has("retires TEE-001 S / Red 5 to TEE-003")
  expect refusal.lines().has("continues TEE-003 M / Red 20.00 6 → 23")
  expect driver.press("s\r").contains("Saved to")
  expect saved_stocks() == [0, 0, 23, 0, 0, 0]
}

type Pile = Int where -3 <= it <= 3

// Returns how the screen should give the units of these piles, or none if there are none.
fn units_in(piles: [Int]) -> Text? {
  on_hand = piles.filter(pile => pile > 0).sum()
  owed = -piles.filter(pile => pile < 0).sum()
  if owed == 0 {
    return if on_hand == 0 { none } else { "{on_hand}" }
  }

  if on_hand == 0 { "{owed} owed" } else { "{on_hand} on hand and {owed} owed" }
}

test "the variants page accounts for each figure that's saved" (
  figures: [Pile; 6],
  targets: [u8; 3],
  count: u8,
) {
  var product = six_tees()
  for position, figure in figures { product = restocked(product, position, figure) }

  // The first three retire. Their stock goes to the other three, or to the new variants in L.
  var driver = Driver.editing(product)
  driver.press("{down}aL\r4xxxc{count}\r")
  var piles = List.filled(5, List<Int>())
  for source, drawn in targets {
    if figures[source] == 0 { continue }
    driver.press("{go_to(5, source)}m{down.repeat(drawn % 5)}\r")
    piles[drawn % 5].push(figures[source])
  }

  saved = stocks(driver.published())[3..]
  for row, moved in piles {
    screen = driver.press(go_to(4, row))
    question = driver.press("c")
    driver.press(escape)
    units = units_in(moved) else {
      expect screen.lines().any(
        line => line.starts_with("TEE-00{row + 4}")
          and line.ends_with(if row < 3 { " {saved[row]}" } else { " - new" })
      )
      expect not screen.contains("move") and not question.contains("move")
      continue
    }

    expect screen.lines().has("{units} being moved in, so {saved[row]} will be saved.")
    if row < 3 { expect question.contains("{units} being moved in. Leave ") }
  }
}

test "the most that can be owed is given in full" {
  var driver = Driver.editing(restocked(six_tees(), 0, Int.min_value()))
  expect driver.press("{merge_small_into_medium}5a4").contains("9223372036854775808 owed being")
}
