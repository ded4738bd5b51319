import system { FakeDisk }
import ./driver { Driver, clear, down, left, merge_small_into_medium }
import ./samples { stocked_tee, stocks, tee }

with Fs, Disk, FileInfo, FileControl = FakeDisk.new()

test "the review shows what retires, appears and continues, and how it changes" {
  var driver = Driver.editing(stocked_tee())
  screen =
    driver.press("{merge_small_into_medium}aL\r{down.repeat(3)}r{clear}Wine\r3\r\r{clear}21\r5")
  expect screen.contains("2 continuing, 2 appearing, 2 retiring Settle what's marked ! to save.")
  expect screen.contains("""
    retires! TEE-001 S / Red 5 undecided
    retires TEE-002 S / Blue 0
    appears TEE-005 L / Wine 21.00 0
    appears TEE-006 L / Blue 21.00 0
    continues TEE-003 M / Wine (was M / Red) 20.00 → 21.00 7
    continues TEE-004 M / Blue 20.00 → 21.00 1
    """)
  expect screen.contains("It was merged into M / Wine. Move its stock, or write it off.")
}

test "stock is written off, and the decision can be changed" {
  var driver = Driver.editing(stocked_tee())
  screen = driver.press("{merge_small_into_medium}5w")
  expect screen.contains("retires TEE-001 S / Red 5 written off") and not screen.contains("!")
  expect stocks(driver.published()) == [0, 0, 7, 1]
  expect driver.press("m{down}\r").contains("5 to TEE-004")
  expect stocks(driver.published()) == [0, 0, 7, 6]
}

test "the variant that a merge left is offered first" {
  var driver = Driver.editing(stocked_tee())
  expect driver.press("{down.repeat(5)}m\r5{down}m\r").contains("M / Red 7 to TEE-004")
  expect driver.press("a").contains("S / Blue 20.00 0 → 5")
  expect stocks(driver.published()) == [0, 5, 0, 8]
}

test "with nothing left on sale, stock can only be written off" {
  var driver = Driver.editing(stocked_tee())
  screen = driver.press("2a\r5")
  expect screen.contains("write off") and not screen.contains("move stock")
}

test "a tie is listed first, and its own price settles it" {
  var driver = Driver.editing(tee())
  screen = driver.press("3a{left}\r25\ra{down}{left}\r22\r5")
  expect screen.contains("Stock\ncontinues! TEE-004 M / Blue 20.00 → tied 0")
  expect screen.contains("Rules disagree: 25.00 for Size M, and 22.00 for Color Blue.")
  expect not driver.press("p26\r").contains("!")
}
