import ./pricing { Rule }
import ./samples { blue, edited, medium, red, saved_after, small, summary, tee }

test "new variants get codes in the form's order" {
  expect summary(tee()) == [
    "TEE-001 S / Red 20.00",
    "TEE-002 S / Blue 20.00",
    "TEE-003 M / Red 20.00",
    "TEE-004 M / Blue 20.00",
  ]
}

test "saving with no edits changes nothing" {
  product = saved_after(tee(), [:add_exclusion([small, red]), :set_own_price([medium, red], 5)])
  expect saved_after(product, []) == product
}

test "codes follow their variants through renaming and reordering, even if names are swapped" {
  product = saved_after(tee(), [
    :rename_value(1, 0, "Other"),
    :rename_value(1, 1, "Red"),
    :rename_value(1, 0, "Blue"),
    :rename_option(1, "Colour"),
    :swap_values(0, 0, 1),
    :swap_options(0, 1),
  ])
  expect summary(product) == [
    "TEE-001 Blue / S 20.00",
    "TEE-002 Red / S 20.00",
    "TEE-003 Blue / M 20.00",
    "TEE-004 Red / M 20.00",
  ]
}

test "existing variants take the chosen value of a new option, and keep their own prices" {
  product = saved_after(tee(), [
    :set_own_price([small, red], 18),
    :add_option("Material", ["Linen", "Cotton"], 1),
  ])
  expect product.variants.size == 8
  expect summary(product)[0] == "TEE-001 S / Red / Cotton 18.00"
  expect summary(product)[4] == "TEE-005 S / Red / Linen 20.00"
}

test "a combination that comes back after it retired gets a new code" {
  without = saved_after(tee(), [:add_exclusion([medium, blue])])
  expect summary(saved_after(without, [:remove_exclusion(0)]))[3..]
    == ["TEE-004 retired", "TEE-005 M / Blue 20.00"]
}

test "an exclusion that's taken back before the save retires nothing" {
  expect saved_after(tee(), [:add_exclusion([blue]), :remove_exclusion(0)]) == tee()
}

test "a tie stops the save until it's settled" {
  tie: List<draft.Edit> = [
    :add_rule(Rule { values: [medium], price: 25 }),
    :add_rule(Rule { values: [red], price: 22 }),
  ]
  expect saved_after(tee(), tie) fails Unsettled { problems: 1 }

  settlement: draft.Edit = each(
    :set_own_price([medium, red], 25),
    :add_rule(Rule { values: [medium, red], price: 25 }),
    :replace_rule(2, Rule { values: [red], price: 25 }),
    :remove_rule(2),
  )
  expect summary(saved_after(tee(), tie + [settlement]))[2] == "TEE-003 M / Red 25.00"
}

test "a variant with no price stops the save" {
  expect saved_after(tee(), [:remove_rule(0)]) fails Unsettled { problems: 4 }
}

test "a variant goes back to the rules when its own price is cleared" {
  product = saved_after(tee(), [:set_own_price([small, red], 18)])
  expect saved_after(product, [:set_own_price([small, red], none)]) == tee()
}
