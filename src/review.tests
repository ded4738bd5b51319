import ./pricing { Rule }
import ./samples {
  blue, edited, medium, red, saved_after, small, stocked_tee, stocks, summary, surcharge, tee,
}

test "new variants get codes in the form's order" {
  expect summary(tee()) == [
    "TEE-001 S / Red 20.00",
    "TEE-002 S / Blue 20.00",
    "TEE-003 M / Red 20.00",
    "TEE-004 M / Blue 20.00",
  ]
}

test "saving with no edits changes nothing" {
  product = saved_after(tee(), [:add_exclusion([small, red]), :set_own_price([medium, red], 5)])
  expect saved_after(product, []) == product
}

test "codes follow their variants through renaming and reordering, even if names are swapped" {
  product = saved_after(tee(), [
    :rename_value(1, 0, "Other"),
    :rename_value(1, 1, "Red"),
    :rename_value(1, 0, "Blue"),
    :rename_option(1, "Colour"),
    :swap_values(0, 0, 1),
    :swap_options(0, 1),
  ])
  expect summary(product) == [
    "TEE-001 Blue / S 20.00",
    "TEE-002 Red / S 20.00",
    "TEE-003 Blue / M 20.00",
    "TEE-004 Red / M 20.00",
  ]
}

test "existing variants take the chosen value of a new option, and keep their own prices" {
  product = saved_after(tee(), [
    :set_own_price([small, red], 18),
    :add_option("Material", ["Linen", "Cotton"], 1),
  ])
  expect product.variants.size == 8
  expect summary(product)[0] == "TEE-001 S / Red / Cotton 18.00"
  expect summary(product)[4] == "TEE-005 S / Red / Linen 20.00"
}

test "a combination that comes back after it retired gets a new code" {
  without = saved_after(tee(), [:add_exclusion([medium, blue])])
  expect summary(saved_after(without, [:remove_exclusion(0)]))[3..]
    == ["TEE-004 retired", "TEE-005 M / Blue 20.00"]
}

test "an exclusion that's taken back before the save retires nothing" {
  expect saved_after(tee(), [:add_exclusion([blue]), :remove_exclusion(0)]) == tee()
}

test "a tie stops the save until it's settled" {
  tie: List<draft.Edit> = [
    :add_rule(Rule { values: [medium], price: 25 }),
    :add_rule(Rule { values: [red], price: 22 }),
  ]
  expect saved_after(tee(), tie) fails Unsettled { problems: 1 }

  settlement: draft.Edit = each(
    :set_own_price([medium, red], 25),
    :add_rule(Rule { values: [medium, red], price: 25 }),
    :replace_rule(2, Rule { values: [red], price: 25 }),
    :remove_rule(2),
  )
  expect summary(saved_after(tee(), tie + [settlement]))[2] == "TEE-003 M / Red 25.00"
}

test "a variant with no price stops the save" {
  expect saved_after(tee(), [:remove_rule(0)]) fails Unsettled { problems: 4 }
}

test "a variant goes back to the rules when its own price is cleared" {
  product = saved_after(tee(), [:set_own_price([small, red], 18)])
  expect saved_after(product, [:set_own_price([small, red], none)]) == tee()
}

test "a variant with stock can't retire without a decision, however it goes" {
  change: draft.Edit =
    each(:add_exclusion([small]), :remove_value(0, 0), :merge_values(0, 0, 1), :remove_option(0, 1))
  expect saved_after(stocked_tee(), [change]) fails Unsettled { problems: 1 }

  product = saved_after(stocked_tee(), [change, :decide(0, :write_off)])
  expect stocks(product) == [0, 0, 7, 1]
  expect product.variants[0].status == :retired(Retirement { written_off: 5 })
  expect product.variants[1].status == :retired(Retirement {})
}

test "stock needs a decision whether it's in the file or has just been counted" {
  expect saved_after(stocked_tee(), [
    :count_stock(0, 0),
    :add_exclusion([small, red]),
  ]) fails Unsettled { problems: 1 }
  expect saved_after(tee(), [:count_stock(0, 3), :add_exclusion([small, red])]) fails Unsettled {
    problems: 1,
  }
}

test "several variants' stock can move to one that's new" {
  large = 5
  product = saved_after(stocked_tee(), [
    :add_values(0, ["L"]),
    :add_exclusion([small, red]),
    :add_exclusion([medium, red]),
    :decide(0, :move_to([red, large])),
    :decide(2, :move_to([red, large])),
  ])
  expect stocks(product) == [0, 0, 0, 1, 12, 0]
  expect product.variants[0].status
    == :retired(Retirement { moved: Move { units: 5, to: "TEE-005" } })
}

test "a move is open again if its target retires too" {
  expect saved_after(stocked_tee(), [
    :add_exclusion([small, red]),
    :decide(0, :move_to([small, blue])),
    :add_exclusion([small, blue]),
  ]) fails Unsettled { problems: 1 }
}

test "a move follows its target through a merge and a new option" {
  product = saved_after(stocked_tee(), [
    :add_exclusion([small, red]),
    :decide(0, :move_to([small, blue])),
    :merge_values(0, 0, 1),
    :add_option("Fit", ["Slim"], 0),
  ])
  expect stocks(product) == [0, 0, 7, 6]
}

test "merged stock moves all at once, apart from what's been decided" {
  merge: draft.Edit = :merge_values(1, 0, 1)
  expect stocks(saved_after(stocked_tee(), [merge, :move_merged_stock])) == [0, 5, 0, 8]
  expect stocks(saved_after(stocked_tee(), [merge, :decide(0, :write_off), :move_merged_stock]))
    == [0, 0, 0, 8]
}

test "a decision is forgotten once its variant is back" {
  expect saved_after(stocked_tee(), [
    :add_exclusion([small]),
    :decide(0, :write_off),
    :remove_exclusion(0),
    :add_exclusion([small]),
  ]) fails Unsettled { problems: 1 }
}

test "a count is refused if the product's stock couldn't be added up" {
  most = Int.max_value() - 8
  expect edited(stocked_tee(), [:count_stock(0, most + 1)]) fails draft.TooMuchStock {}

  product =
    saved_after(stocked_tee(), [:count_stock(0, most), :merge_values(0, 0, 1), :move_merged_stock])
  expect stocks(product) == [0, 0, most + 7, 1]
}

test "surcharges are added to the winning rule's price, and not to an own price" {
  product = saved_after(tee(), [
    surcharge([], 1),
    surcharge([blue], 2),
    :add_rule(Rule { values: [small, blue], price: 30 }),
    :set_own_price([medium, blue], 9),
  ])
  expect summary(product) == [
    "TEE-001 S / Red 21.00",
    "TEE-002 S / Blue 33.00",
    "TEE-003 M / Red 21.00",
    "TEE-004 M / Blue 9.00",
  ]
  expect saved_after(product, []) == product
}

test "a total that's below 0 or too large stops a save" {
  amount = each(-20.01, pricing.Money.units(Int.max_value() - 1999))
  expect saved_after(tee(), [surcharge([small, red], amount)]) fails Unsettled { problems: 1 }
}
