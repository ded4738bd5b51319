import ./catalog_format { product_fault }
import ./form { OutOfIds }
import ./review { Unsettled, publish }
import ./samples {
  blue, edited, medium, red, restocked, saved_after, small, stocked_tee, summary, surcharge, tee,
}

const small_into_medium = Edit.merge_values(0, 0, 1)

test "in a merge, the variants of the kept value continue, and the others retire" {
  expect summary(saved_after(tee(), [small_into_medium]))
    == ["TEE-001 retired", "TEE-002 retired", "TEE-003 M / Red 20.00", "TEE-004 M / Blue 20.00"]
  expect edited(tee(), [small_into_medium]).holdings[0].place == :merged_into([medium, red])
}

test "merging into a new value keeps the first variants' codes and own prices" {
  product = saved_after(tee(), [
    :set_own_price([small, red], 18),
    :set_own_price([medium, red], 19),
    :add_values(0, ["One size"]),
    :merge_values(0, 0, 2),
    :merge_values(0, 0, 1),
  ])
  expect summary(product) == [
    "TEE-001 One size / Red 18.00",
    "TEE-002 One size / Blue 20.00",
    "TEE-003 retired",
    "TEE-004 retired",
  ]
}

test "a merge doesn't change the prices or the exclusions of the kept value" {
  product = saved_after(tee(), [
    :add_rule(Rule { values: [small], price: 15 }),
    :set_own_price([small, red], 1),
    :add_exclusion([small, blue]),
    small_into_medium,
  ])
  expect summary(product)[2..] == ["TEE-003 M / Red 20.00", "TEE-004 M / Blue 20.00"]
  expect product.form.rules.size == 1 and product.form.exclusions.is_empty()
}

test "a value that's removed and typed again is a new value" {
  product = saved_after(tee(), [:remove_value(1, 0), :add_values(1, ["Red"])])
  expect summary(product) == [
    "TEE-001 retired",
    "TEE-002 S / Blue 20.00",
    "TEE-003 retired",
    "TEE-004 M / Blue 20.00",
    "TEE-005 S / Red 20.00",
    "TEE-006 M / Red 20.00",
  ]
}

test "removing an option keeps the chosen value's variants, with their prices" {
  product = saved_after(tee(), [
    :add_rule(Rule { values: [medium, blue], price: 30 }),
    :set_own_price([small, blue], 18),
    :remove_option(1, 1),
  ])
  expect summary(product)
    == ["TEE-001 retired", "TEE-002 S 18.00", "TEE-003 retired", "TEE-004 M 30.00"]
}

test "removing an option can leave two rules tied" {
  expect saved_after(tee(), [
    :add_rule(Rule { values: [blue], price: 30 }),
    :remove_option(1, 1),
  ]) fails Unsettled { problems: 2 }
}

test "a variant keeps its code as the last option goes and another comes" {
  plain = saved_after(tee(), [:remove_option(1, 0), :remove_option(0, 1)])
  expect summary(plain)[2] == "TEE-003 T-shirt 20.00"
  expect summary(saved_after(plain, [:add_option("Fit", ["Slim"], 0)]))[2] == "TEE-003 Slim 20.00"
}

test "a draft isn't carried over to a product in which more than the stock has changed" {
  change: Edit = each(
    :rename_value(1, 0, "Wine"),
    :set_own_price([small, red], 20),
    :add_exclusion([small, blue]),
    surcharge([small], 0),
  )
  expect Draft.new(stocked_tee()).with_stock_of(saved_after(stocked_tee(), [change])) is none
}

test "a draft isn't carried over if its counts and the file's couldn't be added up" {
  counted = edited(tee(), [:count_stock(0, Int.max_value() - 1)])
  expect counted.with_stock_of(restocked(tee(), 1, 1)) is not none
  expect counted.with_stock_of(restocked(tee(), 1, 2)) is none
}

test "a draft isn't carried over if a delivery wouldn't fit on top of the file's figure" {
  delivered = edited(tee(), [:deliver(0, 2)])
  expect delivered.with_stock_of(restocked(tee(), 0, Int.max_value() - 2)) is not none
  expect delivered.with_stock_of(restocked(tee(), 0, Int.max_value() - 1)) is none
}

test "what's owed doesn't make room for a count that's too large" {
  owing = restocked(restocked(tee(), 0, -5), 1, 1)
  expect edited(owing, [:count_stock(2, Int.max_value())]) fails TooMuchStock {}
}

test "deliveries add to the figure and to each other, until a count replaces them" {
  delivered = [Edit.deliver(0, 6), :deliver(2, 1), :deliver(0, 4)]
  figures = edited(stocked_tee(), delivered).holdings.map(held => (held.stock, held.delivered))
  expect figures == [(15, 10), (0, 0), (8, 1), (1, 0)]

  draft = edited(stocked_tee(), delivered + [:count_stock(0, 2), :deliver(0, 3)])
  expect draft.holdings[0].stock == 5 and draft.holdings[0].delivered == 3
  expect draft.dropped_count(0) is none
}

test "a delivery is a change, even if it brings a count back to the file's figure" {
  expect edited(stocked_tee(), [:count_stock(0, 2), :deliver(0, 3)]).has_changes()
  expect not edited(stocked_tee(), [:deliver(0, 3), :count_stock(0, 5)]).has_changes()
}

test "a delivery is refused just when the product's stock would be too large to hold" {
  full = edited(stocked_tee(), [:deliver(0, u64(Int.max_value() - 13))])
  var draft = copy full
  expect draft.apply(:deliver(each(0..4), each(1, 14, u64.max_value()))) fails TooMuchStock {}
  expect draft == full
}

test "deliveries can take a figure from the least to the most" {
  owing = restocked(tee(), 0, Int.min_value())
  holding = edited(owing, [:deliver(0, u64.max_value() - 1), :deliver(0, 1)]).holdings[0]
  expect holding.stock == Int.max_value() and holding.delivered == u64.max_value()
}

test "surcharges are added, changed and deleted" {
  changed = Surcharge { values: [red], amount: 1 }
  draft = edited(tee(), [
    surcharge([], 2),
    surcharge([small], -3),
    :replace_surcharge(1, Surcharge { values: [small], amount: 3 }),
    :replace_surcharge(1, changed),
    :remove_surcharge(0),
  ])
  expect draft.surcharges == [changed] and draft.has_changes()
  expect not edited(tee(), [surcharge([], 2), :remove_surcharge(0)]).has_changes()
}

test "a second surcharge for exactly the same values is refused" {
  before = edited(tee(), [surcharge([small], 1), surcharge([small, red], 2)])
  repeat = Surcharge { values: [small], amount: 5 }
  var draft = copy before
  expect draft.apply(
    each(:add_surcharge(repeat), :replace_surcharge(1, repeat))
  ) fails SurchargeError.repeated
  expect draft == before
}

test "two surcharges that cancel out become one of 0.00 when an option is removed" {
  draft = edited(tee(), [
    surcharge([red], -2),
    surcharge([blue], 7),
    surcharge([], 2),
    :remove_option(1, 0),
  ])
  expect draft.surcharges == [Surcharge { values: [], amount: 0 }]
}

test "an option isn't removed if two surcharges' sum would be too large to hold" {
  (extreme, cent) = each((Int.max_value(), 1), (Int.min_value(), -1))
  before = edited(tee(), [surcharge([], Money.units(extreme)), surcharge([red], Money.units(cent))])
  var draft = copy before
  expect draft.apply(:remove_option(1, 0)) fails SurchargeError.sum_too_large
  expect draft == before

  // With Blue chosen, the one for Red goes.
  draft.apply(:remove_option(1, 1))
  expect draft.surcharges == before.surcharges[..1]
}

// The bits of `mask` choose among the patterns that name a value, or one of each option.
fn tee_excluding(mask: Int) -> Draft {
  singles: List<Pattern> = [[small], [medium], [red], [blue]]
  var exclusions = List<Edit>()
  for bit, pattern in singles + tee().form.expand() {
    if ((mask >> bit) & 1) == 1 { exclusions.push(:add_exclusion(pattern)) }
  }

  edited(tee(), exclusions)
}

test "whatever is excluded, removing an option never takes a product from some variants to none" {
  before = tee_excluding(each(0..256))
  (option, kept) = (each(0..2), each(0..2))
  id = before.form.options[option].values[kept].id
  made = before.form.expand()
  with_value = made.filter(values => values.has(id))

  var draft = copy before
  draft.apply(:remove_option(option, kept)) catch _ {
    expect draft == before and with_value.is_empty() and not made.is_empty()
    return
  }

  expect draft.form.expand().is_empty() == made.is_empty()
  expect draft.form.expand() == with_value.map(values => without(values, id))
}

type FewIds = Size where it <= 4

test "however few ids are left, values are added soundly if they fit, and otherwise refused" (
  left: FewIds,
  additions: List<(Bool, FewIds)>,
) {
  var product = tee()
  product.form.next_id = Size.largest() - left
  var draft = Draft.new(product), used = 0
  for at, (is_option, extra) in additions {
    names = List.filled_by(extra + 1, value => "{at}.{value}")
    change: Edit = if is_option { :add_option("{at}", names, 0) } else { :add_values(0, names) }
    if used + names.size <= left {
      draft.apply(change)
      used += names.size
      expect product_fault(publish(draft)) is none
    } else {
      before = copy draft
      expect draft.apply(change) fails OutOfIds {}
      expect draft == before
    }
  }
}
