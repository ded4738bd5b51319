// The terms in which the review's claims are stated.
part of review

// No variant is dropped or has its code changed, and one that has retired stays exactly as it was.
spec fn keeps_codes(before: [Variant], after: [Variant]) -> Bool {
  after.size >= before.size and every position in 0..before.size {
    after[position].code == before[position].code
      and if before[position].status is :retired(_) { after[position] == before[position] }
  }
}

// A variant that was on sale stays on sale if the draft still makes it. Otherwise it retires, and
// any stock has had a decision, which is on record.
spec fn follows_draft(draft: Draft, position: Size, after: [Variant]) -> Bool {
  if draft.saved.variants[position].status is :retired(_) { return true }
  match after[position].status {
    :on_sale(listing) => draft.continues_as(position) == listing.values
    :retired(retirement) =>
      draft.continues_as(position) is none and records_decision(draft, position, retirement, after)
  }
}

// A move names the code of a variant that's on sale as the combination that was chosen.
spec fn records_decision(
  draft: Draft,
  position: Size,
  retirement: Retirement,
  after: [Variant],
) -> Bool {
  if not has_stock(draft, position) {
    return retirement.written_off is none and retirement.moved is none
  }

  holding = draft.holdings[position]
  match holding.decision {
    none => false
    some(:write_off) => retirement.written_off == holding.stock and retirement.moved is none
    some(:move_to(chosen)) => retirement.written_off is none
      and retirement.moved is some(move)
      and move.units == holding.stock
      and any target, variant in after {
        variant.sells(chosen) and move.to == draft.saved.code_at(target)
      }
  }
}

// Nothing is on sale that isn't made, and nothing that's made is left out.
spec fn sells_what_is_made(product: Product) -> Bool {
  form = product.form
  (every variant in product.variants {
    if variant.status is :on_sale(listing) { form.makes(listing.values) }
  })
    and every values: Combination {
      if form.has_distinct_ids() and values.is_sorted() and form.makes(values) {
        any variant in product.variants { variant.sells(values) }
      }
    }
}

// Each variant has the fate, the price and the stock that the review gives it.
spec fn is_as_reviewed(draft: Draft, review: Review, after: [Variant]) -> Bool {
  after.size == review.fates.size and every position, variant in after {
    match review.fates[position] {
      :continues(offer) | :appears(offer) => variant.status is :on_sale(listing)
        and listing.values == offer.values
        and listing.price == offer.price()
        and listing.has_own_price == (offer.pricing is :own(_))
        and listing.stock == review.stocks[position]
      :retires(disposal) => variant.status is :retired(retirement)
        and (retirement.written_off is not none) == (disposal is :written_off)
        and if disposal is :moved_to(target) {
          retirement.moved?.to == draft.saved.code_at(target)
        } else {
          retirement.moved is none
        }
      :already_retired => variant.status is :retired(_)
    }
  }
}

spec fn offers_all(form: Form, fates: [Fate]) -> Bool {
  every values: Combination {
    if form.has_distinct_ids() and values.is_sorted() and form.makes(values) {
      any fate in fates { fate.offer()?.values == values }
    }
  }
}

spec fn has_stock(draft: Draft, position: Size) -> Bool {
  draft.holdings[position].stock != 0
    or (draft.saved.variants[position].status is :on_sale(listing) and listing.stock != 0)
}

// It's the variant's own price, or else there are most specific rules, and with the surcharges they
// all come to it.
spec fn is_fair_price(draft: Draft, values: Combination, price: Price) -> Bool {
  if draft.own_prices.get(values) is some(own) { return price == own }
  rules = draft.form.rules
  (any rule in rules { governs(rule, rules, values) }) and every rule in rules {
    if governs(rule, rules, values) {
      exact_total(rule.price, draft.surcharges, values) == price.units
    }
  }
}

// A price comes from nothing but these three, and the order of the surcharges has no say in it.
pub proof fn same_price_in_any_order(one: Draft, other: Draft, values: Combination) {
  require one.form.rules == other.form.rules and identical(one.own_prices, other.own_prices)
  require is_permutation(one.surcharges, other.surcharges)
  claim offer_for(one, values) == offer_for(other, values)
}

spec fn is_right_offer(draft: Draft, offer: Offer) -> Bool {
  (if offer.pricing is :by_rule(rule, _) { rule < draft.form.rules.size })
    and if offer.price() is some(price) { is_fair_price(draft, offer.values, price) }
}

spec fn are_right_fates(draft: Draft, fates: [Fate]) -> Bool {
  fates.size >= draft.holdings.size and every position, fate in fates {
    is_right_fate(draft, position, fate)
      and if fate is :retires(:moved_to(target)) {
        target < fates.size
          and fates[target].offer() is some(offer)
          and draft.holdings[position].decision == :move_to(offer.values)
      }
  }
}

spec fn is_right_fate(draft: Draft, position: Size, fate: Fate) -> Bool {
  if position >= draft.holdings.size {
    return fate is :appears(offer)
      and draft.form.makes(offer.values)
      and is_right_offer(draft, offer)
  }

  if draft.saved.variants[position].status is :retired(_) { return fate is :already_retired }
  if draft.continues_as(position) is some(values) {
    return fate is :continues(offer) and offer.values == values and is_right_offer(draft, offer)
  }

  :retires(disposal) = fate else return false
  match disposal {
    :no_stock => not has_stock(draft, position)
    :undecided | :moved_to(_) => has_stock(draft, position)
    :written_off => has_stock(draft, position) and draft.holdings[position].decision == :write_off
  }
}

// The stock that the draft has for a variant that's on sale in the file.
spec fn counted(draft: Draft, position: Int) -> Int {
  is_on_sale =
    0 <= position < draft.holdings.size and draft.saved.variants[position].status is :on_sale(_)
  if is_on_sale { draft.holdings[position].stock } else { 0 }
}

spec fn total_counted(draft: Draft, end: Int) -> Int {
  range_list(0, end).sum(position => counted(draft, position))
}

spec fn stock_at(variants: [Variant], position: Int) -> Int {
  variants.get(position)?.stock() else 0
}

// What this save, and not an earlier one, records as written off.
spec fn written_off(draft: Draft, after: [Variant], position: Int) -> Int {
  some(:on_sale(_)) = draft.saved.variants.get(position)?.status else return 0
  some(:retired(retirement)) = after.get(position)?.status else return 0
  retirement.written_off else 0
}

// What this save, and not an earlier one, records as moved to the code at `target`.
spec fn received(draft: Draft, after: [Variant], target: Size) -> Int {
  range_list(0, after.size).sum(source => recorded_move(draft, after, source, target))
}

spec fn recorded_move(draft: Draft, after: [Variant], source: Int, target: Size) -> Int {
  some(:on_sale(_)) = draft.saved.variants.get(source)?.status else return 0
  some(:retired(retirement)) = after.get(source)?.status else return 0
  move = retirement.moved else return 0
  if move.to == draft.saved.code_at(target) { move.units } else { 0 }
}

spec fn move_at(draft: Draft, fates: [Fate], source: Int, target: Int) -> Int {
  if fates.get(source) is some(:retires(:moved_to(to))) and to == target {
    counted(draft, source)
  } else {
    0
  }
}

spec fn to_move(draft: Draft, fates: [Fate], end: Int, target: Int) -> Int {
  range_list(0, end).sum(source => move_at(draft, fates, source, target))
}

spec fn write_off_at(draft: Draft, fates: [Fate], position: Int) -> Int {
  if fates.get(position) is some(:retires(:written_off)) { counted(draft, position) } else { 0 }
}

spec fn to_write_off(draft: Draft, fates: [Fate], end: Int) -> Int {
  range_list(0, end).sum(position => write_off_at(draft, fates, position))
}

spec fn is_emptied(fate: Fate) -> Bool {
  fate is :already_retired | :retires(:no_stock | :written_off | :moved_to(_))
}

spec fn are_right_stocks(draft: Draft, fates: [Fate], stocks: [Stock]) -> Bool {
  stocks.size == fates.size
    and stocks.sum() + to_write_off(draft, fates, fates.size) == total_counted(draft, fates.size)
    and every position, fate in fates {
      if is_emptied(fate) {
        stocks[position] == 0
      } else if fate is :continues(_) | :appears(_) {
        stocks[position] == counted(draft, position) + to_move(draft, fates, fates.size, position)
      }
    }
}
