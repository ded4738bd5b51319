// The terms in which the draft's claims are stated.
part of draft

spec fn Edit.is_cosmetic(self) -> Bool {
  self is :rename_product(_)
    | :rename_option(_, _)
    | :rename_value(_, _, _)
    | :swap_options(_, _)
    | :swap_values(_, _, _)
}

// No variant retires, or becomes a different one.
spec fn keeps_variants(before: Draft, after: Draft) -> Bool {
  every position in 0..after.holdings.size {
    after.continues_as(position) == before.continues_as(position)
  }
}

// Nothing changes that a price comes from.
spec fn keeps_prices(before: Draft, after: Draft) -> Bool {
  after.form.rules == before.form.rules
    and after.surcharges == before.surcharges
    and identical(after.own_prices, before.own_prices)
}

// No figure changes, and no count or delivery is made or forgotten.
spec fn keeps_stock(before: Draft, after: Draft) -> Bool {
  every position, holding in after.holdings { has_same_stock(holding, before.holdings[position]) }
}

spec fn has_same_stock(one: Holding, other: Holding) -> Bool {
  one.stock == other.stock and one.count == other.count and one.delivered == other.delivered
}

// The count replaces one variant's figure, with its deliveries and any earlier count.
spec fn counts_one(before: Draft, after: Draft, variant: Size, count: Count) -> Bool {
  every position, holding in after.holdings {
    if position == variant {
      holding.stock == count and holding.count == :standing(count) and holding.delivered == 0
    } else {
      has_same_stock(holding, before.holdings[position])
    }
  }
}

// Exactly these units are added to one variant. Nothing changes that a code or a price comes from.
spec fn delivers_to_one(before: Draft, after: Draft, variant: Size, units: Int) -> Bool {
  after.form == before.form
    and keeps_prices(before, after)
    and every position, holding in after.holdings {
      earlier = before.holdings[position]
      added = if position == variant { units } else { 0 }
      holding.place == earlier.place
        and holding.count == earlier.count
        and holding.stock == earlier.stock + added
        and holding.delivered == earlier.delivered + added
    }
}

// With these units added, the product's stock could still be added up.
spec fn Draft.has_room_for(self, variant: Size, units: Int) -> Bool {
  stocks = @holdings.map(holding => holding.stock)
  stock = stocks.get(variant) else return false
  stocks.sum(other => max(other, 0)) - max(stock, 0) + max(stock + units, 0) <= Int.max_value()
    and stocks.sum(other => min(other, 0)) - min(stock, 0) + min(stock + units, 0)
      >= Int.min_value()
}

// Any edit may drop a decision about stock, but only staff can make or reverse one.
spec fn only_staff_decide(before: Draft, after: Draft, change: Edit) -> Bool {
  every position, holding in after.holdings {
    earlier = before.holdings[position]
    holding.decision is none
      or is_same_kind(holding.decision, earlier.decision)
      or change.decides(position, earlier, holding.decision)
  }
}

// `only_staff_decide` says this too, but proving that of every edit in one search takes minutes. So
// each helper of `apply` that touches decisions claims its own share.
spec fn makes_no_decision(before: [Holding], after: [Holding]) -> Bool {
  after.size == before.size and every position, holding in after {
    holding.decision is none or is_same_kind(holding.decision, before[position].decision)
  }
}

// The edit is staff's way of making this decision about the variant at `position`.
spec fn Edit.decides(self, position: Size, holding: Holding, decision: Decision?) -> Bool {
  match self {
    :decide(variant, chosen) => variant == position and decision == chosen
    :move_merged_stock => holding.decision is none
      and holding.place is :merged_into(target)
      and decision == :move_to(target)
    else => false
  }
}

// A move's target follows its variant through a merge or a change of options, so that may differ.
spec fn is_same_kind(first: Decision?, second: Decision?) -> Bool {
  (first, second) is (some(:write_off), some(:write_off)) | (some(:move_to(_)), some(:move_to(_)))
}

// The file's figure plus the deliveries if that figure has changed, and otherwise the draft's.
spec fn Draft.newest_stock(self, current: Product, position: Int) -> Int {
  before = @saved.variants.get(position) else return 0
  now = current.variants.get(position) else return 0
  holding = @holdings[position]
  if now.stock() == before.stock() { holding.stock } else { now.stock() + holding.delivered }
}

spec fn Draft.newest_stock_fits(self, current: Product) -> Bool {
  positions = range_list(0, @holdings.size)
  positions.sum(position => max(@newest_stock(current, position), 0)) <= Int.max_value()
    and positions.sum(position => min(@newest_stock(current, position), 0)) >= Int.min_value()
}

// A count is always remembered. If the file's figure has changed, it's dropped just when that
// differs from it.
spec fn Draft.newest_count(self, current: Product, position: Int) -> LastCount {
  before = @saved.variants.get(position) else return :uncounted
  now = current.variants.get(position) else return :uncounted
  match @holdings[position].count {
    :standing(count) if now.stock() != before.stock() and now.stock() != count => :dropped(count)
    :dropped(count) if now.stock() != before.stock() and now.stock() == count => :standing(count)
    else => @holdings[position].count
  }
}
