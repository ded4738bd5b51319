// The terms in which the draft's claims are stated.
part of draft

spec fn Edit.is_cosmetic(self) -> Bool {
  self is :rename_product(_)
    | :rename_option(_, _)
    | :rename_value(_, _, _)
    | :swap_options(_, _)
    | :swap_values(_, _, _)
}

// With these units added, the product's stock could still be added up.
spec fn Draft.has_room_for(self, variant: Size, units: Int) -> Bool {
  stocks = @holdings.map(holding => holding.stock)
  stock = stocks.get(variant) else return false
  stocks.sum(other => max(other, 0)) - max(stock, 0) + max(stock + units, 0) <= Int.max_value()
    and stocks.sum(other => min(other, 0)) - min(stock, 0) + min(stock + units, 0)
      >= Int.min_value()
}

// The edit is staff's way of making this decision about the variant at `position`.
spec fn Edit.decides(self, position: Size, holding: Holding, decision: Decision?) -> Bool {
  match self {
    :decide(variant, chosen) => variant == position and decision == chosen
    :move_merged_stock => holding.decision is none
      and holding.place is :merged_into(target)
      and decision == :move_to(target)
    else => false
  }
}

// A move's target follows its variant through a merge or a change of options, so that may differ.
spec fn is_same_kind(first: Decision?, second: Decision?) -> Bool {
  (first, second) is (some(:write_off), some(:write_off)) | (some(:move_to(_)), some(:move_to(_)))
}

// The file's figure plus the deliveries if that figure has changed, and otherwise the draft's.
spec fn Draft.newest_stock(self, current: Product, position: Int) -> Int {
  before = @saved.variants.get(position) else return 0
  now = current.variants.get(position) else return 0
  holding = @holdings[position]
  if now.stock() == before.stock() { holding.stock } else { now.stock() + holding.delivered }
}

// A count is always remembered. If the file's figure has changed, it's dropped just when that
// differs from it.
spec fn Draft.newest_count(self, current: Product, position: Int) -> LastCount {
  before = @saved.variants.get(position) else return :uncounted
  now = current.variants.get(position) else return :uncounted
  match @holdings[position].count {
    :standing(count) if now.stock() != before.stock() and now.stock() != count => :dropped(count)
    :dropped(count) if now.stock() != before.stock() and now.stock() == count => :standing(count)
    else => @holdings[position].count
  }
}
