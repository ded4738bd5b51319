// Counts, deliveries, and decisions about the stock of a variant that retires.
part of draft

pub data TooMuchStock {}

fn Draft.count_stock(edit self, variant: Size, stock: Count) {
  // allow(slow-guard): it looks through the options once for each count that's typed.
  @set_stock(variant, stock)
  @holdings[variant].delivered = 0
  @holdings[variant].count = :standing(stock)
}

fn Draft.deliver(edit self, variant: Size, units: Delivery) {
  stock = Int.of(i128(@holdings[variant].stock) + units) else fail TooMuchStock {}

  // allow(slow-guard): it looks through the options once for each delivery that's typed.
  @set_stock(variant, stock)
  @holdings[variant].delivered += units
}

fn Draft.set_stock(edit self, variant: Size, stock: Stock) {
  require variant < @holdings.size and @continues_as(variant) is not none

  var stocks = @holdings.map(holding => holding.stock)
  stocks[variant] = stock
  if not is_countable(stocks) { fail TooMuchStock {} }
  @holdings[variant].stock = stock
}

pub fn Draft.has_deliveries(self) -> Bool { @holdings.any(holding => holding.delivered > 0) }

fn Draft.move_merged_stock(edit self) {
  claim only_staff_decide(old self, self, :move_merged_stock)

  for edit holding in @holdings {
    :merged_into(target) = holding.place else continue
    if holding.awaits_merged_move() { holding.decision = :move_to(target) }
  }
}

pub fn Holding.awaits_merged_move(self) -> Bool {
  @place is :merged_into(_) and @stock != 0 and @decision is none
}

// A variant that's been reprieved needs a new decision if it's retired again.
fn Draft.drop_moot_decisions(edit self) {
  claim every position, holding in @holdings {
    before = (old @holdings)[position]
    holding
      == if @continues_as(position) is none { before } else { Holding { ..before, decision: none } }
  }

  for position in 0..@holdings.size {
    if @holdings[position].decision is not none and @continues_as(position) is not none {
      @holdings[position].decision = none
    }
  }
}
