// How a draft carries on after a save that didn't go through.
part of draft

// Carries the edits over to a newer copy of the product, if only its stock differs. Where that has
// changed, the file's figure replaces a count, deliveries are added to it, and a decision has to be
// made again.
pub fn Draft.with_stock_of(self, current: Product) -> Draft? {
  claim (result is not none)
    == (current.differs_only_in_stock(@saved.value) and @newest_stock_fits(current))
  claim if result is some(draft) {
    draft.saved.value == current
      and draft.form == @form
      and draft.surcharges == @surcharges
      and identical(draft.own_prices, @own_prices)
  }

  // No decision is kept that was made about a figure which has since changed.
  claim if result is some(draft) {
    every position, holding in draft.holdings {
      is_same_figure = current.variants[position].stock() == @saved.variants[position].stock()
      holding.place == @holdings[position].place
        and holding.stock == @newest_stock(current, position)
        and holding.count == @newest_count(current, position)
        and holding.delivered == @holdings[position].delivered
        and holding.decision == if is_same_figure { @holdings[position].decision } else { none }
    }
  }

  if current.variants.size != @holdings.size { return none }
  if not current.without_stock().is_same_version(@saved.without_stock()) { return none }

  var holdings = copy @holdings
  for position, variant in current.variants {
    invariant holdings.size == @holdings.size and every other, holding in holdings {
      before = @holdings[other]
      is_changed =
        other < position and current.variants[other].stock() != @saved.variants[other].stock()
      holding.place == before.place
        and holding.delivered == before.delivered
        and holding.stock
          == (if other < position { @newest_stock(current, other) } else { before.stock })
        and holding.count
          == (if other < position { @newest_count(current, other) } else { before.count })
        and holding.decision == if is_changed { none } else { before.decision }
    }

    if variant.stock() != @saved.variants[position].stock() {
      holdings[position].stock = try Int.of(i128(variant.stock()) + holdings[position].delivered)
      holdings[position].count = holdings[position].count.against(variant.stock())
      holdings[position].decision = none
    }
  }

  stocks = holdings.map(holding => holding.stock)
  proof same_sum(
    stocks,
    stocks.size,
    stock => max(stock, 0),
    position => max(@newest_stock(current, position), 0),
  )
  proof same_sum(
    stocks,
    stocks.size,
    stock => min(stock, 0),
    position => min(@newest_stock(current, position), 0),
  )
  if not is_countable(stocks) { return none }
  Draft { ..self, saved: Frozen.of(current), holdings }
}

// A count stands if the file's new figure agrees with it, even if an earlier figure didn't.
fn LastCount.against(self, figure: Stock) -> LastCount {
  :standing(count) | :dropped(count) = self else return :uncounted
  if count == figure { :standing(count) } else { :dropped(count) }
}

// Returns the variant's count, if a different figure from the file has replaced it.
pub fn Draft.dropped_count(self, position: Size) -> Stock? {
  if @holdings.get(position)?.count is some(:dropped(count)) { count } else { none }
}

// Keeps every figure, but as a count where it had deliveries. So a newer figure in the file would
// replace it, and not be added to.
pub fn Draft.with_deliveries_as_counts(self) -> Draft {
  claim identical(result, Draft { ..self, holdings: result.holdings })
  claim every position, holding in @holdings {
    count = if holding.delivered > 0 { LastCount.standing(holding.stock) } else { holding.count }
    result.holdings[position] == Holding { ..holding, count, delivered: 0 }
  }

  holdings = @holdings.map(holding => {
    if holding.delivered == 0 { return holding }
    Holding { ..holding, count: :standing(holding.stock), delivered: 0 }
  })

  Draft { ..self, holdings }
}

// Only a product that has never been saved can change its prefix.
pub fn Draft.with_prefix(self, take prefix: Prefix) -> Draft {
  require @saved.is_blank()

  Draft { ..self, saved: Frozen.of(Product.blank(prefix)) }
}
