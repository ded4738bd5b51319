// Works out what saving a draft would do to each variant, and makes the product that's saved.
part review_proofs

import ./catalog { Listing, Move, Product, Retirement, Stock, Variant, codes_differ }
import ./combination { Combination }
import ./draft { Decision, Draft }
import ./form { Form }
import ./pricing { Price, Total, exact_total, governs, ruling, total_of }
import ./sums { same_sum }

// Where a variant's price comes from, or why it has none. Rules are given by their positions.
pub type Pricing = own(Price) | by_rule(Size, Total) | tied(Size, Size) | no_rule
pub data Offer { values: Combination, pricing: Pricing }

// What happens to the stock of a variant that retires. A move names its target's position.
pub type Disposal = no_stock | undecided | written_off | moved_to(Size)

pub type Fate = continues(Offer) | appears(Offer) | retires(Disposal) | already_retired

// Each list has an entry for each code, in order: first the saved variants, and then the new ones.
pub data Review {
  fates: List<Fate>,
  stocks: List<Stock>,  // After the decisions have been carried out.
}

// The draft can't be saved until the review's problems have been settled.
pub data Unsettled { problems: Size }

pub fn Fate.offer(self) -> read Offer? {
  match self {
    :continues(offer) | :appears(offer) => offer
    :retires(_) | :already_retired => none
  }
}

// Returns none if the rules don't give one answer, or the total can't be a price.
pub fn Offer.price(self) -> Price? {
  match @pricing {
    :own(price) | :by_rule(_, :priced(price)) => price
    :by_rule(_, :below_zero | :too_large) | :tied(_, _) | :no_rule => none
  }
}

pub fn Fate.is_problem(self) -> Bool {
  match self {
    :continues(offer) | :appears(offer) => offer.price() is none
    :retires(disposal) => disposal is :undecided
    :already_retired => false
  }
}

pub fn Review.of(draft: Draft) -> Review {
  claim are_right_fates(draft, result.fates)
    and are_right_stocks(draft, result.fates, result.stocks)
  claim offers_all(draft.form, result.fates)

  // Stock may move to a new variant, so the decisions wait until every variant has its position.
  open = fates_before_decisions(draft)
  positions = positions_on_sale(open)
  fates = List.filled_by(open.size, position => match open[position] {
    :retires(:undecided) => Fate.retires(disposal(draft.holdings[position].decision, positions))
    else => open[position]
  })

  Review { stocks: stocks_after(draft, fates), fates }
}

fn fates_before_decisions(draft: Draft) -> List<Fate> {
  claim result.size >= draft.holdings.size and offers_all(draft.form, result)
  claim every position, fate in result {
    is_right_fate(draft, position, fate) and fate is not :retires(:moved_to(_))
  }

  saved = List.filled_by(draft.holdings.size, position => saved_fate(draft, position))
  taken = Set.of(saved.filter_map(fate => fate.offer()?.values))
  appearing = draft.form.expand().filter(values => not taken.has(values))
  saved + appearing.map(values => Fate.appears(offer_for(draft, values)))
}

fn saved_fate(draft: Draft, position: Size) -> Fate {
  claim is_right_fate(draft, position, result) and result is not :retires(:moved_to(_))

  saved = draft.saved.variants[position]
  if saved.status is :retired(_) { return :already_retired }
  if draft.continues_as(position) is some(values) { return :continues(offer_for(draft, values)) }

  // Counting a variant down to nothing is no way around the question.
  has_stock = saved.stock() != 0 or draft.holdings[position].stock != 0
  :retires(if has_stock { :undecided } else { :no_stock })
}

fn positions_on_sale(fates: [Fate]) -> Map<Combination, Size> {
  claim every values, position in result {
    position < fates.size and fates[position].offer()?.values == values
  }

  var positions = Map<Combination, Size>()
  for position, fate in fates {
    if fate.offer() is some(offer) { positions[offer.values] = position }
  }

  positions
}

// A move to a variant that's no longer made decides nothing.
fn disposal(decision: Decision?, positions: Map<Combination, Size>) -> Disposal {
  match decision {
    none => :undecided
    some(:write_off) => :written_off
    some(:move_to(target)) => :moved_to(positions.get(target) else return :undecided)
  }
}

fn stocks_after(draft: Draft, fates: [Fate]) -> List<Stock> {
  proved require are_right_fates(draft, fates)
  claim are_right_stocks(draft, fates, result)

  var stocks: List<Stock> = List.filled_by(fates.size, position => {
    if fates[position] is :continues(_) | :retires(_) { draft.holdings[position].stock } else { 0 }
  })

  proof same_sum(stocks, stocks.size, stock => stock, position => counted(draft, position))

  for position, fate in fates {
    invariant stocks.sum() + to_write_off(draft, fates, position)
      == total_counted(draft, fates.size)
    invariant every other in 0..fates.size {
      if fates[other] is :retires(_) and other >= position {
        stocks[other] == counted(draft, other)
      } else if is_emptied(fates[other]) {
        stocks[other] == 0
      }
    }

    invariant every other in 0..fates.size {
      if fates[other] is :continues(_) | :appears(_) {
        stocks[other] == counted(draft, other) + to_move(draft, fates, position, other)
      }
    }

    :retires(disposal) = fate else continue
    if disposal is :moved_to(target) { stocks[target] += stocks[position] }
    if disposal is not :undecided { stocks[position] = 0 }
  }

  stocks
}

fn offer_for(draft: Draft, values: Combination) -> Offer {
  claim result.values == values and is_right_offer(draft, result)

  // A total is only a problem if it really is below 0 or too large.
  claim if result.pricing is :by_rule(at, total) {
    rule = draft.form.rules[at]
    governs(rule, draft.form.rules, values)
      and total.stands_for(exact_total(rule.price, draft.surcharges, values))
  }

  if draft.own_prices.get(values) is some(price) { return Offer { values, pricing: :own(price) } }
  rules = draft.form.rules
  pricing: Pricing = match ruling(rules, values) {
    :set_by(at) => :by_rule(at, total_of(rules[at].price, draft.surcharges, values))
    :tied(first, second) => :tied(first, second)
    :no_rule => :no_rule
  }

  Offer { values, pricing }
}

// Returns the positions of the variants that will be on sale, in the order of the form's options.
pub fn Review.in_form_order(self, draft: Draft) -> List<Size> {
  positions = positions_on_sale(@fates)
  draft.form.expand().map(combination => positions[combination])
}

pub fn Review.offer_at(self, position: Size) -> read Offer {
  @fates[position].offer() else panic("the caller names a variant that's on sale")
}

// Returns the figure of each variant whose stock is moved to this one.
pub fn Review.moved_to(self, draft: Draft, target: Size) -> List<Stock> {
  var figures = List<Stock>()
  for position, fate in @fates {
    if fate == :retires(:moved_to(target)) { figures.push(draft.holdings[position].stock) }
  }

  figures
}

pub fn Review.problem_count(self) -> Size { @fates.count(fate => fate.is_problem()) }

// Returns the product as it would be saved.
pub fn publish(draft: Draft) -> Product {
  claim if succeeds {
    result.prefix == draft.saved.prefix
      and result.form == draft.form
      and result.surcharges == draft.surcharges
  }

  claim if succeeds { keeps_codes(draft.saved.variants, result.variants) }
  claim if succeeds {
    every position in draft.holdings.size..result.variants.size {
      result.variants[position].code == draft.saved.code_at(position)
    }
  }

  claim if succeeds {
    every position in 0..draft.holdings.size { follows_draft(draft, position, result.variants) }
  }

  claim if succeeds {
    every variant in result.variants {
      if variant.status is :on_sale(listing) { is_fair_price(draft, listing.values, listing.price) }
    }
  }

  claim if succeeds { sells_what_is_made(result) }

  // Every unit that was counted is still on sale, or was written off by this save.
  claim if succeeds {
    result.variants.sum(variant => variant.stock()) + range_list(0, result.variants.size)
        .sum(position => written_off(draft, result.variants, position))
      == total_counted(draft, result.variants.size)
  }

  // Each variant on sale has its own count, and whatever this save records as moved to it.
  claim if succeeds {
    every position, variant in result.variants {
      if variant.status is :on_sale(listing) {
        listing.stock == counted(draft, position) + received(draft, result.variants, position)
      }
    }
  }

  claim if succeeds { is_as_reviewed(draft, Review.of(draft), result.variants) }

  // Only the review's problems stop a save.
  claim fails == Review.of(draft).fates.any(fate => fate.is_problem())

  review = Review.of(draft)
  problems = review.problem_count()
  if problems > 0 { fail Unsettled { problems } }

  variants = List.filled_by(review.fates.size, position => review.variant_at(draft, position))
  proof same_sum(
    review.stocks,
    variants.size,
    stock => stock,
    position => stock_at(variants, position),
  )
  proof same_sum(
    variants,
    variants.size,
    variant => variant.stock(),
    position => stock_at(variants, position),
  )
  proof sum_same(
    range_list(0, variants.size),
    position => written_off(draft, variants, position),
    position => write_off_at(draft, review.fates, position),
  )
  prove every target in 0..variants.size {
    received(draft, variants, target) == to_move(draft, review.fates, variants.size, target)
  } by {
    sum_same(
      range_list(0, variants.size),
      source => recorded_move(draft, variants, source, target),
      source => move_at(draft, review.fates, source, target),
    )
  }

  Product {
    prefix: draft.saved.prefix,
    form: draft.form,
    surcharges: draft.surcharges,
    codes_given: variants.size,
    variants,
  }
}

fn Review.variant_at(self, draft: Draft, position: Size) -> Variant {
  saved = draft.saved.variants
  match @fates[position] {
    :continues(offer) => on_sale(draft, saved[position].code, offer, @stocks[position])
    :appears(offer) => on_sale(draft, draft.saved.code_at(position), offer, @stocks[position])
    :retires(disposal) => retired(draft, position, disposal)
    :already_retired => saved[position]
  }
}

fn on_sale(draft: Draft, code: Str, offer: Offer, stock: Stock) -> Variant {
  price = offer.price() else panic("a variant with no price is a problem, which stops a save")
  listing = Listing { values: offer.values, price, has_own_price: offer.pricing is :own(_), stock }
  Variant { code, description: draft.form.describe(offer.values), status: :on_sale(listing) }
}

fn retired(draft: Draft, position: Size, disposal: Disposal) -> Variant {
  units = draft.holdings[position].stock
  retirement = match disposal {
    :no_stock => Retirement {}
    :written_off => Retirement { written_off: units }
    :moved_to(target) => Retirement { moved: Move { units, to: draft.saved.code_at(target) } }
    :undecided => panic("undecided stock is a problem, which stops a save")
  }

  Variant { ..draft.saved.variants[position], status: :retired(retirement) }
}
