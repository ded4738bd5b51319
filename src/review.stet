// Works out what saving a draft would do to each variant, and makes the product that's saved.
import ./catalog { Listing, Product, Variant }
import ./combination { Combination }
import ./draft { Draft }
import ./pricing { Price, Ruling, ruling }

pub type Pricing = own(Price) | shared(Ruling)
pub data Offer { values: Combination, pricing: Pricing }

pub type Fate = continues(Offer) | appears(Offer) | retires | already_retired

// `fates` has an entry for each code, in order: first the saved variants, and then the new ones.
pub data Review { fates: List<Fate> }

// The draft can't be saved until the review's problems have been settled.
pub data Unsettled { problems: Size }

pub fn Fate.offer(self) -> read Offer? {
  match self {
    :continues(offer) | :appears(offer) => offer
    :retires | :already_retired => none
  }
}

// Returns none if the rules don't give one answer.
pub fn Offer.price(self, draft: Draft) -> Price? {
  match @pricing {
    :own(price) => price
    :shared(:set_by(rule)) => draft.form.rules[rule].price
    :shared(:tied(_, _) | :no_rule) => none
  }
}

pub fn Fate.is_problem(self) -> Bool { @offer()?.pricing is some(:shared(:tied(_, _) | :no_rule)) }

pub fn Review.of(draft: Draft) -> Review {
  var fates = List.filled_by(draft.holdings.size, position => saved_fate(draft, position))
  taken = Set.of(fates.filter_map(fate => fate.offer()?.values))
  for combination in draft.form.expand() {
    if not taken.has(combination) { fates.push(:appears(offer_for(draft, combination))) }
  }

  Review { fates }
}

fn saved_fate(draft: Draft, position: Size) -> Fate {
  if draft.saved.variants[position].status is :retired { return :already_retired }
  combination = draft.continues_as(position) else return :retires
  :continues(offer_for(draft, combination))
}

fn offer_for(draft: Draft, values: Combination) -> Offer {
  if draft.own_prices.get(values) is some(price) { return Offer { values, pricing: :own(price) } }
  Offer { values, pricing: :shared(ruling(draft.form.rules, values)) }
}

pub fn Review.problem_count(self) -> Size { @fates.count(fate => fate.is_problem()) }

// Returns the product as it would be saved.
pub fn publish(draft: Draft) -> Product {
  review = Review.of(draft)
  problems = review.problem_count()
  if problems > 0 { fail Unsettled { problems } }

  variants = List.filled_by(review.fates.size, position => review.variant_at(draft, position))
  Product { prefix: draft.saved.prefix, form: draft.form, variants }
}

fn Review.variant_at(self, draft: Draft, position: Size) -> Variant {
  saved = draft.saved.variants
  match @fates[position] {
    :continues(offer) => on_sale(draft, saved[position].code, offer)
    :appears(offer) => on_sale(draft, draft.saved.code_at(position), offer)
    :retires => Variant { ..saved[position], status: :retired }
    :already_retired => saved[position]
  }
}

fn on_sale(draft: Draft, code: Str, offer: Offer) -> Variant {
  price = offer.price(draft) else panic("a variant with no price is a problem, which stops a save")
  listing = Listing { values: offer.values, price, has_own_price: offer.pricing is :own(_) }
  Variant { code, description: draft.form.describe(offer.values), status: :on_sale(listing) }
}
