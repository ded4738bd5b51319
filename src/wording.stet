// Puts the model's values and refusals into words for the screen.
import ./combination { ValueId, matches }
import ./draft { Draft, NotMade, SurchargeError, TooMuchStock }
import ./form { Form, NameError, OutOfIds }
import ./pricing { Money, Surcharge, Total }
import ./review { Offer, Review }

// An explanation shares the screen with a list. So it names this many surcharges, and then only
// those that keep it within about three lines.
const always_named = 3
const room_for_surcharges = 200

pub const too_much_stock = "That's more stock than can be added up."

// An answer or an edit that can't be used, and why.
pub data Refused { reason: Text }

// Runs the action, and turns the model's failures into a `Refused`.
pub fn explained<T>(
  action: fn() -> T fails NameError | NotMade | OutOfIds | SurchargeError | TooMuchStock,
) -> T {
  action() catch e {
    reason = match e {
      NameError(:blank) => "A name can't be blank."
      NameError(:unprintable) => "A name can't have control characters."
      NameError(:taken(name)) => "{name} is already there."
      NotMade(value) => "{value.name} isn't made, so no variant would continue. Choose another."
      OutOfIds(_) => "That can't be added, since this product's next_id in the file is too large."
      SurchargeError(:repeated) => "There's already a surcharge for exactly those values."
      SurchargeError(:sum_too_large) =>
        "Two surcharges would become one, and their sum is too large to hold."
      TooMuchStock(_) => too_much_stock
    }

    fail Refused { reason }
  }
}

pub fn variant_count(count: Int) -> Text { count.with_noun("variant", "variants") }

// Joins the items as in "a, b and c".
pub fn list_text(items: [Text]) -> Text {
  if items.size < 2 { return items.join("") }
  "{items[..items.size - 1].join(", ")} and {items[items.size - 1]}"
}

// Puts each line that's present below the one before. No line brings a newline of its own.
pub fn lines_text(lines: [Text?]) -> Text { lines.filter_map(line => line).join("\n") }

pub fn totals_text(review: Review) -> Text {
  continuing = review.fates.count(fate => fate is :continues(_))
  appearing = review.fates.count(fate => fate is :appears(_))
  retiring = review.fates.count(fate => fate is :retires(_))
  "{continuing} continuing, {appearing} appearing, {retiring} retiring"
}

// Names the options too, as in "Size M + Color Red".
pub fn pattern_text(form: Form, pattern: [ValueId]) -> Text {
  if pattern.is_empty() { return "Every variant" }
  form.options
    .filter_map(option => "{option.name} {option.values[try option.find_in(pattern)].name}")
    .join(" + ")
}

pub fn signed_text(amount: Money) -> Text { signed_cents(amount.units) }

// This takes cents, since a sum of amounts may not fit in `Money`.
fn signed_cents(cents: i128) -> Text {
  (sign, size) = if cents < 0 { ("-", -cents) } else { ("+", cents) }
  "{sign}{size / 100}.{Int(size % 100).zero_pad(2)}"
}

pub fn price_text(offer: Offer) -> Text {
  match offer.pricing {
    :own(price) | :by_rule(_, :priced(price)) => "{price}"
    :by_rule(_, :below_zero) => "below 0"
    :by_rule(_, :too_large) => "too large"
    :tied(_, _) => "tied"
    :no_rule => "no price"
  }
}

// Says what's been delivered to a variant, if anything.
pub fn delivered_line(draft: Draft, position: Size) -> Text? {
  units = draft.holdings.get(position)?.delivered else 0
  if units == 0 { none } else { "{units} delivered since it was last counted or saved." }
}

// Returns the start of a sentence about what's being moved to a variant, if anything is. What's
// owed doesn't cancel what's on hand.
pub fn moved_in_text(draft: Draft, review: Review, position: Size) -> Text? {
  figures = review.moved_to(draft, position)
  on_hand = figures.sum(figure => max(figure, 0))
  owed = -i128(figures.sum(figure => min(figure, 0)))
  units = match (on_hand, owed) {
    (0, 0) => return none
    (_, 0) => "{on_hand}"
    (0, _) => "{owed} owed"
    else => "{on_hand} on hand and {owed} owed"
  }

  "{units} being moved in"
}

// Says where a variant's price comes from, or why it has none.
pub fn price_source(draft: Draft, offer: Offer) -> Text {
  form = draft.form
  match offer.pricing {
    :own(_) => "It has its own price."
    :by_rule(at, total) => {
      rule = form.rules[at]
      matching = draft.surcharges.filter(surcharge => matches(surcharge.values, offer.values))
      added = if matching.is_empty() { "" } else { ", with {surcharges_text(form, matching)}" }
      "{total_fault(total)}Priced by the rule for {pattern_text(form, rule.values)}. That's {rule.price}{added}."
    }
    :tied(first, second) =>
      "Rules disagree: {rule_text(form, first)}, and {rule_text(form, second)}."
    :no_rule => "No price rule matches it. Add one on page 3, or give it its own price."
  }
}

table total_fault(total: Total) -> Str {
  :priced(_)  => ""
  :below_zero => "Its total is below 0. "
  :too_large  => "Its total is too large to hold. "
}

fn surcharges_text(form: Form, surcharges: [Surcharge]) -> Text {
  var items = List<Text>(), length = 0
  for surcharge in surcharges {
    item = "{signed_text(surcharge.amount)} for {pattern_text(form, surcharge.values)}"
    length += item.char_count()
    if items.size >= always_named and length > room_for_surcharges { break }
    items.push(item)
  }

  left_out = surcharges[items.size..]
  if not left_out.is_empty() {
    cents = left_out.sum(surcharge => i128(surcharge.amount.units))
    items.push(
      "{left_out.size.with_noun("more that comes", "more that come")} to {signed_cents(cents)}"
    )
  }

  list_text(items)
}

fn rule_text(form: Form, at: Size) -> Text {
  "{form.rules[at].price} for {pattern_text(form, form.rules[at].values)}"
}
