// Puts the model's values and refusals into words for the screen.
import ./combination { ValueId }
import ./draft { SurchargeError, TooMuchStock }
import ./form { Form, NameError }
import ./pricing { Money }
import ./review { Offer, Pricing, Review }

// An answer or an edit that can't be used, and why.
pub data Refused { reason: Text }

// Runs the action, and turns the model's failures into a `Refused`.
pub fn explained<T>(action: fn() -> T fails NameError | SurchargeError | TooMuchStock) -> T {
  action() catch e {
    reason = match e {
      NameError(:blank) => "A name can't be blank."
      NameError(:unprintable) => "A name can't have control characters."
      NameError(:taken(name)) => "{name} is already there."
      SurchargeError(:repeated) => "There's already a surcharge for exactly those values."
      SurchargeError(:sum_too_large) =>
        "Two surcharges would become one, and their sum is too large to hold."
      TooMuchStock(_) => "That's more stock than can be added up."
    }

    fail Refused { reason }
  }
}

pub fn variant_count(count: Int) -> Text { count.with_noun("variant", "variants") }

// Joins the items as in "a, b and c".
pub fn list_text(items: [Text]) -> Text {
  if items.size < 2 { return items.join("") }
  "{items[..items.size - 1].join(", ")} and {items[items.size - 1]}"
}

pub fn totals_text(review: Review) -> Text {
  continuing = review.fates.count(fate => fate is :continues(_))
  appearing = review.fates.count(fate => fate is :appears(_))
  retiring = review.fates.count(fate => fate is :retires(_))
  "{continuing} continuing, {appearing} appearing, {retiring} retiring"
}

pub fn unsettled_text(problems: Size) -> Text { "Not saved: {problems} still to settle." }

// Names the options too, as in "Size M + Color Red".
pub fn pattern_text(form: Form, pattern: [ValueId]) -> Text {
  if pattern.is_empty() { return "Every variant" }
  form.options
    .filter_map(option => "{option.name} {option.values[try option.find_in(pattern)].name}")
    .join(" + ")
}

pub fn signed_text(amount: Money) -> Text {
  if amount < 0 { "{amount}" } else { "+{amount}" }
}

pub fn price_text(offer: Offer) -> Text {
  match offer.pricing {
    :own(price) | :by_rule(_, :priced(price)) => "{price}"
    :by_rule(_, :below_zero) => "below 0"
    :by_rule(_, :too_large) => "too large"
    :tied(_, _) => "tied"
    :no_rule => "no price"
  }
}

// Says where a variant's price comes from, or why it has none.
pub fn price_source(form: Form, pricing: Pricing) -> Text {
  match pricing {
    :own(_) => "It has its own price."
    :by_rule(at, _) => "Priced by the rule for {pattern_text(form, form.rules[at].values)}."
    :tied(first, second) =>
      "Rules disagree: {rule_text(form, first)}, and {rule_text(form, second)}."
    :no_rule => "No price rule matches it. Add one on page 3, or give it its own price."
  }
}

fn rule_text(form: Form, at: Size) -> Text {
  "{form.rules[at].price} for {pattern_text(form, form.rules[at].values)}"
}
