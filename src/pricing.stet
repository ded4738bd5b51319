// Shared price rules and surcharges. The most specific rule that matches a variant sets a price,
// and every surcharge that matches it is added to that.
import ./combination { Pattern, ValueId, matches }

pub type Money = Decimal(2)
pub type Price = Money where it >= 0

// The more options a rule names, the more specific it is. One that names none is a base price.
pub data Rule { values: Pattern, price: Price }

// An amount below 0 is a reduction. No two of a product's surcharges have the same values.
pub data Surcharge { values: Pattern, amount: Money }

// What the rules say about a variant. The numbers are positions in the list of rules.
pub type Ruling = set_by(Size) | tied(Size, Size) | no_rule

// The rule matches the combination, and no rule that matches it is more specific.
pub spec fn governs(rule: Rule, rules: [Rule], combination: [ValueId]) -> Bool {
  matches(rule.values, combination) and every other in rules {
    if matches(other.values, combination) { other.values.size <= rule.values.size }
  }
}

pub fn ruling(rules: [Rule], combination: [ValueId]) -> Ruling {
  claim (result is :no_rule) == every rule in rules { not matches(rule.values, combination) }
  claim if result is :set_by(at) {
    at < rules.size and governs(rules[at], rules, combination) and every rule in rules {
      if governs(rule, rules, combination) { rule.price == rules[at].price }
    }
  }

  claim if result is :tied(first, second) {
    first < rules.size
      and second < rules.size
      and governs(rules[first], rules, combination)
      and governs(rules[second], rules, combination)
      and rules[first].price != rules[second].price
  }

  best = most_specific(rules, combination) else return :no_rule
  rival = rules.find_where(rule => {
    rule.values.size == rules[best].values.size
      and rule.price != rules[best].price
      and matches(rule.values, combination)
  })

  if rival is some(at) { :tied(best, at) } else { :set_by(best) }
}

fn most_specific(rules: [Rule], combination: [ValueId]) -> Size? {
  var best: Size? = none
  for at, rule in rules {
    if not matches(rule.values, combination) { continue }
    if best is some(so_far) and rules[so_far].values.size >= rule.values.size { continue }
    best = at
  }

  best
}

// What a rule's price comes to with a variant's surcharges.
pub type Total = priced(Price) | below_zero | too_large

// The price plus each surcharge that matches, once each, in cents and with no limit on its size.
pub spec fn exact_total(price: Price, surcharges: [Surcharge], combination: [ValueId]) -> Int {
  price.units + surcharges.sum(surcharge => cents_added(surcharge, combination))
}

spec fn cents_added(surcharge: Surcharge, combination: [ValueId]) -> Int {
  if every id in surcharge.values { combination.has(id) } { surcharge.amount.units } else { 0 }
}

pub spec fn Total.stands_for(self, cents: Int) -> Bool {
  match self {
    :priced(price) => price.units == cents
    :below_zero => cents < 0
    :too_large => cents > Int.max_value()
  }
}

pub fn total_of(price: Price, surcharges: [Surcharge], combination: [ValueId]) -> Total {
  claim result.stands_for(exact_total(price, surcharges, combination))

  // Only the total has to fit in a price, so the steps on the way to it have more room.
  var cents: i128 = price.units
  for surcharge in surcharges {
    if matches(surcharge.values, combination) { cents += surcharge.amount.units }
  }

  if cents < 0 { return :below_zero }
  :priced(Money.units(Int.of(cents) else return :too_large))
}

// Reads an amount as it's typed, such as 4, +4 or -1.50. Nothing is rounded.
pub fn parse_amount(typed: Str) -> Money? {
  // `Money.read` would take 2e4 for 20000.
  if typed.bytes.any(byte => byte.is_letter()) { return none }
  Money.read(typed.trim())
}

// Whoever types +4 means 4 more, and not a price of 4.
pub fn looks_like_surcharge(typed: Str) -> Bool { typed.trim().starts_with("+") }

// Reads a price as it's typed, such as 19 or 19.50.
pub fn parse_price(typed: Str) -> Price? {
  if looks_like_surcharge(typed) { return none }
  Price.of(try parse_amount(typed))
}
