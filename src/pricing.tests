const base_rule = Rule { values: [], price: 20 }
const large_rule = Rule { values: [2], price: 25 }
const red_rule = Rule { values: [3], price: 22 }
const large_red_rule = Rule { values: [2, 3], price: 27 }

test "the most specific rule wins, wherever it's listed" {
  expect ruling([base_rule, large_rule], [1, 3]) == :set_by(0)
  expect ruling([base_rule, large_rule], [2, 3]) == :set_by(1)
  expect ruling([large_rule, base_rule], [2, 3]) == :set_by(0)
}

test "equally specific rules tie only on the variants that they share" {
  expect ruling([base_rule, large_rule, red_rule], [2, 3]) == :tied(1, 2)
  expect ruling([base_rule, large_rule, red_rule], [2, 4]) == :set_by(1)
  expect ruling([base_rule, Rule { ..base_rule, price: 21 }], [2, 4]) == :tied(0, 1)
}

test "a tie is settled by agreeing, or by a more specific rule" {
  expect ruling([large_rule, Rule { ..red_rule, price: 25 }], [2, 3]) == :set_by(0)
  expect ruling([large_rule, red_rule, large_red_rule], [2, 3]) == :set_by(2)
}

test "two rules that agree don't outvote a third" {
  expect ruling([large_rule, large_rule, red_rule], [2, 3]) == :tied(0, 2)
}

test "a variant may have no rule" {
  expect ruling([], [1]) == :no_rule and ruling([large_rule], [1, 3]) == :no_rule
}

const most = Money.units(Int.max_value())

test "every surcharge that matches is added, once" {
  surcharges = [
    Surcharge { values: [], amount: 0.01 },
    Surcharge { values: [2], amount: 4 },
    Surcharge { values: [3], amount: 4 },
    Surcharge { values: [2, 3], amount: -1.50 },
  ]
  expect total_of(20, surcharges, [1, 4]) == :priced(20.01)
  expect total_of(20, surcharges, [2, 4]) == :priced(24.01)
  expect total_of(20, surcharges, [2, 3]) == :priced(26.51)
}

fn total_with(price: Price, amounts: [Money]) -> Total {
  total_of(price, amounts.map(amount => Surcharge { values: [], amount }), [])
}

test "a total may be anything from 0 to the largest price" {
  expect total_with(20, [-20]) == :priced(0) and total_with(20, [-20.01]) == :below_zero
  expect total_with(most - 1, [1]) == :priced(most) and total_with(most, [0.01]) == :too_large
  expect total_with(most, [most, most]) == :too_large
  expect total_with(0, [-most, -most, -most]) == :below_zero
}

test "a step on the way to the total may be below 0 or too large" {
  var amounts = [most, most, -most, -most, 1]
  amounts.swap(0, each(0..5))
  amounts.swap(1, each(1..5))
  expect total_with(20, amounts) == :priced(21)
}

test "a price is an exact amount that isn't negative" {
  expect parse_price(" 19.5 ") == 19.50 and parse_price("0") == 0
  expect parse_price(each("", "-1", "1.005", "1,50", "free", "99999999999999999999")) is none
}

// Returns the cents that a person would read in the text, digit by digit.
fn plain_cents(text: Str) -> Int? {
  (whole, fraction) = (text.strip_prefix("+") else text.strip_prefix("-") else text).cut('.')
  places = fraction else ""
  digits = "{whole}{places}"
  if digits.is_empty() or not digits.bytes.all(byte => byte.is_digit()) { return none }

  scaled = (try digits.to_int()) * 100
  unit = 10.pow(places.size)
  if scaled % unit != 0 { return none }
  if text.starts_with("-") { -scaled / unit } else { scaled / unit }
}

test "any short text is either refused or is the amount or price that it looks like" {
  keys = ["", "0", "2", ".", ",", "+", "-", "e", "E", "x", "_"]
  var texts: List<Text> = [""]
  for _ in 0..4 {
    texts = texts.flat_map(start => keys.map(key => "{start}{key}"))
  }

  for text in texts {
    cents = plain_cents(text)
    is_price = cents is some(amount) and amount >= 0 and not text.starts_with("+")
    expect (text, parse_amount(text)?.units) == (text, cents)
    expect (text, parse_price(text)?.units) == (text, if is_price { cents } else { none })
  }
}
