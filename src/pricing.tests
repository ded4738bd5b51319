const base = Rule { values: [], price: 20 }
const large = Rule { values: [2], price: 25 }
const red = Rule { values: [3], price: 22 }
const large_red = Rule { values: [2, 3], price: 27 }

test "the most specific rule wins, wherever it's listed" {
  expect ruling([base, large], [1, 3]) == :set_by(0)
  expect ruling([base, large], [2, 3]) == :set_by(1)
  expect ruling([large, base], [2, 3]) == :set_by(0)
}

test "equally specific rules tie only on the variants that they share" {
  expect ruling([base, large, red], [2, 3]) == :tied(1, 2)
  expect ruling([base, large, red], [2, 4]) == :set_by(1)
  expect ruling([base, Rule { ..base, price: 21 }], [2, 4]) == :tied(0, 1)
}

test "a tie is settled by agreeing, or by a more specific rule" {
  expect ruling([large, Rule { ..red, price: 25 }], [2, 3]) == :set_by(0)
  expect ruling([large, red, large_red], [2, 3]) == :set_by(2)
}

test "two rules that agree don't outvote a third" {
  expect ruling([large, large, red], [2, 3]) == :tied(0, 2)
}

test "a variant may have no rule" {
  expect ruling([], [1]) == :no_rule and ruling([large], [1, 3]) == :no_rule
}

test "a price is an exact amount that isn't negative" {
  expect parse_price(" 19.5 ") == 19.50 and parse_price("0") == 0
  expect parse_price(each("", "-1", "1.005", "1,50", "free", "99999999999999999999")) is none
}
