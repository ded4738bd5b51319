import system { FakeDisk }
import ./driver { Driver, clear, down, escape, left, right }
import ./editor { Editor }
import ./pricing { Rule }
import ./samples { blue, edited, medium, red, small, summary, tee }

with Fs, Disk, FileInfo, FileControl = FakeDisk.new()

test "an exclusion is added, changed and deleted" {
  var driver = Driver.editing(tee())
  expect driver.press("2a{right}{down}{left}\r").contains("Size S + Color Blue")
  expect driver.published().form.exclusions == [[small, blue]]
  expect driver.press("\r{left}\r").contains("2 variants")
  expect driver.published().form.exclusions == [[blue]]
  expect driver.press("d").contains("Every combination is made.") and driver.published() == tee()
}

test "a pattern means the same whatever order the options are in" {
  var driver = Driver.editing(tee())
  driver.press("{down}]2a{left}{down}{right}\r")
  expect driver.published().form.exclusions == [[small, blue]]
}

test "a rule is picked and then priced" {
  var driver = Driver.editing(tee())
  expect driver.press("3a{left}\r2.555\r").contains("Type an amount")
  screen = driver.press("{clear}25\r")
  expect screen.contains("Every variant 20.00 prices 2 variants\nSize M 25.00 prices 2 variants")
  expect driver.press("{down}\r\r{clear}26\r").contains("Size M 26.00")
  expect summary(driver.published())[2] == "TEE-003 M / Red 26.00"
  expect not driver.press("d").contains("not saved")
}

test "rules that disagree are marked until they're settled" {
  var driver = Driver.editing(tee())
  screen = driver.press("3a{left}\r25\ra{down}{right}\r22\r")
  expect screen.contains(
    "Size M 25.00 disagrees on 1 variant\nColor Red 22.00 disagrees on 1 variant"
  )
  expect not driver.press("a{left}{down}{right}\r27\r").contains("disagrees")
}

test "Esc at the price drops the whole rule" {
  var driver = Driver.editing(tee())
  expect not driver.press("3a{left}\r25{escape}").contains("not saved")
}

test "a product with no options can have a price" {
  var driver = Driver.new()
  driver.press("nMug\r\r3a{right}\r8\r")
  expect summary(driver.published()) == ["MUG-001 Mug 8.00"]
}

test "a third rule that disagrees is marked too" {
  var driver = Driver.editing(tee())
  expect driver.press("3a\r21\ra\r22\r").contains("22.00 disagrees on 4 variants")
}

data DrawnRule { is_small: Bool?, is_red: Bool?, is_dear: Bool }
type DrawnRules = List<DrawnRule> where it.size <= 8

fn DrawnRule.rule(self) -> Rule {
  var values = List<Size>()
  if @is_small is some(is_small) {
    values.push(if is_small { small } else { medium })
  }

  if @is_red is some(is_red) {
    values.push(if is_red { red } else { blue })
  }

  Rule { values, price: if @is_dear { 25 } else { 20 } }
}

// Returns the most specific of the rules that match.
fn deciding(rules: [Rule], variant: [Size]) -> List<Rule> {
  matching = rules.filter(rule => rule.values.all(id => variant.has(id)))
  matching.filter(rule => matching.all(other => other.values.size <= rule.values.size))
}

test "each rule's effect counts the variants that it has a say in" (drawn: DrawnRules) {
  var draft = edited(tee(), [:set_own_price([medium, blue], 9)])
  for added in drawn { draft.apply(:add_rule(added.rule())) }
  var driver = Driver.editing(tee())
  driver.app.editor = Editor.new(draft)
  rows = driver.press("3").lines()[5..].map(row => copy row)

  following_rules: List<List<Size>> = [[small, red], [small, blue], [medium, red]]
  says = following_rules.map(variant => deciding(draft.form.rules, variant))
  for at, rule in draft.form.rules {
    tied = says.count(rules => rules.has(rule) and rules.any(other => other.price != rule.price))
    priced = says.count(rules => rules.has(rule))
    expect rows[at].contains(if tied > 0 { "disagrees on {tied} " } else { "prices {priced} " })
  }
}

test "a price with a letter in it is refused, for a rule and for one variant" {
  var driver = Driver.editing(tee())
  open = each("3\r\r", "4p")
  expect driver.press("{open}{clear}{each("2e4", "1E3")}\r").contains("Type an amount")
  expect driver.published() == tee()

  (typed, price) = each(("24", "24.00"), ("24.5", "24.50"), (".5", "0.50"))
  driver.press("{clear}{typed}\r")
  expect summary(driver.published())[0] == "TEE-001 S / Red {price}"
}
