// Compares long runs of edits and saves with a slow model, which knows values only by their names.
import ./catalog { Catalog, Move, Product, Retirement }
import ./catalog_format
import ./draft { Draft, Edit, NotMade, SurchargeError }
import ./pricing { Money, Price, Rule, Surcharge }
import ./review { Unsettled, publish }
import ./samples { restocked, stocked_tee }

// A number picks an item, counting round and round the list.
type Step =
  | add_option(u8)
  | add_value(u8)
  | rename(u8, u8)
  | swap_options(u8)
  | swap_values(u8, u8)
  | remove_value(u8, u8)
  | merge(u8, u8, u8)
  | remove_option(u8, u8)
  | exclude(u8, u8)
  | include(u8)
  | add_rule(u8, u8, u8)
  | add_surcharge(u8, u8, i8)
  | change_surcharge(u8, u8, u8, i8)
  | remove_surcharge(u8)
  | own_price(u8, u8)
  | count(u8, u8)
  | deliver(u8, u8)
  | decide(u8, u8)
  | move_merged_stock
  | restock(u8, u8)  // Another program changes a figure in the file, perhaps to below 0.
  | save(u8)

type Names = List<Text>  // Sorted. No two values ever have the same name.

type Choice = write_off | move_to(Names)

data Item {
  names: Names?,  // This is none once the variant has retired, or lost a merge.
  stock: Int = 0,
  stock_in_file: Int = 0,
  delivered: Int = 0,
  merged_into: Names? = none,
  choice: Choice? = none,
  retirement: Retirement? = none,
}

data Model {
  options: List<Names> = [["S", "M"], ["Red", "Blue"]],
  exclusions: List<Names> = [],
  rules: List<(Names, Price)> = [([], 20)],
  surcharges: List<(Names, Money)> = [],
  own_prices: Map<Names, Price> = Map(),
  items: List<Item> = [
    Item { names: ["Red", "S"], stock: 5, stock_in_file: 5 },
    Item { names: ["Blue", "S"] },
    Item { names: ["M", "Red"], stock: 7, stock_in_file: 7 },
    Item { names: ["Blue", "M"], stock: 1, stock_in_file: 1 },
  ],
  names_used: Int = 0,
}

fn Model.fresh_name(edit self) -> Text {
  @names_used += 1
  "n{@names_used}"
}

fn covers(pattern: Names, names: Names) -> Bool { pattern.all(name => names.has(name)) }

fn Model.made(self) -> List<Names> {
  var made = List<Names>(), count = 1
  for option in @options { count *= option.size }
  for number in 0..count {
    var names = Names(), rest = number
    for option in reverse @options {
      names.push(option[rest % option.size])
      rest /= option.size
    }

    if not @exclusions.any(pattern => covers(pattern, names)) { made.push(names.sorted()) }
  }

  made
}

fn Model.price(self, names: Names) -> Price? {
  if @own_prices.get(names) is some(price) { return price }
  var total: Money = try @rule_price(names)
  for (pattern, amount) in @surcharges {
    if covers(pattern, names) { total += amount }
  }

  Price.of(total)
}

fn Model.rule_price(self, names: Names) -> Price? {
  for size in reverse 0..=names.size {
    prices =
      @rules.filter(rule => rule.0.size == size and covers(rule.0, names)).map(rule => rule.1)
    if prices.is_empty() { continue }
    return if prices.all(price => price == prices[0]) { prices[0] } else { none }
  }

  none
}

fn Model.position(self, names: Names) -> Size? { @items.find_where(item => item.names == names) }

fn replaced(names: Names, name: Str, by: Names) -> Names {
  if names.has(name) { (names.filter(other => other != name) + by).sorted() } else { names }
}

fn Item.rewrite(edit self, change: fn(Names) -> Names) {
  @names = @names.map(names => change(names))
  @merged_into = @merged_into.map(names => change(names))
  if @choice is some(:move_to(target)) { @choice = :move_to(change(target)) }
}

fn Item.is_made(self, made: [Names]) -> Bool { @names is some(names) and made.has(names) }

fn Item.needs_choice(self, made: [Names]) -> Bool {
  not @is_made(made) and (@stock != 0 or @stock_in_file != 0)
}

fn Model.replace(edit self, name: Str, by: Names) {
  for edit item in @items { item.rewrite(names => replaced(names, name, by)) }
  for edit pattern in @exclusions { pattern = replaced(pattern, name, by) }
  for edit rule in @rules { rule.0 = replaced(rule.0, name, by) }
  for edit surcharge in @surcharges { surcharge.0 = replaced(surcharge.0, name, by) }
  @own_prices = Map.of_pairs(@own_prices.map((names, price) => (replaced(names, name, by), price)))
}

fn Model.forget(edit self, option: Size, name: Str) {
  @options[option].retain(other => other != name)
  @exclusions.retain(pattern => not pattern.has(name))
  @rules.retain(rule => not rule.0.has(name))
  @surcharges.retain(surcharge => not surcharge.0.has(name))
}

fn Model.combine_surcharges(edit self) {
  all = replace(edit @surcharges, [])
  for (pattern, _) in all {
    @surcharges.push_unique(
      (pattern, all.filter(other => other.0 == pattern).sum(other => other.1))
    )
  }
}

fn Model.merge(edit self, option: Size, name: Str, kept: Str) {
  before = copy self
  @forget(option, name)
  for edit item in @items {
    names = item.names else continue
    if names.has(name) and before.position(replaced(names, name, [kept])) is not none {
      item.names = none
      item.merged_into = replaced(names, name, [kept])
    }
  }

  for names, _ in before.own_prices {
    target = replaced(names, name, [kept])
    is_taken = before.position(target) is not none or before.own_prices.has(target)
    if names.has(name) and is_taken { @own_prices.swap_remove(names) }
  }

  @replace(name, [kept])
}

// The bits of `mask` choose which of a variant's values the pattern has.
fn Model.pattern(self, pick: u8, mask: u8) -> Names {
  var names = Names()
  for at, option in @options {
    if ((mask >> at) & 1) == 1 { names.push(option[(Int(pick) >> at) % option.size]) }
  }

  names.sorted()
}

fn ids_of(draft: Draft, names: Names) -> List<Size> {
  values = draft.form.options.flat_map(option => option.values)
  values.filter(value => names.has(value.name)).map(value => value.id).sorted()
}

// Takes the step in the model, and returns the edit that should do the same to the draft.
fn Model.edit_options(edit self, draft: Draft, step: Step) -> Edit? {
  if step is :add_option(pick) {
    if @options.size == 4 { return none }  // This keeps the model quick.
    values: Names = [@fresh_name(), @fresh_name()]
    inherited = values[pick % 2]
    @options.push(values)
    for edit item in @items { item.rewrite(names => (names + [inherited]).sorted()) }
    @own_prices =
      Map.of_pairs(@own_prices.map((names, price) => ((names + [inherited]).sorted(), price)))
    return :add_option(@fresh_name(), values, pick % 2)
  }

  if @options.is_empty() { return none }
  (option_pick, value_pick) = match step {
    :add_value(a) | :swap_options(a) => (a, u8(0))
    :rename(a, b)
      | :swap_values(a, b)
      | :remove_value(a, b)
      | :merge(a, b, _)
      | :remove_option(a, b) => (a, b)
    else => return none
  }

  option = Int(option_pick) % @options.size
  values = copy @options[option]
  value = Int(value_pick) % values.size
  name = values[value]
  match step {
    :add_value(_) if values.size < 4 => {
      added = @fresh_name()
      @options[option].push(added)
      :add_values(option, [added])
    }
    :rename(_, _) => {
      renamed = @fresh_name()
      @options[option][value] = renamed
      @replace(name, [renamed])
      :rename_value(option, value, renamed)
    }
    :swap_options(_) => {
      @options.swap(0, option)
      :swap_options(0, option)
    }
    :swap_values(_, _) => {
      @options[option].swap(0, value)
      :swap_values(option, 0, value)
    }
    :remove_value(_, _) if values.size > 1 => {
      @forget(option, name)
      :remove_value(option, value)
    }
    :merge(_, _, pick) if values.size > 1 => {
      kept = (value + 1 + Int(pick) % (values.size - 1)) % values.size
      @merge(option, name, values[kept])
      :merge_values(option, value, kept)
    }
    :remove_option(_, _) => {
      made = @made()
      if not made.is_empty() and not made.any(names => names.has(name)) {
        var trial = copy draft
        expect trial.apply(:remove_option(option, value)) fails NotMade { name }
        return none
      }

      for other in values {
        if other != name { @merge(option, other, name) }
      }

      _ = @options.remove(option)
      @replace(name, [])
      @combine_surcharges()
      :remove_option(option, value)
    }
    else => none
  }
}

fn Model.edit_for(edit self, draft: Draft, step: Step) -> Edit? {
  made = @made()
  match step {
    :exclude(pick, mask) => {
      pattern = @pattern(pick, mask | 1)
      @exclusions.push(pattern)
      :add_exclusion(ids_of(draft, pattern))
    }
    :include(pick) if not @exclusions.is_empty() => {
      at = Int(pick) % @exclusions.size
      _ = @exclusions.remove(at)
      :remove_exclusion(at)
    }
    :add_rule(pick, mask, amount) => {
      pattern = @pattern(pick, mask)
      price = cents(amount % 3)
      @rules.push((pattern, price))
      :add_rule(Rule { values: ids_of(draft, pattern), price })
    }
    :add_surcharge(pick, mask, amount) => @set_surcharge(draft, none, @pattern(pick, mask), amount)
    :change_surcharge(which, pick, mask, amount) if not @surcharges.is_empty() =>
      @set_surcharge(draft, Int(which) % @surcharges.size, @pattern(pick, mask), amount)
    :remove_surcharge(which) if not @surcharges.is_empty() => {
      at = Int(which) % @surcharges.size
      _ = @surcharges.remove(at)
      :remove_surcharge(at)
    }
    :own_price(pick, amount) if not made.is_empty() => {
      names = made[Int(pick) % made.size]
      @own_prices[names] = cents(amount)
      :set_own_price(ids_of(draft, names), cents(amount))
    }
    :count(pick, units) if not made.is_empty() => {
      position = try @position(made[Int(pick) % made.size])
      @items[position].stock = units
      @items[position].delivered = 0
      :count_stock(position, units)
    }
    :deliver(pick, drawn) if not made.is_empty() => {
      position = try @position(made[Int(pick) % made.size])
      units = drawn % 12 + 1
      @items[position].stock += units
      @items[position].delivered += units
      :deliver(position, units)
    }
    :decide(pick, target) => {
      waiting = List.filled_by(@items.size, at => at).filter(at => @items[at].needs_choice(made))
      if waiting.is_empty() { return none }
      @decide(draft, waiting[Int(pick) % waiting.size], target)
    }
    :move_merged_stock => {
      for edit item in @items {
        target = item.merged_into else continue
        if item.stock != 0 and item.choice is none { item.choice = :move_to(target) }
      }

      :move_merged_stock
    }
    else => @edit_options(draft, step)
  }
}

// Adds a surcharge, or changes the one at `at`. It expects a repeat to be refused.
fn Model.set_surcharge(edit self, draft: Draft, at: Size?, pattern: Names, drawn: i8) -> Edit? {
  // Most rules here give 0.00 to 0.02, so these amounts put totals on both sides of 0.
  amount = Money.units(drawn % 8)
  surcharge = Surcharge { values: ids_of(draft, pattern), amount }
  change: Edit = if at is some(row) {
    :replace_surcharge(row, surcharge)
  } else {
    :add_surcharge(surcharge)
  }

  if @surcharges.find_where(other => other.0 == pattern) is some(same) and at != same {
    var trial = copy draft
    expect trial.apply(change) fails SurchargeError.repeated
    return none
  }

  if at is some(row) {
    @surcharges[row] = (pattern, amount)
  } else {
    @surcharges.push((pattern, amount))
  }

  change
}

// Moves the stock to one of the variants that are made, or writes it off.
fn Model.decide(edit self, draft: Draft, position: Size, pick: Int) -> Edit {
  made = @made()
  target = made.get(pick % (made.size + 1)) else {
    @items[position].choice = :write_off
    return :decide(position, :write_off)
  }

  @items[position].choice = :move_to(target)
  :decide(position, :move_to(ids_of(draft, target)))
}

// Changes the stock in the file, and carries the draft over to it.
fn Model.restock(edit self, edit draft: Draft, pick: u8, units: Int) {
  position = Int(pick) % @items.size
  edit item = @items[position]
  if item.retirement is not none { return }
  if item.stock_in_file != units {
    item = Item { ..item, stock: units + item.delivered, stock_in_file: units, choice: none }
  }

  draft = draft.with_stock_of(restocked(draft.saved.value, position, units))
    else panic("only the stock has changed")
}

fn Model.edit_draft(edit self, edit draft: Draft, step: Step) {
  draft.apply(@edit_for(draft, step) else return)
  made = @made()
  for edit item in @items {
    if item.is_made(made) { item.choice = none }
  }
}

fn code_at(position: Size) -> Text { "TEE-{(position + 1).zero_pad(3)}" }

fn cents(amount: u8) -> Price { Money.units(amount) }

// Settles each problem in turn, and expects the save to be refused until the last is gone.
fn Model.save(edit self, edit draft: Draft, pick: u8) -> Product {
  made = @made()
  for names in made {
    if @position(names) is none { @items.push(Item { names }) }
    if @price(names) is not none { continue }
    expect publish(draft) fails Unsettled { .. }
    @own_prices[names] = 99
    draft.apply(:set_own_price(ids_of(draft, names), 99))
  }

  for position in 0..@items.size {
    item = copy @items[position]
    if item.retirement is not none or item.is_made(made) { continue }
    is_settled = match item.choice {
      none => not item.needs_choice(made)
      some(:write_off) => true
      some(:move_to(target)) => made.has(target)
    }

    if not is_settled {
      expect publish(draft) fails Unsettled { .. }
      draft.apply(@decide(draft, position, Int(pick) + position))
    }

    @retire(position)
  }

  for edit item in @items {
    item = Item { ..item, stock_in_file: item.stock, delivered: 0 }
  }

  @own_prices.retain((names, _) => made.has(names))
  publish(draft)
}

fn Model.retire(edit self, position: Size) {
  units = @items[position].stock
  retirement = match copy @items[position].choice {
    none => Retirement {}
    some(:write_off) => Retirement { written_off: units }
    some(:move_to(names)) => {
      target = @position(names) else panic("it's made")
      @items[target].stock += units
      Retirement { moved: Move { units, to: code_at(target) } }
    }
  }

  @items[position] = Item { names: none, retirement }
}

fn Model.check(self, product: Product) {
  expect product.variants.size == @items.size
  for position, item in @items {
    variant = product.variants[position]
    expect variant.code == code_at(position)
    names = item.names else {
      expect variant.status is :retired(retirement) and retirement == item.retirement
      continue
    }

    :on_sale(listing) = variant.status else panic("{variant.code} should be on sale")
    shown = @options.flat_map(option => option.filter(name => names.has(name))).join(" / ")
    expect variant.description == if names.is_empty() { "T-shirt" } else { shown }
    expect listing.stock == item.stock and listing.price == @price(names)
  }
}

fn expect_agreement(steps: List<Step>) {
  var model = Model {}, draft = Draft.new(stocked_tee())
  for step in steps {
    match step {
      :restock(pick, units) => model.restock(edit draft, pick, Int(units % 12) - 4)
      :save(pick) => {
        product = model.save(edit draft, pick)
        model.check(product)
        expect product.surcharges.map(surcharge => (surcharge.values, surcharge.amount))
          == model.surcharges.map(((pattern, amount)) => (ids_of(draft, pattern), amount))

        // The next draft starts from the file, which has to pass the checks that it's read with.
        written = catalog_format.encode(Catalog { products: [product] })
        draft = Draft.new(catalog_format.decode(written).products[0])
      }
      else => model.edit_draft(edit draft, step)
    }
  }
}

test "edits and saves agree with the model" (steps: List<Step>, last: u8) {
  expect_agreement(steps + [:save(last)])
}

// Drawn steps seldom put a decision between two edits that bear on it, so here every run does.
test "a decision follows the model through later edits" (
  retiring: u8,
  target: u8,
  later: List<Step>,
) {
  first: Step = each(
    :exclude(retiring, 3),
    :remove_value(retiring, retiring / 2),
    :merge(retiring, retiring / 2, 0),
  )
  expect_agreement(
    [:add_value(target), first, :decide(0, target), :decide(1, target / 2)] + later + [:save(0)]
  )
}

// Nor do they often have several surcharges before an option goes.
test "surcharges follow the model through later edits" (
  drawn: [(u8, u8, i8); 6],
  option: u8,
  kept: u8,
  later: List<Step>,
) {
  added = drawn.map(((pick, mask, amount)) => Step.add_surcharge(pick, mask, amount))
  expect_agreement(
    added + [:add_rule(kept, 1, option), :remove_option(option, kept)] + later + [:save(0)]
  )
}
