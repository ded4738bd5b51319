// A product as it's being edited. A draft follows each saved variant through the changes to the
// form, so that the variant keeps its code.
import ./catalog { Count, Delivery, Prefix, Product, Stock, Variant, is_countable }
import ./combination { Combination, Pattern, ValueId, substitute, without }
import ./form { Form, clean_name }
import ./pricing { Money, Price, Rule, Surcharge }
import ./sums { same_sum }

// Where a saved variant stands now.
pub type Place =
  | at(Combination)           // It continues, provided that the form still makes this combination.
  | merged_into(Combination)  // A merge gave it this combination, which another variant had.
  | nowhere

// What staff want done with the stock of a variant that retires.
pub type Decision = write_off | move_to(Combination)

pub data Holding {
  place: Place,
  stock: Stock,
  delivered: u64 = 0,  // How much of the stock has come since it was last counted or saved.
  decision: Decision? = none,
}

pub data TooMuchStock {}

// Keeping only the value with this name would retire every variant.
pub data NotMade { name: Text }

pub type SurchargeError = repeated | sum_too_large

pub type Draft {
  pub readonly saved: Frozen<Product>,
  pub readonly form: Form,
  pub readonly surcharges: List<Surcharge>,
  pub readonly holdings: List<Holding>,  // One for each saved variant, in the same order.
  pub readonly own_prices: Map<Combination, Price>,
  // The last count of each variant that's had one, by position, even if it's since been replaced.
  pub readonly counts: Map<Size, Stock> = Map(),
}
  claim @holdings.size == @saved.variants.size

// Options, values, exclusions and rules are given by their positions in the form, surcharges by
// theirs in the draft, and saved variants by theirs in the product.
pub type Edit =
  | rename_product(Text)
  | rename_option(option: Size, name: Text)
  | rename_value(option: Size, value: Size, name: Text)
  | swap_options(Size, Size)
  | swap_values(option: Size, first: Size, second: Size)
  // The variants that are already there take the value at `inherited`.
  | add_option(name: Text, values: List<Text>, inherited: Size)
  | add_values(option: Size, names: List<Text>)
  | remove_value(option: Size, value: Size)
  | merge_values(option: Size, merged: Size, kept: Size)
  // Merges all of the option's values into one, and then drops the option.
  | remove_option(option: Size, kept: Size)
  | add_exclusion(Pattern)
  | replace_exclusion(Size, Pattern)
  | remove_exclusion(Size)
  | add_rule(Rule)
  | replace_rule(Size, Rule)
  | remove_rule(Size)
  | add_surcharge(Surcharge)
  | replace_surcharge(Size, Surcharge)
  | remove_surcharge(Size)
  | set_own_price(Combination, Price?)
  | count_stock(variant: Size, Count)
  | deliver(variant: Size, Delivery)
  | decide(variant: Size, Decision?)
  // Sends each merged variant's stock to the variant that took its place, unless it's been decided.
  | move_merged_stock

spec fn Edit.is_cosmetic(self) -> Bool {
  self is :rename_product(_)
    | :rename_option(_, _)
    | :rename_value(_, _, _)
    | :swap_options(_, _)
    | :swap_values(_, _, _)
}

// The edit is staff's way of making this decision about the variant at `position`.
spec fn Edit.decides(self, position: Size, holding: Holding, decision: Decision?) -> Bool {
  match self {
    :decide(variant, chosen) => variant == position and decision == chosen
    :move_merged_stock => holding.decision is none
      and holding.place is :merged_into(target)
      and decision == :move_to(target)
    else => false
  }
}

// A move's target follows its variant through a merge or a change of options, so that may differ.
spec fn is_same_kind(first: Decision?, second: Decision?) -> Bool {
  (first, second) is (some(:write_off), some(:write_off)) | (some(:move_to(_)), some(:move_to(_)))
}

pub fn Draft.new(take saved: Product) -> Draft {
  claim result.saved.value == saved and result.form == saved.form
  claim result.surcharges == saved.surcharges
  claim every position, variant in result.saved.variants {
    holding = result.holdings[position]
    holding.decision is none
      and holding.delivered == 0
      and if variant.status is :on_sale(listing) {
        holding.place == :at(listing.values) and holding.stock == listing.stock
      }
  }

  var own_prices = Map<Combination, Price>()
  for variant in saved.variants {
    if variant.status is :on_sale(listing) and listing.has_own_price {
      own_prices[listing.values] = listing.price
    }
  }

  holdings = saved.variants.map(variant => holding_of(variant))
  Draft {
    form: saved.form,
    surcharges: saved.surcharges,
    saved: Frozen.of(saved),
    holdings,
    own_prices,
  }
}

fn holding_of(variant: Variant) -> Holding {
  match variant.status {
    :on_sale(listing) => Holding { place: :at(listing.values), stock: listing.stock }
    :retired(_) => Holding { place: :nowhere, stock: 0 }
  }
}

// A count is a change only if it has left a figure that differs from the file's. A delivery
// always is.
pub fn Draft.has_changes(self) -> Bool {
  self != Draft { ..Draft.new(@saved.value), counts: @counts }
}

pub fn Draft.has_deliveries(self) -> Bool { @holdings.any(holding => holding.delivered > 0) }

// Returns the variant's count, if a different figure from the file has replaced it.
pub fn Draft.dropped_count(self, position: Size) -> Stock? {
  count = try @counts.get(position)
  holding = @holdings[position]
  if i128(count) + holding.delivered == holding.stock { none } else { count }
}

// Carries the edits over to a newer copy of the product, if only its stock differs. Where that has
// changed, the file's figure replaces a count, deliveries are added to it, and a decision has to be
// made again.
pub fn Draft.with_stock_of(self, current: Product) -> Draft? {
  claim (result is not none)
    == (current.differs_only_in_stock(@saved.value)
      and range_list(0, @holdings.size).sum(position => max(@newest_stock(current, position), 0))
        <= Int.max_value()
      and range_list(0, @holdings.size).sum(position => min(@newest_stock(current, position), 0))
        >= Int.min_value())
  claim if result is some(draft) {
    draft.saved.value == current
      and draft.form == @form
      and draft.surcharges == @surcharges
      and identical(draft.own_prices, @own_prices)
      and identical(draft.counts, @counts)
  }

  // No decision is kept that was made about a figure which has since changed.
  claim if result is some(draft) {
    every position, holding in draft.holdings {
      is_same_figure = current.variants[position].stock() == @saved.variants[position].stock()
      holding.place == @holdings[position].place
        and holding.stock == @newest_stock(current, position)
        and holding.delivered == @holdings[position].delivered
        and holding.decision == if is_same_figure { @holdings[position].decision } else { none }
    }
  }

  if current.variants.size != @holdings.size { return none }
  if not current.without_stock().is_same_version(@saved.without_stock()) { return none }

  var holdings = copy @holdings
  for position, variant in current.variants {
    invariant holdings.size == @holdings.size and every other, holding in holdings {
      before = @holdings[other]
      is_changed =
        other < position and current.variants[other].stock() != @saved.variants[other].stock()
      holding.place == before.place
        and holding.delivered == before.delivered
        and holding.stock
          == (if other < position { @newest_stock(current, other) } else { before.stock })
        and holding.decision == if is_changed { none } else { before.decision }
    }

    if variant.stock() != @saved.variants[position].stock() {
      holdings[position].stock = try Int.of(i128(variant.stock()) + holdings[position].delivered)
      holdings[position].decision = none
    }
  }

  stocks = holdings.map(holding => holding.stock)
  proof same_sum(
    stocks,
    stocks.size,
    stock => max(stock, 0),
    position => max(@newest_stock(current, position), 0),
  )
  proof same_sum(
    stocks,
    stocks.size,
    stock => min(stock, 0),
    position => min(@newest_stock(current, position), 0),
  )
  if not is_countable(stocks) { return none }
  Draft { ..self, saved: Frozen.of(current), holdings }
}

// The file's figure plus the deliveries if that figure has changed, and otherwise the draft's.
spec fn Draft.newest_stock(self, current: Product, position: Int) -> Int {
  before = @saved.variants.get(position) else return 0
  now = current.variants.get(position) else return 0
  holding = @holdings[position]
  if now.stock() == before.stock() { holding.stock } else { now.stock() + holding.delivered }
}

// Keeps every figure, but as a count where it had deliveries. So a newer figure in the file would
// replace it, and not be added to.
pub fn Draft.with_deliveries_as_counts(self) -> Draft {
  claim identical(result, Draft { ..self, holdings: result.holdings, counts: result.counts })
  claim every position, holding in @holdings {
    result.holdings[position] == Holding { ..holding, delivered: 0 }
      and result.counts.get(position)
        == if holding.delivered > 0 { some(holding.stock) } else { @counts.get(position) }
  }

  var counts = copy @counts
  for position, holding in @holdings {
    invariant every other, held in @holdings {
      counts.get(other)
        == if other < position and held.delivered > 0 {
          some(held.stock)
        } else {
          @counts.get(other)
        }
    }

    if holding.delivered > 0 { counts[position] = holding.stock }
  }

  Draft { ..self, holdings: @holdings.map(holding => Holding { ..holding, delivered: 0 }), counts }
}

// Only a product that has never been saved can change its prefix.
pub fn Draft.with_prefix(self, take prefix: Prefix) -> Draft {
  require @saved.is_blank()

  Draft { ..self, saved: Frozen.of(Product.blank(prefix)) }
}

// Returns the combination under which the saved variant at this position continues, if it does.
pub fn Draft.continues_as(self, position: Size) -> Combination? {
  :at(combination) = @holdings[position].place else return none
  if @form.makes(combination) { combination } else { none }
}

// Nothing changes if the edit is refused.
pub fn Draft.apply(edit self, change: Edit) {
  claim @saved.value == old @saved.value

  // Renaming and reordering neither retire a variant nor change which one it is.
  claim if change.is_cosmetic() {
    every position in 0..@holdings.size {
      @continues_as(position) == (old self).continues_as(position)
    }
  }

  // Nor do they touch anything that a price comes from.
  claim if change.is_cosmetic() {
    @form.rules == old @form.rules
      and @surcharges == old @surcharges
      and identical(@own_prices, old @own_prices)
  }

  claim if change is not :count_stock(_, _) | :deliver(_, _) {
    every position in 0..@holdings.size {
      @holdings[position].stock == (old @holdings)[position].stock
        and @holdings[position].delivered == (old @holdings)[position].delivered
    }
  }

  claim if change is :count_stock(variant, stock) {
    every position, holding in @holdings {
      is_counted = succeeds and position == variant
      holding.stock == (if is_counted { stock } else { (old @holdings)[position].stock })
        and holding.delivered == if is_counted { 0 } else { (old @holdings)[position].delivered }
    }
  }

  // A delivery adds exactly its units to one variant. It touches nothing that a code or a price
  // comes from.
  claim if change is :deliver(variant, units) {
    @form == old @form
      and @surcharges == old @surcharges
      and identical(@own_prices, old @own_prices)
      and every position, holding in @holdings {
        before = (old @holdings)[position]
        added = if succeeds and position == variant { units } else { 0 }
        holding.place == before.place
          and holding.stock == before.stock + added
          and holding.delivered == before.delivered + added
      }
  }

  claim if change is :deliver(variant, units) {
    succeeds == (old self).has_room_for(variant, units)
  }

  claim if fails and change is :count_stock(_, _) | :deliver(_, _) { identical(self, old self) }

  // A count is remembered until the variant is counted again.
  claim every position: Size {
    @counts.get(position)
      == if succeeds and change is :count_stock(variant, count) and variant == position {
        some(count)
      } else {
        (old @counts).get(position)
      }
  }

  // Only staff decide about stock. An edit may drop a decision, but can't make or reverse one.
  claim every position, holding in @holdings {
    before = (old @holdings)[position]
    holding.decision is none
      or is_same_kind(holding.decision, before.decision)
      or change.decides(position, before, holding.decision)
  }

  match change {
    :rename_product(name) => @form.name = clean_name(name, [])
    :rename_option(option, name) => @form.rename_option(option, name)
    :rename_value(option, value, name) => @form.rename_value(option, value, name)
    :swap_options(first, second) => @form.swap_options(first, second)
    :swap_values(option, first, second) => @form.swap_values(option, first, second)
    :add_option(name, values, inherited) => @add_option(name, values, inherited)
    :add_values(option, names) => @form.add_values(option, names)
    :remove_value(option, value) => @remove_value(option, value)
    :merge_values(option, merged, kept) => @merge_values(option, merged, kept)
    :remove_option(option, kept) => @remove_option(option, kept)
    :add_exclusion(pattern) => @form.exclusions.push(pattern)
    :replace_exclusion(at, pattern) => @form.exclusions[at] = pattern
    :remove_exclusion(at) => _ = @form.exclusions.remove(at)
    :add_rule(rule) => @form.rules.push(rule)
    :replace_rule(at, rule) => @form.rules[at] = rule
    :remove_rule(at) => _ = @form.rules.remove(at)
    :add_surcharge(surcharge) => {
      @check_surcharge(none, surcharge.values)
      @surcharges.push(surcharge)
    }
    :replace_surcharge(at, surcharge) => {
      @check_surcharge(at, surcharge.values)
      @surcharges[at] = surcharge
    }
    :remove_surcharge(at) => _ = @surcharges.remove(at)
    :set_own_price(combination, some(price)) => @own_prices[combination] = price
    :set_own_price(combination, none) => @own_prices.swap_remove(combination)
    :count_stock(variant, stock) => @count_stock(variant, stock)
    :deliver(variant, units) => @deliver(variant, units)
    :decide(variant, decision) => @holdings[variant].decision = decision
    :move_merged_stock => @move_merged_stock()
  }

  @drop_moot_decisions()
}

// With these units added, the product's stock could still be added up.
spec fn Draft.has_room_for(self, variant: Size, units: Int) -> Bool {
  stocks = @holdings.map(holding => holding.stock)
  stock = stocks.get(variant) else return false
  stocks.sum(other => max(other, 0)) - max(stock, 0) + max(stock + units, 0) <= Int.max_value()
    and stocks.sum(other => min(other, 0)) - min(stock, 0) + min(stock + units, 0)
      >= Int.min_value()
}

// Fails if a surcharge has exactly these values, unless it's the one that's being replaced.
pub fn Draft.check_surcharge(self, replaced: Size?, values: [ValueId]) {
  claim fails == any at, other in @surcharges { other.values == values and replaced != at }

  for at, other in @surcharges {
    if other.values == values and replaced != at { fail SurchargeError.repeated }
  }
}

// A variant that's been reprieved needs a new decision if it's retired again.
fn Draft.drop_moot_decisions(edit self) {
  claim every position, holding in @holdings {
    before = (old @holdings)[position]
    holding
      == if @continues_as(position) is none { before } else { Holding { ..before, decision: none } }
  }

  for position in 0..@holdings.size {
    if @holdings[position].decision is not none and @continues_as(position) is not none {
      @holdings[position].decision = none
    }
  }
}

fn Draft.count_stock(edit self, variant: Size, stock: Count) {
  // allow(slow-guard): it looks through the options once for each count that's typed.
  @set_stock(variant, stock)
  @holdings[variant].delivered = 0
  @counts[variant] = stock
}

fn Draft.deliver(edit self, variant: Size, units: Delivery) {
  stock = Int.of(i128(@holdings[variant].stock) + units) else fail TooMuchStock {}

  // allow(slow-guard): it looks through the options once for each delivery that's typed.
  @set_stock(variant, stock)
  @holdings[variant].delivered += units
}

fn Draft.set_stock(edit self, variant: Size, stock: Stock) {
  require variant < @holdings.size and @continues_as(variant) is not none

  var stocks = @holdings.map(holding => holding.stock)
  stocks[variant] = stock
  if not is_countable(stocks) { fail TooMuchStock {} }
  @holdings[variant].stock = stock
}

fn Draft.move_merged_stock(edit self) {
  for edit holding in @holdings {
    :merged_into(target) = holding.place else continue
    if holding.awaits_merged_move() { holding.decision = :move_to(target) }
  }
}

pub fn Holding.awaits_merged_move(self) -> Bool {
  @place is :merged_into(_) and @stock != 0 and @decision is none
}

fn Draft.add_option(edit self, name: Str, values: [Text], inherited: Size) {
  @form.add_option(name, values)
  id = @form.options[@form.options.size - 1].values[inherited].id

  // The newest id is the largest, so the combinations stay in order.
  @rewrite(combination => combination + [id])
}

fn Draft.remove_value(edit self, option: Size, value: Size) {
  id = @form.options[option].values[value].id
  @form.remove_value(option, value)
  @surcharges.retain(surcharge => not surcharge.values.has(id))
}

// Where two variants become one, the one that already had the kept value keeps its code and price.
fn Draft.merge_values(edit self, option: Size, merged: Size, kept: Size) {
  require merged != kept

  from = @form.options[option].values[merged].id
  to = @form.options[option].values[kept].id
  held = Set.of(@holdings.filter_map(holding => holding.combination()))
  for edit holding in @holdings {
    :at(combination) = holding.place else continue
    if combination.has(from) and held.has(substitute(combination, from, to)) {
      holding.place = :merged_into(combination)
    }
  }

  @own_prices = @own_prices.filter((combination, _) => {
    target = substitute(combination, from, to)
    not combination.has(from) or not (held.has(target) or @own_prices.has(target))
  })

  @rewrite(combination => substitute(combination, from, to))
  @remove_value(option, merged)
}

fn Holding.combination(self) -> Combination? {
  if @place is :at(combination) { combination } else { none }
}

fn Draft.remove_option(edit self, option: Size, kept: Size) {
  claim every position, holding in @holdings {
    holding.decision is none or is_same_kind(holding.decision, (old @holdings)[position].decision)
  }

  made = @form.values_made(option)
  if made.has(true) and not made[kept] {
    fail NotMade { name: @form.options[option].values[kept].name }
  }

  id = @form.options[option].values[kept].id

  // This may be refused, so it's worked out before anything changes.
  surcharges = combined_without(@surcharges_reaching(option, kept), id)

  // With the kept value first, the next one to merge is always the second.
  kept_value = @form.options[option].values.remove(kept)
  @form.options[option].values.insert(0, kept_value)
  while @form.options[option].values.size > 1 { @merge_values(option, 1, 0) }

  @form.remove_option(option)
  @rewrite(combination => without(combination, id))
  @surcharges = surcharges
}

// Returns the surcharges that name this value of the option, or none of its values.
pub fn Draft.surcharges_reaching(self, option: Size, value: Size) -> List<Surcharge> {
  @surcharges.filter(surcharge => {
    named = @form.options[option].find_in(surcharge.values)
    named is none or named == value
  })
}

// Takes the value out of each surcharge, and adds up those that then have the same values. No more
// than two can, so a sum that doesn't fit is never just a step on the way.
fn combined_without(surcharges: [Surcharge], id: ValueId) -> List<Surcharge> {
  var sums = Map<Pattern, Money>()
  for surcharge in surcharges {
    edit sum = sums.get_or_insert(without(surcharge.values, id), 0)
    sum = sum.checked_add(surcharge.amount) else fail SurchargeError.sum_too_large
  }

  sums.map((values, amount) => Surcharge { values, amount })
}

// Changes every combination that the draft has stored outside its form.
fn Draft.rewrite(edit self, change: fn([ValueId]) -> Combination) {
  for edit holding in @holdings {
    match edit holding.place {
      :at(combination) | :merged_into(combination) => combination = change(combination)
      :nowhere => {}
    }

    if edit holding.decision is some(:move_to(target)) { target = change(target) }
  }

  @own_prices = Map.of_pairs(@own_prices.map((combination, price) => (change(combination), price)))
}
