// A product as it's being edited. A draft follows each saved variant through the changes to the
// form, so that the variant keeps its code.
part draft_catch_up, draft_options, draft_proofs, draft_stock

import ./catalog { Count, Delivery, Prefix, Product, Stock, Variant, is_countable }
import ./combination { Combination, Pattern, ValueId, substitute, without }
import ./form { Form, clean_name }
import ./pricing { Money, Price, Rule, Surcharge }
import ./sums { same_sum }

// Where a saved variant stands now.
pub type Place =
  | at(Combination)           // It continues, provided that the form still makes this combination.
  | merged_into(Combination)  // A merge gave it this combination, which another variant had.
  | nowhere

// What staff want done with the stock of a variant that retires.
pub type Decision = write_off | move_to(Combination)

// A variant's last count. It's dropped if the file's figure then changes to a different number.
pub type LastCount = uncounted | standing(Stock) | dropped(Stock)

// All that the draft knows of one saved variant's place and stock.
pub data Holding {
  place: Place,
  stock: Stock,
  count: LastCount = :uncounted,
  delivered: u64 = 0,  // How much of the stock has come since it was last counted or saved.
  decision: Decision? = none,
}

pub type SurchargeError = repeated | sum_too_large

pub type Draft {
  pub readonly saved: Frozen<Product>,
  pub readonly form: Form,
  pub readonly surcharges: List<Surcharge>,
  pub readonly holdings: List<Holding>,  // One for each saved variant, in the same order.
  pub readonly own_prices: Map<Combination, Price>,
}
  claim @holdings.size == @saved.variants.size

// Options, values, exclusions and rules are given by their positions in the form, surcharges by
// theirs in the draft, and saved variants by theirs in the product.
pub type Edit =
  | rename_product(Text)
  | rename_option(option: Size, name: Text)
  | rename_value(option: Size, value: Size, name: Text)
  | swap_options(Size, Size)
  | swap_values(option: Size, first: Size, second: Size)
  // The variants that are already there take the value at `inherited`.
  | add_option(name: Text, values: List<Text>, inherited: Size)
  | add_values(option: Size, names: List<Text>)
  | remove_value(option: Size, value: Size)
  | merge_values(option: Size, merged: Size, kept: Size)
  // Merges all of the option's values into one, and then drops the option.
  | remove_option(option: Size, kept: Size)
  | add_exclusion(Pattern)
  | replace_exclusion(Size, Pattern)
  | remove_exclusion(Size)
  | add_rule(Rule)
  | replace_rule(Size, Rule)
  | remove_rule(Size)
  | add_surcharge(Surcharge)
  | replace_surcharge(Size, Surcharge)
  | remove_surcharge(Size)
  | set_own_price(Combination, Price?)
  | count_stock(variant: Size, Count)
  | deliver(variant: Size, Delivery)
  | decide(variant: Size, Decision?)
  // Sends each merged variant's stock to the variant that took its place, unless it's been decided.
  | move_merged_stock

pub fn Draft.new(take saved: Product) -> Draft {
  claim result.saved.value == saved and result.form == saved.form
  claim result.surcharges == saved.surcharges
  claim every position, variant in result.saved.variants {
    holding = result.holdings[position]
    holding.decision is none
      and holding.count is :uncounted
      and holding.delivered == 0
      and if variant.status is :on_sale(listing) {
        holding.place == :at(listing.values) and holding.stock == listing.stock
      }
  }

  own_prices = own_prices_in(saved)
  holdings = saved.variants.map(variant => holding_of(variant))
  Draft {
    form: saved.form,
    surcharges: saved.surcharges,
    saved: Frozen.of(saved),
    holdings,
    own_prices,
  }
}

fn own_prices_in(product: Product) -> Map<Combination, Price> {
  var own_prices = Map<Combination, Price>()
  for variant in product.variants {
    if variant.status is :on_sale(listing) and listing.has_own_price {
      own_prices[listing.values] = listing.price
    }
  }

  own_prices
}

fn holding_of(variant: Variant) -> Holding {
  match variant.status {
    :on_sale(listing) => Holding { place: :at(listing.values), stock: listing.stock }
    :retired(_) => Holding { place: :nowhere, stock: 0 }
  }
}

pub fn Draft.has_changes(self) -> Bool {
  if @form != @saved.form or @surcharges != @saved.surcharges { return true }
  for position, holding in @holdings {
    if holding.differs_from(@saved.variants[position]) { return true }
  }

  @own_prices != own_prices_in(@saved.value)
}

// A count is a change only if it has left a figure that differs from the file's. A delivery
// always is.
fn Holding.differs_from(self, saved: Variant) -> Bool {
  unedited = holding_of(saved)
  @place != unedited.place or @stock != unedited.stock or @delivered > 0 or @decision is not none
}

// Returns the combination under which the saved variant at this position continues, if it does.
pub fn Draft.continues_as(self, position: Size) -> Combination? {
  :at(combination) = @holdings[position].place else return none
  if @form.makes(combination) { combination } else { none }
}

// Nothing changes if the edit is refused.
pub fn Draft.apply(edit self, change: Edit) {
  claim @saved.value == old @saved.value
  claim if change.is_cosmetic() {
    keeps_variants(old self, self) and keeps_prices(old self, self)
  }

  claim match change {
    :count_stock(variant, count) if succeeds => counts_one(old self, self, variant, count)
    :deliver(variant, units) if succeeds => delivers_to_one(old self, self, variant, units)
    :count_stock(_, _) | :deliver(_, _) => identical(self, old self)
    else => keeps_stock(old self, self)
  }

  claim if change is :deliver(variant, units) {
    succeeds == (old self).has_room_for(variant, units)
  }

  claim only_staff_decide(old self, self, change)

  match change {
    :rename_product(name) => @form.name = clean_name(name, [])
    :rename_option(option, name) => @form.rename_option(option, name)
    :rename_value(option, value, name) => @form.rename_value(option, value, name)
    :swap_options(first, second) => @form.swap_options(first, second)
    :swap_values(option, first, second) => @form.swap_values(option, first, second)
    :add_option(name, values, inherited) => @add_option(name, values, inherited)
    :add_values(option, names) => @form.add_values(option, names)
    :remove_value(option, value) => @remove_value(option, value)
    :merge_values(option, merged, kept) => @merge_values(option, merged, kept)
    :remove_option(option, kept) => @remove_option(option, kept)
    :add_exclusion(pattern) => @form.exclusions.push(pattern)
    :replace_exclusion(at, pattern) => @form.exclusions[at] = pattern
    :remove_exclusion(at) => _ = @form.exclusions.remove(at)
    :add_rule(rule) => @form.rules.push(rule)
    :replace_rule(at, rule) => @form.rules[at] = rule
    :remove_rule(at) => _ = @form.rules.remove(at)
    :add_surcharge(surcharge) => {
      @check_surcharge(none, surcharge.values)
      @surcharges.push(surcharge)
    }
    :replace_surcharge(at, surcharge) => {
      @check_surcharge(at, surcharge.values)
      @surcharges[at] = surcharge
    }
    :remove_surcharge(at) => _ = @surcharges.remove(at)
    :set_own_price(combination, some(price)) => @own_prices[combination] = price
    :set_own_price(combination, none) => @own_prices.swap_remove(combination)
    :count_stock(variant, stock) => @count_stock(variant, stock)
    :deliver(variant, units) => @deliver(variant, units)
    :decide(variant, decision) => @holdings[variant].decision = decision
    :move_merged_stock => @move_merged_stock()
  }

  @drop_moot_decisions()
}

// Fails if a surcharge has exactly these values, unless it's the one that's being replaced.
pub fn Draft.check_surcharge(self, replaced: Size?, values: [ValueId]) {
  claim fails == any at, other in @surcharges { other.values == values and replaced != at }

  for at, other in @surcharges {
    if other.values == values and replaced != at { fail SurchargeError.repeated }
  }
}
