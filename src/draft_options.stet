// The edits that change which combination a variant is: adding an option, merging values, and
// removing a value or an option.
part of draft

// Keeping only the value with this name would retire every variant.
pub data NotMade { name: Text }

fn Draft.add_option(edit self, name: Str, values: [Text], inherited: Size) {
  claim makes_no_decision(old @holdings, @holdings)

  @form.add_option(name, values)
  id = @form.options[@form.options.size - 1].values[inherited].id

  // The newest id is the largest, so the combinations stay in order.
  @rewrite(combination => combination + [id])
}

fn Draft.remove_value(edit self, option: Size, value: Size) {
  id = @form.options[option].values[value].id
  @form.remove_value(option, value)
  @surcharges.retain(surcharge => not surcharge.values.has(id))
}

// Where two variants become one, the one that already had the kept value keeps its code and price.
fn Draft.merge_values(edit self, option: Size, merged: Size, kept: Size) {
  require merged != kept
  claim makes_no_decision(old @holdings, @holdings)

  from = @form.options[option].values[merged].id
  to = @form.options[option].values[kept].id
  held = Set.of(@holdings.filter_map(holding => holding.combination()))
  for edit holding in @holdings {
    :at(combination) = holding.place else continue
    if combination.has(from) and held.has(substitute(combination, from, to)) {
      holding.place = :merged_into(combination)
    }
  }

  @own_prices = @own_prices.filter((combination, _) => {
    target = substitute(combination, from, to)
    not combination.has(from) or not (held.has(target) or @own_prices.has(target))
  })

  @rewrite(combination => substitute(combination, from, to))
  @remove_value(option, merged)
}

fn Holding.combination(self) -> Combination? {
  if @place is :at(combination) { combination } else { none }
}

fn Draft.remove_option(edit self, option: Size, kept: Size) {
  claim makes_no_decision(old @holdings, @holdings)

  made = @form.values_made(option)
  if made.has(true) and not made[kept] {
    fail NotMade { name: @form.options[option].values[kept].name }
  }

  id = @form.options[option].values[kept].id

  // This may be refused, so it's worked out before anything changes.
  surcharges = combined_without(@surcharges_reaching(option, kept), id)

  // With the kept value first, the next one to merge is always the second.
  kept_value = @form.options[option].values.remove(kept)
  @form.options[option].values.insert(0, kept_value)
  while @form.options[option].values.size > 1 { @merge_values(option, 1, 0) }

  @form.remove_option(option)
  @rewrite(combination => without(combination, id))
  @surcharges = surcharges
}

// Returns the surcharges that name this value of the option, or none of its values.
pub fn Draft.surcharges_reaching(self, option: Size, value: Size) -> List<Surcharge> {
  @surcharges.filter(surcharge => {
    named = @form.options[option].find_in(surcharge.values)
    named is none or named == value
  })
}

// Takes the value out of each surcharge, and adds up those that then have the same values. No more
// than two can, so a sum that doesn't fit is never just a step on the way.
fn combined_without(surcharges: [Surcharge], id: ValueId) -> List<Surcharge> {
  var sums = Map<Pattern, Money>()
  for surcharge in surcharges {
    edit sum = sums.get_or_insert(without(surcharge.values, id), 0)
    sum = sum.checked_add(surcharge.amount) else fail SurchargeError.sum_too_large
  }

  sums.map((values, amount) => Surcharge { values, amount })
}

// Changes every combination that the draft has stored outside its form.
fn Draft.rewrite(edit self, change: fn([ValueId]) -> Combination) {
  for edit holding in @holdings {
    match edit holding.place {
      :at(combination) | :merged_into(combination) => combination = change(combination)
      :nowhere => {}
    }

    if edit holding.decision is some(:move_to(target)) { target = change(target) }
  }

  @own_prices = Map.of_pairs(@own_prices.map((combination, price) => (change(combination), price)))
}
