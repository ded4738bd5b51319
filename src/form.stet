// How staff describe a product: its options, the combinations that aren't made and its price rules.
part form_proofs

import unicode
import ./combination { Combination, Pattern, ValueId, matches, with_id, without }
import ./pricing { Rule }

pub data Value { id: ValueId, name: Text }
pub data Option { name: Text, values: List<Value> }

pub data Form {
  name: Text = "",
  options: List<Option> = [],
  exclusions: List<Pattern> = [],
  rules: List<Rule> = [],
  next_id: ValueId = 1,
}

// No id is used twice, in one option or in two.
pub spec fn Form.has_distinct_ids(self) -> Bool {
  every at, option in @options {
    option.values.all_distinct(value => value.id) and every earlier in 0..at {
      every value in option.values { not @options[earlier].has_id(value.id) }
    }
  }
}

pub spec fn Option.has_id(self, id: Int) -> Bool {
  any value in @values { value.id == id }
}

pub type NameError = blank | unprintable | taken(Text)

// There aren't enough ids left for the new values. It takes a `next_id` that was set by hand.
pub data OutOfIds {}

// Returns the name as it's stored, provided that it can be told from the `others`.
pub fn clean_name(typed: Str, others: [Text]) -> Text {
  name = unicode.trim(typed)
  key = visible_key(name)
  if key.is_empty() { fail NameError.blank }
  if name.char_list().any(char => char.is_unsafe_to_print()) { fail NameError.unprintable }
  if others.first_where(other => visible_key(other) == key) is some(other) {
    fail NameError.taken(other)
  }

  name
}

// Names are compared without their invisible characters. They're stored with them, since some
// scripts and emoji need them.
fn visible_key(name: Str) -> Text {
  if name.is_ascii() { return unicode.name_key(name) }

  var visible = ""
  for char in name.chars {
    is_invisible = unicode.category(char) is :format or unicode.is_default_ignorable(char)
    if not is_invisible { visible.push_char(char) }
  }

  unicode.name_key(visible)
}

// Returns the position of this option's value in a combination or a pattern, if it has one.
pub fn Option.find_in(self, ids: [ValueId]) -> Size? {
  @values.find_where(value => ids.has(value.id))
}

// Returns whether the form calls for a variant with these values.
pub fn Form.makes(self, combination: [ValueId]) -> Bool {
  combination.size == @options.size
    and @options.all(option => option.values.any(value => combination.has(value.id)))
    and not @exclusions.any(pattern => matches(pattern, combination))
}

// Lists every combination that's made. The first option changes most slowly.
pub fn Form.expand(self) -> List<Combination> {
  claim every combination in result { combination.is_sorted() and @makes(combination) }
  claim every combination: Combination {
    if @has_distinct_ids() and combination.is_sorted() and @makes(combination) {
      result.has(combination)
    }
  }

  var all: List<Combination> = [[]]
  for done, option in @options {
    invariant every start in all { is_choice(@options, done, start) }
    invariant every start: Combination {
      if @has_distinct_ids() and is_choice(@options, done, start) { all.has(start) }
    }

    spec shorter = all
    all = all.flat_map(start => option.values.map(value => with_id(start, value.id)))
    prove every ids: Combination {
      if @has_distinct_ids() and is_choice(@options, done + 1, ids) { all.has(ids) }
    } by {
      if option.values.first_where(value => ids.has(value.id)) is some(value)
          and ids.find(value.id) is some(at) {
        start = ids.without(at)
        shortens(self, done, ids, at)
        prove shorter.has(start)
        prove with_id(start, value.id) == ids
      }
    }
  }

  all.filter(combination => not @exclusions.any(pattern => matches(pattern, combination)))
}

// Returns whether each of the option's values is in any combination that's made.
pub fn Form.values_made(self, option: Size) -> List<Bool> {
  var ids = Set<ValueId>()
  for combination in @expand() { ids.extend(combination) }
  @options[option].values.map(value => ids.has(value.id))
}

// Counts the excluded ones too.
pub fn Form.combination_count(self) -> Int {
  var count = 1
  for option in @options { count *= option.values.size }
  count
}

// Names the values in the order of their options, as in "M / Red".
pub fn Form.describe(self, combination: [ValueId]) -> Text {
  if @options.is_empty() { return @name }
  @options.filter_map(option => option.values[try option.find_in(combination)].name).join(" / ")
}

pub fn Form.new_option_name(self, typed: Str) -> Text {
  clean_name(typed, @options.map(option => option.name))
}

// Adds an option after the others. It needs a value, or the form would make nothing.
pub fn Form.add_option(edit self, name: Str, value_names: [Text]) {
  var option = Option { name: @new_option_name(name), values: [] }
  if value_names.is_empty() { fail NameError.blank }
  option.values = new_values(option, value_names, @next_id)
  @next_id += value_names.size
  @options.push(option)
}

pub fn Form.add_values(edit self, option: Size, names: [Text]) {
  added = new_values(@options[option], names, @next_id)
  @next_id += names.size
  @options[option].values.append(added)
}

fn new_values(option: Option, names: [Text], first_id: ValueId) -> List<Value> {
  if names.size > ValueId.largest() - first_id { fail OutOfIds {} }

  var taken = option.values.map(value => value.name), added = List<Value>()
  for offset, typed in names {
    name = clean_name(typed, taken)
    taken.push(name)
    added.push(Value { id: first_id + offset, name })
  }

  added
}

// The exclusions and price rules that name the value go with it.
pub fn Form.remove_value(edit self, option: Size, value: Size) {
  require option < @options.size and @options[option].values.size > 1

  id = @options[option].values.remove(value).id
  @exclusions.retain(pattern => not pattern.has(id))
  @rules.retain(rule => not rule.values.has(id))
}

// Removes an option that's down to one value, which no exclusion or rule then needs to name.
pub fn Form.remove_option(edit self, option: Size) {
  require option < @options.size and @options[option].values.size == 1

  id = @options.remove(option).values[0].id
  for edit pattern in @exclusions { pattern = without(pattern, id) }
  for edit rule in @rules { rule.values = without(rule.values, id) }
}

pub fn Form.rename_option(edit self, option: Size, name: Str) {
  var others = @options.map(other => other.name)
  _ = others.remove(option)
  @options[option].name = clean_name(name, others)
}

pub fn Form.rename_value(edit self, option: Size, value: Size, name: Str) {
  var others = @options[option].values.map(other => other.name)
  _ = others.remove(value)
  @options[option].values[value].name = clean_name(name, others)
}

pub fn Form.swap_options(edit self, first: Size, second: Size) { @options.swap(first, second) }

pub fn Form.swap_values(edit self, option: Size, first: Size, second: Size) {
  @options[option].values.swap(first, second)
}
