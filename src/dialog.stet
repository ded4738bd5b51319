// The questions that the editor can ask, and the edits that their answers stand for.
import ./catalog { Count, Delivery, Prefix }
import ./combination { Combination, Pattern, ValueId }
import ./draft { Draft, Edit }
import ./form { Form }
import ./pricing { Money, Price, Rule, Surcharge, looks_like_surcharge, parse_amount, parse_price }
import ./review { Review }
import ./wording {
  Refused, explained, lines_text, moved_in_text, pattern_text, signed_text, too_much_stock,
}

// Options and values are given by their positions.
pub type Question =
  | product_name
  | another_prefix(title: Text, hint: Text)  // The save that was refused words this one.
  | option_name(Size)
  | value_name(option: Size, value: Size)
  | new_option_name
  | new_option_values(name: Text)
  | more_values(option: Size)
  | rule_price(replaced: Size?, Pattern)
  | surcharge_amount(replaced: Size?, Pattern)
  | own_price(Combination)
  | stock(variant: Size)

pub data Prompt { question: Question, typed: Text = "", error: Text = "" }

pub data Choice { label: Text, change: Edit }
pub data Menu { title: Text, hint: Text, choices: Frozen<List<Choice>>, selected: Size = 0 }

// What a pattern is for, with the position of the entry that it replaces, if any.
pub type Purpose = exclusion(Size?) | rule(Size?) | surcharge(Size?)

// `chosen` has an entry for each option: the position of a value, or none for any value.
pub data Picker { purpose: Purpose, chosen: List<Size?>, selected: Size = 0 }

// A question that takes a yes or a no. `action` says what a yes does.
pub data Confirmation { title: Text, message: Text, action: Text }

pub type Dialog =
  | prompt(Prompt)
  | menu(Menu)
  | picker(Picker)
  | very_large(Frozen<Edit>, Frozen<Draft>)  // An edit to confirm, and the draft that it makes.
  | saving
  | leaving
  | outdated(Confirmation)  // Whether to close a product that has changed in the file.

// What an answer leads to.
pub type Outcome = change(Edit) | ask(Dialog) | use_prefix(Prefix)

pub fn ask(take question: Question, typed: Str = "") -> Dialog {
  :prompt(Prompt { question, typed })
}

pub fn ask_own_price(draft: Draft, values: Combination) -> Dialog {
  ask(:own_price(values), draft.own_prices.get(values).map(price => "{price}") else "")
}

// Returns the dialog's title, and a line of help.
pub fn Question.wording(self, draft: Draft, review: Review) -> (Text, Text) {
  options = draft.form.options
  match self {
    :product_name => ("Rename the product", "Stock codes stay as they are.")
    :another_prefix(title, hint) => (title, hint)
    :option_name(option) => ("Rename {options[option].name}", "Stock codes stay as they are.")
    :value_name(option, value) =>
      ("Rename {options[option].values[value].name}", "Stock codes stay as they are.")
    :new_option_name => ("New option", "Its name, such as Size, Color or Material.")
    :new_option_values(name) => ("Values of {name}", "Put commas between them, as in S, M, L.")
    :more_values(option) => ("Add to {options[option].name}", "Put commas between several values.")
    :rule_price(_, pattern) => ("Price", pattern_text(draft.form, pattern))
    :surcharge_amount(_, pattern) =>
      ("Surcharge", "{pattern_text(draft.form, pattern)}. Begin with - for a reduction.")
    :own_price(values) =>
      ("Price of {draft.form.describe(values)}", "Leave it blank to follow the price rules.")
    :stock(variant) => (
      "Stock of {draft.saved.code_at(variant)}",
      lines_text([
        "How many are there? The count so far is {draft.holdings[variant].stock}.",
        moved_in_warning(draft, review, variant),
        "Type a count, or + and a number for a delivery, as in +12.",
      ]),
    )
  }
}

// A move is added to the count, so a merged pile that's counted whole would be saved twice.
fn moved_in_warning(draft: Draft, review: Review, variant: Size) -> Text? {
  "{try moved_in_text(draft, review, variant)}. Leave that stock out of a count."
}

pub fn Prompt.outcome(self, draft: Draft) -> Outcome {
  match @question {
    :product_name => :change(:rename_product(@typed))
    :another_prefix(_, _) => :use_prefix(read_prefix(@typed))
    :option_name(option) => :change(:rename_option(option, @typed))
    :value_name(option, value) => :change(:rename_value(option, value, @typed))
    :new_option_name =>
      :ask(ask(:new_option_values(explained(() => draft.form.new_option_name(@typed)))))
    :new_option_values(name) => new_option(draft, name, split_names(@typed))
    :more_values(option) => :change(:add_values(option, split_names(@typed)))
    :rule_price(none, values) => :change(:add_rule(Rule { values, price: read_price(@typed) }))
    :rule_price(some(at), values) =>
      :change(:replace_rule(at, Rule { values, price: read_price(@typed) }))
    :surcharge_amount(none, values) =>
      :change(:add_surcharge(Surcharge { values, amount: read_amount(@typed) }))
    :surcharge_amount(some(at), values) =>
      :change(:replace_surcharge(at, Surcharge { values, amount: read_amount(@typed) }))
    :own_price(values) if @typed.is_blank() => :change(:set_own_price(values, none))
    :own_price(values) => :change(:set_own_price(values, read_price(@typed)))
    :stock(variant) => :change(read_stock(variant, @typed))
  }
}

pub fn read_prefix(typed: Str) -> Prefix {
  Prefix.of(typed.trim().upper_ascii())
    else fail Refused { reason: "Use the letters A to Z and digits, as in TEE." }
}

fn read_stock(variant: Size, typed: Str) -> Edit {
  entry = typed.trim()
  digits = entry.strip_prefix("+") else return :count_stock(variant, read_count(entry))
  :deliver(variant, read_delivery(digits))
}

fn read_count(entry: Str) -> Count {
  if entry.to_int() is some(number) and Count.of(number) is some(count) { return count }
  fail Refused { reason: "Type a whole number of 0 or more." }
}

fn read_delivery(digits: Str) -> Delivery {
  if digits.to_u64() is some(number) and Delivery.of(number) is some(units) { return units }
  is_too_large = digits.bytes.all(byte => byte.is_digit()) and digits.bytes.any(byte => byte != '0')
  reason = if is_too_large {
    too_much_stock
  } else {
    "Type a whole number of 1 or more directly after the +."
  }

  fail Refused { reason }
}

fn read_price(typed: Str) -> Price {
  if parse_price(typed) is some(price) { return price }
  reason = if looks_like_surcharge(typed) {
    "A price can't begin with +. For a surcharge, press + on the Prices page."
  } else {
    "Type an amount of 0 or more, such as 19 or 19.50."
  }

  fail Refused { reason }
}

fn read_amount(typed: Str) -> Money {
  parse_amount(typed) else fail Refused { reason: "Type an amount, such as 4, +4.50 or -1.50." }
}

// A comma at the end is harmless, so it's ignored.
fn split_names(typed: Str) -> List<Text> {
  typed.trim().trim_suffix(",").split(',').map(name => copy name.trim())
}

fn new_option(draft: Draft, name: Str, values: List<Text>) -> Outcome {
  // A mistake in the names is reported now, while they can still be corrected.
  var trial = copy draft.form
  explained(() => trial.add_option(name, values))

  has_variants = draft.holdings.any(holding => holding.place is not :nowhere)
  if values.size == 1 or not (has_variants or draft.own_prices.size > 0) {
    return :change(:add_option(name, values, 0))
  }

  choices = List.filled_by(values.size, at => Choice {
    label: values[at],
    change: :add_option(name, values, at),
  })

  :ask(
    menu(
      "Which {name} are the existing variants?",
      "They keep their codes, prices and stock. The other values make new variants.",
      choices,
    )
  )
}

fn menu(title: Str, hint: Str, take choices: List<Choice>, selected: Size = 0) -> Dialog {
  :menu(Menu { title, hint, choices: Frozen.of(choices), selected })
}

pub fn merge_menu(form: Form, option: Size, merged: Size) -> Dialog {
  values = form.options[option].values
  var choices = List<Choice>()
  for kept, value in values {
    if kept != merged {
      choices.push(Choice { label: value.name, change: :merge_values(option, merged, kept) })
    }
  }

  menu(
    "Merge {values[merged].name} into",
    "The value that you choose keeps its name, codes, prices and exclusions.",
    choices,
  )
}

// Starts at the first value that's made.
pub fn remove_option_menu(form: Form, option: Size) -> Dialog {
  values = form.options[option].values
  made = form.values_made(option)
  menu(
    "Remove {form.options[option].name}",
    "Whose variants continue? The others are merged into them.",
    List.filled_by(values.size, kept => Choice {
      label: if made[kept] { values[kept].name } else { "{values[kept].name} (not made)" },
      change: :remove_option(option, kept),
    }),
    made.find(true) else 0,
  )
}

// Starts at the variant that took this one's place, if it was merged.
pub fn move_stock_menu(draft: Draft, review: Review, variant: Size) -> Dialog {
  holding = draft.holdings[variant]
  var choices = List<Choice>(), selected: Size = 0
  for position in review.in_form_order(draft) {
    values = review.offer_at(position).values
    if holding.place == :merged_into(values) { selected = choices.size }
    choices.push(Choice {
      label: "{draft.saved.code_at(position)}  {draft.form.describe(values)}",
      change: :decide(variant, :move_to(values)),
    })
  }

  saved = draft.saved.variants[variant]
  units = "{holding.stock} of {saved.description}"
  hint = if holding.stock < 0 { "Add the {units}, which is owed, to:" } else { "Sell {units} as:" }
  menu("Move the stock of {saved.code}", hint, choices, selected)
}

pub fn pick_pattern(form: Form, purpose: Purpose, start: [ValueId]) -> Dialog {
  :picker(Picker { purpose, chosen: form.options.map(option => option.find_in(start)) })
}

// Steps the selected option forward or back through a ring of "any" and its values.
pub fn Picker.turn(edit self, form: Form, step: Int) {
  option = form.options.get(@selected) else return
  current = @chosen[@selected].map(value => value + 1) else 0
  next = (current + step).floor_mod(option.values.size + 1)
  @chosen[@selected] = if next == 0 { none } else { next - 1 }
}

pub fn Picker.outcome(self, draft: Draft) -> Outcome {
  form = draft.form
  var pattern = Pattern()
  for option, chosen in @chosen {
    if chosen is some(value) { pattern.push(form.options[option].values[value].id) }
  }

  pattern.sort()
  match @purpose {
    :exclusion(none) => :change(:add_exclusion(pattern))
    :exclusion(some(at)) => :change(:replace_exclusion(at, pattern))
    :rule(none) => :ask(ask(:rule_price(none, pattern)))
    :rule(some(at)) => :ask(ask(:rule_price(at, pattern), "{form.rules[at].price}"))
    :surcharge(replaced) => {
      // A repeat is reported now, while the values can still be changed.
      explained(() => draft.check_surcharge(replaced, pattern))
      typed = replaced.map(at => signed_text(draft.surcharges[at].amount)) else ""
      :ask(ask(:surcharge_amount(replaced, pattern), typed))
    }
  }
}
