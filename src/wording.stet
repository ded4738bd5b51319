// Puts the model's values and refusals into words for the screen.
import ./combination { ValueId }
import ./draft { TooMuchStock }
import ./form { Form, NameError }

// An answer or an edit that can't be used, and why.
pub data Refused { reason: Text }

// Runs the action, and turns the model's failures into a `Refused`.
pub fn explained<T>(action: fn() -> T fails NameError | TooMuchStock) -> T {
  action() catch e {
    reason = match e {
      NameError(:blank) => "A name can't be blank."
      NameError(:unprintable) => "A name can't have control characters."
      NameError(:taken(name)) => "{name} is already there."
      TooMuchStock(_) => "That's more stock than can be added up."
    }

    fail Refused { reason }
  }
}

pub fn variant_count(count: Int) -> Text { count.with_noun("variant", "variants") }

// Names the options too, as in "Size M + Color Red".
pub fn pattern_text(form: Form, pattern: [ValueId]) -> Text {
  if pattern.is_empty() { return "Every variant" }
  form.options
    .filter_map(option => "{option.name} {option.values[try option.find_in(pattern)].name}")
    .join(" + ")
}
