// The ids are S 1, M 2, Red 3 and Blue 4.
fn shirt_form() -> Form {
  var form = Form { name: "Shirt" }
  form.add_option("Size", ["S", "M"])
  form.add_option("Color", ["Red", "Blue"])
  form
}

fn made(form: Form) -> List<Text> { form.expand().map(combination => form.describe(combination)) }

test "options expand into every combination" {
  expect made(shirt_form()) == ["S / Red", "S / Blue", "M / Red", "M / Blue"]
}

test "a product with no options is one variant" { expect made(Form { name: "Mug" }) == ["Mug"] }

test "an exclusion leaves out every combination that it matches" {
  expect made(Form { ..shirt_form(), exclusions: [[1, 4]] }) == ["S / Red", "M / Red", "M / Blue"]
  expect made(Form { ..shirt_form(), exclusions: [[3], [1, 3]] }) == ["S / Blue", "M / Blue"]
  expect made(Form { ..shirt_form(), exclusions: [[]] }) == []
}

test "the form makes just what it lists" {
  var form = Form { ..shirt_form(), exclusions: [[2, 3]] }
  form.add_values(0, ["L"])
  var ids = List<ValueId>()
  for id in 1..=6 {
    if each(false, true) { ids.push(id) }
  }

  expect form.makes(ids) == form.expand().has(ids)
}

test "renaming and reordering change the descriptions, and not the combinations" {
  var form = shirt_form()
  form.rename_option(1, "Colour")
  form.rename_value(1, 0, " Crimson ")
  form.swap_values(0, 0, 1)
  form.swap_options(0, 1)
  expect made(form) == ["Crimson / M", "Crimson / S", "Blue / M", "Blue / S"]
  expect form.expand().sorted() == shirt_form().expand().sorted()
}

test "a name that's blank or can't be told from another is refused, and nothing changes" {
  var form = shirt_form()
  expect form.add_option("size", ["Big"]) fails NameError.taken("Size")
  expect form.add_option("Fit", []) fails NameError.blank
  expect form.add_values(0, ["L", "l"]) fails NameError.taken("L")
  expect form.rename_value(1, 0, "BLUE") fails NameError.taken("Blue")
  expect form.rename_option(0, "\u{a0}") fails NameError.blank
  expect form.rename_option(0, "a\x1bb") fails NameError.unprintable
  expect form == shirt_form()
}

test "a name can change its own case" {
  var form = shirt_form()
  form.rename_value(1, 0, "RED")
  expect made(form)[0] == "S / RED"
}

// Unicode's formatting characters, and all others that it says aren't shown.
fn unseen_chars() -> List<Char> {
  var chars = List<Char>()
  for code in 0..=0x10ffff {
    char = Char.of(u32(code)) else continue
    if unicode.category(char) is :format or unicode.is_default_ignorable(char) { chars.push(char) }
  }

  chars
}

test "no invisible character, wherever it's put, makes a name of a blank or a new one of a sibling's" {
  for char in unseen_chars() {
    for blank in ["{char}", " {char} {char}\u{a0}"] {
      expect clean_name(blank, []) fails NameError.blank
    }

    // It may hide a space from trimming, or come between a letter and its accent.
    for repeat in ["{char}Rosé", "Ro{char}sé", "ROSÉ {char}", "Rose{char}\u{301}"] {
      expect clean_name(repeat, ["Rosé"]) fails
      expect clean_name("Rosé", [repeat]) fails NameError.taken(_)
    }

    // Those that change the direction of text are refused in any name.
    if not char.is_unsafe_to_print() { expect clean_name("Re{char}d", ["Rosé"]) == "Re{char}d" }
  }
}
