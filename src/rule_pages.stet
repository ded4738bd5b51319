// The pages that list the combinations that aren't made, and the price rules and surcharges.
import extra/term_ui as ui
import extra/tui { Run }
import ./combination { ValueId, matches }
import ./dialog { Purpose, pick_pattern }
import ./draft { Edit }
import ./editor { Editor }
import ./form { Form }
import ./name_table { Column, Columns, Names }
import ./pricing { Rule, Surcharge }
import ./review { Review }
import ./widgets { alarm, muted }
import ./wording { pattern_text, signed_text, variant_count }

type Entry = rule(Rule) | surcharge(Surcharge)
data Row { form: read Form, review: read Review, entry: Entry }

const price_columns = Columns<Row> {
  names: Names { title: "Applies to", cell: pattern_cell },
  after: [
    Column { title: "Price", cell: price_cell, align: :right },
    Column { title: "Effect", cell: effect_cell, width: 30 },
  ],
}

pub fn show_exclusions(edit editor: Editor) {
  draft = editor.draft
  exclusions = draft.form.exclusions
  ui.text(
    if exclusions.is_empty() { "Every combination is made." } else { "These aren't made:" },
    style: muted,
  )
  selected = ui.list("exclusions", exclusions.size, editor.row(), at => {
    ui.text(pattern_text(draft.form, exclusions[at]))
  })

  editor.select(selected)

  if ui.is_pressed(:char('a'), help: "add an exclusion") {
    editor.dialog = pick_pattern(draft.form, :exclusion(none), [])
  }

  if exclusions.is_empty() { return }
  entry_keys(edit editor, :exclusion(selected), exclusions[selected], :remove_exclusion(selected))
}

pub fn show_prices(edit editor: Editor) {
  draft = editor.draft
  rules = draft.form.rules
  surcharges = draft.surcharges
  ui.text(
    if rules.is_empty() {
      "There are no price rules. Start with a base price, by leaving every option at (any)."
    } else {
      "Of the rules that match a variant, the one that names the most options wins."
    },
    style: muted,
  )
  if not surcharges.is_empty() {
    ui.text(
      "Each surcharge that matches is then added, unless a variant has its own price.",
      style: muted,
    )
  }

  // The surcharges follow the rules, in one list.
  row_count = rules.size + surcharges.size
  selected = name_table.show("prices", price_columns, row_count, editor.row(), row => Row {
    form: draft.form,
    review: editor.review.value,
    entry: if row < rules.size {
      :rule(rules[row])
    } else {
      :surcharge(surcharges[row - rules.size])
    },
  })

  editor.select(selected)

  if ui.is_pressed(:char('a'), help: "add a rule") {
    editor.dialog = pick_pattern(draft.form, :rule(none), [])
  }

  if ui.is_pressed(:char('+'), help: "add a surcharge") {
    editor.dialog = pick_pattern(draft.form, :surcharge(none), [])
  }

  if selected < rules.size {
    entry_keys(edit editor, :rule(selected), rules[selected].values, :remove_rule(selected))
  } else if selected < row_count {
    at = selected - rules.size
    entry_keys(edit editor, :surcharge(at), surcharges[at].values, :remove_surcharge(at))
  }
}

fn entry_keys(edit editor: Editor, purpose: Purpose, values: [ValueId], removal: Edit) {
  if ui.is_pressed(:enter, help: "change") {
    editor.dialog = pick_pattern(editor.draft.form, purpose, values)
  }

  if ui.is_pressed(:char('d'), help: "delete") { editor.perform(removal) }
}

fn pattern_cell(row: Row) -> Run {
  match row.entry {
    :rule(rule) => Run { text: pattern_text(row.form, rule.values) }
    :surcharge(surcharge) => Run { text: pattern_text(row.form, surcharge.values) }
  }
}

fn price_cell(row: Row) -> Run {
  match row.entry {
    :rule(rule) => Run { text: "{rule.price}" }
    :surcharge(surcharge) => Run { text: signed_text(surcharge.amount) }
  }
}

fn effect_cell(row: Row) -> Run {
  match row.entry {
    :rule(rule) => rule_effect(row.review, row.form.rules, rule)
    :surcharge(surcharge) => surcharge_effect(row.review, surcharge)
  }
}

fn surcharge_effect(review: Review, surcharge: Surcharge) -> Run {
  matched = review.fates.count(fate => {
    offer = fate.offer() else return false
    offer.pricing is not :own(_) and matches(surcharge.values, offer.values)
  })

  Run { text: "surcharge on {variant_count(matched)}", style: muted }
}

// A ruling names just one or two rules, but every match that's as specific has the same say.
fn rule_effect(review: Review, rules: [Rule], rule: Rule) -> Run {
  var priced = 0, tied = 0
  for fate in review.fates {
    offer = fate.offer() else continue
    :by_rule(named, _) | :tied(named, _) = offer.pricing else continue
    if rules[named].values.size == rule.values.size and matches(rule.values, offer.values) {
      if offer.pricing is :tied(_, _) { tied += 1 } else { priced += 1 }
    }
  }

  if tied > 0 {
    Run { text: "disagrees on {variant_count(tied)}", style: alarm }
  } else {
    Run { text: "prices {variant_count(priced)}", style: muted }
  }
}
