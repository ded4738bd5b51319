// The pages that list the combinations that aren't made, and the price rules and surcharges.
import extra/term_ui as ui
import extra/tui { Run }
import ./combination { ValueId, matches }
import ./dialog { Purpose, pick_pattern }
import ./draft { Edit }
import ./editor { Editor }
import ./name_table
import ./pricing { Rule, Surcharge }
import ./review { Review }
import ./widgets { alarm, muted }
import ./wording { pattern_text, signed_text, variant_count }

const price_columns = [
  ui.TableColumn { title: "Applies to" },
  ui.TableColumn { title: "Price", width: :fit, align: :right },
  ui.TableColumn { title: "Effect", width: :fixed(30) },
]

pub fn show_exclusions(edit editor: Editor) {
  draft = editor.draft
  exclusions = draft.form.exclusions
  ui.text(
    if exclusions.is_empty() { "Every combination is made." } else { "These aren't made:" },
    style: muted,
  )
  selected = ui.list("exclusions", exclusions.size, editor.row(), at => {
    ui.text(pattern_text(draft.form, exclusions[at]))
  })

  editor.select(selected)

  if ui.is_pressed(:char('a'), help: "add an exclusion") {
    editor.dialog = pick_pattern(draft.form, :exclusion(none), [])
  }

  if exclusions.is_empty() { return }
  entry_keys(edit editor, :exclusion(selected), exclusions[selected], :remove_exclusion(selected))
}

pub fn show_prices(edit editor: Editor) {
  draft = editor.draft
  rules = draft.form.rules
  surcharges = draft.surcharges
  ui.text(
    if rules.is_empty() {
      "There are no price rules. Start with a base price, by leaving every option at (any)."
    } else {
      "Of the rules that match a variant, the one that names the most options wins."
    },
    style: muted,
  )
  if not surcharges.is_empty() {
    ui.text(
      "Each surcharge that matches is then added, unless a variant has its own price.",
      style: muted,
    )
  }

  // The surcharges follow the rules, in one list.
  row_count = rules.size + surcharges.size
  selected = name_table.show("prices", price_columns, row_count, editor.row(), (row, column) => {
    if row < rules.size {
      rule_cell(editor, rules[row], column)
    } else {
      surcharge_cell(editor, surcharges[row - rules.size], column)
    }
  })

  editor.select(selected)

  if ui.is_pressed(:char('a'), help: "add a rule") {
    editor.dialog = pick_pattern(draft.form, :rule(none), [])
  }

  if ui.is_pressed(:char('+'), help: "add a surcharge") {
    editor.dialog = pick_pattern(draft.form, :surcharge(none), [])
  }

  if selected < rules.size {
    entry_keys(edit editor, :rule(selected), rules[selected].values, :remove_rule(selected))
  } else if selected < row_count {
    at = selected - rules.size
    entry_keys(edit editor, :surcharge(at), surcharges[at].values, :remove_surcharge(at))
  }
}

fn entry_keys(edit editor: Editor, purpose: Purpose, values: [ValueId], removal: Edit) {
  if ui.is_pressed(:enter, help: "change") {
    editor.dialog = pick_pattern(editor.draft.form, purpose, values)
  }

  if ui.is_pressed(:char('d'), help: "delete") { editor.perform(removal) }
}

fn rule_cell(editor: Editor, rule: Rule, column: Size) -> Run {
  match column {
    0 => Run { text: pattern_text(editor.draft.form, rule.values) }
    1 => Run { text: "{rule.price}" }
    else => effect(editor.review.value, editor.draft.form.rules, rule)
  }
}

fn surcharge_cell(editor: Editor, surcharge: Surcharge, column: Size) -> Run {
  match column {
    0 => Run { text: pattern_text(editor.draft.form, surcharge.values) }
    1 => Run { text: signed_text(surcharge.amount) }
    else => {
      matched = editor.review.fates.count(fate => {
        offer = fate.offer() else return false
        offer.pricing is not :own(_) and matches(surcharge.values, offer.values)
      })

      Run { text: "surcharge on {variant_count(matched)}", style: muted }
    }
  }
}

// A ruling names just one or two rules, but every match that's as specific has the same say.
fn effect(review: Review, rules: [Rule], rule: Rule) -> Run {
  var priced = 0, tied = 0
  for fate in review.fates {
    offer = fate.offer() else continue
    :by_rule(named, _) | :tied(named, _) = offer.pricing else continue
    if rules[named].values.size == rule.values.size and matches(rule.values, offer.values) {
      if offer.pricing is :tied(_, _) { tied += 1 } else { priced += 1 }
    }
  }

  if tied > 0 {
    Run { text: "disagrees on {variant_count(tied)}", style: alarm }
  } else {
    Run { text: "prices {variant_count(priced)}", style: muted }
  }
}
