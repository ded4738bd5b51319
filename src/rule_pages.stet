// The pages that list the combinations that aren't made, and the price rules.
import extra/term_ui as ui
import ./combination { matches }
import ./dialog { pick_pattern }
import ./editor { Editor }
import ./pricing { Rule }
import ./review { Review }
import ./widgets { alarm, muted }
import ./wording { pattern_text, variant_count }

const rule_columns = [
  ui.TableColumn { title: "Applies to" },
  ui.TableColumn { title: "Price", width: :fit, align: :right },
  ui.TableColumn { title: "Effect", width: :fixed(30) },
]

pub fn show_exclusions(edit editor: Editor) {
  draft = editor.draft
  exclusions = draft.form.exclusions
  ui.text(
    if exclusions.is_empty() { "Every combination is made." } else { "These aren't made:" },
    style: muted,
  )
  selected = ui.list("exclusions", exclusions.size, editor.row(), at => {
    ui.text(pattern_text(draft.form, exclusions[at]))
  })

  editor.select(selected)

  if ui.is_pressed(:char('a'), help: "add an exclusion") {
    editor.dialog = pick_pattern(draft.form, :exclusion(none), [])
  }

  if exclusions.is_empty() { return }
  if ui.is_pressed(:enter, help: "change") {
    editor.dialog = pick_pattern(draft.form, :exclusion(selected), exclusions[selected])
  }

  if ui.is_pressed(:char('d'), help: "delete") { editor.perform(:remove_exclusion(selected)) }
}

pub fn show_prices(edit editor: Editor) {
  draft = editor.draft
  rules = draft.form.rules
  ui.text(
    if rules.is_empty() {
      "There are no price rules. Start with a base price, by leaving every option at (any)."
    } else {
      "Of the rules that match a variant, the one that names the most options wins."
    },
    style: muted,
  )
  selected = ui.table_list("rules", rule_columns, rules.size, editor.row(), (at, column) => {
    match column {
      0 => ui.text(pattern_text(draft.form, rules[at].values))
      1 => ui.label("{rules[at].price}", align: :right)
      else => show_effect(editor.review.value, rules, rules[at])
    }
  })

  editor.select(selected)

  if ui.is_pressed(:char('a'), help: "add a rule") {
    editor.dialog = pick_pattern(draft.form, :rule(none), [])
  }

  if rules.is_empty() { return }
  if ui.is_pressed(:enter, help: "change") {
    editor.dialog = pick_pattern(draft.form, :rule(selected), rules[selected].values)
  }

  if ui.is_pressed(:char('d'), help: "delete") { editor.perform(:remove_rule(selected)) }
}

// A ruling names just one or two rules, but every match that's as specific has the same say.
fn show_effect(review: Review, rules: [Rule], rule: Rule) {
  var priced = 0, tied = 0
  for fate in review.fates {
    offer = fate.offer() else continue
    :by_rule(named, _) | :tied(named, _) = offer.pricing else continue
    if rules[named].values.size == rule.values.size and matches(rule.values, offer.values) {
      if offer.pricing is :tied(_, _) { tied += 1 } else { priced += 1 }
    }
  }

  if tied > 0 {
    ui.label("disagrees on {variant_count(tied)}", style: alarm)
  } else {
    ui.label("prices {variant_count(priced)}", style: muted)
  }
}
