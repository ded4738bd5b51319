import tasks
import ./catalog { Product }
import ./pricing { Rule, Surcharge }
import ./samples { saved_after }

// It has 1,000 variants.
fn bolt() -> Product {
  digits = List.filled_by(10, digit => "{digit}")
  saved_after(Product.blank("BOL"), [
    :add_option("Length", digits, 0),
    :add_option("Thread", digits, 0),
    :add_option("Finish", digits, 0),
    :add_rule(Rule { values: [], price: 2 }),
  ])
}

// This is many times what one draft of the bolt needs, with its review.
const little_memory = tasks.Limits { memory: 8 << 20 }

test "a long stock count doesn't run out of memory" {
  counted = tasks.isolated(limits: little_memory, () => {
    var editor = Editor.new(Draft.new(bolt()))
    for variant in 0..300 { editor.perform(:count_stock(variant, 1)) }
    editor.review.stocks.sum()
  })

  expect counted == 300
}

// Returns a few edits that leave the bolt about as large as it was. Each round's differ.
fn round_of_edits(round: Size) -> List<Edit> {
  [
    :rename_product("Bolt {round}"),
    :rename_option(0, "Length {round}"),
    :rename_value(0, 0, "{round} mm"),
    :swap_options(1, 2),
    :swap_values(0, 0, 1),
    :add_values(0, ["Longer", "Longest"]),
    :merge_values(0, 11, 10),
    :remove_value(0, 10),
    :add_option("Head", ["Hex"], 0),
    :remove_option(3, 0),
    :add_rule(Rule { values: [1], price: 3 }),
    :replace_rule(1, Rule { values: [2], price: 3 }),
    :remove_rule(1),
    :add_surcharge(Surcharge { values: [1], amount: 3 }),
    :replace_surcharge(0, Surcharge { values: [2], amount: -1 }),
    :remove_surcharge(0),
    :set_own_price([1, 11, 21], pricing.Money.units(round)),
    :count_stock(0, round + 1),
    :deliver(0, 12),
    :add_exclusion([1, 11, 21]),
    :decide(0, :write_off),
    :replace_exclusion(0, [1]),
    :remove_exclusion(0),
  ]
}

// There are too many rounds for even one kind of edit to keep a copy of the variants.
test "no kind of edit keeps memory for each variant" {
  set_time_limit(120s)
  on_sale = tasks.isolated(limits: little_memory, () => {
    var editor = Editor.new(Draft.new(bolt()))
    for round in 0..100 {
      for change in round_of_edits(round) { editor.perform(change) }
    }

    editor.listed.size
  })

  expect on_sale == 1000
}

type EditCount = Size where it <= 40
type Move = next_edit | refused_edit | idle_edit | undo

test "undo gives back the draft from before the last edit that changed it" (
  ahead: EditCount,
  moves: List<Move>,
) {
  set_time_limit(120s)
  changes = List.filled_by(3, round => round_of_edits(round)).flat_map(round => round)
  var editor = Editor.new(Draft.new(bolt())), earlier = List<Frozen<Draft>>()
  for move in List.filled(ahead, Move.next_edit) + moves {
    match move {
      :next_edit => if changes.get(earlier.size) is some(change) {
        earlier.push(editor.draft)
        editor.perform(change)
      }
      :refused_edit => editor.perform(:rename_product(""))
      :idle_edit => editor.perform(:swap_options(0, 0))
      :undo => {
        expected = earlier.pop() else editor.draft
        editor.undo()
        expect editor.draft.value == expected.value
      }
    }

    expect editor.can_undo() == not earlier.is_empty()
  }
}
