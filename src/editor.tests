import tasks
import ./pricing { Rule }
import ./samples { saved_after }

// It has 1,000 variants.
fn bolt() -> Product {
  digits = List.filled_by(10, digit => "{digit}")
  saved_after(Product.blank("BOL"), [
    :add_option("Length", digits, 0),
    :add_option("Thread", digits, 0),
    :add_option("Finish", digits, 0),
    :add_rule(Rule { values: [], price: 2 }),
  ])
}

// This is many times what one draft of the bolt needs, with its review.
const little_memory = tasks.Limits { memory: 8 << 20 }

test "a long stock count doesn't run out of memory" {
  counted = tasks.isolated(limits: little_memory, () => {
    var editor = Editor.new(Draft.new(bolt()))
    for variant in 0..300 { editor.perform(:count_stock(variant, 1)) }
    editor.review.stocks.sum()
  })

  expect counted == 300
}
