// Draws the editor's dialog, if one is open.
import extra/term_ui as ui
import ./dialog { Confirmation, Menu, Picker }
import ./editor { Editor }
import ./editor_view { Request }
import ./form { Form }
import ./review { Review }
import ./saving
import ./widgets { Reply, dialog_width, muted, prompt }
import ./wording { totals_text }

const menu_height = ui.Length.at_most(10)

pub fn show(edit editor: Editor) -> Request? {
  // A save is only ever the answer to the question, and closes it.
  claim if result is some(:save) { old editor.dialog is some(:saving) and editor.dialog is none }
  claim if result is some(:save) { last save_question returned :submitted }

  edit open = editor.dialog else return none
  reply = match edit open {
    :prompt(asked) => {
      (title, hint) = asked.question.wording(editor.draft.value, editor.review.value)
      prompt(title, hint, edit asked.typed, asked.error)
    }
    :menu(menu) => choose(edit menu)
    :picker(picker) => pick(edit picker, editor.draft.form)
    :very_large(_, next) => confirm(Confirmation {
      title: "That's a lot of variants",
      message: "The options would make {next.form.combination_count().with_commas()} combinations, "
        + "which may take a long time and a lot of memory.",
      action: "go ahead",
    })
    :saving => save_question(editor.review.value)
    :leaving => confirm(saving.leaving_question(editor))
    :outdated(question) => confirm(question)
  }

  match reply {
    :waiting => {}
    :canceled => editor.dialog = none
    :submitted if editor.dialog is some(:saving) => {
      editor.confirm_save()
      return :save
    }
    :submitted if editor.dialog is some(:leaving | :outdated(_)) => return :close
    :submitted => editor.submit_dialog()
  }

  none
}

fn choose(edit menu: Menu) -> Reply {
  var reply = Reply.waiting
  ui.dialog("menu", menu.title, width: dialog_width, () => {
    ui.text(menu.hint, style: muted)
    choices = menu.choices
    menu.selected = ui.list("choices", choices.size, menu.selected, height: menu_height, at => {
      ui.text(choices[at].label)
    })

    if ui.is_pressed(:enter, help: "choose") { reply = :submitted }
    if ui.is_pressed(:escape, help: "cancel") { reply = :canceled }
    ui.key_help()
  })

  reply
}

fn pick(edit picker: Picker, form: Form) -> Reply {
  var reply = Reply.waiting
  title = match picker.purpose {
    :exclusion(_) => "What isn't made?"
    :rule(_) => "Which variants is the price for?"
    :surcharge(_) => "Which variants is the surcharge for?"
  }

  ui.dialog("picker", title, width: dialog_width, () => {
    options = form.options
    if options.is_empty() {
      ui.text("There are no options, so this is the whole product.")
    }

    picker.selected = ui.list("options", options.size, picker.selected, height: menu_height, at => {
      value = if picker.chosen[at] is some(chosen) {
        options[at].values[chosen].name[..]
      } else {
        "(any)"
      }

      ui.row(gap: 1, () => {
        ui.text(options[at].name, width: :percent(30))
        ui.text("‹ {value} ›", width: :fill)
      })
    })

    if ui.is_pressed(:left, help: "previous") { picker.turn(form, -1) }
    if ui.is_pressed(:right, help: "next") { picker.turn(form, 1) }
    if ui.is_pressed(:enter, help: "accept") { reply = :submitted }
    if ui.is_pressed(:escape, help: "cancel") { reply = :canceled }
    ui.key_help()
  })

  reply
}

// The key that answers isn't the one that asks, so that one key can't do both.
fn save_question(review: Review) -> Reply {
  claim if result is :submitted { ui.is_pressed(key: :enter) returned true }

  var reply = Reply.waiting
  ui.dialog("save", "Save this product?", width: dialog_width, () => {
    ui.text(totals_text(review))
    if ui.is_pressed(:enter, help: "save") { reply = :submitted }
    if ui.is_pressed(:escape, help: "go back") { reply = :canceled }
    ui.key_help()
  })

  reply
}

fn confirm(question: Confirmation) -> Reply {
  var reply = Reply.waiting
  ui.dialog("confirm", question.title, width: dialog_width, () => {
    ui.text(question.message)
    if ui.is_pressed(:char('y'), help: question.action) { reply = :submitted }
    if ui.is_pressed(:escape, help: "go back") or ui.is_pressed(:char('n')) { reply = :canceled }
    ui.key_help()
  })

  reply
}
