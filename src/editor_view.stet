// The form for one product: a heading, a row of tabs, and the page that's open.
import extra/term_ui as ui
import ./dialog_view
import ./editor { Editor, Page }
import ./options_page
import ./retired_page
import ./review_page
import ./rule_pages
import ./saving
import ./variants_page
import ./widgets { alarm, footer, strong, warning }
import ./wording { variant_count }

// What the editor needs the rest of the program to do.
pub type Request = save | close

pub fn show(edit editor: Editor) -> Request? {
  claim if result is some(:save) { editor.page is :review }
  claim if result is some(:save) { last dialog_view.show returned some(:save) }

  heading(editor)
  tabs(edit editor)
  ui.separator()
  match editor.page {
    :options => options_page.show(edit editor)
    :exclusions => rule_pages.show_exclusions(edit editor)
    :prices => rule_pages.show_prices(edit editor)
    :variants => variants_page.show(edit editor)
    :review => review_page.show(edit editor)
    :retired => retired_page.show(edit editor)
  }

  ui.separator()
  if editor.can_undo() and ui.is_pressed(:char('u'), help: "undo") { editor.undo() }

  // The file is only written from the review page. On the others, the same key opens it.
  if editor.page is :review {
    if ui.is_pressed(:char('s'), help: "save") { saving.ask_to_save(edit editor) }
  } else if ui.is_pressed(:char('s'), help: "review and save") {
    editor.page = :review
  }

  var request: Request? = none
  if ui.is_pressed(:char('q'), help: "close") {
    if editor.asks_before_closing() { editor.dialog = :leaving } else { request = :close }
  }

  // Ctrl-C asks too if there's work to lose, even in a dialog. A second one ends the program.
  ui.intercept_keys(event => {
    asks = event is :key(:char('c'), :ctrl)
      and editor.asks_before_closing()
      and editor.dialog is not some(:leaving)
    if asks { editor.dialog = :leaving }
    asks
  })

  // Enter saves, so if it bounces it mustn't wipe out what the save had to say.
  footer(edit editor.notice, outlasts_enter: editor.page is :review)
  dialog_view.show(edit editor) else request
}

fn heading(editor: Editor) {
  ui.row(gap: 2, () => {
    ui.label("{editor.draft.form.name} ({editor.draft.saved.prefix})", style: strong, width: :fill)
    ui.label(variant_count(editor.listed.size))
    problems = editor.review.problem_count()
    if problems > 0 { ui.label("{problems} to settle", style: alarm) }
    if saving.status(editor) is some(status) { ui.label(status, style: warning) }
  })
}

fn tabs(edit editor: Editor) {
  var at: Size = Int(editor.page)
  titles = Page.all.map(page => "{page.key} {page.title}")
  ui.tabs("pages", titles.map(title => title[..]), edit at, takes_focus: false)
  editor.page = Page.all[at]
  for page in Page.all {
    if ui.is_pressed(:char(page.key)) { editor.page = page }
  }
}
