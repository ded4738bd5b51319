// The form for one product.
import extra/term_ui as ui
import ./editor { Editor }
import ./widgets { footer, strong }
import ./wording { variant_count }

// What the editor needs the rest of the program to do.
pub type Request = close

pub fn show(edit editor: Editor) -> Request? {
  var request: Request? = none
  ui.label("{editor.draft.form.name} ({editor.draft.saved.prefix})", style: strong)
  ui.label(variant_count(editor.review.fates.count(fate => fate.offer() is not none)))
  ui.spacer()
  if ui.is_pressed(:char('u'), help: "undo") { editor.undo() }
  if ui.is_pressed(:char('q'), help: "close") { request = :close }
  footer(edit editor.notice)
  request
}
