// Each way that a save can end, what the editor then keeps, and what staff are told. Whatever the
// screen says of whether a product is saved is worded here, since a save that's in the file must
// never be denied.
import io
import ./catalog { Catalog, Product }
import ./catalog_file { CatalogFile, Missing, Outdated, Unsound, WriteFailed }
import ./catalog_format { Damaged }
import ./dialog { Confirmation, ask }
import ./draft { Draft }
import ./editor { Doubt, Editor }
import ./review { Unsettled }
import ./wording { lines_text }

pub type Ending =
  | saved(Product, file_name: Text)
  // The draft itself can't be saved.
  | unsettled(problems: Size)
  | unsound(fault: Text)
  // The save couldn't begin.
  | obstructed(Obstacle)
  // The file no longer has the product that the draft began from.
  | prefix_taken
  | restocked(Draft)  // Only its stock has changed, and this is the draft with the new figures.
  | changed
  // The disk failed during the write, and the file was read again.
  | not_written(error: Text)
  | written_anyway(Product, error: Text)
  | in_doubt(error: Text)

pub type Obstacle = out_of_reach(error: Text) | damaged(reason: Text) | missing

// Asks whether to save, unless the save would be refused.
pub fn ask_to_save(edit editor: Editor) {
  problems = editor.review.problem_count()
  if problems > 0 { conclude(edit editor, :unsettled(problems)) } else { editor.dialog = :saving }
}

// Tries to write the draft, and brings `catalog` up to date with what that shows of the file.
pub fn attempt(edit file: CatalogFile, edit catalog: Frozen<Catalog>, draft: Draft) -> Ending {
  catalog = Frozen.of(file.save(draft) catch e {
    return match e {
      Unsettled(unsettled) => :unsettled(unsettled.problems)
      Unsound(unsound) => :unsound(unsound.fault)
      io.Error(error) => :obstructed(:out_of_reach("{error}"))
      Damaged(damage) => :obstructed(:damaged(damage.reason))
      Missing(_) => :obstructed(:missing)
      Outdated(outdated) => {
        catalog = Frozen.of(outdated.catalog)
        catch_up(draft, catalog.product(draft.saved.prefix))
      }
      WriteFailed(failure) => match file.aftermath(draft.saved.value, failure.product) {
        :as_it_was => :not_written("{failure.error}")
        :has_the_save(found) => {
          catalog = Frozen.of(found)
          :written_anyway(failure.product, "{failure.error}")
        }
        :unknown => :in_doubt("{failure.error}")
      }
    }
  })

  :saved(catalog.product(draft.saved.prefix), file.path.display())
}

// The file has `current`, in place of the product that the draft began from.
fn catch_up(draft: Draft, current: Product) -> Ending {
  if draft.saved.is_blank() { return :prefix_taken }
  :restocked(draft.with_stock_of(current) else return :changed)
}

// Where the editor isn't restarted, it keeps its draft, its undo and any doubt.
pub fn conclude(edit editor: Editor, take ending: Ending) {
  is_in_doubt = editor.doubt is not none
  had_deliveries = editor.draft.has_deliveries() or editor.doubt?.had_deliveries == true
  match take ending {
    // The save is in the file, which ends any doubt about an earlier one.
    :saved(product, file_name) => {
      editor.restart(Draft.new(product), doubt: none)
      editor.notice = "Saved to {file_name}."
    }
    :written_anyway(product, error) => {
      editor.restart(Draft.new(product), doubt: none)
      editor.notice = lines_text([
        "The save is in the file, but the disk gave an error: {error}",
        shelf_line(had_deliveries),
      ])
    }

    // The deliveries may be in the file, so they become counts, which are never added to it again.
    :in_doubt(error) => {
      editor.restart(editor.draft.with_deliveries_as_counts(), doubt: Doubt { had_deliveries })
      editor.notice = lines_text([
        "{editor.draft.form.name} may have been saved. The disk gave an error: {error}",
        shelf_line(had_deliveries),
      ])
    }

    // These three hold even if an earlier save is in doubt. No save writes a draft like the first
    // two, and in the third the file was just seen not to have it.
    :unsettled(problems) => editor.notice = "Not saved: {problems} still to settle."
    :unsound(fault) => editor.notice = "Not saved, because of a bug: {fault}"
    :not_written(error) => editor.notice = "Not saved: {error}"

    // The file may have this draft already, if a save is in doubt or there's no change to save.
    :obstructed(obstacle) if is_in_doubt => editor.notice = lines_text([
      with_obstacle("Can't save now", obstacle),
      "Your earlier save may be in the file.",
    ])
    :obstructed(obstacle) if not editor.has_changes =>
      editor.notice = with_obstacle("Can't save now", obstacle)
    :obstructed(obstacle) => editor.notice = with_obstacle("Not saved", obstacle)

    // If a save is in doubt, what has changed in the file may be that very save.
    :restocked(draft) => {
      news = restock_text(draft)
      editor.restart(draft, doubt: editor.doubt)
      editor.notice = if editor.doubt is some(doubt) {
        lines_text([
          "Your earlier save may be in the file, but {news}",
          shelf_line(doubt.had_deliveries),
        ])
      } else {
        "Not saved: {news}"
      }
    }
    :prefix_taken | :changed if is_in_doubt => editor.dialog = :outdated(Confirmation {
      title: "It may have been saved",
      message: "The file has a version of {editor.draft.saved.prefix} that may be from your earlier "
        + "save. Close it and look. Any edits since then will have to be made again.",
      action: "close it",
    })
    :prefix_taken => editor.dialog = ask(
      :another_prefix(
        title: "Not saved",
        hint: "Somebody else has just taken the prefix {editor.draft.saved.prefix}. Choose another.",
      )
    )
    :changed => editor.dialog = :outdated(Confirmation {
      title: "Not saved",
      message: "Somebody else has changed this product since you opened it. "
        + "To save, you'll have to close it and open their version.",
      action: "discard my changes",
    })
  }
}

// Returns what the heading says of the draft, unless that's saved.
pub fn status(editor: Editor) -> Str? {
  if editor.doubt is not none { return "save in doubt" }
  if editor.has_changes { "not saved" } else { none }
}

pub fn leaving_question(editor: Editor) -> Confirmation {
  message = if editor.doubt is not none {
    "Those in your earlier save may be in the file. Any others will be lost."
  } else {
    "They haven't been saved."
  }

  Confirmation { title: "Discard your changes?", message, action: "discard" }
}

fn with_obstacle(verdict: Str, obstacle: Obstacle) -> Text {
  match obstacle {
    :out_of_reach(error) => "{verdict}: {error}"
    :damaged(reason) => "{verdict}, since the file is damaged: {reason}"
    :missing => "{verdict}, since the file is missing. Put it back, and save again."
  }
}

fn restock_text(draft: Draft) -> Text {
  dropped = draft.holdings.count(holding => holding.count is :dropped(_))
  loss = if dropped == 0 {
    ""
  } else {
    ", and {dropped.with_noun("count was", "counts were")} dropped"
  }

  kept = if draft.has_deliveries() { " Your deliveries are added to it." } else { "" }
  "the stock in the file has changed{loss}.{kept} Check these figures, and save again."
}

fn shelf_line(had_deliveries: Bool) -> Text? {
  if had_deliveries { "Check your deliveries against the shelf." } else { none }
}
