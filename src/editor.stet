// The state of the form for one product. This module neither draws it nor uses the disk, and
// saving.stet says what a save does to it.
import ./dialog { Dialog, Outcome }
import ./draft { Draft, Edit }
import ./review { Review }
import ./wording { explained, list_text }

pub table Page | key: Char | title: Str {
  options      | '1'       | "Options"
  exclusions   | '2'       | "Not made"
  prices       | '3'       | "Prices"
  variants     | '4'       | "Variants"
  review       | '5'       | "Review"
  retired      | '6'       | "Retired"
}

// Options multiply, so a slip could make more variants than memory holds. Above this, staff are
// asked.
const many_combinations = 100_000

// A save failed, and there was no telling whether it had reached the file.
pub data Doubt { had_deliveries: Bool }

// The interface copies its state at every key, so whatever can be large is frozen.
pub type Editor {
  pub readonly draft: Frozen<Draft>,
  pub readonly review: Frozen<Review>,
  // The rows of the variants page and the review page, as positions in the review.
  pub readonly listed: Frozen<List<Size>> = Frozen.of([]),
  pub readonly reviewed: Frozen<List<Size>> = Frozen.of([]),
  pub readonly has_changes: Bool = false,
  pub readonly doubt: Doubt? = none,  // This lasts until a save is known to be in the file.
  // Undo replays these edits on the first draft, since a draft for each would soon fill memory.
  first_draft: Frozen<Draft>,
  edits: List<Frozen<Edit>> = [],
  pub page: Page = :options,
  pub selected_rows: Map<Page, Size> = Map(),
  pub dialog: Dialog? = none,
  pub notice: Text = "",
}
  // The review on the screen is never out of date.
  claim @review.value == Review.of(@draft.value)

pub fn Editor.new(take draft: Draft) -> Editor {
  first_draft = Frozen.of(draft)
  review = Frozen.of(Review.of(first_draft.value))
  var editor = Editor { draft: first_draft, review, first_draft }
  editor.refresh()
  editor
}

// The row that's selected on the open page. After an edit it may be past the end, until it's drawn.
pub fn Editor.row(self) -> Size { @selected_rows.get(@page) else 0 }

pub fn Editor.select(edit self, row: Size) { @selected_rows[@page] = row }

fn Editor.set_draft(edit self, take draft: Frozen<Draft>) {
  @review = Frozen.of(Review.of(draft.value))
  @draft = draft
  @refresh()
}

// Works out the rest of what the screen shows of a new draft.
fn Editor.refresh(edit self) {
  @listed = Frozen.of(@review.in_form_order(@draft.value))
  @reviewed = Frozen.of(review_rows(@draft.value, @review.value, @listed.value))
  @has_changes = @draft.has_changes()
}

// What most needs a look comes first. A decision about stock doesn't move its row.
fn review_rows(draft: Draft, review: Review, listed: [Size]) -> List<Size> {
  var rows = List<Size>()
  for position, fate in review.fates {
    if fate is :retires(_) { rows.push(position) }
  }

  rows + listed.sorted_by(position => {
    fate = review.fates[position]
    (not fate.is_problem(), draft.dropped_count(position) is none, fate is :continues(_))
  })
}

// Makes an edit, or says in the notice why it can't.
pub fn Editor.perform(edit self, change: Edit) {
  @apply(change) catch refused { @notice = refused.reason }
}

// Closes the dialog, unless the edit is refused or has to be confirmed.
fn Editor.apply(edit self, change: Edit) {
  var next = copy @draft.value
  explained(() => next.apply(change))
  if next.form.combination_count() > max(many_combinations, @draft.form.combination_count()) {
    @dialog = :very_large(Frozen.of(change), Frozen.of(next))
    return
  }

  if change is :remove_value(_, _) | :merge_values(_, _, _) | :remove_option(_, _) {
    @notice = side_effects(@draft.value, next, change)
  }

  @accept(Frozen.of(change), Frozen.of(next))
}

fn side_effects(before: Draft, after: Draft, change: Edit) -> Text {
  rules = before.form.rules.size - after.form.rules.size
  exclusions = before.form.exclusions.size - after.form.exclusions.size
  pairs = combined_pairs(before, after, change)
  surcharges = before.surcharges.size - after.surcharges.size - pairs
  var lost = List<Text>()
  if rules > 0 { lost.push(rules.with_noun("price rule", "price rules")) }
  if exclusions > 0 { lost.push(exclusions.with_noun("exclusion", "exclusions")) }
  if surcharges > 0 { lost.push(surcharges.with_noun("surcharge", "surcharges")) }

  var sentences = List<Text>()
  if not lost.is_empty() { sentences.push("That also removed {list_text(lost)}.") }
  if pairs > 0 {
    sentences.push("{2 * pairs} surcharges were added up into {pairs}, for the same values.")
  }

  sentences.join(" ")
}

// Two surcharges that become one shorten the list, though nothing is lost.
fn combined_pairs(before: Draft, after: Draft, change: Edit) -> Int {
  :remove_option(option, kept) = change else return 0
  before.surcharges_reaching(option, kept).size - after.surcharges.size
}

fn Editor.accept(edit self, take change: Frozen<Edit>, take next: Frozen<Draft>) {
  @dialog = none
  if next.value == @draft.value { return }
  @edits.push(change)
  @set_draft(next)
}

pub fn Editor.can_undo(self) -> Bool { not @edits.is_empty() }

pub fn Editor.undo(edit self) {
  if @edits.pop() is none { return }

  var draft = copy @first_draft.value
  for change in @edits {
    draft.apply(change.value) catch _ { panic("this draft has accepted the edit before") }
  }

  @set_draft(Frozen.of(draft))
  @notice = "Undone."
}

// Goes on from a draft that's based on another saved product. It shows the review, with no
// notice, and undo can't go back past this point.
pub fn Editor.restart(edit self, take draft: Draft, doubt: Doubt?) {
  self = Editor.new(draft)
  @page = :review
  @doubt = doubt
}

pub fn Editor.asks_before_closing(self) -> Bool { @has_changes or @doubt is not none }

// Closes the question before the save is tried, so that a refused one has to be asked for again.
pub fn Editor.confirm_save(edit self) {
  require @page is :review

  @dialog = none
}

// Acts on what has been typed or chosen in the dialog.
pub fn Editor.submit_dialog(edit self) {
  @follow_dialog() catch refused {
    if edit @dialog is some(:prompt(prompt)) {
      prompt.error = refused.reason
    } else {
      @notice = refused.reason
    }
  }
}

fn Editor.follow_dialog(edit self) {
  outcome: Outcome = match copy @dialog {
    some(:prompt(prompt)) => prompt.outcome(@draft.value)
    some(:menu(menu)) => :change(menu.choices[menu.selected].change)
    some(:picker(picker)) => picker.outcome(@draft.value)
    some(:very_large(change, next)) => return @accept(change, next)
    some(:saving | :leaving | :outdated(_)) | none => return
  }

  match outcome {
    :change(change) => @apply(change)
    :ask(next) => @dialog = next
    :use_prefix(prefix) => {
      @restart(@draft.with_prefix(prefix), doubt: @doubt)
      @notice = "The codes have changed. Save again."
    }
  }
}
