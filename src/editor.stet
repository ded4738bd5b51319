// The state of the form for one product. This module knows nothing about the screen or the disk.
import ./draft { Draft, Edit }
import ./review { Review }
import ./wording { explained }

// The interface copies its state at every key, so whatever can be large is frozen.
pub data Editor {
  draft: Frozen<Draft>,
  review: Frozen<Review>,
  has_changes: Bool,
  earlier: List<Frozen<Draft>> = [],
  notice: Text = "",
}

pub fn Editor.new(take draft: Draft) -> Editor {
  Editor {
    review: Frozen.of(Review.of(draft)),
    has_changes: draft.has_changes(),
    draft: Frozen.of(draft),
  }
}

// Every draft comes through here, so the review on the screen is never out of date.
fn Editor.set_draft(edit self, take draft: Frozen<Draft>) {
  @review = Frozen.of(Review.of(draft.value))
  @has_changes = draft.has_changes()
  @draft = draft
}

pub fn Editor.apply(edit self, change: Edit) {
  var next = copy @draft.value
  explained(() => next.apply(change))
  if next == @draft.value { return }
  @earlier.push(@draft)
  @set_draft(Frozen.of(next))
}

pub fn Editor.undo(edit self) {
  previous = @earlier.pop() else {
    @notice = "There's nothing to undo."
    return
  }

  @set_draft(previous)
  @notice = "Undone."
}
