// A lemma that the proofs about stock share.

// Adding up a list's first items is the same as adding up a function of their positions.
pub proof fn same_sum<T: Exact>(items: [T], end: Int, of_item: fn(T) -> Int, at: fn(Int) -> Int) {
  require 0 <= end <= items.size
  require every position in 0..end { of_item(items[position]) == at(position) }
  claim items[..end].sum(of_item) == range_list(0, end).sum(at)

  if end > 0 { same_sum(items, end - 1, of_item, at) }
}
