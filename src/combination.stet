// Combinations of option values. They hold ids and not names or positions, so renaming or
// reordering can't change what one stands for.

// Identifies a value, such as Red, among all of a product's options. No id is given out twice.
pub type ValueId = Size

// One value of each option, in rising order of id.
pub type Combination = List<ValueId>

// At most one value of each option, in rising order of id. It stands for every combination that
// has all of them, so the empty pattern stands for everything.
pub type Pattern = List<ValueId>

pub fn matches(pattern: [ValueId], combination: [ValueId]) -> Bool {
  claim result == every id in pattern { combination.has(id) }

  pattern.all(id => combination.has(id))
}

pub fn substitute(combination: [ValueId], from: ValueId, to: ValueId) -> Combination {
  combination.map(id => if id == from { to } else { id }).sorted()
}

pub fn with_id(ids: [ValueId], added: ValueId) -> List<ValueId> {
  claim result.is_sorted() and result.size == ids.size + 1
  claim every id: ValueId { result.has(id) == (id == added or ids.has(id)) }

  // Taking an id out of a combination and putting it back gives the same combination.
  claim every whole: Combination {
    every at, id in whole {
      if whole.is_sorted() and id == added and whole.without(at) == ids { result == whole }
    }
  }

  (ids + [added]).sorted()
}

pub fn without(ids: [ValueId], dropped: ValueId) -> List<ValueId> {
  ids.filter(id => id != dropped)
}

expect substitute([1, 4], 1, 7) == [4, 7] and substitute([2, 4], 1, 7) == [2, 4]
expect matches([], [1, 4]) and matches([4], [1, 4]) and matches([1, 4], [1, 4])
expect not matches([1, 5], [1, 4])
