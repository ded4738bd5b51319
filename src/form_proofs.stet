// Why expanding a form leaves nothing out.
part of form

// The ids are in order, and are one value of each of the first `count` options.
spec fn is_choice(options: [Option], count: Int, ids: [ValueId]) -> Bool {
  ids.size == count
    and count <= options.size
    and (every i in 1..ids.size { ids[i - 1] <= ids[i] })
    and every at in 0..count {
      any value in options[at].values { ids.has(value.id) }
    }
}

// Without the last option's value, what's left is a choice from the options before it.
proof fn shortens(form: Form, done: Size, ids: Combination, at: Size) {
  require form.has_distinct_ids() and is_choice(form.options, done + 1, ids)
  require at < ids.size and form.options[done].has_id(ids[at])
  claim is_choice(form.options, done, ids.without(at))
}
