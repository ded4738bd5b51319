// Works out, a character at a time, what an answer about stock looks like.
fn plain_reading(typed: Str) -> Edit? {
  entry = typed.trim()
  var number = 0, has_digit = false
  for at, byte in entry.bytes {
    if at == 0 and byte is '+' | '-' { continue }
    number = number * 10 + (try byte.to_digit(10))
    has_digit = true
  }

  if not has_digit { return none }
  match entry[0] {
    '+' => if number == 0 { none } else { :deliver(0, u64(number)) }
    '-' => if number == 0 { :count_stock(0, 0) } else { none }
    else => :count_stock(0, number)
  }
}

test "any short text is refused, or is the count or delivery that it looks like" {
  pieces = ["", " ", "+", "-", "0", "7", ".", "e", "_"]
  for start in pieces.flat_map(first => pieces.map(second => "{first}{second}")) {
    for end in pieces.flat_map(third => pieces.map(fourth => "{third}{fourth}")) {
      typed = start + end
      match plain_reading(typed) {
        some(change) => expect read_stock(0, typed) == change
        none => expect read_stock(0, typed) fails Refused { .. }
      }
    }
  }
}
