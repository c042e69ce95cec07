// Returns all that can be typed for a code by one mistake of a kind.
fn mistypings(format: Format, kind: Kind, code: Str) -> List<Text> {
  var typed = List<Text>()
  for group in groups(format, format.length()).filter(group => group.kind == kind) {
    for mistake in group.mistakes(format) {
      if mistake.made_in(code.char_list()) is some(symbols) { typed.push(Text.from_chars(symbols)) }
    }
  }

  typed
}

test "each kind of mistake changes what it should" {
  format = Format.new("123", 4, look_alikes: ["1I", "23"])
  expect mistypings(format, :substitution, "1123")
    == ["2123", "3123", "1223", "1323", "1113", "1133", "1121", "1122"]
  expect mistypings(format, :look_alike, "1123") == ["I123", "1I23", "1133", "1122"]
  expect mistypings(format, :neighbor_swap, "1123") == ["1213", "1132"]
  expect mistypings(format, :gap_swap(1), "1123") == ["2113", "1321"]
  expect mistypings(format, :gap_swap(2), "1123") == ["3121"]
  expect mistypings(format, :doubled, "1123") == ["2223", "3323"]
}

test "equal symbols can't be swapped" {
  kind = each(Kind.neighbor_swap, :gap_swap(1), :gap_swap(2))
  expect mistypings(Format.new("123", 4), kind, "2222").is_empty()
}

test "a swap may put a symbol where it isn't allowed, but a substitution doesn't" {
  format = Format.new("12X", 2).allowing("12", 0, 0)
  expect mistypings(format, :neighbor_swap, "1X") == ["X1"]
  expect mistypings(format, :substitution, "11") == ["21", "12", "1X"]
  expect mistypings(format, :doubled, "11") == ["22"]
}

test "only the gaps that fit in a code are examined" {
  gaps = kinds(Format.new("12", 4), 1000).filter(kind => kind is :gap_swap(_))
  expect gaps == [:gap_swap(1), :gap_swap(2)]
  expect not kinds(Format.new("12", 4), 0).any(kind => kind is :gap_swap(_))
}

fn described(kind: Kind) -> Text { "{Mistake { kind, position: 3, intended: '0', typed: '9' }}" }

test described {
  :substitution  => "0 as 9 at position 3"
  :neighbor_swap => "09 as 90 at position 3"
  :gap_swap(2)   => "0__9 as 9__0 at position 3"
  :doubled       => "00 as 99 at position 3"
}

test "a mistake that's past the end of a code can't be made in it" {
  kind = each(Kind.substitution, :doubled, :gap_swap(1), :gap_swap(1 << 56))
  position: Size = each(2, 1 << 56)
  expect Mistake { kind, position, intended: '1', typed: '2' }.made_in("11".char_list()) is none
}
