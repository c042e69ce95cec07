import checkdigit { Format, Machine }
import ./tallies { times_missed }

test "look-alikes come first, and each pair of symbols is listed once" {
  // Symbols whose values differ by 3 can't be told apart.
  mod_3 = Machine.new(
    Format.new("01234", 1, look_alikes: ["14", "12"]),
    start: 0,
    step: (_, _, value) => value % 3,
    accepts: rest => rest < 2,
  )

  expect checkdigit.count(mod_3).confusable_pairs().map(pair => "{pair}") == [
    "1 typed as 4 (look-alike at position 0)",
    "0 typed as 1 (substitution at position 0)",
    "0 typed as 3 (substitution at position 0)",
    "0 typed as 4 (substitution at position 0)",
    "1 typed as 3 (substitution at position 0)",
    "3 typed as 4 (substitution at position 0)",
  ]
}

test "different mistakes with the same position and symbols each have a pair" {
  anything = Machine.new(Format.new("01", 4), start: 0, step: (_, _, _) => 0, accepts: _ => true)
  pairs = checkdigit.count(anything, widest_gap: 2).confusable_pairs()
  expect pairs.filter(pair => pair.mistake.position == 0).map(pair => pair.mistake.kind)
    == [:substitution, :neighbor_swap, :gap_swap(1), :gap_swap(2), :doubled]
}

test "mistakes that are missed in more codes come earlier" {
  report = checkdigit.count(checkdigit.verhoeff(6))
  pairs = report.confusable_pairs()
  expect pairs.size * 2 == report.misses.size
  expect pairs.all(pair => pair.figure is :exact(_))

  counts = pairs.map(times_missed)
  expect counts.reversed().is_sorted() and counts.first() != counts.last()
}

test "a scheme that misses nothing has no pairs" {
  only_one = Machine.new(
    Format.new("01", 3),
    start: true,
    step: (is_zero, _, value) => is_zero and value == 0,
    accepts: is_zero => is_zero,
  )

  expect checkdigit.count(only_one).confusable_pairs().is_empty()
}
