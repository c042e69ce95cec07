// Checks that the time to examine a scheme grows no faster than the number of gaps that it's asked
// about. The limits are relative and count CPU time, so a slow or busy machine doesn't break them.
import checkdigit { Format, Machine, Report, Sampling }
import random
import tasks

// Each gap may take this many times as long as a whole report with just one.
const slack = 2

data Shape { symbols: Str, length: Size, modulus: Int }

// With many symbols, most of the work is finding the misses. With few, as much of it is counting
// the codes that a mistake can be made in.
const shapes = [
  Shape { symbols: "0123456789abcdef", length: 40, modulus: 17 },
  Shape { symbols: "0123456789", length: 60, modulus: 10 },
  Shape { symbols: "01", length: 150, modulus: 31 },
]

fn main() -> u8 {
  var rng = random.new(1), failures = 0
  for shape in shapes {
    scheme = weighted_sum(shape, edit rng)
    name = "{shape.length} symbols of {shape.symbols}"
    gaps = Size(shape.length - 2)
    if not keeps_pace("count, {name}", gaps, gap => checkdigit.count(scheme, gap)) { failures += 1 }
    if not keeps_pace("estimate, {name}", gaps, gap => estimate(scheme, gap)) { failures += 1 }
  }

  if failures == 0 { 0 } else { 1 }
}

// A code is valid if its symbols, with random weights, add up to a multiple of the modulus.
fn weighted_sum(shape: Shape, edit rng: random.Rng) -> Machine {
  weights = List.filled_by(shape.length, _ => rng.between(1, shape.modulus - 1))
  Machine.new(
    Format.new(shape.symbols, shape.length),
    start: 0,
    step: (sum, position, value) => (sum + weights[position] * value) % shape.modulus,
    accepts: sum => sum == 0,
  )
}

fn estimate(scheme: Machine, widest_gap: Size) -> Report {
  sampling = Sampling { codes: 20 }
  checkdigit.estimate(scheme.format, code => scheme.is_valid(code), widest_gap, sampling)
}

fn keeps_pace<E: Copy>(
  name: Str,
  gaps: Size,
  examine: concurrent fn(Size) -> Report fails E,
) -> Bool {
  started = Clock.monotonic()
  _ = examine(1)
  one_gap = Clock.monotonic() - started

  limit = one_gap * gaps * slack
  limits = tasks.Limits { cpu: :total(limit) }
  _ = tasks.isolated(limits, f: () => examine(gaps).misses.size) catch tasks.StopReport(_) {
    Log.line("{name}: one gap took {one_gap}, but {gaps} gaps didn't finish in {limit}")
    return false
  }

  true
}
