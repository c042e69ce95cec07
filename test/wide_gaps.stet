// Checks that asking for wider gaps costs no more than the extra figures are worth.
import checkdigit { Format, Machine }
import tasks

// How much longer each width of gap may take than a whole report with just one.
const slack = 2

fn main() -> u8 {
  // A key of 40 hex digits, which has to be a multiple of 17.
  scheme = Machine.new(
    Format.new("0123456789abcdef", 40),
    start: 0,
    step: (rest, _, value) => (rest * 16 + value) % 17,
    accepts: rest => rest == 0,
  )

  is_quick = keeps_pace("a hex key", 38, gap => checkdigit.count(scheme, gap).misses.size)
  if is_quick { 0 } else { 1 }
}

// Whether examining every gap takes time in proportion to how many there are. The limit is relative
// and counts CPU time, so a slow or busy machine doesn't fail it.
fn keeps_pace<E: Copy>(name: Str, gaps: Size, examine: concurrent fn(Size) -> Int fails E) -> Bool {
  started = Clock.monotonic()
  _ = examine(1)
  one_gap = Clock.monotonic() - started

  limit = one_gap * gaps * slack
  limits = tasks.Limits { cpu: :total(limit) }
  _ = tasks.isolated(limits, f: () => examine(gaps)) catch tasks.StopReport(_) {
    Log.line("{name}: one gap took {one_gap}, but {gaps} gaps didn't finish in {limit}")
    return false
  }

  true
}
