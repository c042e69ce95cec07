// Counts a state machine's missed mistakes exactly, without listing its codes.
//
// Two copies of the machine run side by side. One reads the code that was meant and the other the
// code that was typed, and a mistake is missed if both accept. They agree up to the mistake, and
// read the same symbols after it, so the beginnings and endings of codes are counted just once, for
// each pair of states. That leaves only the few positions that a mistake spans to be followed.
import big { Nat }
import ./machine { Machine, State, start_state }
import ./mistakes { Change, Mistake }
import ./report { Codes, Report }

// The states of the copy that reads the intended code, and of the one that reads the typed code.
type Pair = (State, State)

// The parts of intended codes that lead to each pair, or that lead on from it. Pairs with none are
// left out, which in a good scheme is nearly all of them.
type Paths = Map<Pair, Codes>

type Counter {
  machine: read Machine,
  // At each position, the beginnings that lead to a pair with no mistake made.
  beginnings: List<Paths>,
  // At each position, the endings that both copies accept from a pair.
  endings: List<Paths>,
}

pub data NoValidCodes {}

pub NoValidCodes is Shown {
  fn text(self) -> Text { "the scheme accepts no code" }
}

internal fn count(machine: Machine, widest_gap: Size) -> Report fails NoValidCodes {
  counter = Counter { machine, beginnings: beginnings_of(machine), endings: endings_of(machine) }
  valid = counter.endings[0].get((start_state, start_state)) else fail NoValidCodes {}

  var report = Report.new(:all_codes(valid.count), machine.format, widest_gap)
  mistakes.each_group(machine.format, widest_gap, group => counter.record(group, edit report))
  report
}

// Records some mistakes that have the same kind, position and intended symbol.
fn Counter.record(self, group: [Mistake], edit report: Report) {
  // The codes that a mistake can be made in are those that are valid when it isn't made.
  unharmed = @lead_up(without_slip(group[0].first_change()), group[0].last_change(), _ => true)
  for mistake in group {
    possible = @finish(unharmed, without_slip(mistake.last_change())) else continue
    missed = @missed(mistake)
    caught = possible.count.checked_sub(missed?.count else Nat.zero())
      else panic("a mistake is only missed where it can be made")
    report.record(mistake, caught, missed)
  }
}

fn without_slip(change: Change) -> Change { Change { ..change, typed: change.intended } }

// Follows every beginning through a mistake's first change and its gap, to just before its last.
// At the end of a gap, it keeps only the pairs that are wanted.
fn Counter.lead_up(self, first: Change, last: Change, is_wanted: fn(Pair) -> Bool) -> Paths {
  if first.position == last.position { return @beginnings[first.position] }
  var paths = advance(@machine, @beginnings[first.position], [first], _ => true)
  for position in first.position + 1..last.position {
    is_inside = position + 1 < last.position
    paths = advance(@machine, paths, typed_correctly(@machine, position), pair => {
      is_inside or is_wanted(pair)
    })
  }

  paths
}

// Returns the codes in which a mistake is missed.
fn Counter.missed(self, mistake: Mistake) -> Codes? {
  last = mistake.last_change()
  intended_moves = try @machine.moves_on(last.position, last.intended)
  typed_moves = try @machine.moves_on(last.position, last.typed)

  // Most paths through a gap lead nowhere, and it's far cheaper to see that than to count them.
  endings = @endings[last.position + 1]
  paths = @lead_up(mistake.first_change(), last, ((intended, typed)) => {
    endings.has((intended_moves[intended], typed_moves[typed]))
  })

  @finish(paths, last)
}

// Follows paths through a mistake's last change and on to the end. Returns the codes that both
// copies accept.
fn Counter.finish(self, paths: Paths, last: Change) -> Codes? {
  intended_moves = try @machine.moves_on(last.position, last.intended)
  typed_moves = try @machine.moves_on(last.position, last.typed)

  var count = Nat.zero(), example: List<Char>? = none
  for (intended, typed), before in paths {
    pair = (intended_moves[intended], typed_moves[typed])
    after = @endings[last.position + 1].get(pair) else continue
    count = count.add(before.count.mul(after.count))
    if example is none { example = before.example + [last.intended] + after.example }
  }

  Codes { count, example: try example }
}

fn beginnings_of(machine: Machine) -> List<Paths> {
  var beginnings: List<Paths> = [Map.of_pairs([((start_state, start_state), empty_path())])]
  for position in 0..machine.format.length() {
    ways = typed_correctly(machine, position)
    beginnings.push(advance(machine, beginnings[position], ways, _ => true))
  }

  beginnings
}

fn endings_of(machine: Machine) -> List<Paths> {
  length = machine.format.length()
  var endings = List.filled(length + 1, Paths())
  for intended in machine.accepting {
    for typed in machine.accepting { endings[length][(intended, typed)] = empty_path() }
  }

  for position in reverse 0..length {
    endings[position] = retreat(machine, endings[position + 1], position)
  }

  endings
}

// Lengthens each path by one position, in each of the ways that are given.
fn advance(machine: Machine, paths: Paths, ways: [Change], is_wanted: fn(Pair) -> Bool) -> Paths {
  var longer = Paths()
  for way in ways {
    intended_moves = machine.moves_on(way.position, way.intended) else continue
    typed_moves = machine.moves_on(way.position, way.typed) else continue
    for (intended, typed), codes in paths {
      pair = (intended_moves[intended], typed_moves[typed])
      if not is_wanted(pair) { continue }
      add_paths(edit longer, pair, codes.count, () => codes.example + [way.intended])
    }
  }

  longer
}

// Returns the endings that start at a position, given those that start at the next one.
fn retreat(machine: Machine, endings: Paths, position: Size) -> Paths {
  var longer = Paths()
  for symbol in machine.format.symbols_at(position) {
    moves = machine.moves_on(position, symbol) else panic("an allowed symbol has moves")
    var sources = Map<State, List<State>>()
    for source, target in moves { sources.get_or_insert(target, []).push(source) }

    for (intended, typed), codes in endings {
      intended_sources = sources.get(intended) else continue
      typed_sources = sources.get(typed) else continue
      for a in intended_sources {
        for b in typed_sources {
          add_paths(edit longer, (a, b), codes.count, () => [symbol] + codes.example)
        }
      }
    }
  }

  longer
}

fn add_paths(edit paths: Paths, pair: Pair, count: Nat, example: fn() -> List<Char>) {
  edit codes = paths.get_or_insert_by(pair, () => Codes { count: Nat.zero(), example: example() })
  codes.count = codes.count.add(count)
}

fn typed_correctly(machine: Machine, position: Size) -> List<Change> {
  machine.format.symbols_at(position)
    .map(symbol => { Change { position, intended: symbol, typed: symbol } })
}

fn empty_path() -> Codes { Codes { count: Nat.from_u64(1), example: [] } }
