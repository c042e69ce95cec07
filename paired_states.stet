// Counts a state machine's missed mistakes exactly, without listing its codes.
//
// Two copies of the machine run side by side. One reads the code that was meant and the other the
// code that was typed, and a mistake is missed if both accept. They agree up to the mistake, and
// read the same symbols after it, so the beginnings and endings of codes are counted just once, for
// each pair of states. That leaves only the few positions that a mistake spans to be followed.
import big { Nat }
import ./figures { Tally }
import ./format { count_by_first_symbol, each_code_is_listed_once }
import ./machine { Machine, State, start_state, stuck }
import ./mistakes { Change, Group, Mistake }
import ./report { Report }

part proofs/paired_states, proofs/counts

// The states of the copy that reads the intended code, and of the one that reads the typed code.
type Pair = (State, State)

// Some codes, or parts of codes: how many there are, and one of them.
data Codes { count: Nat, example: List<Char> }

// The parts of intended codes that lead to each pair, or that lead on from it. Pairs with none are
// left out, which in a good scheme is nearly all of them.
type Paths = Map<Pair, Codes>

// The beginnings that have been followed through a mistake's first change, and on to a position.
type Walk { position: Size, paths: Paths }

// How far each first change has been followed, so that a swap across a wider gap can go on from
// there. Starting again for each width would take time in proportion to the square of the widest.
type Walks = Map<Change, Walk>

type Counter {
  machine: read Machine,
  widest_gap: Size,
  // At each position, the beginnings that lead to a pair with no mistake made.
  beginnings: List<Paths>,
  // At each position, the endings that both copies accept from a pair.
  endings: List<Paths>,
}
  claim are_all_beginnings(@machine, @beginnings)
  claim are_all_endings(@machine, @endings)

pub data NoValidCodes {}

pub NoValidCodes is Shown {
  fn text(self) -> Text { "the scheme accepts no code" }
}

internal fn count(machine: Machine, widest_gap: Size) -> Report fails NoValidCodes {
  spec codes = machine.valid_codes()
  claim fails == (codes.size == 0)
  claim if succeeds {
    result.basis is :all_codes(count) and count.value() == codes.size
  }

  claim if succeeds {
    result.is_complete(machine.format, widest_gap) and is_right(machine, result)
  }

  counter = Counter {
    machine,
    widest_gap,
    beginnings: beginnings_of(machine),
    endings: endings_of(machine),
  }

  proof valid_codes_are_endings(machine)
  valid = counter.endings[0].get((start_state, start_state)) else fail NoValidCodes {}

  var report = Report.new(:all_codes(valid.count), machine.format, widest_gap)
  groups = mistakes.groups(machine.format, widest_gap)

  // Only groups that start alike share walks. Taking those together keeps few walks in memory.
  by_start = groups.group_by(group => group.start())
  for _, alike in by_start {
    invariant report.basis == :all_codes(valid.count)
      and report.has_room_for(machine.format, widest_gap)
    invariant report.covers(groups.filter(group => not _rest.has(group.start())), machine.format)
    invariant is_right(machine, report)

    counter.record_all(alike, edit report)
  }

  report.sort_misses()
  report
}

// Records the mistakes of some groups. It's quickest if narrower gaps come before wider ones.
fn Counter.record_all(self, groups: [Group], edit report: Report) {
  proved require every group in groups { group.fits(@machine.format) }
  claim report.adds_groups_to(old report, groups, @machine.format)
  claim if is_right(@machine, old report) { is_right(@machine, report) }

  var walks = Walks()
  for group in groups { @record(group, edit walks, edit report) }
}

// Records the mistakes of one group.
fn Counter.record(self, group: Group, edit walks: Walks, edit report: Report) {
  proved require group.fits(@machine.format) and are_walks(@machine, walks)
  claim are_walks(@machine, walks)
  claim report.adds_groups_to(old report, [group], @machine.format)
  claim if is_right(@machine, old report) { is_right(@machine, report) }

  to_count = group.mistakes(@machine.format)
  prove every mistake in to_count { mistake.group() == group }
  if to_count.is_empty() { return }

  // The codes that a mistake can be made in are those that are valid when it isn't made.
  first = as_intended(to_count[0].first_change())
  unharmed = @lead_up(first, to_count[0].last_change(), edit walks, _ => true)
  for done, mistake in to_count {
    invariant report.adds_to(old report, to_count[..done])
    invariant if is_right(@machine, old report) { is_right(@machine, report) }

    spec harmless = Slip {
      first: as_intended(mistake.first_change()),
      last: as_intended(mistake.last_change()),
    }

    proof misses_of_harmless(@machine, harmless, mistake)
    possible = @finish(unharmed, as_intended(mistake.last_change()))
    missed = if possible is none { none } else { @missed(mistake, edit walks) }
    caught = (possible?.count else Nat.zero()).checked_sub(missed?.count else Nat.zero())
      else panic("a mistake is only missed where it can be made")
    report.record(mistake, Tally { caught, missed: missed?.count else Nat.zero() }, missed?.example)
  }
}

// Returns a change that types the intended symbol after all.
fn as_intended(change: Change) -> Change { Change { ..change, typed: change.intended } }

// Follows every beginning through a mistake's first change and its gap, to just before its last.
// The result has at least the pairs that are wanted.
fn Counter.lead_up(
  self,
  first: Change,
  last: Change,
  edit walks: Walks,
  is_wanted: fn(Pair) -> Bool,
) -> Paths {
  proved require first.position <= last.position < @machine.format.length()
  proved require are_walks(@machine, walks)
  claim are_walks(@machine, walks)
  claim every slip: Slip {
    if slip.first == first
        and slip.last.position == last.position
        and slip.needs_only(@machine, last.position, is_wanted) {
      slip.is_led_by(@machine, last.position, result)
    }
  }

  if first.position == last.position { return @beginnings[first.position] }
  walk = @resume(first, walks.swap_remove(first), last.position)
  if @is_widest(first, last) {
    return @walk_to_wanted(first, walk, last.position, is_wanted)
  }

  // A saved walk mustn't be pruned. `is_wanted` only knows about a last change at this position,
  // and a pair that it would drop may still lead to a miss across a wider gap.
  saved = @walk_to(first, walk, last.position)
  walks[first] = saved
  saved.paths
}

// Whether no mistake that starts with `first` is examined across a wider gap than this one.
fn Counter.is_widest(self, first: Change, last: Change) -> Bool {
  last.position >= min(first.position + @widest_gap + 1, @machine.format.length() - 1)
}

// Returns an earlier walk if it hasn't gone past `end`, or else starts a new one.
fn Counter.resume(self, first: Change, take earlier: Walk?, end: Size) -> Walk {
  proved require first.position < end < @machine.format.length()
  proved require if earlier is some(walk) { are_after(@machine, first, walk.position, walk.paths) }
  claim result.position <= end and are_after(@machine, first, result.position, result.paths)

  if earlier is some(walk) and walk.position <= end { return walk }
  paths = advance(@machine, @beginnings[first.position], first.position, [first], _ => true)
  Walk { position: first.position + 1, paths }
}

// Follows a walk on to `end`, and keeps every pair.
fn Counter.walk_to(self, first: Change, take walk: Walk, end: Size) -> Walk {
  proved require walk.position <= end < @machine.format.length()
  proved require are_after(@machine, first, walk.position, walk.paths)
  claim result.position == end and are_after(@machine, first, end, result.paths)

  var paths = take walk.paths
  for position in walk.position..end {
    invariant are_after(@machine, first, position, paths)

    paths = advance(@machine, paths, position, typed_correctly(@machine, position), _ => true)
  }

  Walk { position: end, paths }
}

// Follows a walk on to `end`, and saves work by dropping the unwanted pairs in its last step.
fn Counter.walk_to_wanted(
  self,
  first: Change,
  take walk: Walk,
  end: Size,
  is_wanted: fn(Pair) -> Bool,
) -> Paths {
  proved require walk.position <= end < @machine.format.length()
  proved require are_after(@machine, first, walk.position, walk.paths)
  claim every slip: Slip {
    if slip.first == first
        and slip.last.position == end
        and slip.needs_only(@machine, end, is_wanted) {
      slip.is_led_by(@machine, end, result)
    }
  }

  if walk.position == end { return walk.paths }
  Walk { position, paths } = @walk_to(first, walk, end - 1)
  advance(@machine, paths, position, typed_correctly(@machine, position), is_wanted)
}

// Returns the codes in which a mistake is missed.
fn Counter.missed(self, mistake: Mistake, edit walks: Walks) -> Codes? {
  proved require mistake.group().fits(@machine.format) and are_walks(@machine, walks)
  claim are_walks(@machine, walks)
  claim count_of(result)
    == mistake.times_missed(@machine.valid_codes(), code => @machine.passes(code))
  claim if result is some(codes) {
    codes.count.value() > 0 and is_missed_in(@machine, mistake, codes.example)
  }

  last = mistake.last_change()
  spec slip = Slip { first: mistake.first_change(), last }
  proof misses_of_mistake(@machine, slip, mistake)
  proof if not slip.is_allowed(@machine) { misses_if_blocked(@machine, slip, 0) }
  intended_moves = try @machine.moves_on(last.position, last.intended)
  typed_moves = try @machine.moves_on(last.position, last.typed)

  // Most paths through a gap lead nowhere, and it's far cheaper to see that than to count them.
  endings = @endings[last.position + 1]
  proof misses_at_last(@machine, slip, endings)
  paths = @lead_up(mistake.first_change(), last, edit walks, ((intended, typed)) => {
    endings.has((intended_moves[intended], typed_moves[typed]))
  })

  prove slip.is_led_by(@machine, last.position, paths)
  found = @finish(paths, last)
  proof if found is some(codes) { slip_is_mistake(@machine, slip, mistake, codes.example) }
  found
}

// Follows paths through a mistake's last change and on to the end. Returns the codes that both
// copies accept.
fn Counter.finish(self, paths: Paths, last: Change) -> Codes? {
  proved require last.position < @machine.format.length()
  claim every slip: Slip {
    if slip.last == last and slip.is_led_by(@machine, last.position, paths) {
      count_of(result) == slip.misses(@machine)
    }
  }

  claim every slip: Slip {
    if slip.last == last
        and slip.has_beginnings(@machine, last.position, paths)
        and result is some(codes) {
      codes.count.value() > 0 and slip.is_missed_in(@machine, codes.example)
    }
  }

  spec endings = @endings[last.position + 1]
  prove every slip: Slip {
    if slip.last == last {
      slip.ends_with(@machine, endings)
        and (slip.is_allowed(@machine) or slip.misses(@machine) == 0)
    }
  } by {
    misses_at_last(@machine, slip, endings)
    if not slip.is_allowed(@machine) { misses_if_blocked(@machine, slip, 0) }
  }

  intended_moves = try @machine.moves_on(last.position, last.intended)
  typed_moves = try @machine.moves_on(last.position, last.typed)

  var count = Nat.zero(), example: List<Char>? = none
  for (intended, typed), before in paths {
    invariant example is not none or count.value() == 0
    invariant every slip: Slip {
      if slip.last == last {
        count.value() + slip.misses_ahead(@machine, last.position, _rest.entry_list())
          == slip.misses_ahead(@machine, last.position, paths.entry_list())
      }
    }

    invariant every slip: Slip {
      if slip.last == last
          and slip.has_beginnings(@machine, last.position, paths)
          and example is some(code) {
        count.value() > 0 and slip.is_missed_in(@machine, code)
      }
    }

    pair = (intended_moves[intended], typed_moves[typed])
    after = @endings[last.position + 1].get(pair) else continue
    prove every slip: Slip {
      if slip.last == last and slip.has_beginnings(@machine, last.position, paths) {
        before.count.value() * after.count.value() > 0
          and slip.is_missed_in(@machine, before.example + [last.intended] + after.example)
      }
    } by {
      parts_join(@machine, slip, (intended, typed), before.example, after.example)
    }

    count = count.add(before.count.mul(after.count))
    if example is none { example = before.example + [last.intended] + after.example }
  }

  Codes { count, example: try example }
}

fn beginnings_of(machine: Machine) -> List<Paths> {
  claim are_all_beginnings(machine, result)

  var beginnings: List<Paths> = [Map.of_pairs([((start_state, start_state), empty_path())])]
  for position in 0..machine.format.length() {
    invariant beginnings.size == position + 1
    invariant every at, paths in beginnings { are_beginnings(machine, at, paths) }

    ways = typed_correctly(machine, position)
    beginnings.push(advance(machine, beginnings[position], position, ways, _ => true))
  }

  beginnings
}

fn endings_of(machine: Machine) -> List<Paths> {
  claim are_all_endings(machine, result)

  length = machine.format.length()
  var endings = List.filled(length + 1, Paths())
  endings[length] = accepting_pairs(machine)
  for position in reverse 0..length {
    invariant every at in position..length + 1 {
      are_endings(machine, at, endings[at]) and counts_endings(machine, at, endings[at])
    }

    endings[position] = retreat(machine, endings[position + 1], position)
  }

  endings
}

fn accepting_pairs(machine: Machine) -> Paths {
  claim are_endings(machine, machine.format.length(), result)
  claim counts_endings(machine, machine.format.length(), result)

  var paths = Paths()
  states = machine.accepting.keys()
  add_to_each(edit paths, states, states, Nat.from_u64(1), () => [])
  prove every a: State {
    every b: State {
      count_at(paths, (a, b)) == shared_endings(machine, machine.format.length(), a, b)
    }
  } by {
    unfold shared_endings(machine, machine.format.length(), a, b)
  }

  paths
}

// Lengthens each path by one position, in each of the ways that are given.
fn advance(
  machine: Machine,
  paths: Paths,
  position: Size,
  ways: [Change],
  is_wanted: fn(Pair) -> Bool,
) -> Paths {
  claim every slip: Slip {
    if slip.continues(machine, position, paths, ways, is_wanted) {
      slip.is_led_by(machine, position + 1, result)
    }
  } by {
    misses_ahead_step(machine, slip, position, paths.entry_list())
  }

  var longer = Paths()
  for done, way in ways {
    invariant every slip: Slip {
      if slip.continues(machine, position, paths, ways, is_wanted) {
        slip.has_beginnings(machine, position + 1, longer)
          and slip.misses_ahead(machine, position + 1, longer.entry_list())
            == slip.misses_ahead_by_all(machine, position, paths, ways[..done])
      }
    }

    intended_moves = machine.moves_on(position, way.intended) else continue
    typed_moves = machine.moves_on(position, way.typed) else continue
    for (intended, typed), codes in paths {
      invariant every slip: Slip {
        if slip.continues(machine, position, paths, ways, is_wanted) {
          slip.has_beginnings(machine, position + 1, longer)
            and slip.misses_ahead(machine, position + 1, longer.entry_list())
                + slip.misses_ahead_by(machine, position, _rest.entry_list(), way)
              == slip.misses_ahead_by_all(machine, position, paths, ways[..done + 1])
        }
      }

      pair = (intended_moves[intended], typed_moves[typed])
      if not is_wanted(pair) { continue }
      prove every slip: Slip {
        if slip.continues(machine, position, paths, ways, is_wanted) {
          slip.leads_to(machine, codes.example + [way.intended], pair)
        }
      } by {
        runs_join(machine, slip, 0, start_state, codes.example, [way.intended])
      }

      spec before = longer
      add_paths(edit longer, pair, codes.count, () => codes.example + [way.intended])
      prove every slip: Slip {
        slip.misses_ahead(machine, position + 1, longer.entry_list())
          == slip.misses_ahead(machine, position + 1, before.entry_list())
            + codes.count.value() * slip.misses_by(machine, position, (intended, typed), way)
      } by {
        misses_ahead_of_added(
          machine,
          slip,
          position + 1,
          longer.entry_list(),
          before.entry_list(),
          pair,
          codes.count.value(),
        )
      }
    }
  }

  longer
}

// Returns the endings that start at a position, given those that start at the next one.
fn retreat(machine: Machine, endings: Paths, position: Size) -> Paths {
  proved require position < machine.format.length()
  proved require are_endings(machine, position + 1, endings)
    and counts_endings(machine, position + 1, endings)
  claim are_endings(machine, position, result) and counts_endings(machine, position, result)

  var longer = Paths()
  symbols = machine.format.symbols_at(position)
  for done, symbol in symbols {
    invariant are_endings(machine, position, longer)
    invariant every a: State {
      every b: State {
        count_at(longer, (a, b)) == endings_through(machine, position, a, b, symbols[..done])
      }
    }

    moves = machine.moves_on(position, symbol) else panic("an allowed symbol has moves")
    sources = sources_of(moves)
    spec before = longer
    for (intended, typed), codes in endings {
      invariant are_endings(machine, position, longer)
      invariant every a: State {
        every b: State {
          is_done = a < moves.size and b < moves.size and not _rest.has((moves[a], moves[b]))
          count_at(longer, (a, b))
            == count_at(before, (a, b))
              + if is_done { count_at(endings, (moves[a], moves[b])) } else { 0 }
        }
      }

      intended_sources = sources.get(intended) else continue
      typed_sources = sources.get(typed) else continue
      add_to_each(
        edit longer,
        intended_sources,
        typed_sources,
        codes.count,
        () => [symbol] + codes.example,
      )
    }
  }

  prove every a: State {
    every b: State {
      count_at(longer, (a, b)) == shared_endings(machine, position, a, b)
    }
  } by {
    shared_endings_step(machine, position, a, b)
  }

  longer
}

// Returns the states that lead to each state.
fn sources_of(moves: [State]) -> Map<State, List<State>> {
  claim are_sources(result, moves)

  var sources = Map<State, List<State>>()
  for done, next in moves {
    invariant are_sources(sources, moves[..done])

    sources.get_or_insert(next, []).push(done)
  }

  sources
}

// Adds the same paths to each pair that has one state from each list.
fn add_to_each(
  edit paths: Paths,
  intended: [State],
  typed: [State],
  count: Nat,
  example: fn() -> List<Char>,
) {
  proved require count.value() > 0 and every _, codes in paths { codes.count.value() > 0 }
  proved require intended.all_distinct(state => state) and typed.all_distinct(state => state)
  claim are_added(paths, old paths, intended, typed, count.value(), example)

  for row, x in intended {
    invariant are_added(paths, old paths, intended[..row], typed, count.value(), example)

    spec before = paths
    for column, y in typed {
      invariant are_added(paths, before, [x], typed[..column], count.value(), example)

      add_paths(edit paths, (x, y), count, example)
    }
  }
}

fn add_paths(edit paths: Paths, pair: Pair, count: Nat, example: fn() -> List<Char>) {
  claim paths.get(pair) is some(codes)
    and codes.count.value() == count_at(old paths, pair) + count.value()
  claim paths[pair].example
    == if (old paths).get(pair) is some(was) { was.example } else { example() }
  claim every other: Pair { other == pair or paths.get(other) == (old paths).get(other) }
  claim is_added(paths.entry_list(), (old paths).entry_list(), pair, count.value())

  edit codes = paths.get_or_insert_by(pair, () => Codes { count: Nat.zero(), example: example() })
  codes.count = codes.count.add(count)
}

fn typed_correctly(machine: Machine, position: Size) -> List<Change> {
  machine.format.symbols_at(position)
    .map(symbol => { Change { position, intended: symbol, typed: symbol } })
}

fn empty_path() -> Codes { Codes { count: Nat.from_u64(1), example: [] } }
