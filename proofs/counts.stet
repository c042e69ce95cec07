// Why following pairs of states gives the counts that trying every code would.
//
// Going backward, each pair's count is the number of endings that both of its states accept. Going
// forward, each pair's count of beginnings is multiplied by the misses that can follow from it. No
// step changes the total, which starts as all of a slip's misses, and is what `finish` adds up.
part of paired_states

spec fn count_of(codes: Codes?) -> Int { codes?.count.value() else 0 }
spec fn count_at(paths: Paths, pair: Pair) -> Int { paths.get(pair)?.count.value() else 0 }

// Whether these are earlier paths, with more for each pair that has one state from each list.
spec fn are_added(
  paths: Paths,
  earlier: Paths,
  intended: [State],
  typed: [State],
  count: Int,
  example: fn() -> List<Char>,
) -> Bool {
  (every a: State {
    every b: State {
      count_at(paths, (a, b))
        == count_at(earlier, (a, b)) + if intended.has(a) and typed.has(b) { count } else { 0 }
    }
  })
    and every pair, codes in paths {
      codes.count.value() > 0
        and (earlier.get(pair)?.example == codes.example
          or (intended.has(pair.0) and typed.has(pair.1) and codes.example == example()))
    }
}

spec fn both_accept(machine: Machine, position: Int, a: Int, b: Int, ending: [Char]) -> Bool {
  machine.accepting.has(machine.run(position, a, ending))
    and machine.accepting.has(machine.run(position, b, ending))
}

// How many endings are accepted from both of two states.
spec fn shared_endings(machine: Machine, position: Int, a: Int, b: Int) -> Int {
  opaque

  claim if a == stuck or b == stuck { result == 0 }

  if not (0 <= position <= machine.format.length()) { return 0 }
  machine.format.endings(position).count(ending => both_accept(machine, position, a, b, ending))
}

// How many of those begin with one of these symbols.
spec fn endings_through(machine: Machine, position: Int, a: Int, b: Int, symbols: [Char]) -> Int {
  symbols.sum(
    symbol => shared_endings(
      machine,
      position + 1,
      machine.next(position, a, symbol),
      machine.next(position, b, symbol),
    )
  )
}

spec fn counts_endings(machine: Machine, position: Int, paths: Paths) -> Bool {
  every a: State {
    every b: State {
      count_at(paths, (a, b)) == shared_endings(machine, position, a, b)
    }
  }
}

proof fn shared_endings_step(machine: Machine, position: Int, a: Int, b: Int) {
  require 0 <= position < machine.format.length()
  claim shared_endings(machine, position, a, b)
    == endings_through(machine, position, a, b, machine.format.symbols_at(position))

  count_by_first_symbol(
    machine.format,
    position,
    ending => both_accept(machine, position, a, b, ending),
  )
  prove every symbol in machine.format.symbols_at(position) {
    machine.format.endings(position + 1)
        .count(ending => both_accept(machine, position, a, b, [symbol] + ending))
      == shared_endings(
        machine,
        position + 1,
        machine.next(position, a, symbol),
        machine.next(position, b, symbol),
      )
  } by {
    shared_endings_after(machine, position, a, b, symbol)
  }
}

proof fn shared_endings_after(machine: Machine, position: Int, a: Int, b: Int, symbol: Char) {
  require 0 <= position < machine.format.length()

  spec x = machine.next(position, a, symbol)
  spec y = machine.next(position, b, symbol)
  spec endings = machine.format.endings(position + 1)
  claim endings.count(ending => both_accept(machine, position, a, b, [symbol] + ending))
    == shared_endings(machine, position + 1, x, y)

  prove every ending in endings {
    both_accept(machine, position, a, b, [symbol] + ending)
      == both_accept(machine, position + 1, x, y, ending)
  }
}

proof fn valid_codes_are_endings(machine: Machine) {
  claim machine.valid_codes().size == shared_endings(machine, 0, start_state, start_state)

  prove every code in machine.format.all_codes() { code.size == machine.format.length() } by {
    each_code_is_listed_once(machine.format, code)
  }
}

// How many endings make a code that the slip is missed in, after a beginning that leads to a and b.
spec fn Slip.misses_from(self, machine: Machine, position: Int, a: Int, b: Int) -> Int {
  opaque

  claim if a == stuck or b == stuck { result == 0 }

  if not (0 <= position <= machine.format.length()) { return 0 }
  machine.format.endings(position).count(ending => @is_missed_from(machine, position, a, b, ending))
}

spec fn Slip.is_missed_from(
  self,
  machine: Machine,
  position: Int,
  a: Int,
  b: Int,
  ending: [Char],
) -> Bool {
  machine.accepting.has(machine.run(position, a, ending))
    and machine.accepting.has(@run(machine, position, b, ending))
}

spec fn Slip.misses(self, machine: Machine) -> Int {
  @misses_from(machine, 0, start_state, start_state)
}

// How many of the misses from a pair go on in one way.
spec fn Slip.misses_by(self, machine: Machine, position: Int, pair: Pair, way: Change) -> Int {
  @misses_from(
    machine,
    position + 1,
    machine.next(position, pair.0, way.intended),
    machine.next(position, pair.1, way.typed),
  )
}

// How many misses these beginnings lead to. The proof keeps this the same at each position.
spec fn Slip.misses_ahead(
  self,
  machine: Machine,
  position: Int,
  entries: [MapEntry<Pair, Codes>],
) -> Int {
  entries.sum(
    entry => entry.value.count.value() * @misses_from(machine, position, entry.key.0, entry.key.1)
  )
}

spec fn Slip.misses_ahead_by(
  self,
  machine: Machine,
  position: Int,
  entries: [MapEntry<Pair, Codes>],
  way: Change,
) -> Int {
  entries.sum(entry => entry.value.count.value() * @misses_by(machine, position, entry.key, way))
}

spec fn Slip.misses_ahead_by_all(
  self,
  machine: Machine,
  position: Int,
  paths: Paths,
  ways: [Change],
) -> Int {
  ways.sum(way => @misses_ahead_by(machine, position, paths.entry_list(), way))
}

// The ways that a code can go on at a position, if the slip is to be made in it.
spec fn Slip.ways(self, machine: Machine, position: Size) -> [Change] {
  require position < machine.format.length()

  if @change_at(position) is some(change) { return [change] }
  machine.format.symbols_at(position)
    .map(symbol => Change { position, intended: symbol, typed: symbol })
}

// Whether the slip is never missed from a pair that isn't wanted.
spec fn Slip.needs_only(
  self,
  machine: Machine,
  position: Int,
  is_wanted: fn(Pair) -> Bool,
) -> Bool {
  every pair: Pair {
    if is_wanted(pair) returns false { @misses_from(machine, position, pair.0, pair.1) == 0 }
  }
}

proof fn misses_after(machine: Machine, slip: Slip, position: Int, a: Int, b: Int, symbol: Char) {
  require 0 <= position < machine.format.length()

  spec x = machine.next(position, a, symbol)
  spec y = slip.next(machine, position, b, symbol)
  spec endings = machine.format.endings(position + 1)
  claim endings.count(ending => slip.is_missed_from(machine, position, a, b, [symbol] + ending))
    == slip.misses_from(machine, position + 1, x, y)

  prove every ending in endings {
    slip.is_missed_from(machine, position, a, b, [symbol] + ending)
      == slip.is_missed_from(machine, position + 1, x, y, ending)
  }
}

proof fn sum_of_one(symbols: [Char], only: Char, amount: fn(Char) -> Int) {
  require symbols.all_distinct(symbol => symbol)
  require every symbol in symbols { symbol == only or amount(symbol) == 0 }
  claim symbols.sum(amount) == if symbols.has(only) { amount(only) } else { 0 }

  if symbols.size > 0 { sum_of_one(symbols[..symbols.size - 1], only, amount) }
}

proof fn misses_step(machine: Machine, slip: Slip, position: Size, pair: Pair) {
  require position < machine.format.length()
  claim slip.misses_from(machine, position, pair.0, pair.1)
    == slip.ways(machine, position).sum(way => slip.misses_by(machine, position, pair, way))

  (a, b) = pair
  symbols = machine.format.symbols_at(position)
  count_by_first_symbol(
    machine.format,
    position,
    ending => slip.is_missed_from(machine, position, a, b, ending),
  )
  prove every symbol in symbols {
    machine.format.endings(position + 1)
        .count(ending => slip.is_missed_from(machine, position, a, b, [symbol] + ending))
      == slip.misses_through(machine, position, pair, symbol)
  } by {
    misses_after(machine, slip, position, a, b, symbol)
  }

  prove slip.misses_from(machine, position, a, b)
      == symbols.sum(symbol => slip.misses_through(machine, position, pair, symbol)) by {
    unfold slip.misses_from(machine, position, a, b)
  }

  if slip.change_at(position) is some(change) {
    sum_of_one(
      symbols,
      change.intended,
      symbol => slip.misses_through(machine, position, pair, symbol),
    )
  }
}

spec fn Slip.misses_through(
  self,
  machine: Machine,
  position: Int,
  pair: Pair,
  symbol: Char,
) -> Int {
  @misses_from(
    machine,
    position + 1,
    machine.next(position, pair.0, symbol),
    @next(machine, position, pair.1, symbol),
  )
}

proof fn misses_ahead_step(
  machine: Machine,
  slip: Slip,
  position: Size,
  entries: [MapEntry<Pair, Codes>],
) {
  require position < machine.format.length()

  spec ways = slip.ways(machine, position)
  claim slip.misses_ahead(machine, position, entries)
    == ways.sum(way => slip.misses_ahead_by(machine, position, entries, way))

  if entries.last() is some(entry) {
    misses_ahead_step(machine, slip, position, entries[..entries.size - 1])
    misses_step(machine, slip, position, entry.key)
    misses_ahead_of_last(machine, slip, position, entries, ways)
  }
}

proof fn misses_ahead_of_last(
  machine: Machine,
  slip: Slip,
  position: Size,
  entries: [MapEntry<Pair, Codes>],
  ways: [Change],
) {
  require entries.size > 0

  spec last = entries[entries.size - 1]
  claim ways.sum(way => slip.misses_ahead_by(machine, position, entries, way))
    == ways.sum(way => slip.misses_ahead_by(machine, position, entries[..entries.size - 1], way))
      + last.value.count.value() * ways.sum(way => slip.misses_by(machine, position, last.key, way))

  if ways.size > 0 {
    misses_ahead_of_last(machine, slip, position, entries, ways[..ways.size - 1])
  }
}

// Whether these are some earlier entries, with `count` more paths for one pair.
spec fn is_added(
  entries: [MapEntry<Pair, Codes>],
  earlier: [MapEntry<Pair, Codes>],
  pair: Pair,
  count: Int,
) -> Bool {
  if earlier.find_where(entry => entry.key == pair) is some(at) {
    entries.size == earlier.size
      and entries == earlier.with_item_at(at, entries[at])
      and entries[at].key == pair
      and entries[at].value.count.value() == earlier[at].value.count.value() + count
  } else {
    entries.last() is some(entry)
      and entries == earlier + [entry]
      and entry.key == pair
      and entry.value.count.value() == count
  }
}

proof fn misses_ahead_of_added(
  machine: Machine,
  slip: Slip,
  position: Int,
  entries: [MapEntry<Pair, Codes>],
  earlier: [MapEntry<Pair, Codes>],
  pair: Pair,
  count: Int,
) {
  require is_added(entries, earlier, pair, count)
  claim slip.misses_ahead(machine, position, entries)
    == slip.misses_ahead(machine, position, earlier)
      + count * slip.misses_from(machine, position, pair.0, pair.1)
}

// Past the slip, both copies read the same symbols.
proof fn misses_past_slip(machine: Machine, slip: Slip, a: Int, b: Int) {
  spec position = slip.last.position + 1
  claim slip.misses_from(machine, position, a, b) == shared_endings(machine, position, a, b)
}

// Whether these are the endings that the slip is missed with, once its last change is made.
spec fn Slip.ends_with(self, machine: Machine, endings: Paths) -> Bool {
  every pair: Pair {
    a = machine.next(@last.position, pair.0, @last.intended)
    b = machine.next(@last.position, pair.1, @last.typed)
    @misses_from(machine, @last.position, pair.0, pair.1)
      == if a == stuck or b == stuck { 0 } else { count_at(endings, (a, b)) }
  }
}

proof fn misses_at_last(machine: Machine, slip: Slip, endings: Paths) {
  spec last = slip.last

  require last.position < machine.format.length(),
    counts_endings(machine, last.position + 1, endings)

  claim slip.ends_with(machine, endings)

  prove every pair: Pair {
    slip.misses_from(machine, last.position, pair.0, pair.1) == shared_endings(
      machine,
      last.position + 1,
      machine.next(last.position, pair.0, last.intended),
      machine.next(last.position, pair.1, last.typed),
    )
  } by {
    misses_step(machine, slip, last.position, pair)
    misses_past_slip(
      machine,
      slip,
      machine.next(last.position, pair.0, last.intended),
      machine.next(last.position, pair.1, last.typed),
    )
  }
}

proof fn misses_are_counted(machine: Machine, slip: Slip) {
  claim slip.misses(machine)
    == machine.format.all_codes().count(code => slip.is_missed_in(machine, code))

  prove every code in machine.format.all_codes() { code.size == machine.format.length() } by {
    each_code_is_listed_once(machine.format, code)
  }

  unfold slip.misses_from(machine, 0, start_state, start_state)
}

proof fn misses_of_mistake(machine: Machine, slip: Slip, mistake: Mistake) {
  require slip.first == mistake.first_change(), slip.last == mistake.last_change()
  require slip.last.position < machine.format.length()
  claim slip.misses(machine)
    == mistake.times_missed(machine.valid_codes(), code => machine.passes(code))

  misses_are_counted(machine, slip)
  prove every code in machine.format.all_codes() {
    slip.is_missed_in(machine, code) == is_missed_in(machine, mistake, code)
  } by {
    slip_is_mistake(machine, slip, mistake, code)
  }
}

// A slip that changes nothing is missed in every valid code that it can be made in.
proof fn misses_of_harmless(machine: Machine, slip: Slip, mistake: Mistake) {
  require slip.first == as_intended(mistake.first_change()),
    slip.last == as_intended(mistake.last_change())
  require slip.last.position < machine.format.length()
  claim slip.misses(machine) == mistake.times_made(machine.valid_codes())

  misses_are_counted(machine, slip)
  prove every code in machine.format.all_codes() {
    slip.is_missed_in(machine, code) == (machine.passes(code) and mistake.can_be_made_in(code))
  } by {
    if machine.passes(code) { reads_typed(machine, slip, code, code, 0, start_state) }
  }
}

spec fn Slip.is_allowed(self, machine: Machine) -> Bool {
  machine.format.allows_at(@last.position, @last.intended)
    and machine.format.allows_at(@last.position, @last.typed)
}

// A slip is never missed if its last change has a symbol that isn't allowed there.
proof fn misses_if_blocked(machine: Machine, slip: Slip, position: Size) {
  spec last = slip.last

  require position <= last.position < machine.format.length()
  require not slip.is_allowed(machine)
  decreases last.position - position

  claim every other: Pair { slip.misses_from(machine, position, other.0, other.1) == 0 } by {
    misses_step(machine, slip, position, other)
  }

  if position < last.position { misses_if_blocked(machine, slip, position + 1) }
}
