// Why following pairs of states gives the counts that trying every code would.
part of paired_states

spec fn count_at(paths: Paths, pair: Pair) -> Int { paths.get(pair)?.count.value() else 0 }

// Whether these are earlier paths, with more for each pair that has one state from each list.
spec fn are_added(
  paths: Paths,
  earlier: Paths,
  intended: [State],
  typed: [State],
  count: Int,
  example: fn() -> List<Char>,
) -> Bool {
  (every a: State {
    every b: State {
      count_at(paths, (a, b))
        == count_at(earlier, (a, b)) + if intended.has(a) and typed.has(b) { count } else { 0 }
    }
  })
    and every pair, codes in paths {
      codes.count.value() > 0
        and (earlier.get(pair)?.example == codes.example
          or (intended.has(pair.0) and typed.has(pair.1) and codes.example == example()))
    }
}

spec fn both_accept(machine: Machine, position: Int, a: Int, b: Int, ending: [Char]) -> Bool {
  machine.accepting.has(machine.run(position, a, ending))
    and machine.accepting.has(machine.run(position, b, ending))
}

// How many endings are accepted from both of two states.
spec fn shared_endings(machine: Machine, position: Int, a: Int, b: Int) -> Int {
  opaque

  claim if a == stuck or b == stuck { result == 0 }

  if not (0 <= position <= machine.format.length()) { return 0 }
  machine.format.endings(position).count(ending => both_accept(machine, position, a, b, ending))
}

// How many of those begin with one of these symbols.
spec fn endings_through(machine: Machine, position: Int, a: Int, b: Int, symbols: [Char]) -> Int {
  symbols.sum(
    symbol => shared_endings(
      machine,
      position + 1,
      machine.next(position, a, symbol),
      machine.next(position, b, symbol),
    )
  )
}

spec fn counts_endings(machine: Machine, position: Int, paths: Paths) -> Bool {
  every a: State {
    every b: State {
      count_at(paths, (a, b)) == shared_endings(machine, position, a, b)
    }
  }
}

proof fn shared_endings_step(machine: Machine, position: Int, a: Int, b: Int) {
  require 0 <= position < machine.format.length()
  claim shared_endings(machine, position, a, b)
    == endings_through(machine, position, a, b, machine.format.symbols_at(position))

  count_by_first_symbol(
    machine.format,
    position,
    ending => both_accept(machine, position, a, b, ending),
  )
  prove every symbol in machine.format.symbols_at(position) {
    machine.format.endings(position + 1)
        .count(ending => both_accept(machine, position, a, b, [symbol] + ending))
      == shared_endings(
        machine,
        position + 1,
        machine.next(position, a, symbol),
        machine.next(position, b, symbol),
      )
  } by {
    shared_endings_after(machine, position, a, b, symbol)
  }
}

proof fn shared_endings_after(machine: Machine, position: Int, a: Int, b: Int, symbol: Char) {
  require 0 <= position < machine.format.length()

  spec x = machine.next(position, a, symbol)
  spec y = machine.next(position, b, symbol)
  spec endings = machine.format.endings(position + 1)
  claim endings.count(ending => both_accept(machine, position, a, b, [symbol] + ending))
    == shared_endings(machine, position + 1, x, y)

  prove every ending in endings { ([symbol] + ending)[1..] == ending }
  prove every ending in endings {
    both_accept(machine, position, a, b, [symbol] + ending)
      == both_accept(machine, position + 1, x, y, ending)
  }

  unfold shared_endings(machine, position + 1, x, y)
}

proof fn valid_codes_are_endings(machine: Machine) {
  claim machine.valid_codes().size == shared_endings(machine, 0, start_state, start_state)

  prove every code in machine.format.all_codes() { code.size == machine.format.length() } by {
    each_code_is_listed_once(machine.format, code)
  }

  unfold shared_endings(machine, 0, start_state, start_state)
}
