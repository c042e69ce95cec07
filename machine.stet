// A checking scheme as a state machine, which reads a code from left to right.
import ./format { Format }

part state_limit, proofs/machine

// States are numbered separately at each position, in the order in which they were found.
internal type State = Size

internal const start_state: State = 0

// For each symbol that a position allows, the state that it leads to from each state.
type Moves = Map<Char, List<State>>

pub type Machine {
  pub readonly format: Format,
  moves: List<Moves>,
  internal accepting: Set<State>,
  // How many states there are at each position, and at the end.
  state_counts: ProofOnly<List<Int>>,
} where moves.size == format.length()
  claim every position, moves in @moves {
    every symbol: Char { moves.has(symbol) == @format.allows_at(position, symbol) }
  }

  // No move leads to a state that isn't there.
  claim @state_counts.size == @moves.size + 1
    and start_state < @state_counts[0]
    and every position, moves in @moves {
      are_in_range(moves, @state_counts[position], @state_counts[position + 1])
    }

// Builds a machine by following `step` from `start` to each state that a code can reach. `step` is
// given a state, a position and the value of the symbol there, and returns the next state. A code
// is valid if it fits the format and `accepts` its last state.
//
// Keep the states few, by reducing a sum by its modulus at each step. This fails as soon as it
// finds more than `max_states` at one position, whether or not a valid code passes through them.
pub fn Machine.new<S: Key + Copy + Owned>(
  take format: Format,
  take start: S,
  step: fn(S, Int, Int) -> S,
  accepts: fn(S) -> Bool,
  max_states: StateLimit = 2000,
) -> Machine fails TooManyStates {
  claim if succeeds { identical(result.format, format) }
  claim if succeeds {
    every code: List<Char> {
      every trace: List<S> {
        if format.allows(code) and is_trace(trace, format, start, step, code) {
          result.passes(code) == accepts(trace[code.size])
        }
      }
    }
  }

  // It's refused just if some position has too many states, and the failure names the first.
  claim if succeeds { is_never_over(max_states, format, start, step) }
  claim if fails TooManyStates { max_states: limit, position } {
    limit == max_states and is_first_over(limit, position, format, start, step)
  }

  var states: List<S> = [start], moves = List<Moves>()
  spec var layers: List<List<S>> = [states]  // The states that were found at each position.
  for position in 0..format.length() {
    invariant moves.size == position and layers.size == position + 1
    invariant layers[0] == [old start] and layers[position] == states
    invariant every at, moves_there in moves {
      (every symbol: Char { moves_there.has(symbol) == format.allows_at(at, symbol) })
        and are_in_range(moves_there, layers[at].size, layers[at + 1].size)
    }

    // A line that names `step` says nothing if that has effects, so the ranges are stated apart.
    invariant every at, moves_there in moves {
      follow_step(moves_there, format, at, layers[at], layers[at + 1], step)
    }

    invariant every layer in layers { layer.size <= Size.max_items() }
    invariant every at in 0..position {
      layers[at + 1].size <= max_states
        and are_next_states(layers[at + 1], layers[at], format, at, step)
        and has_next_states(layers[at + 1], layers[at], format, at, step)
    }

    // If this position is refused, these show that it's the first one over the limit.
    prove are_reached_within(layers[1..], max_states, format, old start, step)
    prove states_before(position, layers[1..], old start) == states
    prove layers[1..].size == position
      and every layer in layers[1..] { layer.size <= Size.max_items() }

    (moves_here, next_states) = read_position(format, position, states, max_states, step)
    prove are_next_states(next_states, states, format, position, step)
    prove has_next_states(next_states, states, format, position, step)
    moves.push(moves_here)
    states = next_states
    spec layers = layers + [states]
  }

  prove is_never_over(max_states, format, old start, step) by {
    prove any reached: List<List<S>> { reached == layers[1..] }
    prove every reached: List<List<S>> {
      if reached == layers[1..] {
        are_reached_within(reached, max_states, format, old start, step)
      }
    }
  }

  var accepting = Set<State>()
  for number, state in states {
    invariant every each: Int {
      accepting.has(each) == (0 <= each < number and accepts(states[each]))
    }

    if accepts(state) { accepting.add(number) }
  }

  machine = Machine {
    format,
    moves,
    accepting,
    state_counts: proof_only(layers.map(layer => layer.size)),
  }

  prove every code: List<Char> {
    every trace: List<S> {
      if machine.format.allows(code) and is_trace(trace, machine.format, old start, step, code) {
        machine.passes(code) == accepts(trace[code.size])
      }
    }
  } by {
    prove every at, symbol in code {
      machine.moves[at].has(symbol)
        and leads(
          machine.moves[at][symbol],
          layers[at],
          layers[at + 1],
          state => step(state, at, machine.format.value_of(symbol)),
        )
    }

    follows_trace(machine, layers, code, trace, 0, start_state)
  }

  machine
}

// Returns the moves from some states on each symbol that a position allows, and the states that
// they lead to.
fn read_position<S: Key + Copy + Owned>(
  format: Format,
  position: Size,
  states: [S],
  max_states: StateLimit,
  step: fn(S, Int, Int) -> S,
) -> (Moves, List<S>) fails TooManyStates {
  proved require position < format.length()
  claim if succeeds {
    (every symbol: Char { result.0.has(symbol) == format.allows_at(position, symbol) })
      and are_in_range(result.0, states.size, result.1.size)
      and result.1.size <= max_states
  }

  claim if succeeds {
    follow_step(result.0, format, position, states, result.1, step)
      and are_next_states(result.1, states, format, position, step)
      and has_next_states(result.1, states, format, position, step)
  }

  claim if fails TooManyStates { max_states: limit, position: at } {
    limit == max_states and at == position and is_over(limit, states, format, position, step)
  }

  var numbers = Map<S, State>(), moves = Moves()
  symbols = format.symbols_at(position)
  for done, symbol in symbols {
    invariant every each: Char { moves.has(each) == symbols[..done].has(each) }
    invariant is_numbered(numbers) and are_in_range(moves, states.size, numbers.size)
    invariant numbers.size <= max_states
    invariant follow_step(moves, format, position, states, numbers.keys(), step)
    invariant are_next_states(numbers.keys(), states, format, position, step)

    value = format.alphabet.find(symbol) else panic("an allowed symbol is in the alphabet")
    targets = number_all(states, edit numbers, max_states, state => step(state, position, value))
    prove are_next_states(numbers.keys(), states, format, position, step)
    moves[symbol] = targets else fail TooManyStates { max_states, position }
  }

  (moves, numbers.keys())
}

// Returns the number of the state that each state leads to, and numbers those that are new. Returns
// none as soon as that makes more than `max_states`.
fn number_all<S: Key + Copy + Owned>(
  states: [S],
  edit numbers: Map<S, State>,
  max_states: StateLimit,
  step: fn(S) -> S,
) -> List<State>? {
  proved require is_numbered(numbers) and numbers.size <= max_states
  claim (result is none) == (numbers.size > max_states)
  claim every found in numbers.keys() {
    (old numbers).keys().has(found) or any state in states { found == step(state) }
  }

  claim is_numbered(numbers) and (old numbers).keys().is_prefix_of(numbers.keys())
  claim if result is some(targets) {
    targets.size == states.size and every target in targets { target < numbers.size }
  }

  claim if result is some(targets) { leads(targets, states, numbers.keys(), step) }

  var targets = List<State>()
  for done, state in states {
    invariant is_numbered(numbers) and (old numbers).keys().is_prefix_of(numbers.keys())
    invariant leads(targets, states[..done], numbers.keys(), step)
    invariant numbers.size <= max_states
    invariant every found in numbers.keys() {
      (old numbers).keys().has(found) or any each in states { found == step(each) }
    }

    targets.push(numbers.get_or_insert(step(state), numbers.size))
    if numbers.size > max_states { return none }
  }

  targets
}

// Whether a code fits the format and passes the check.
pub fn Machine.is_valid(self, code: Str) -> Bool {
  claim never panics
  claim result == @passes(code.char_list())
  claim if result { @format.allows(code.char_list()) }

  symbols = code.char_list()
  if symbols.size != @moves.size { return false }
  var state = start_state
  for position, symbol in symbols {
    invariant state < @state_counts[position]

    // Reading the rest from here ends where reading the whole code does.
    invariant @run(position, state, symbols[position..]) == @run(0, start_state, symbols)

    next = @moves_on(position, symbol) else return false
    state = next[state]
  }

  @accepting.has(state)
}

// Returns the state that a symbol leads to from each state, or none if it isn't allowed there.
internal fn Machine.moves_on(self, position: Size, symbol: Char) -> [State]? {
  claim (result is not none) == @format.allows_at(position, symbol)
  claim every state: Int {
    @next(position, state, symbol)
      == if result is some(moves) and 0 <= state < moves.size { moves[state] } else { stuck }
  }

  try @moves[position].get(symbol)
}

// The claims are written in terms of these definitions.

// Stands for a state once the machine has read something that it has no move for.
internal const stuck = -1

internal spec fn Machine.next(self, position: Int, state: Int, symbol: Char) -> Int {
  if not (0 <= position < @moves.size) { return stuck }
  moves = @moves[position].get(symbol) else return stuck
  if 0 <= state < moves.size { moves[state] } else { stuck }
}

// The state after reading some symbols, of which the first is at `position`.
internal spec fn Machine.run(self, position: Int, state: Int, symbols: [Char]) -> Int {
  claim if state == stuck { result == stuck }

  if symbols.size == 0 { return state }
  @run(position + 1, @next(position, state, symbols[0]), symbols[1..])
}

// Whether a code is valid.
pub spec fn Machine.passes(self, code: [Char]) -> Bool {
  code.size == @format.length() and @accepting.has(@run(0, start_state, code))
}

// Whether these are the states that `step` goes through as it reads a code.
spec fn is_trace<S: Key>(
  trace: [S],
  format: Format,
  start: S,
  step: fn(S, Int, Int) -> S,
  code: [Char],
) -> Bool {
  trace.size == code.size + 1 and trace[0] == start and every position, symbol in code {
    trace[position + 1] == step(trace[position], position, format.value_of(symbol))
  }
}

pub spec fn Machine.valid_codes(self) -> [[Char]] {
  @format.all_codes().filter(code => @passes(code))
}

// A machine has no move for a symbol that its position doesn't allow.
pub proof fn valid_code_fits(machine: Machine, code: [Char]) {
  require machine.passes(code)
  claim machine.format.allows(code)

  run_fits(machine, code, 0, start_state)
}
