// A checking scheme as a state machine, which reads a code from left to right.
import ./format { Format }

part state_limit, proofs/machine

// States are numbered separately at each position, in the order in which they were found.
internal type State = Size

internal const start_state: State = 0

// For each symbol that a position allows, the state that it leads to from each state.
type Moves = Map<Char, List<State>>

pub type Machine {
  pub readonly format: Format,
  moves: List<Moves>,
  internal accepting: Set<State>,
  // How many states there are at each position, and at the end.
  state_counts: ProofOnly<List<Int>>,
} where moves.size == format.length()
  claim every position, moves in @moves {
    every symbol: Char { moves.has(symbol) == @format.allows_at(position, symbol) }
  }

  // No move leads to a state that isn't there.
  claim @state_counts.size == @moves.size + 1
    and start_state < @state_counts[0]
    and every position, moves in @moves {
      are_in_range(moves, @state_counts[position], @state_counts[position + 1])
    }

// Builds a machine by following `step` from `start` to each state that a code can reach. `step` is
// given a state, a position and the value of the symbol there, and returns the next state. A code
// is valid if it fits the format and `accepts` its last state.
//
// Keep the states few, by reducing a sum by its modulus at each step. This fails as soon as it
// finds more than `max_states` at one position, whether or not a valid code passes through them.
pub fn Machine.new<S: Key + Copy + Owned>(
  take format: Format,
  take start: S,
  step: fn(S, Int, Int) -> S,
  accepts: fn(S) -> Bool,
  max_states: StateLimit = 2000,
) -> Machine fails TooManyStates {
  claim if succeeds { identical(result.format, format) }
  claim if succeeds {
    every code: List<Char> {
      every trace: List<S> {
        if format.allows(code) and is_trace(trace, format, start, step, code) {
          result.passes(code) == accepts(trace[code.size])
        }
      }
    }
  }

  // It's refused just if some position has too many states, and the failure names the first.
  claim if succeeds { is_never_over(max_states, format, start, step) }
  claim if fails TooManyStates { max_states: limit, position } {
    limit == max_states and is_first_over(limit, position, format, start, step)
  }

  var draft = Draft.new(start)
  for position in 0..format.length() {
    invariant draft.moves.size == position and draft.start == old start and draft.fits(format)

    // A line that names `step` says nothing if that has effects, so these are stated apart.
    invariant draft.follows(format, step)
    invariant draft.is_within(max_states, format, step)

    draft.add_position(format, max_states, step)
  }

  draft.finish(format, accepts)
}

// The first few positions of a machine that's being built.
type Draft<S: Key + Copy + Owned> {
  start: S,
  moves: List<Moves>,
  // The states that the next position is read in.
  states: List<S>,
  history: ProofOnly<History<S>>,
}

fn Draft.new(take start: S) -> Draft<S> {
  Draft { start, moves: [], states: [start], history: proof_only(History { reached: [] }) }
}

// Adds the next position, unless it has too many states.
fn Draft.add_position(edit self, format: Format, max_states: StateLimit, step: fn(S, Int, Int) -> S)
    fails TooManyStates {
  proved require @moves.size < format.length() and @fits(format)
  claim if succeeds {
    @moves.size == old @moves.size + 1 and @start == old @start and @fits(format)
  }

  claim if succeeds and (old self).follows(format, step) { @follows(format, step) }
  claim if succeeds and (old self).is_within(max_states, format, step) {
    @is_within(max_states, format, step)
  }

  claim if fails TooManyStates { max_states: limit, position }
      and (old self).is_within(max_states, format, step) {
    limit == max_states and is_first_over(limit, position, format, old @start, step)
  }

  position = @moves.size
  spec earlier = @history.reached

  // If this position is refused, it's the first one over the limit. Without these steps, the prover
  // has to search for the list that `is_first_over` asks for.
  prove if @is_within(max_states, format, step)
      and is_over(max_states, @states, format, position, step) {
    is_first_over(max_states, position, format, @start, step)
  } by {
    prove are_reached_within(earlier, max_states, format, @start, step)
    prove is_over(max_states, states_before(position, earlier, @start), format, position, step)
    unfold is_first_over(max_states, position, format, @start, step)
  }

  (moves, states) = read_position(format, position, @states, max_states, step)
  spec reached = earlier + [states]

  // Otherwise the history stays within the limit: its earlier positions are as they were.
  prove if @is_within(max_states, format, step) {
    are_reached_within(reached, max_states, format, @start, step)
  } by {
    unfold are_reached_within(earlier, max_states, format, @start, step)
    prove every at in 0..=position {
      states_before(at, reached, @start) == states_before(at, earlier, @start)
    }

    prove every at in 0..=position {
      are_next_states(reached[at], states_before(at, reached, @start), format, at, step)
        and has_next_states(reached[at], states_before(at, reached, @start), format, at, step)
    } by {
      cases at == position
    }

    unfold are_reached_within(reached, max_states, format, @start, step)
  }

  @moves.push(moves)
  @states = states
  @history = proof_only(History { reached })
}

// Turns a draft that has all its positions into a machine.
fn Draft.finish(take self, take format: Format, accepts: fn(S) -> Bool) -> Machine {
  proved require @moves.size == format.length() and @fits(format)
  claim identical(result.format, format)
  claim every code: List<Char> {
    every trace: List<S> {
      if format.allows(code) and @keeps_up_with(code, trace) {
        result.passes(code) == accepts(trace[code.size])
      }
    }
  }

  var accepting = Set<State>()
  for number, state in @states {
    invariant every each: Int {
      accepting.has(each) == (0 <= each < number and accepts(@states[each]))
    }

    if accepts(state) { accepting.add(number) }
  }

  spec draft = self
  machine = Machine {
    format,
    moves: take @moves,
    accepting,
    state_counts: proof_only(draft.layers().map(layer => layer.size)),
  }

  proof ends_as_traced(machine, draft)
  machine
}

// Returns the moves from some states on each symbol that a position allows, and the states that
// they lead to.
fn read_position<S: Key + Copy + Owned>(
  format: Format,
  position: Size,
  states: [S],
  max_states: StateLimit,
  step: fn(S, Int, Int) -> S,
) -> (Moves, List<S>) fails TooManyStates {
  proved require position < format.length()
  claim if succeeds {
    (every symbol: Char { result.0.has(symbol) == format.allows_at(position, symbol) })
      and are_in_range(result.0, states.size, result.1.size)
      and result.1.size <= max_states
  }

  claim if succeeds {
    follow_step(result.0, format, position, states, result.1, step)
      and are_next_states(result.1, states, format, position, step)
      and has_next_states(result.1, states, format, position, step)
  }

  claim if fails TooManyStates { max_states: limit, position: at } {
    limit == max_states and at == position and is_over(limit, states, format, position, step)
  }

  var numbers = Map<S, State>(), moves = Moves()
  symbols = format.symbols_at(position)
  for done, symbol in symbols {
    invariant every each: Char { moves.has(each) == symbols[..done].has(each) }
    invariant is_numbered(numbers) and are_in_range(moves, states.size, numbers.size)
    invariant numbers.size <= max_states
    invariant follow_step(moves, format, position, states, numbers.keys(), step)
    invariant are_next_states(numbers.keys(), states, format, position, step)

    value = format.alphabet.find(symbol) else panic("an allowed symbol is in the alphabet")
    targets = number_all(states, edit numbers, max_states, state => step(state, position, value))
    prove are_next_states(numbers.keys(), states, format, position, step)
    moves[symbol] = targets else fail TooManyStates { max_states, position }
  }

  (moves, numbers.keys())
}

// Returns the number of the state that each state leads to, and numbers those that are new. Returns
// none as soon as that makes more than `max_states`.
fn number_all<S: Key + Copy + Owned>(
  states: [S],
  edit numbers: Map<S, State>,
  max_states: StateLimit,
  step: fn(S) -> S,
) -> List<State>? {
  proved require is_numbered(numbers) and numbers.size <= max_states
  claim (result is none) == (numbers.size > max_states)
  claim every found in numbers.keys() {
    (old numbers).keys().has(found) or any state in states { found == step(state) }
  }

  claim is_numbered(numbers) and (old numbers).keys().is_prefix_of(numbers.keys())
  claim if result is some(targets) {
    targets.size == states.size and every target in targets { target < numbers.size }
  }

  claim if result is some(targets) { leads(targets, states, numbers.keys(), step) }

  var targets = List<State>()
  for done, state in states {
    invariant is_numbered(numbers) and (old numbers).keys().is_prefix_of(numbers.keys())
    invariant leads(targets, states[..done], numbers.keys(), step)
    invariant numbers.size <= max_states
    invariant every found in numbers.keys() {
      (old numbers).keys().has(found) or any each in states { found == step(each) }
    }

    targets.push(numbers.get_or_insert(step(state), numbers.size))
    if numbers.size > max_states { return none }
  }

  targets
}

// Whether a code fits the format and passes the check.
pub fn Machine.is_valid(self, code: Str) -> Bool {
  claim never panics
  claim result == @passes(code.char_list())
  claim if result { @format.allows(code.char_list()) }

  symbols = code.char_list()
  if symbols.size != @moves.size { return false }
  var state = start_state
  for position, symbol in symbols {
    invariant state < @state_counts[position]

    // Reading the rest from here ends where reading the whole code does.
    invariant @run(position, state, symbols[position..]) == @run(0, start_state, symbols)

    next = @moves_on(position, symbol) else return false
    state = next[state]
  }

  @accepting.has(state)
}

// Returns the state that a symbol leads to from each state, or none if it isn't allowed there.
internal fn Machine.moves_on(self, position: Size, symbol: Char) -> [State]? {
  claim (result is not none) == @format.allows_at(position, symbol)
  claim every state: Int {
    @next(position, state, symbol)
      == if result is some(moves) and 0 <= state < moves.size { moves[state] } else { stuck }
  }

  try @moves[position].get(symbol)
}

// The claims are written in terms of these definitions.

// Stands for a state once the machine has read something that it has no move for.
internal const stuck = -1

internal spec fn Machine.next(self, position: Int, state: Int, symbol: Char) -> Int {
  if not (0 <= position < @moves.size) { return stuck }
  moves = @moves[position].get(symbol) else return stuck
  if 0 <= state < moves.size { moves[state] } else { stuck }
}

// The state after reading some symbols, of which the first is at `position`.
internal spec fn Machine.run(self, position: Int, state: Int, symbols: [Char]) -> Int {
  claim if state == stuck { result == stuck }

  if symbols.size == 0 { return state }
  @run(position + 1, @next(position, state, symbols[0]), symbols[1..])
}

// Whether a code is valid.
pub spec fn Machine.passes(self, code: [Char]) -> Bool {
  code.size == @format.length() and @accepting.has(@run(0, start_state, code))
}

// Whether these are the states that `step` goes through as it reads a code.
spec fn is_trace<S: Key>(
  trace: [S],
  format: Format,
  start: S,
  step: fn(S, Int, Int) -> S,
  code: [Char],
) -> Bool {
  trace.size == code.size + 1 and trace[0] == start and every position, symbol in code {
    trace[position + 1] == step(trace[position], position, format.value_of(symbol))
  }
}

pub spec fn Machine.valid_codes(self) -> [[Char]] {
  @format.all_codes().filter(code => @passes(code))
}

// A machine has no move for a symbol that its position doesn't allow.
pub proof fn valid_code_fits(machine: Machine, code: [Char]) {
  require machine.passes(code)
  claim machine.format.allows(code)

  run_fits(machine, code, 0, start_state)
}
