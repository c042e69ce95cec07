// A checking scheme as a state machine, which reads a code from left to right.
import ./format { Format }

// States are numbered separately at each position, in the order in which they were found.
internal type State = Size

internal const start_state: State = 0

// For each symbol that a position allows, the state that it leads to from each state.
type Moves = Map<Char, List<State>>

pub type Machine { pub readonly format: Format, moves: List<Moves>, internal accepting: Set<State> }
  where moves.size == format.length()

// Builds a machine by following `step` from `start` to each state that a code can reach. `step` is
// given a state, a position and the value of the symbol there, and returns the next state. A code
// is valid if it fits the format and `accepts` its last state.
//
// Keep the states few, by reducing a sum by its modulus at each step.
pub fn Machine.new<S: Key + Copy + Owned>(
  take format: Format,
  take start: S,
  step: fn(S, Int, Int) -> S,
  accepts: fn(S) -> Bool,
) -> Machine {
  var states: List<S> = [start], moves = List<Moves>()
  for position in 0..format.length() {
    var numbers = Map<S, State>(), moves_here = Moves()
    for symbol in format.symbols_at(position) {
      value = format.alphabet.find(symbol) else panic("an allowed symbol is in the alphabet")
      moves_here[symbol] = states.map(state => {
        numbers.get_or_insert(step(state, position, value), numbers.size)
      })
    }

    moves.push(moves_here)
    states = numbers.keys()
  }

  var accepting = Set<State>()
  for number, state in states {
    if accepts(state) { accepting.add(number) }
  }

  Machine { format, moves, accepting }
}

// Whether a code fits the format and passes the check.
pub fn Machine.is_valid(self, code: Str) -> Bool { @accepts(code.char_list()) }

internal fn Machine.accepts(self, code: [Char]) -> Bool {
  if code.size != @moves.size { return false }
  var state = start_state
  for position, symbol in code {
    next = @moves_on(position, symbol) else return false
    state = next[state]
  }

  @accepting.has(state)
}

// Returns the state that a symbol leads to from each state, or none if it isn't allowed there.
internal fn Machine.moves_on(self, position: Size, symbol: Char) -> [State]? {
  try @moves[position].get(symbol)
}
