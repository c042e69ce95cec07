// A checking scheme as a state machine, which reads a code from left to right.
import ./format { Format }

// States are numbered separately at each position, in the order in which they were found.
internal type State = Size

internal const start_state: State = 0

// For each symbol that a position allows, the state that it leads to from each state.
type Moves = Map<Char, List<State>>

pub type Machine { pub readonly format: Format, moves: List<Moves>, internal accepting: Set<State> }
  where moves.size == format.length()
  claim every position, moves in @moves {
    every symbol: Char { moves.has(symbol) == @format.allows_at(position, symbol) }
  }

// Builds a machine by following `step` from `start` to each state that a code can reach. `step` is
// given a state, a position and the value of the symbol there, and returns the next state. A code
// is valid if it fits the format and `accepts` its last state.
//
// Keep the states few, by reducing a sum by its modulus at each step.
pub fn Machine.new<S: Key + Copy + Owned>(
  take format: Format,
  take start: S,
  step: fn(S, Int, Int) -> S,
  accepts: fn(S) -> Bool,
) -> Machine {
  var states: List<S> = [start], moves = List<Moves>()
  for position in 0..format.length() {
    invariant moves.size == position
    invariant every earlier, moves_there in moves {
      every symbol: Char { moves_there.has(symbol) == format.allows_at(earlier, symbol) }
    }

    var numbers = Map<S, State>(), moves_here = Moves()
    symbols = format.symbols_at(position)
    for done, symbol in symbols {
      invariant every each: Char { moves_here.has(each) == symbols[..done].has(each) }

      value = format.alphabet.find(symbol) else panic("an allowed symbol is in the alphabet")
      moves_here[symbol] = states.map(state => {
        numbers.get_or_insert(step(state, position, value), numbers.size)
      })
    }

    moves.push(moves_here)
    states = numbers.keys()
  }

  var accepting = Set<State>()
  for number, state in states {
    if accepts(state) { accepting.add(number) }
  }

  Machine { format, moves, accepting }
}

// Whether a code fits the format and passes the check.
pub fn Machine.is_valid(self, code: Str) -> Bool {
  claim result == @passes(code.char_list())
  claim if result { @format.allows(code.char_list()) }

  @accepts(code.char_list())
}

internal fn Machine.accepts(self, code: [Char]) -> Bool {
  claim result == @passes(code)
  claim if result { @format.allows(code) }

  if code.size != @moves.size { return false }
  var state = start_state
  for position, symbol in code {
    invariant @run(position, state, code[position..]) == @run(0, start_state, code)

    next = @moves_on(position, symbol) else return false
    state = next[state]
  }

  @accepting.has(state)
}

// Returns the state that a symbol leads to from each state, or none if it isn't allowed there.
internal fn Machine.moves_on(self, position: Size, symbol: Char) -> [State]? {
  claim (result is not none) == @format.allows_at(position, symbol)
  claim every state: Int {
    @next(position, state, symbol)
      == if result is some(moves) and 0 <= state < moves.size { moves[state] } else { stuck }
  }

  try @moves[position].get(symbol)
}

// The claims are written in terms of these definitions.

// Stands for a state once the machine has read something that it has no move for.
internal const stuck = -1

internal spec fn Machine.next(self, position: Int, state: Int, symbol: Char) -> Int {
  if not (0 <= position < @moves.size) { return stuck }
  moves = @moves[position].get(symbol) else return stuck
  if 0 <= state < moves.size { moves[state] } else { stuck }
}

// The state after reading some symbols, of which the first is at `position`.
internal spec fn Machine.run(self, position: Int, state: Int, symbols: [Char]) -> Int {
  claim if state == stuck { result == stuck }

  if symbols.size == 0 { return state }
  @run(position + 1, @next(position, state, symbols[0]), symbols[1..])
}

// Whether a code is valid.
pub spec fn Machine.passes(self, code: [Char]) -> Bool {
  code.size == @format.length() and @accepting.has(@run(0, start_state, code))
}
