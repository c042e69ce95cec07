// Why a machine's numbered states behave like the states of the function that it was built from.
part of machine

spec fn are_in_range(moves: Moves, states_before: Int, states_after: Int) -> Bool {
  every _, targets in moves {
    targets.size == states_before and every target in targets { target < states_after }
  }
}

spec fn is_numbered<S: Key>(numbers: Map<S, State>) -> Bool {
  every at, entry in numbers.entry_list() { entry.value == at }
}

// Whether each state in `from` leads to the one in `to` whose number is its target.
spec fn leads<S: Key>(targets: [State], from: [S], to: [S], step: fn(S) -> S) -> Bool {
  targets.size == from.size
    and every at, target in targets { target < to.size and to[target] == step(from[at]) }
}

spec fn follow_step<S: Key>(
  moves: Moves,
  format: Format,
  position: Size,
  from: [S],
  to: [S],
  step: fn(S, Int, Int) -> S,
) -> Bool {
  every symbol, targets in moves {
    leads(targets, from, to, state => step(state, position, format.value_of(symbol)))
  }
}

spec fn stands_for<S: Key>(number: Int, layer: [S], state: S) -> Bool {
  0 <= number < layer.size and layer[number] == state
}

// If each move keeps up with a trace, then so does a whole run.
proof fn follows_trace<S: Key>(
  machine: Machine,
  layers: [List<S>],
  code: [Char],
  trace: [S],
  position: Int,
  state: Int,
) {
  require layers.size == code.size + 1, trace.size == code.size + 1
  require every at, symbol in code {
    every number, each in layers[at] {
      if each == trace[at] {
        stands_for(machine.next(at, number, symbol), layers[at + 1], trace[at + 1])
      }
    }
  }

  require 0 <= position <= code.size, stands_for(state, layers[position], trace[position])
  decreases code.size - position
  claim stands_for(
    machine.run(position, state, code[position..]),
    layers[code.size],
    trace[code.size],
  )

  if position < code.size {
    next = machine.next(position, state, code[position])
    follows_trace(machine, layers, code, trace, position + 1, next)
  }
}

proof fn run_fits(machine: Machine, code: [Char], position: Int, state: Int) {
  require 0 <= position <= code.size, machine.run(position, state, code[position..]) != stuck
  decreases code.size - position
  claim every at in position..code.size { machine.format.allows_at(at, code[at]) }

  if position < code.size {
    run_fits(machine, code, position + 1, machine.next(position, state, code[position]))
  }
}
