// Why a machine's numbered states behave like the states of the function that it was built from.
part of machine

spec fn are_in_range(moves: Moves, states_before: Int, states_after: Int) -> Bool {
  every _, targets in moves {
    targets.size == states_before and every target in targets { target < states_after }
  }
}

spec fn is_numbered<S: Key>(numbers: Map<S, State>) -> Bool {
  every at, entry in numbers.entry_list() { entry.value == at }
}

// Whether each state in `from` leads to the one in `to` whose number is its target.
spec fn leads<S: Key>(targets: [State], from: [S], to: [S], step: fn(S) -> S) -> Bool {
  targets.size == from.size
    and every at, target in targets { target < to.size and to[target] == step(from[at]) }
}

spec fn follow_step<S: Key>(
  moves: Moves,
  format: Format,
  position: Size,
  from: [S],
  to: [S],
  step: fn(S, Int, Int) -> S,
) -> Bool {
  every symbol, targets in moves {
    leads(targets, from, to, state => step(state, position, format.value_of(symbol)))
  }
}

// The states that were found after each of a draft's positions. A bare list in a ProofOnly has no
// limit on its size, so it couldn't be the list that `is_first_over` asks for. One in a record can.
data History<S: Key + Copy + Owned> { reached: List<List<S>> }

// The states at each position so far, beginning with the start.
spec fn Draft.layers(self) -> [List<S>] {
  claim result.size == @history.reached.size + 1
  claim every at, layer in result { layer == states_before(at, @history.reached, @start) }

  [[@start]] + @history.reached
}

// Whether each position has moves for just its allowed symbols, to states that are there.
spec fn Draft.fits(self, format: Format) -> Bool {
  @history.reached.size == @moves.size
    and @states == states_before(@moves.size, @history.reached, @start)
    and every at, moves in @moves {
      (every symbol: Char { moves.has(symbol) == format.allows_at(at, symbol) })
        and are_in_range(
          moves,
          states_before(at, @history.reached, @start).size,
          @history.reached[at].size,
        )
    }
}

// Whether each move so far leads where `step` does.
spec fn Draft.follows(self, format: Format, step: fn(S, Int, Int) -> S) -> Bool {
  @history.reached.size == @moves.size and every at, moves in @moves {
    follow_step(
      moves,
      format,
      at,
      states_before(at, @history.reached, @start),
      @history.reached[at],
      step,
    )
  }
}

// Whether the history has just the states that `step` reaches, and no position is over the limit.
spec fn Draft.is_within(self, limit: Int, format: Format, step: fn(S, Int, Int) -> S) -> Bool {
  are_reached_within(@history.reached, limit, format, @start, step)
}

// Whether each move on a code's symbols leads from one state of a trace to the next.
spec fn Draft.keeps_up_with(self, code: [Char], trace: [S]) -> Bool {
  code.size == @moves.size
    and @history.reached.size == code.size
    and trace.size == code.size + 1
    and trace[0] == @start
    and every at, symbol in code {
      every number, state in states_before(at, @history.reached, @start) {
        if state == trace[at] {
          @moves[at].get(symbol) is some(targets)
            and number < targets.size
            and stands_for(targets[number], @history.reached[at], trace[at + 1])
        }
      }
    }
}

// A finished machine ends in the last state of each trace that its draft keeps up with.
proof fn ends_as_traced<S: Key + Copy + Owned>(machine: Machine, draft: Draft<S>) {
  require identical(machine.moves, draft.moves)
  claim every code: List<Char> {
    every trace: List<S> {
      if draft.keeps_up_with(code, trace) {
        stands_for(machine.run(0, start_state, code), draft.layers()[code.size], trace[code.size])
      }
    }
  } by {
    follows_trace(machine, draft.layers(), code, trace, 0, start_state)
  }
}

spec fn stands_for<S: Key>(number: Int, layer: [S], state: S) -> Bool {
  0 <= number < layer.size and layer[number] == state
}

// If each move keeps up with a trace, then so does a whole run.
proof fn follows_trace<S: Key>(
  machine: Machine,
  layers: [List<S>],
  code: [Char],
  trace: [S],
  position: Int,
  state: Int,
) {
  require layers.size == code.size + 1, trace.size == code.size + 1
  require every at, symbol in code {
    every number, each in layers[at] {
      if each == trace[at] {
        stands_for(machine.next(at, number, symbol), layers[at + 1], trace[at + 1])
      }
    }
  }

  require 0 <= position <= code.size, stands_for(state, layers[position], trace[position])
  decreases code.size - position
  claim stands_for(
    machine.run(position, state, code[position..]),
    layers[code.size],
    trace[code.size],
  )

  if position < code.size {
    next = machine.next(position, state, code[position])
    follows_trace(machine, layers, code, trace, position + 1, next)
  }
}

proof fn run_fits(machine: Machine, code: [Char], position: Int, state: Int) {
  require 0 <= position <= code.size, machine.run(position, state, code[position..]) != stuck
  decreases code.size - position
  claim every at in position..code.size { machine.format.allows_at(at, code[at]) }

  if position < code.size {
    run_fits(machine, code, position + 1, machine.next(position, state, code[position]))
  }
}
