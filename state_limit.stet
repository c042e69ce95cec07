// The limit on how many states a machine may have at one position.
part of machine

pub type StateLimit = Size where it >= 1

// `position` is the first that has more than `max_states` states once its symbol is read.
pub data TooManyStates { max_states: Int, position: Int }

pub TooManyStates is Shown {
  fn text(self) -> Text {
    "the states at position {@position} are over the limit of {@max_states}: "
      + "reduce the state at each step, raise max_states, or use estimate"
  }
}

// The claims are written in terms of these definitions.

// Whether `step` reaches no more than `limit` states at any position.
spec fn is_never_over<S: Key>(
  limit: Int,
  format: Format,
  start: S,
  step: fn(S, Int, Int) -> S,
) -> Bool {
  opaque

  any reached: List<List<S>> {
    reached.size == format.length() and are_reached_within(reached, limit, format, start, step)
  }
}

// Whether `step` reaches more than `limit` states at this position, and at none before it.
spec fn is_first_over<S: Key>(
  limit: Int,
  position: Int,
  format: Format,
  start: S,
  step: fn(S, Int, Int) -> S,
) -> Bool {
  opaque

  0 <= position < format.length() and any reached: List<List<S>> {
    reached.size == position
      and are_reached_within(reached, limit, format, start, step)
      and is_over(limit, states_before(position, reached, start), format, position, step)
  }
}

// Whether the symbols that a position allows lead from these states to more than `limit`.
spec fn is_over<S: Key>(
  limit: Int,
  before: [S],
  format: Format,
  position: Size,
  step: fn(S, Int, Int) -> S,
) -> Bool {
  opaque

  any next: List<S> {
    next.size > limit and are_next_states(next, before, format, position, step)
  }
}

// Whether these are just the states that `step` reaches after each of the first few positions, and
// none of those has more than `limit`.
spec fn are_reached_within<S: Key>(
  reached: [List<S>],
  limit: Int,
  format: Format,
  start: S,
  step: fn(S, Int, Int) -> S,
) -> Bool {
  opaque

  reached.size <= format.length() and every position in 0..reached.size {
    before = states_before(position, reached, start)
    reached[position].size <= limit
      and are_next_states(reached[position], before, format, position, step)
      and has_next_states(reached[position], before, format, position, step)
  }
}

// The states that the symbol at a position is read in.
spec fn states_before<S: Key>(position: Int, reached: [List<S>], start: S) -> [S] {
  if position == 0 { [start] } else { reached[position - 1] }
}

// Whether the states in `next` are all different, and an allowed symbol leads to each from
// `before`.
spec fn are_next_states<S: Key>(
  next: [S],
  before: [S],
  format: Format,
  position: Size,
  step: fn(S, Int, Int) -> S,
) -> Bool {
  opaque

  next.all_distinct(state => state) and every state in next {
    any symbol in format.symbols_at(position) {
      any from in before { state == step(from, position, format.value_of(symbol)) }
    }
  }
}

// Whether `next` has each state that an allowed symbol leads to from `before`.
spec fn has_next_states<S: Key>(
  next: [S],
  before: [S],
  format: Format,
  position: Size,
  step: fn(S, Int, Int) -> S,
) -> Bool {
  opaque

  every symbol in format.symbols_at(position) {
    every from in before { next.has(step(from, position, format.value_of(symbol))) }
  }
}
