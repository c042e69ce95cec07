// Why the examples that the counter finds are valid codes, and what's known of its paths.
part of paired_states

// The changes of a mistake, which may be the same one, or may change nothing.
spec data Slip { first: Change, last: Change } where first.position <= last.position

spec fn Slip.change_at(self, position: Int) -> Change? {
  if position == @last.position {
    @last
  } else if position == @first.position {
    @first
  } else {
    none
  }
}

// Moves the copy that reads the typed code. It's stuck if the slip can't be made with this symbol.
spec fn Slip.next(self, machine: Machine, position: Int, state: Int, intended: Char) -> Int {
  change = @change_at(position) else return machine.next(position, state, intended)
  if intended == change.intended { machine.next(position, state, change.typed) } else { stuck }
}

spec fn Slip.run(self, machine: Machine, position: Int, state: Int, intended: [Char]) -> Int {
  claim if state == stuck { result == stuck }
  claim if position > @last.position { result == machine.run(position, state, intended) }

  if intended.size == 0 { return state }
  @run(machine, position + 1, @next(machine, position, state, intended[0]), intended[1..])
}

spec fn Slip.leads_to(self, machine: Machine, beginning: [Char], pair: Pair) -> Bool {
  machine.run(0, start_state, beginning) == pair.0
    and @run(machine, 0, start_state, beginning) == pair.1
}

spec fn Slip.is_missed_in(self, machine: Machine, code: [Char]) -> Bool {
  machine.passes(code) and machine.accepting.has(@run(machine, 0, start_state, code))
}

spec fn is_missed_in(machine: Machine, mistake: Mistake, code: [Char]) -> Bool {
  machine.passes(code) and mistake.can_be_made_in(code) and machine.passes(mistake.applied_to(code))
}

spec fn is_right(machine: Machine, report: Report) -> Bool {
  report.is_true_of(machine.valid_codes(), code => machine.passes(code))
    and every miss in report.misses {
      machine.passes(miss.intended.char_list()) and machine.passes(miss.typed.char_list())
    }
}

spec fn Slip.has_beginnings(self, machine: Machine, position: Int, paths: Paths) -> Bool {
  every pair, codes in paths {
    codes.count.value() > 0
      and codes.example.size == position
      and @leads_to(machine, codes.example, pair)
  }
}

spec fn Slip.is_led_by(self, machine: Machine, position: Int, paths: Paths) -> Bool {
  @has_beginnings(machine, position, paths)
    and @misses_ahead(machine, position, paths.entry_list()) == @misses(machine)
}

// Whether these beginnings are right, and can go on in these ways with no miss being dropped.
spec fn Slip.continues(
  self,
  machine: Machine,
  position: Size,
  paths: Paths,
  ways: [Change],
  is_wanted: fn(Pair) -> Bool,
) -> Bool {
  position < machine.format.length()
    and @is_led_by(machine, position, paths)
    and ways == @ways(machine, position)
    and @needs_only(machine, position + 1, is_wanted)
}

// Whether these beginnings are right for every slip that's still to come.
spec fn are_beginnings(machine: Machine, position: Int, paths: Paths) -> Bool {
  every slip: Slip {
    if position <= slip.first.position { slip.is_led_by(machine, position, paths) }
  }
}

// Whether these beginnings are right for every slip that has made this change, and has one to come.
spec fn are_after(machine: Machine, first: Change, position: Int, paths: Paths) -> Bool {
  first.position < position and every slip: Slip {
    if slip.first == first and position <= slip.last.position {
      slip.is_led_by(machine, position, paths)
    }
  }
}

spec fn are_walks(machine: Machine, walks: Walks) -> Bool {
  every first, walk in walks { are_after(machine, first, walk.position, walk.paths) }
}

spec fn are_all_beginnings(machine: Machine, all: [Paths]) -> Bool {
  all.size == machine.format.length() + 1
    and every position, paths in all { are_beginnings(machine, position, paths) }
}

spec fn are_endings(machine: Machine, position: Int, paths: Paths) -> Bool {
  every pair, codes in paths {
    codes.count.value() > 0
      and position + codes.example.size == machine.format.length()
      and machine.accepting.has(machine.run(position, pair.0, codes.example))
      and machine.accepting.has(machine.run(position, pair.1, codes.example))
  }
}

spec fn are_all_endings(machine: Machine, all: [Paths]) -> Bool {
  all.size == machine.format.length() + 1 and every position, paths in all {
    are_endings(machine, position, paths) and counts_endings(machine, position, paths)
  }
}

spec fn are_sources(sources: Map<State, List<State>>, moves: [State]) -> Bool {
  (every source, target in moves { sources.get(target) is some(list) and list.has(source) })
    and every target, list in sources {
      list.all_distinct(source => source) and every source in list { moves.get(source) == target }
    }
}

proof fn runs_join(machine: Machine, slip: Slip, position: Int, state: Int, a: [Char], b: [Char]) {
  claim machine.run(position, state, a + b)
    == machine.run(position + a.size, machine.run(position, state, a), b)
  claim slip.run(machine, position, state, a + b)
    == slip.run(machine, position + a.size, slip.run(machine, position, state, a), b)

  if a.size > 0 {
    runs_join(machine, slip, position + 1, slip.next(machine, position, state, a[0]), a[1..], b)
  }
}

// A beginning, a slip's last change and an ending make a code that the slip is missed in.
proof fn parts_join(machine: Machine, slip: Slip, pair: Pair, before: [Char], after: [Char]) {
  spec last = slip.last

  require slip.leads_to(machine, before, pair), before.size == last.position
  require last.position + 1 + after.size == machine.format.length()
  require machine.accepting.has(
    machine.run(last.position + 1, machine.next(last.position, pair.0, last.intended), after)
  )
  require machine.accepting.has(
    machine.run(last.position + 1, machine.next(last.position, pair.1, last.typed), after)
  )

  claim slip.is_missed_in(machine, before + [last.intended] + after)

  runs_join(machine, slip, 0, start_state, before, [last.intended] + after)
}

spec fn Slip.fits_from(self, position: Int, code: [Char]) -> Bool {
  require @last.position < code.size

  (@last.position < position or code[@last.position] == @last.intended)
    and (@first.position < position
      or @first.position == @last.position
      or code[@first.position] == @first.intended)
}

// The second copy reads the typed code, if the slip can be made at all.
proof fn reads_typed(
  machine: Machine,
  slip: Slip,
  code: [Char],
  typed: [Char],
  position: Int,
  state: Int,
) {
  require slip.last.position < code.size, typed.size == code.size, 0 <= position <= code.size
  require every at, symbol in code {
    if slip.change_at(at) is some(change) {
      symbol != change.intended or typed[at] == change.typed
    } else {
      typed[at] == symbol
    }
  }

  decreases code.size - position
  claim slip.run(machine, position, state, code[position..])
    == if slip.fits_from(position, code) {
      machine.run(position, state, typed[position..])
    } else {
      stuck
    }

  if position < code.size {
    reads_typed(
      machine,
      slip,
      code,
      typed,
      position + 1,
      slip.next(machine, position, state, code[position]),
    )
  }
}

proof fn slip_is_mistake(machine: Machine, slip: Slip, mistake: Mistake, code: [Char]) {
  require slip.first == mistake.first_change(), slip.last == mistake.last_change()
  require slip.last.position < machine.format.length()
  claim slip.is_missed_in(machine, code) == is_missed_in(machine, mistake, code)

  if machine.passes(code) {
    typed = code
      .with_item_at(slip.first.position, slip.first.typed)
      .with_item_at(slip.last.position, slip.last.typed)
    reads_typed(machine, slip, code, typed, 0, start_state)
  }
}
