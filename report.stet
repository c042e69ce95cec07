// What an examination found: detection rates by position, and an example of each missed mistake.
import big { Nat }
import unicode
import ./figures { BadPlaces, Figure, Places, Tally, checked_places, shows_under_100, usual_places }
import ./format { Format }
import ./mistakes { Group, Kind, Mistake }

part report_table, confusable_pairs, proofs/report

// How many valid codes the figures cover: either all that there are, or a sample.
pub type Basis = all_codes(Nat) | sample(Size)

pub Basis is Shown {
  fn text(self) -> Text {
    match self {
      :all_codes(count) => "counted exactly over all valid codes ({count})"
      :sample(count) => "estimated from a sample of valid codes ({count})"
    }
  }
}

internal fn Basis.label(self, take tally: Tally) -> Figure {
  match self {
    :all_codes(_) => :exact(tally)
    :sample(_) => :estimate(tally)
  }
}

// A mistake that the scheme misses in at least one code. `figure` covers all the codes that it can
// be made in, and `intended` is one where it's missed: making it there gives `typed`.
pub type Miss {
  pub readonly mistake: Mistake,
  pub readonly figure: Figure,
  pub readonly intended: Text,
  pub readonly typed: Text,
}
  claim @mistake.turns(@intended.char_list(), @typed.char_list())
  claim @intended != @typed

pub Miss is Shown {
  fn text(self) -> Text {
    "{@intended} typed as {@typed} ({@mistake.kind} at position {@mistake.position})"
  }
}

// Whether this is missed in more codes than another.
internal fn Miss.is_commoner_than(self, other: Miss) -> Bool {
  @figure.tally().missed.compare(other.figure.tally().missed) > 0
}

// A mistake that changes two symbols is counted at the position of the first.
pub data Rates { kind: Kind, overall: Figure, by_position: List<Figure> }

// How often one mistake was caught and missed, for claims.
pub spec data Outcome { mistake: Mistake, caught: Int, missed: Int }

pub spec fn Miss.outcome(self) -> Outcome {
  Outcome { mistake: @mistake, caught: @figure.caught(), missed: @figure.missed() }
}

pub type Report {
  pub readonly basis: Basis,
  internal readonly length: Size,
  // For each kind, a tally at each position where it can start.
  tallies: Map<Kind, List<Tally>>,
  // These are in order of kind, and then of position.
  pub readonly misses: List<Miss>,
  // The characters that look like a symbol, but aren't allowed in its place, in order of code
  // point. These are the format's "unfit" look-alikes. A sample counts them as caught without
  // asking the validator, so it lists them all. A count has no validator to ask, and lists none.
  pub readonly unasked_look_alikes: List<Char>,
  // Each mistake that was recorded, whether it was missed or not.
  pub readonly outcomes: ProofOnly<List<Outcome>>,
}
  claim every miss in @misses { (miss.figure is :estimate(_)) == (@basis is :sample(_)) }
  claim @basis is :sample(_) or @unasked_look_alikes.size == 0
  claim @unasked_look_alikes.is_sorted() and @unasked_look_alikes.all_distinct(other => other)

  // The misses are just the mistakes that were ever missed.
  claim is_permutation(
    @misses.map(miss => miss.outcome()),
    @outcomes.filter(outcome => outcome.missed > 0),
  )

  // Each outcome is counted at its own kind and position, and nothing else is.
  claim every outcome in @outcomes {
    outcome.caught >= 0
      and outcome.missed >= 0
      and @tallies.has(outcome.mistake.kind)
      and outcome.mistake.position < @tallies[outcome.mistake.kind].size
  }
  claim every kind, tallies in @tallies {
    tallies.size <= @length and every position, tally in tallies {
      tally.caught.value() == caught_at(@outcomes, kind, position)
        and tally.missed.value() == missed_at(@outcomes, kind, position)
    }
  }

// Starts a report in which no mistakes have been made.
internal fn Report.new(take basis: Basis, format: Format, widest_gap: Size) -> Report {
  claim result.basis == basis and result.outcomes.size == 0 and result.misses.size == 0
  claim result.has_room_for(format, widest_gap)
  claim if basis is :sample(_) { result.lists_unasked(format) }

  kinds = mistakes.kinds(format, widest_gap)
  var tallies = Map<Kind, List<Tally>>()
  for done, kind in kinds {
    invariant every each: Kind { tallies.has(each) == kinds[..done].has(each) }
    invariant every each, by_position in tallies {
      by_position.size == format.length() - each.span()
        and every tally in by_position { tally.caught.value() == 0 and tally.missed.value() == 0 }
    }

    tallies[kind] = List.filled(format.length() - kind.span(), Tally {})
  }

  unasked_look_alikes = if basis is :sample(_) { format.unfit_look_alikes() } else { [] }
  Report {
    basis,
    length: format.length(),
    tallies,
    misses: [],
    unasked_look_alikes,
    outcomes: proof_only([]),
  }
}

// Records what became of one mistake. `example` is a code that it's missed in, if there is one.
internal fn Report.record(edit self, mistake: Mistake, take tally: Tally, example: [Char]?) {
  proved require (example is not none) == (tally.missed.value() > 0)
  proved require if example is some(code) { mistake.can_be_made_in(code) }

  claim @outcomes
    == old @outcomes
      + [Outcome { mistake, caught: tally.caught.value(), missed: tally.missed.value() }]
  claim @adds_to(old self, [mistake])
  claim @misses.size == old @misses.size + if example is none { 0 } else { 1 }
  claim (old @misses).is_prefix_of(@misses)
  claim if example is some(code) {
    @misses.last() is some(miss)
      and miss.mistake == mistake
      and miss.intended.char_list() == code
      and miss.intended == Text.from_chars(code)
      and miss.typed == Text.from_chars(mistake.applied_to(code))
  }

  edit by_position = @tallies.get(mistake.kind) else panic("the report has each kind that's tried")
  by_position[mistake.position] = by_position[mistake.position].plus(tally)
  @outcomes = proof_only(
    @outcomes + [Outcome { mistake, caught: tally.caught.value(), missed: tally.missed.value() }]
  )

  if example is some(code) {
    typed = mistake.made_in(code) else panic("a mistake can be made in its example")
    @misses.push(Miss {
      mistake,
      figure: @basis.label(tally),
      intended: Text.from_chars(code),
      typed: Text.from_chars(typed),
    })

    // Without this, the proof takes a search that's too long for a program that adds the package.
    proof miss_is_added(old @misses, old @outcomes, @misses[@misses.size - 1])
  }
}

// Puts the misses in order of kind and then of position, if they weren't recorded that way.
internal fn Report.sort_misses(edit self) {
  claim @has_same_setup(old self) and @outcomes == old @outcomes
  claim is_permutation(@misses, old @misses)

  kinds = @tallies.keys()
  @misses.sort_by(miss => {
    column = kinds.find(miss.mistake.kind) else panic("the report has each kind that's tried")
    (column, miss.mistake.position)
  })

  proof permutation_map(@misses, old @misses, miss => miss.outcome())
}

// Returns the rates of each kind of mistake that was examined.
pub fn Report.rates(self) -> List<Rates> {
  claim result.map(rates => rates.kind) == @tallies.keys()
  claim every rates in result { @gives(rates) }
  claim every rates in result {
    every miss in @misses {
      if miss.mistake.kind == rates.kind { rates.admits(miss) }
    }
  } by {
    miss_is_admitted(self, rates, miss)
  }

  @tallies.map((kind, tallies) => labeled_rates(@basis, kind, tallies))
}

// Returns none for a swap across a gap that's wider than any that was examined.
pub fn Report.rates_of(self, kind: Kind) -> Rates? {
  claim (result is not none) == @tallies.has(kind)
  claim if result is some(rates) { rates.kind == kind and @gives(rates) }
  claim if result is some(rates) { @has_overall(kind, rates.overall) }
  claim every miss in @misses {
    if miss.mistake.kind == kind { result is some(rates) and rates.admits(miss) }
  }

  labeled_rates(@basis, kind, try @tallies.get(kind))
}

fn labeled_rates(basis: Basis, kind: Kind, tallies: [Tally]) -> Rates {
  claim result.kind == kind and result.has_labels_of(basis) and result.adds_up()
  claim result.by_position.size == tallies.size
  claim every position, figure in result.by_position { figure.tally() == tallies[position] }

  var overall = Tally {}
  for position, tally in tallies {
    invariant overall.caught.value() == tallies[..position].sum(each => each.caught.value())
    invariant overall.missed.value() == tallies[..position].sum(each => each.missed.value())

    overall = overall.plus(tally)
  }

  Rates {
    kind,
    overall: basis.label(overall),
    by_position: tallies.map(tally => basis.label(tally)),
  }
}

// The claims are written in terms of these definitions.

// Whether all the figures are estimates if they came from a sample, and exact if they didn't.
pub spec fn Rates.has_labels_of(self, basis: Basis) -> Bool {
  (@overall is :estimate(_)) == (basis is :sample(_))
    and every figure in @by_position { (figure is :estimate(_)) == (basis is :sample(_)) }
}

// Whether the overall figure is the sum of all the positions.
pub spec fn Rates.adds_up(self) -> Bool {
  @overall.caught() == @by_position.sum(figure => figure.caught())
    and @overall.missed() == @by_position.sum(figure => figure.missed())
}

// Whether these are the report's rates for their kind, rightly labeled and added up.
pub spec fn Report.gives(self, rates: Rates) -> Bool {
  rates.has_labels_of(@basis)
    and rates.adds_up()
    and @tallies.get(rates.kind) is some(tallies)
    and rates.by_position.size == tallies.size
    and every position, figure in rates.by_position {
      figure.caught() == caught_at(@outcomes, rates.kind, position)
        and figure.missed() == missed_at(@outcomes, rates.kind, position)
    }
}

pub spec fn Report.examines(self, kind: Kind) -> Bool { @tallies.has(kind) }

// Whether this is the report's overall figure for a kind, rightly labeled.
pub spec fn Report.has_overall(self, kind: Kind, figure: Figure) -> Bool {
  @tallies.get(kind) is some(tallies)
    and (figure is :estimate(_)) == (@basis is :sample(_))
    and figure.caught() == tallies.sum(tally => tally.caught.value())
    and figure.missed() == tallies.sum(tally => tally.missed.value())
}

// Whether the report has just the kinds that are examined, each at every position where it fits.
pub spec fn Report.has_room_for(self, format: Format, widest_gap: Int) -> Bool {
  @length == format.length() and every kind: Kind {
    @tallies.get(kind)?.size
      == if kind.is_examined(format, widest_gap) {
        some(format.length() - kind.span())
      } else {
        none
      }
  }
}

pub spec fn Report.times_recorded(self, mistake: Mistake) -> Int {
  @outcomes.count(outcome => outcome.mistake == mistake)
}

// Whether the report covers each mistake that's examined just once, and no other.
pub spec fn Report.is_complete(self, format: Format, widest_gap: Int) -> Bool {
  @has_room_for(format, widest_gap) and every mistake: Mistake {
    @times_recorded(mistake) == if mistake.is_examined(format, widest_gap) { 1 } else { 0 }
  }
}

// Whether the report lists just the look-alikes that don't fit the format.
pub spec fn Report.lists_unasked(self, format: Format) -> Bool {
  every other: Char {
    @unasked_look_alikes.has(other) == format.is_unfit_look_alike(other)
  }
}

// Whether each outcome is what comes of making its mistake in each of these codes.
pub spec fn Report.is_true_of(self, codes: [[Char]], is_valid: fn([Char]) -> Bool) -> Bool {
  every outcome in @outcomes {
    outcome.missed == outcome.mistake.times_missed(codes, is_valid)
      and outcome.caught + outcome.missed == outcome.mistake.times_made(codes)
  }
}

pub spec fn caught_at(outcomes: [Outcome], kind: Kind, position: Int) -> Int {
  outcomes.sum(outcome => if outcome.mistake.is_at(kind, position) { outcome.caught } else { 0 })
}

pub spec fn missed_at(outcomes: [Outcome], kind: Kind, position: Int) -> Int {
  outcomes.sum(outcome => if outcome.mistake.is_at(kind, position) { outcome.missed } else { 0 })
}

// Whether a miss shows in its own figure, in its position's, and in the overall one.
pub spec fn Rates.admits(self, miss: Miss) -> Bool {
  position = miss.mistake.position
  position < @by_position.size
    and 0 < miss.figure.missed() <= @by_position[position].missed() <= @overall.missed()
}
