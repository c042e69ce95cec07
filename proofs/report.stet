// What's known of a report while it's being filled in, and why its rates show each of its misses.
part of report

// Whether two reports agree in all that `Report.new` settles, and that recording leaves alone.
internal spec fn Report.has_same_setup(self, other: Report) -> Bool {
  @basis == other.basis
    and @length == other.length
    and @unasked_look_alikes == other.unasked_look_alikes
    and every kind: Kind { @tallies.get(kind)?.size == other.tallies.get(kind)?.size }
}

// Whether the report has each mistake of these groups, and no other.
internal spec fn Report.covers(self, groups: [Group], format: Format) -> Bool {
  every mistake: Mistake {
    @times_recorded(mistake)
      == if mistake.suits(format) { groups.count_of(mistake.group()) } else { 0 }
  }
}

// Whether this is an earlier report, with these mistakes recorded too.
internal spec fn Report.adds_to(self, earlier: Report, added: [Mistake]) -> Bool {
  @has_same_setup(earlier) and every mistake: Mistake {
    @times_recorded(mistake) == earlier.times_recorded(mistake) + added.count_of(mistake)
  }
}

// Whether this is an earlier report, with each mistake of these groups recorded too.
internal spec fn Report.adds_groups_to(
  self,
  earlier: Report,
  added: [Group],
  format: Format,
) -> Bool {
  @has_same_setup(earlier) and every mistake: Mistake {
    @times_recorded(mistake)
      == earlier.times_recorded(mistake)
        + if mistake.suits(format) { added.count_of(mistake.group()) } else { 0 }
  }
}

// The misses still match the missed outcomes once another is added to both.
proof fn miss_is_added(misses: [Miss], outcomes: [Outcome], added: Miss) {
  require is_permutation(
    misses.map(miss => miss.outcome()),
    outcomes.filter(outcome => outcome.missed > 0),
  )
  require added.figure.missed() > 0
  claim is_permutation(
    (misses + [added]).map(miss => miss.outcome()),
    (outcomes + [added.outcome()]).filter(outcome => outcome.missed > 0),
  )
}

proof fn miss_is_admitted(report: Report, rates: Rates, miss: Miss) {
  require report.gives(rates), report.misses.has(miss), miss.mistake.kind == rates.kind
  claim rates.admits(miss)

  miss_is_recorded(report, miss)
  prove missed_at(report.outcomes, rates.kind, miss.mistake.position) >= miss.figure.missed()
}

proof fn miss_is_recorded(report: Report, miss: Miss) {
  require report.misses.has(miss)
  claim report.outcomes.has(miss.outcome())
    and miss.figure.missed() > 0
    and report.tallies.has(miss.mistake.kind)
}

pub proof fn miss_is_in_overall(report: Report, miss: Miss, overall: Figure) {
  require report.misses.has(miss)
  claim report.examines(miss.mistake.kind)
  claim if report.has_overall(miss.mistake.kind, overall) { overall.missed() > 0 }

  miss_is_recorded(report, miss)
  Mistake { kind, position, .. } = miss.mistake
  prove missed_at(report.outcomes, kind, position) >= miss.figure.missed()
}
