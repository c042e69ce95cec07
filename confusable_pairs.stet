// Chooses the pairs of valid codes that are easiest to confuse, from a report's misses.
part of report

// Returns the pairs of valid codes that are easiest to confuse: look-alikes first, and then the
// mistakes that are missed in the most codes. Unlike `misses`, this has just one pair for a mistake
// and its reverse, and doesn't repeat a look-alike as a substitution.
pub fn Report.confusable_pairs(self) -> List<Miss> {
  claim every pair in result { @misses.has(pair) }

  // No miss is lost: it has a pair, which ranks at least as high.
  claim every miss in @misses { miss.is_covered_by(result) }
  claim are_ranked_without_repeats(result)

  var ranked = copy @misses
  ranked.sort_with(is_more_confusable)
  spec all = ranked
  prove every later, b in all {
    every a in all[..later] { not b.outranks(a) }
  }

  var seen = Set<(Kind, Size, Char, Char)>(), pairs = List<Miss>()
  for done, miss in take ranked {
    invariant every pair in pairs { all[..done].has(pair) }
    invariant every earlier in all[..done] { earlier.is_covered_by(pairs) }
    invariant are_ranked_without_repeats(pairs)
    invariant every other: Mistake {
      seen.has(key_of(other)) == any pair in pairs { pair.mistake.confuses_same_as(other) }
    }

    key = key_of(miss.mistake)
    if seen.has(key) { continue }
    seen.add(key)
    pairs.push(miss)
  }

  pairs
}

// A mistake has the same key as its reverse, and a look-alike as its substitution.
fn key_of(mistake: Mistake) -> (Kind, Size, Char, Char) {
  Mistake { kind, position, intended, typed } = mistake
  general_kind: Kind = if kind is :look_alike { :substitution } else { kind }
  (general_kind, position, min(intended, typed), max(intended, typed))
}

fn is_more_confusable(a: Miss, b: Miss) -> Bool {
  claim result == a.outranks(b)

  is_look_alike = a.mistake.kind is :look_alike
  if is_look_alike != (b.mistake.kind is :look_alike) { return is_look_alike }
  a.is_commoner_than(b)
}

// The claims are written in terms of these definitions.

pub spec fn Miss.outranks(self, other: Miss) -> Bool {
  match (@mistake.kind is :look_alike, other.mistake.kind is :look_alike) {
    (true, false) => true
    (false, true) => false
    else => @figure.missed() > other.figure.missed()
  }
}

pub spec fn Miss.is_covered_by(self, pairs: [Miss]) -> Bool {
  any pair in pairs {
    pair.mistake.confuses_same_as(@mistake) and not @outranks(pair)
  }
}

pub spec fn are_ranked_without_repeats(pairs: [Miss]) -> Bool {
  every later, b in pairs {
    every a in pairs[..later] {
      not b.outranks(a) and not a.mistake.confuses_same_as(b.mistake)
    }
  }
}
