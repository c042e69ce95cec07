// Counts of caught and missed mistakes, and the label that says whether they're exact.
import big { Nat }

// Each mistake counts once for each valid code that it can be made in.
pub data Tally { caught: Nat = Nat.zero(), missed: Nat = Nat.zero() }

pub fn Tally.total(self) -> Nat { @caught.add(@missed) }

// Returns the share of mistakes that are caught, or none if no mistake can be made. It's 1 only if
// none is missed.
pub fn Tally.detection_rate(self) -> F64? {
  claim if result == 1.0 { @missed.is_zero() }

  rate = try @caught.to_integer().divide_to_float(@total().to_integer())

  // A few misses among more than 2^53 mistakes would otherwise be rounded away.
  if rate == 1.0 and not @missed.is_zero() { 1.0 - F64.epsilon() / 2.0 } else { rate }
}

internal fn Tally.plus(self, other: Tally) -> Tally {
  Tally { caught: @caught.add(other.caught), missed: @missed.add(other.missed) }
}

internal fn Tally.times(self, factor: Nat) -> Tally {
  Tally { caught: @caught.mul(factor), missed: @missed.mul(factor) }
}

// Returns the detection rate in hundredths of a percent. It's rounded to the nearest, and a half
// goes up, except that it's 100% only if none is missed.
fn Tally.basis_points(self) -> u64? {
  claim (result is none) == (@caught.is_zero() and @missed.is_zero())
  claim if result is some(points) { points <= 10_000 and (points == 10_000) == @missed.is_zero() }
  claim if result is some(points) {
    made = @caught.value() + @missed.value()
    nearest = (2 * @caught.value() * 10_000 + made) / (2 * made)
    points == if @missed.is_zero() { nearest } else { min(nearest, 9999) }
  }

  division = try @caught.mul(Nat.from_u64(2 * 10_000)).div_rem(@total())
  halves = division.quotient.to_u64() else panic("no more mistakes are caught than are made")
  nearest = (halves + 1) / 2
  if nearest == 10_000 and not @missed.is_zero() { nearest - 1 } else { nearest }
}

fn Tally.percentage(self) -> Text {
  claim if @missed.value() > 0 { not result.contains("100") }

  points = @basis_points() else return "n/a"
  "{points / 100}.{(points % 100).zero_pad(2)}%"
}

// A caller can only reach a tally by matching on its label, so an estimate can't pass for a count.
// An estimate's tally covers just the codes that were sampled.
pub type Figure = exact(Tally) | estimate(Tally)

internal fn Figure.tally(self) -> read Tally {
  claim self == :exact(result) or self == :estimate(result)

  match self {
    :exact(tally) | :estimate(tally) => tally
  }
}

// A figure's counts as plain numbers, for claims.
pub spec fn Figure.caught(self) -> Int { @tally().caught.value() }
pub spec fn Figure.missed(self) -> Int { @tally().missed.value() }
pub spec fn Figure.made(self) -> Int { @caught() + @missed() }

// Shows the detection rate, as in "97.78%" or "est. 97.78%".
pub Figure is Shown {
  fn text(self) -> Text {
    claim if self is :estimate(_) { result.starts_with("est. ") }
    claim if @missed() > 0 { not result.contains("100") }

    match self {
      :exact(tally) => tally.percentage()
      :estimate(tally) => "est. {tally.percentage()}"
    }
  }
}
