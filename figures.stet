// Counts of caught and missed mistakes, and the label that says whether they're exact.
import big { Nat }

// Each mistake counts once for each valid code that it can be made in.
pub data Tally { caught: Nat = Nat.zero(), missed: Nat = Nat.zero() }

pub fn Tally.total(self) -> Nat { @caught.add(@missed) }

// Returns the share of mistakes that are caught, or none if no mistake can be made. It's 1 only if
// none is missed.
pub fn Tally.detection_rate(self) -> F64? {
  claim if result == 1.0 { @missed.is_zero() }

  rate = try @caught.to_integer().divide_to_float(@total().to_integer())

  // A few misses among more than 2^53 mistakes would otherwise be rounded away.
  if rate == 1.0 and not @missed.is_zero() { 1.0 - F64.epsilon() / 2.0 } else { rate }
}

internal fn Tally.plus(self, other: Tally) -> Tally {
  Tally { caught: @caught.add(other.caught), missed: @missed.add(other.missed) }
}

internal fn Tally.times(self, factor: Nat) -> Tally {
  Tally { caught: @caught.mul(factor), missed: @missed.mul(factor) }
}

// How many decimal places a percentage is printed with.
internal type Places = Int where 0 <= it <= 10

internal const usual_places: Places = 2

pub data BadPlaces { places: Int }

pub BadPlaces is Shown {
  fn text(self) -> Text {
    "a percentage can have 0 to 10 decimal places, and not {@places}"
  }
}

internal fn checked_places(places: Int) -> Places fails BadPlaces {
  Places.of(places) else fail BadPlaces { places }
}

// Returns the detection rate in units, of which `all` make 100%. It's rounded to the nearest, and a
// half goes up, except that it's `all` only if none is missed.
fn Tally.rounded(self, all: Int) -> Int? {
  require all >= 1
  claim (result is none) == (@caught.is_zero() and @missed.is_zero())
  claim if result is some(units) { 0 <= units <= all and (units == all) == @missed.is_zero() }
  claim if result is some(units) { @rounds_to(units, all) and @is_within_one_of(units, all) }

  if @missed.is_zero() {
    return if @caught.is_zero() { none } else { all }
  }

  // Division rounds down, so this first counts the whole half units in the rate. Their number is
  // odd just when the rate is half a unit or more past a whole one, and adding 1 before halving
  // then rounds it up.
  division = try @caught.mul(Nat.from_u64(u64(2 * all))).div_rem(@total())
  halves = division.quotient.to_u64() else panic("no more mistakes are caught than are made")
  nearest = Int((halves + 1) / 2)
  min(nearest, all - 1)
}

fn Tally.percentage(self, places: Places) -> Text {
  claim @is_written_as(result, places)
  claim if @missed.value() > 0 { shows_under_100(result, places) }

  per_percent = Int(10).pow(places)
  units = @rounded(all: 100 * per_percent) else return "n/a"
  if places == 0 { return "{units}%" }
  "{units / per_percent}.{(units % per_percent).zero_pad(places)}%"
}

// A caller can only reach a tally by matching on its label, so an estimate can't pass for a count.
// An estimate's tally covers just the codes that were sampled.
pub type Figure = exact(Tally) | estimate(Tally)

internal fn Figure.tally(self) -> read Tally {
  claim self == :exact(result) or self == :estimate(result)

  match self {
    :exact(tally) | :estimate(tally) => tally
  }
}

// A figure's counts as plain numbers, for claims.
pub spec fn Figure.caught(self) -> Int { @tally().caught.value() }
pub spec fn Figure.missed(self) -> Int { @tally().missed.value() }
pub spec fn Figure.made(self) -> Int { @caught() + @missed() }

// Shows the detection rate, as in "97.78%" or "est. 97.78%".
pub Figure is Shown {
  fn text(self) -> Text {
    claim if self is :estimate(_) { result.starts_with("est. ") }
    claim if @missed() > 0 { shows_under_100(result, 2) }
    claim @is_written_as(result, 2)

    @printed(usual_places)
  }
}

// Shows the detection rate with 0 to 10 decimal places, as in "98%" or "est. 97.7778%".
pub fn Figure.to_text(self, places: Int) -> Text fails BadPlaces {
  claim succeeds == (0 <= places <= 10)
  claim if succeeds { result == @printed(Places(places)) }

  @printed(checked_places(places))
}

internal fn Figure.printed(self, places: Places) -> Text {
  claim result.starts_with("est. ") == (self is :estimate(_))
  claim if @missed() > 0 { shows_under_100(result, places) }
  claim @is_written_as(result, places)

  match self {
    :exact(tally) => tally.percentage(places)
    :estimate(tally) => "est. {tally.percentage(places)}"
  }
}

// The claims are written in terms of these definitions.

spec fn Tally.made(self) -> Int { @caught.value() + @missed.value() }

// Whether the rate is at most half a unit below `units`, and less than half a unit above, where
// `all` units make 100%. If there's a miss, one unit under 100% also stands for all that's higher.
spec fn Tally.rounds_to(self, units: Int, all: Int) -> Bool {
  twice = 2 * @caught.value() * all
  is_highest = @missed.value() > 0 and units == all - 1
  (units == all) == (@missed.value() == 0)
    and (2 * units - 1) * @made() <= twice
    and (twice < (2 * units + 1) * @made() or is_highest)
}

// The harm to rule out is a figure that's a whole unit off, whichever way it was rounded.
spec fn Tally.is_within_one_of(self, units: Int, all: Int) -> Bool {
  (units - 1) * @made() < @caught.value() * all < (units + 1) * @made()
}

// Whether this text is the rate, rounded to just this many places.
spec fn Tally.is_written_as(self, text: [u8], places: Int) -> Bool {
  if @made() == 0 { return text == "n/a".bytes }
  all = 100 * Int(10).power(places)
  units_in(text, places) is some(units) and @rounds_to(units, all) and @is_within_one_of(units, all)
}

internal spec fn Figure.is_written_as(self, text: [u8], places: Int) -> Bool {
  label = if self is :estimate(_) { "est. " } else { "" }
  text.starts_with(label) and @tally().is_written_as(text[label.size..], places)
}

// Reads a percentage in units of its last place, so "98.80%" is 9880. It's none unless the text has
// just this many places.
spec fn units_in(text: [u8], places: Int) -> Int? {
  end = text.size - 1
  if end < 0 or text[end] != '%' { return none }
  if places <= 0 { return text[..end].parse_digits(10) }

  point = end - places - 1
  if point < 0 or text[point] != '.' { return none }
  whole = try text[..point].parse_digits(10)
  fraction = try text[point + 1..end].parse_digits(10)
  whole * Int(10).power(places) + fraction
}

// Whether a printed figure, after any label, reads as less than 100%. Each claim that a miss is
// never shown as 100% says it this way. Searching the text for "100" wouldn't do, since "12.100%"
// is fine.
pub spec fn shows_under_100(text: [u8], places: Int) -> Bool {
  label = if text.starts_with("est. ") { "est. " } else { "" }
  units_in(text[label.size..], places) is some(units) and units < 100 * Int(10).power(places)
}
