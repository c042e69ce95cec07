// Helpers that build a tally, and that read one from a figure whatever its label.
import big { Nat }
import checkdigit { Figure, Miss, Tally }

pub fn tally(caught: u64, missed: u64) -> Tally {
  Tally { caught: Nat.from_u64(caught), missed: Nat.from_u64(missed) }
}

pub fn tally_of(figure: Figure) -> Tally {
  match figure {
    :exact(counts) | :estimate(counts) => counts
  }
}

pub fn times_missed(miss: Miss) -> u64 {
  tally_of(miss.figure).missed.to_u64() else panic("there are few codes")
}
