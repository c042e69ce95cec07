// A plain version of the examiner, which makes every mistake in every valid code. It calls nothing
// of the package's, and takes only the names of the kinds from it.
import big { Nat }
import checkdigit { Kind }
import random

// A scheme with few codes, made at random. Its machine may merge states, and have some that lead
// nowhere.
pub data Scheme {
  alphabet: List<Char>,
  allowed: List<List<Char>>,
  look_alikes: List<Text>,
  // The next state, by position, state and symbol.
  next: List<List<List<Int>>>,
  accepting: List<Bool>,
}

pub fn small_scheme(edit rng: random.Rng) -> Scheme {
  length = Size(rng.between(1, 5))
  states = Size(rng.between(1, 4))
  symbols = "abç".char_list()
  Scheme {
    alphabet: symbols,
    allowed: List.filled_by(length, _ => rng.sample(symbols, Size(min(3, rng.between(1, 6))))),
    look_alikes: rng.sample<Text>(["ab", "bç", "ba", "a?", "abç!"], Size(rng.below(4))),
    next: List.filled_by(length, _ => {
      List.filled_by(states, _ => List.filled_by(3, _ => rng.below(states)))
    }),
    accepting: List.filled_by(states, _ => rng.chance(0.6)),
  }
}

// Only four positions offer a choice, so that the codes can be listed. They may be far apart.
pub fn long_scheme(edit rng: random.Rng) -> Scheme {
  length = Size(rng.between(6, 40))
  symbols = "abç".char_list()
  var allowed = List.filled_by(length, _ => rng.sample(symbols, 1))
  for _ in 0..4 {
    allowed[rng.below(length)] = rng.sample(symbols, Size(rng.between(2, 3)))
  }

  shuffling_scheme(symbols, allowed, Size(rng.between(2, 6)), edit rng)
}

// Has short codes, and many symbols and states.
pub fn wide_scheme(edit rng: random.Rng) -> Scheme {
  length = Size(rng.between(2, 3))
  symbols = "abç0123456789XYZ".char_list()
  most = if length == 2 { symbols.size } else { 7 }
  allowed = List.filled_by(length, _ => rng.sample(symbols, Size(rng.between(4, most))))
  shuffling_scheme(symbols, allowed, Size(rng.between(5, 60)), edit rng)
}

// Each symbol shuffles the states. If it merged them, a long code's mistakes would be forgotten.
fn shuffling_scheme(
  take alphabet: List<Char>,
  take allowed: List<List<Char>>,
  states: Size,
  edit rng: random.Rng,
) -> Scheme {
  next = List.filled_by(allowed.size, _ => {
    shuffles = alphabet.map(_ => rng.sample(List.filled_by(states, state => Int(state)), states))
    List.filled_by(states, state => shuffles.map(shuffle => shuffle[state]))
  })

  accepting = List.filled_by(states, _ => rng.chance(0.5))
  Scheme { alphabet, allowed, look_alikes: ["ab", "bç?", "017"], next, accepting }
}

pub fn Scheme.is_valid(self, code: [Char]) -> Bool {
  if code.size != @allowed.size { return false }
  var state = 0
  for position, symbol in code {
    if not @allowed[position].has(symbol) { return false }
    state = @next[position][state][@alphabet.find(symbol) else panic("it's allowed")]
  }

  @accepting[state]
}

pub fn Scheme.valid_codes(self) -> List<List<Char>> {
  var codes: List<List<Char>> = [[]]
  for symbols in @allowed {
    codes = codes.flat_map(code => symbols.map(symbol => code + [symbol]))
  }

  codes.filter(code => @is_valid(code))
}

// Returns how many different states there are after each position, by reading every code, valid or
// not.
pub fn Scheme.state_counts(self) -> List<Int> {
  var ends: List<Int> = [0], counts = List<Int>()
  for position, symbols in @allowed {
    values = symbols.map(symbol => @alphabet.find(symbol) else panic("it's allowed"))
    ends = ends.flat_map(state => values.map(value => @next[position][state][value]))
    counts.push(Set.of(ends).size)
  }

  counts
}

// Returns each character that looks like a symbol of some position, and isn't allowed there.
pub fn Scheme.unfit_look_alikes(self) -> List<Char> {
  Set.of(@look_alikes.join("").char_list()).keys().sorted().filter(other => {
    alike = @look_alikes.filter(group => group.contains("{other}")).join("").char_list()
    @allowed.any(symbols => not symbols.has(other) and alike.any(symbol => symbols.has(symbol)))
  })
}

pub data Typo { kind: Kind, position: Int, typed: List<Char> }

// Returns every way to mistype a code.
pub fn Scheme.typos(self, code: [Char], widest_gap: Int) -> List<Typo> {
  others = Set.of(@alphabet + @look_alikes.join("").char_list())
  var typos = List<Typo>()
  for position, symbol in code {
    for other in others {
      if other == symbol { continue }
      var typed = copy code
      typed[position] = other
      is_allowed = @allowed[position].has(other)
      if is_allowed { typos.push(Typo { kind: :substitution, position, typed }) }
      if @look_alikes.any(group => group.contains("{symbol}") and group.contains("{other}")) {
        typos.push(Typo { kind: :look_alike, position, typed })
      }

      if code.get(position + 1) == symbol and is_allowed and @allowed[position + 1].has(other) {
        typed[position + 1] = other
        typos.push(Typo { kind: :doubled, position, typed })
      }
    }

    for partner in position + 1..code.size {
      gap = partner - position - 1
      if gap > widest_gap or code[partner] == symbol { continue }
      var typed = copy code
      typed.swap(position, partner)
      kind: Kind = if gap == 0 { :neighbor_swap } else { :gap_swap(gap) }
      typos.push(Typo { kind, position, typed })
    }
  }

  typos
}

// Writes a fraction as a percentage by long division, and rounds it as one would by hand.
pub fn percentage(top: Nat, bottom: Nat, places: Int) -> Text {
  if bottom.is_zero() { return "n/a" }

  // These are the hundreds, the tens, the ones, the places, and one more to round by.
  var digits = List<u64>(), rest = copy top
  for _ in 0..places + 4 {
    division = rest.div_rem(bottom) else panic("it isn't 0")
    digits.push(division.quotient.to_u64() else panic("it's a digit"))
    rest = division.remainder.mul(Nat.from_u64(10))
  }

  next = digits.pop() else panic("there are digits")

  // All nines would carry over to 100%, which would hide a miss.
  if next >= 5 and not digits[1..].all(digit => digit == 9) {
    var at = digits.size - 1
    while digits[at] == 9 {
      digits[at] = 0
      at -= 1
    }

    digits[at] += 1
  }

  whole = digits[0] * 100 + digits[1] * 10 + digits[2]
  if places == 0 { "{whole}%" } else { "{whole}.{digits[3..].map(digit => "{digit}").join("")}%" }
}
