// A plain version of the examiner, which makes every mistake in every valid code. It calls nothing
// of the package's, and takes only the names of the kinds from it.
import checkdigit { Kind }
import random

pub const alphabet = "abç"

// A small scheme, made at random. Its machine may merge states, and have some that lead nowhere.
pub data Scheme {
  allowed: List<List<Char>>,
  look_alikes: List<Text>,
  // The next state, by position, state and symbol.
  next: List<List<List<Int>>>,
  accepting: List<Bool>,
}

pub fn random_scheme(edit rng: random.Rng) -> Scheme {
  length = Size(rng.between(1, 5))
  states = Size(rng.between(1, 4))
  symbols = alphabet.char_list()
  Scheme {
    allowed: List.filled_by(length, _ => rng.sample(symbols, Size(min(3, rng.between(1, 6))))),
    look_alikes: rng.sample<Text>(["ab", "bç", "ba", "a?", "abç!"], Size(rng.below(4))),
    next: List.filled_by(length, _ => {
      List.filled_by(states, _ => List.filled_by(3, _ => rng.below(states)))
    }),
    accepting: List.filled_by(states, _ => rng.chance(0.6)),
  }
}

pub fn Scheme.is_valid(self, code: [Char]) -> Bool {
  if code.size != @allowed.size { return false }
  var state = 0
  for position, symbol in code {
    if not @allowed[position].has(symbol) { return false }
    state = @next[position][state][alphabet.char_list().find(symbol) else panic("it's allowed")]
  }

  @accepting[state]
}

pub fn Scheme.valid_codes(self) -> List<List<Char>> {
  var codes: List<List<Char>> = [[]]
  for symbols in @allowed {
    codes = codes.flat_map(code => symbols.map(symbol => code + [symbol]))
  }

  codes.filter(code => @is_valid(code))
}

pub data Typo { kind: Kind, position: Int, typed: List<Char> }

// Returns every way to mistype a code.
pub fn Scheme.typos(self, code: [Char], widest_gap: Int) -> List<Typo> {
  var typos = List<Typo>()
  for position, symbol in code {
    for other in "abç?!".chars {
      if other == symbol { continue }
      var typed = copy code
      typed[position] = other
      is_allowed = @allowed[position].has(other)
      if is_allowed { typos.push(Typo { kind: :substitution, position, typed }) }
      if @look_alikes.any(group => group.contains("{symbol}") and group.contains("{other}")) {
        typos.push(Typo { kind: :look_alike, position, typed })
      }

      if code.get(position + 1) == symbol and is_allowed and @allowed[position + 1].has(other) {
        typed[position + 1] = other
        typos.push(Typo { kind: :doubled, position, typed })
      }
    }

    for partner in position + 1..code.size {
      gap = partner - position - 1
      if gap > widest_gap or code[partner] == symbol { continue }
      var typed = copy code
      typed.swap(position, partner)
      kind: Kind = if gap == 0 { :neighbor_swap } else { :gap_swap(gap) }
      typos.push(Typo { kind, position, typed })
    }
  }

  typos
}
