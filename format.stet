// What a code looks like before any check is made: its symbols, its length, and the characters that
// people confuse.

part proofs/format

const max_length = 1000

pub type Length = Size where 1 <= it <= max_length

pub type FormatError =
  | no_symbols
  | repeated_symbol(Char)
  | unknown_symbol(Char)
  | bad_length(Int)
  | bad_positions(Int, Int)

pub FormatError is Shown {
  fn text(self) -> Text {
    match self {
      :no_symbols => "a position needs at least one symbol"
      :repeated_symbol(symbol) => "the symbol {symbol} is listed twice"
      :unknown_symbol(symbol) => "the symbol {symbol} isn't in the alphabet"
      :bad_length(length) => "a code can have 1 to {max_length} symbols, and not {length}"
      :bad_positions(first, last) => "a code has no positions from {first} to {last}"
    }
  }
}

pub type Format {
  // A symbol's value is its index here.
  pub readonly alphabet: List<Char>,
  // The symbols that each position allows.
  allowed: List<List<Char>>,
  look_alikes: List<List<Char>>,
}
  claim 1 <= @allowed.size <= 1000
  claim every symbols in @allowed { symbols.all_distinct(symbol => symbol) }

// Describes codes of `length` symbols, from 1 to 1,000, each of which is a character of `alphabet`.
// Each text in `look_alikes` is a group of characters that can be mistaken for one another, such as
// "1Il". They needn't be in the alphabet.
pub fn Format.new(alphabet: Str, length: Int, look_alikes: [Text] = []) -> Format
    fails FormatError {
  claim succeeds == (is_alphabet(alphabet) and 1 <= length <= 1000)
  claim if fails and is_alphabet(alphabet) {
    fails FormatError.bad_length(given) and given == length
  }

  claim if succeeds {
    result.alphabet == alphabet.char_list() and result.length() == length
  }

  claim if succeeds {
    every position in 0..length { result.symbols_at(position) == result.alphabet }
  }

  claim if succeeds {
    result.look_alikes.size == look_alikes.size
      and every at, group in look_alikes { result.look_alikes[at] == group.char_list() }
  }

  symbols = distinct_symbols(alphabet)
  positions = Length.of(length) else fail FormatError.bad_length(length)
  Format {
    alphabet: symbols,
    allowed: List.filled(positions, symbols),
    look_alikes: look_alikes.map(group => group.char_list()),
  }
}

// Returns this format with just `symbols` allowed at the positions from `first` to `last`, both
// included. Positions count from 0, and symbols keep their values.
pub fn Format.allowing(take self, symbols: Str, first: Int, last: Int) -> Format fails FormatError {
  claim if succeeds {
    result.alphabet == @alphabet
      and result.look_alikes == @look_alikes
      and result.length() == @length()
  }

  claim if succeeds {
    every position in 0..@length() {
      result.symbols_at(position)
        == if first <= position <= last { symbols.char_list() } else { @symbols_at(position) }
    }
  }

  if not (0 <= first <= last < @length()) { fail FormatError.bad_positions(first, last) }
  allowed = distinct_symbols(symbols)
  if allowed.first_where(symbol => not @alphabet.has(symbol)) is some(unknown) {
    fail FormatError.unknown_symbol(unknown)
  }

  for position in first..=last { @allowed[position] = allowed }
  self
}

pub fn Format.length(self) -> Size { @allowed.size }

pub fn Format.symbols_at(self, position: Int) -> [Char] {
  require 0 <= position < @length()
  claim every symbol: Char { result.has(symbol) == @allows_at(position, symbol) }
  claim result.all_distinct(symbol => symbol)

  @allowed[position]
}

// Whether a code has the right length, and an allowed symbol at each position.
pub fn Format.fits(self, code: [Char]) -> Bool {
  claim result == @allows(code)

  if code.size != @length() { return false }
  for position, symbol in code {
    if not @allowed[position].has(symbol) { return false }
  }

  true
}

// Returns the other characters that share a group with this one, each of them once.
pub fn Format.look_alikes_of(self, symbol: Char) -> List<Char> {
  claim every other: Char { result.has(other) == @look_alike(symbol, other) }
  claim result.all_distinct(other => other)

  var others = List<Char>()
  for group in @look_alikes {
    invariant others.all_distinct(other => other)

    if not group.has(symbol) { continue }
    spec before = others
    for at, other in group {
      invariant every each: Char {
        others.has(each) == (before.has(each) or (each != symbol and group[..at].has(each)))
      }

      if other != symbol { others.push_unique(other) }
    }
  }

  others
}

// Returns the characters that look like a symbol which some position allows, and aren't allowed
// there, in order of code point. A validator is never asked about a code that doesn't fit, so a
// sampled report has this list as its `unasked_look_alikes`.
internal fn Format.unfit_look_alikes(self) -> List<Char> {
  claim every other: Char { result.has(other) == @is_unfit_look_alike(other) }
  claim result.is_sorted() and result.all_distinct(other => other)

  var unfit = Set<Char>()
  for position, symbols in @allowed {
    invariant every other: Char {
      unfit.has(other) == any earlier in @allowed[..position] { @is_unfit_among(earlier, other) }
    }

    groups = @look_alikes.filter(group => group.any(symbol => symbols.has(symbol)))
    unfit.extend(groups.flat_map(group => group.filter(other => not symbols.has(other))))
  }

  unfit.keys().sorted()
}

fn distinct_symbols(text: Str) -> List<Char> fails FormatError {
  claim succeeds == is_alphabet(text)
  claim if succeeds {
    result == text.char_list() and result.all_distinct(symbol => symbol)
  }

  if text.is_empty() { fail :no_symbols }
  var seen = Set<Char>()
  symbols = text.char_list()
  for done, symbol in symbols {
    invariant seen.keys() == symbols[..done] and symbols[..done].all_distinct(each => each)

    if seen.has(symbol) { fail :repeated_symbol(symbol) }
    seen.add(symbol)
  }

  seen.keys()
}

// The claims are written in terms of these definitions.

pub spec fn is_alphabet(text: Str) -> Bool {
  not text.is_empty() and text.char_list().all_distinct(symbol => symbol)
}

pub spec fn Format.allows_at(self, position: Int, symbol: Char) -> Bool {
  0 <= position < @allowed.size and @allowed[position].has(symbol)
}

pub spec fn Format.allows(self, code: [Char]) -> Bool {
  code.size == @allowed.size and every position, symbol in code { @allows_at(position, symbol) }
}

pub spec fn Format.look_alike(self, a: Char, b: Char) -> Bool {
  a != b and any group in @look_alikes { group.has(a) and group.has(b) }
}

// Whether a character looks like a symbol that some position allows, and isn't allowed there.
pub spec fn Format.is_unfit_look_alike(self, other: Char) -> Bool {
  any symbols in @allowed { @is_unfit_among(symbols, other) }
}

spec fn Format.is_unfit_among(self, symbols: [Char], other: Char) -> Bool {
  not symbols.has(other) and any symbol in symbols { @look_alike(symbol, other) }
}

pub spec fn Format.value_of(self, symbol: Char) -> Int { @alphabet.find(symbol) else -1 }

// Lists every code that the format allows, however many there are.
pub spec fn Format.all_codes(self) -> [[Char]] { @endings(0) }

// Lists every way to finish a code from a position on.
pub spec fn Format.endings(self, position: Int) -> [[Char]] {
  require 0 <= position <= @allowed.size
  decreases @allowed.size - position

  if position == @allowed.size { return [[]] }
  each_before(@allowed[position], @endings(position + 1))
}

// Puts each symbol in front of each ending.
pub spec fn each_before(symbols: [Char], endings: [[Char]]) -> [[Char]] {
  last = symbols.last() else return []
  each_before(symbols[..symbols.size - 1], endings) + endings.map(ending => [last] + ending)
}

pub proof fn each_code_is_listed_once(format: Format, code: [Char]) {
  claim format.all_codes().count_of(code) == if format.allows(code) { 1 } else { 0 }

  each_ending_is_listed_once(format, 0, code)
}
