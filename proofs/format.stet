// How to count over the list of all codes, a position at a time.
part of format

proof fn count_each_before(symbols: [Char], endings: [[Char]], is_counted: fn([Char]) -> Bool) {
  claim each_before(symbols, endings).count(is_counted)
    == symbols.sum(symbol => endings.count(ending => is_counted([symbol] + ending)))

  if symbols.size > 0 {
    count_each_before(symbols[..symbols.size - 1], endings, is_counted)
  }
}

internal proof fn count_by_first_symbol(
  format: Format,
  position: Int,
  is_counted: fn([Char]) -> Bool,
) {
  require 0 <= position < format.length()
  claim format.endings(position).count(is_counted) == format.symbols_at(position).sum(symbol => {
    format.endings(position + 1).count(ending => is_counted([symbol] + ending))
  })

  count_each_before(format.allowed[position], format.endings(position + 1), is_counted)
}

proof fn count_of_prefixed(symbol: Char, endings: [[Char]], code: [Char]) {
  claim endings.map(ending => [symbol] + ending).count_of(code)
    == if code.size > 0 and code[0] == symbol { endings.count_of(code[1..]) } else { 0 }

  if endings.size > 0 { count_of_prefixed(symbol, endings[..endings.size - 1], code) }
}

proof fn count_of_each_before(symbols: [Char], endings: [[Char]], code: [Char]) {
  require symbols.all_distinct(symbol => symbol)
  claim each_before(symbols, endings).count_of(code)
    == if code.size > 0 and symbols.has(code[0]) { endings.count_of(code[1..]) } else { 0 }

  if symbols.size > 0 {
    count_of_each_before(symbols[..symbols.size - 1], endings, code)
    count_of_prefixed(symbols[symbols.size - 1], endings, code)
  }
}

spec fn Format.allows_from(self, position: Int, ending: [Char]) -> Bool {
  position + ending.size == @allowed.size
    and every at, symbol in ending { @allows_at(position + at, symbol) }
}

proof fn each_ending_is_listed_once(format: Format, position: Int, ending: [Char]) {
  require 0 <= position <= format.length()
  decreases format.length() - position
  claim format.endings(position).count_of(ending)
    == if format.allows_from(position, ending) { 1 } else { 0 }

  if position < format.length() {
    count_of_each_before(format.allowed[position], format.endings(position + 1), ending)
    if ending.size > 0 {
      each_ending_is_listed_once(format, position + 1, ending[1..])
    }
  }
}
