// The typing mistakes that are examined, and what each does to a code.
import ./format { Format }

// How many symbols lie between two that are swapped.
pub type Gap = Size where it >= 1

pub type Kind =
  | substitution   // 1 is typed as 2.
  | look_alike     // 0 is typed as O.
  | neighbor_swap  // 12 is typed as 21.
  | gap_swap(Gap)  // With a gap of one, 132 is typed as 231.
  | doubled        // 11 is typed as 22.

pub Kind is Shown {
  fn text(self) -> Text {
    match self {
      :substitution => "substitution"
      :look_alike => "look-alike"
      :neighbor_swap => "neighbor swap"
      :gap_swap(gap) => "swap across {gap}"
      :doubled => "doubled symbol"
    }
  }
}

// The distance from the first position that a mistake changes to the last.
pub fn Kind.span(self) -> Int {
  match self {
    :substitution | :look_alike => 0
    :neighbor_swap | :doubled => 1
    :gap_swap(gap) => gap + 1
  }
}

// A key that sorts kinds as a report's columns are.
internal fn Kind.column_order(self) -> (Int, Int) {
  match self {
    :substitution => (0, 0)
    :look_alike => (1, 0)
    :neighbor_swap => (2, 0)
    :gap_swap(gap) => (3, gap)
    :doubled => (4, 0)
  }
}

// One symbol that was typed in place of another.
internal data Change { position: Size, intended: Char, typed: Char }

// A mistake is named by the first change that it makes, and its kind says what else changes. Its
// two symbols differ, so a swap of equal symbols can't even be written down.
pub data Mistake { kind: Kind, position: Size, intended: Char, typed: Char } where intended != typed

pub Mistake is Shown {
  fn text(self) -> Text {
    a = @intended
    b = @typed
    change = match @kind {
      :substitution | :look_alike => "{a} as {b}"
      :neighbor_swap => "{a}{b} as {b}{a}"
      :gap_swap(gap) => "{a}{"_".repeat(gap)}{b} as {b}{"_".repeat(gap)}{a}"
      :doubled => "{a}{a} as {b}{b}"
    }

    "{change} at position {@position}"
  }
}

internal fn Mistake.first_change(self) -> Change {
  Change { position: @position, intended: @intended, typed: @typed }
}

// This is the same as the first change, if the mistake changes just one symbol.
internal fn Mistake.last_change(self) -> Change {
  position = @position + @kind.span()
  match @kind {
    :substitution | :look_alike | :doubled => Change { ..@first_change(), position }
    :neighbor_swap | :gap_swap(_) => Change { position, intended: @typed, typed: @intended }
  }
}

// Returns what's typed when this mistake is made in a code, or none if the code doesn't have the
// symbols that it changes.
pub fn Mistake.made_in(self, code: [Char]) -> List<Char>? {
  claim (result is not none) == @can_be_made_in(code)
  claim if result is some(typed) { @turns(code, typed) and typed != code }

  if @position + @kind.span() >= code.size { return none }
  first = @first_change()
  last = @last_change()
  if code[first.position] != first.intended or code[last.position] != last.intended { return none }

  var typed = copy code
  typed[first.position] = first.typed
  typed[last.position] = last.typed
  typed
}

// Returns the kinds that are examined. Gaps that don't fit in a code are left out.
internal fn kinds(format: Format, widest_gap: Size) -> List<Kind> {
  claim every kind: Kind { result.has(kind) == kind.is_examined(format, widest_gap) }
  claim result.all_distinct(kind => kind)

  var all: List<Kind> = [:substitution, :look_alike, :neighbor_swap]
  for gap in 1..min(widest_gap, format.length() - 2) + 1 {
    invariant every kind: Kind {
      all.has(kind) == if kind is :gap_swap(width) { width < gap } else { kind is not :doubled }
    }

    invariant all.all_distinct(kind => kind)

    all.push(:gap_swap(gap))
  }

  all.push(:doubled)
  all
}

// The mistakes that have the same kind, position and intended symbol.
internal data Group { kind: Kind, position: Size, intended: Char }

internal fn Group.start(self) -> (Size, Char) { (@position, @intended) }

// Returns the groups that are examined, in order of kind and then of position.
internal fn groups(format: Format, widest_gap: Size) -> List<Group> {
  claim every group: Group {
    result.count_of(group)
      == one_if(group.kind.is_examined(format, widest_gap) and group.fits(format))
  }

  var all = List<Group>()
  examined = kinds(format, widest_gap)
  for done, kind in examined {
    invariant every group: Group {
      all.count_of(group) == one_if(examined[..done].has(group.kind) and group.fits(format))
    }

    spec before = all
    for position in 0..format.length() - kind.span() {
      invariant every group: Group {
        all.count_of(group)
          == before.count_of(group)
            + one_if(group.kind == kind and group.position < position and group.fits(format))
      }

      all.append(groups_at(format, kind, position))
    }
  }

  all
}

fn groups_at(format: Format, kind: Kind, position: Size) -> List<Group> {
  claim every group: Group {
    result.count_of(group) == one_if(
      group.kind == kind
        and group.position == position
        and format.allows_at(position, group.intended)
    )
  }

  format.symbols_at(position).map(intended => Group { kind, position, intended })
}

internal fn Group.mistakes(self, format: Format) -> List<Mistake> {
  proved require @fits(format)
  claim every mistake: Mistake {
    result.count_of(mistake) == one_if(mistake.group() == self and mistake.suits(format))
  }

  var found = List<Mistake>()
  replacements = @replacements(format)
  for done, typed in replacements {
    invariant every mistake: Mistake {
      found.count_of(mistake)
        == one_if(mistake.group() == self and replacements[..done].has(mistake.typed))
    }

    if typed != @intended {
      found.push(Mistake { kind: @kind, position: @position, intended: @intended, typed })
    }
  }

  found
}

// Returns what may be typed in place of the intended symbol, and perhaps that symbol too.
fn Group.replacements(self, format: Format) -> List<Char> {
  here = format.symbols_at(@position)
  there = format.symbols_at(@position + @kind.span())
  match @kind {
    :substitution => copy here
    :look_alike => format.look_alikes_of(@intended)
    :neighbor_swap | :gap_swap(_) => copy there
    :doubled => if there.has(@intended) { here.filter(symbol => there.has(symbol)) } else { [] }
  }
}

// The claims are written in terms of these definitions, which don't use the code's lists of
// mistakes or its changes.

pub spec fn Mistake.can_be_made_in(self, code: [Char]) -> Bool {
  at = @position
  match @kind {
    :substitution | :look_alike => at < code.size and code[at] == @intended
    :neighbor_swap => at + 1 < code.size and code[at] == @intended and code[at + 1] == @typed
    :gap_swap(gap) =>
      at + gap + 1 < code.size and code[at] == @intended and code[at + gap + 1] == @typed
    :doubled => at + 1 < code.size and code[at] == @intended and code[at + 1] == @intended
  }
}

pub spec fn Mistake.applied_to(self, code: [Char]) -> [Char] {
  require @can_be_made_in(code)

  at = @position
  match @kind {
    :substitution | :look_alike => code.with_item_at(at, @typed)
    :neighbor_swap => code.with_item_at(at, code[at + 1]).with_item_at(at + 1, code[at])
    :gap_swap(gap) => code.with_item_at(at, code[at + gap + 1]).with_item_at(at + gap + 1, code[at])
    :doubled => code.with_item_at(at, @typed).with_item_at(at + 1, @typed)
  }
}

// Whether exactly this mistake, and nothing else, turns `code` into `typed`.
pub spec fn Mistake.turns(self, code: [Char], typed: [Char]) -> Bool {
  @can_be_made_in(code) and typed == @applied_to(code)
}

pub spec fn Mistake.is_at(self, kind: Kind, position: Int) -> Bool {
  @kind == kind and @position == position
}

// Whether two mistakes mix up the same symbols in the same way, whichever of them was meant.
pub spec fn Mistake.confuses_same_as(self, other: Mistake) -> Bool {
  is_same_way = @kind == other.kind
    or (@kind is :substitution | :look_alike and other.kind is :substitution | :look_alike)
  has_same_symbols = (@intended == other.intended and @typed == other.typed)
    or (@intended == other.typed and @typed == other.intended)
  @position == other.position and is_same_way and has_same_symbols
}

// A gap is left out if it's wider than the caller asked for, or doesn't fit in a code.
pub spec fn Kind.is_examined(self, format: Format, widest_gap: Int) -> Bool {
  if self is :gap_swap(gap) { gap <= widest_gap and gap + 2 <= format.length() } else { true }
}

// Whether this is one of the mistakes that can be made in a format's codes.
pub spec fn Mistake.suits(self, format: Format) -> Bool {
  at = @position
  format.allows_at(at, @intended) and match @kind {
    :substitution => format.allows_at(at, @typed)
    :look_alike => format.look_alike(@intended, @typed)
    :neighbor_swap => format.allows_at(at + 1, @typed)
    :gap_swap(gap) => format.allows_at(at + gap + 1, @typed)
    :doubled => format.allows_at(at + 1, @intended)
      and format.allows_at(at, @typed)
      and format.allows_at(at + 1, @typed)
  }
}

pub spec fn Mistake.is_examined(self, format: Format, widest_gap: Int) -> Bool {
  @kind.is_examined(format, widest_gap) and @suits(format)
}

spec fn one_if(condition: Bool) -> Int {
  if condition { 1 } else { 0 }
}

internal spec fn Mistake.group(self) -> Group {
  Group { kind: @kind, position: @position, intended: @intended }
}

internal spec fn Group.fits(self, format: Format) -> Bool {
  @position + @kind.span() < format.length() and format.allows_at(@position, @intended)
}

// How many of these codes the mistake can be made in.
pub spec fn Mistake.times_made(self, codes: [[Char]]) -> Int {
  codes.count(code => @can_be_made_in(code))
}

// How many of them it turns into a valid code.
pub spec fn Mistake.times_missed(self, codes: [[Char]], is_valid: fn([Char]) -> Bool) -> Int {
  codes.count(code => @can_be_made_in(code) and is_valid(@applied_to(code)))
}
