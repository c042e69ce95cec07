// Prints a report as a table.
part of report

// Shows a table of detection rates, with a column for each kind and a row for each position. Any
// look-alikes that the validator wasn't asked about are named below it.
pub Report is Shown {
  fn text(self) -> Text { @printed(usual_places) }
}

// Shows the table with 0 to 10 decimal places in each percentage.
pub fn Report.to_text(self, places: Int) -> Text fails BadPlaces {
  claim succeeds == (0 <= places <= 10)

  @printed(checked_places(places))
}

fn Report.printed(self, places: Places) -> Text {
  rows = @rows(places)
  grid = unicode.format_table(rows, List.filled(rows[0].size, unicode.Align.right))
  shown = "Mistakes caught, {@basis}\n{grid.trim_end()}"
  if @unasked_look_alikes.is_empty() { return shown }
  names = @unasked_look_alikes.map(name_of).join(", ")
  "{shown}\nLook-alikes counted as caught without asking the validator: {names}"
}

// A character that could break the line, such as a newline, is named by its code point.
fn name_of(character: Char) -> Text {
  if not character.is_unsafe_to_print() { return "{character}" }
  "U+{Int(character).hex(4).upper_ascii()}"
}

// Returns the table's cells: the headings, a row for each position, and then the overall rates.
fn Report.rows(self, places: Places) -> List<List<Text>> {
  claim result.size == @length + 2 and every row in result { row.size == @tallies.size + 1 }

  // After a miss, its kind's column has no 100% in the row of its position, or in the last.
  claim every miss in @misses {
    every column, kind in @tallies.keys() {
      if kind == miss.mistake.kind {
        shows_under_100(result[miss.mistake.position + 1][column + 1], places)
          and shows_under_100(result[@length + 1][column + 1], places)
      }
    }
  }

  claim if @basis is :sample(_) {
    every row in result[1..] {
      every cell in row[1..] { cell == "" or cell.starts_with("est. ") }
    }
  }

  // Each cell is its own kind's figure at its own position, with these places.
  claim if @rates() returns all {
    shows(result[@length + 1], all.map(rates => some(rates.overall)), places)
      and every at in 0..@length {
        shows(result[at + 1], all.map(rates => rates.by_position.get(at)), places)
      }
  }

  columns = @rates()
  var rows: List<List<Text>> = [["position"] + columns.map(rates => "{rates.kind}")]
  for position in 0..@length {
    invariant rows.size == position + 1 and rows[0].size == columns.size + 1
    invariant every at in 0..position {
      shows(rows[at + 1], columns.map(rates => rates.by_position.get(at)), places)
    }

    rows.push(row("{position}", columns.map(rates => rates.by_position.get(position)), places))
  }

  rows.push(row("overall", columns.map(rates => some(rates.overall)), places))
  rows
}

// A kind that can't start at a position has no figure there.
fn row(take heading: Text, figures: [Figure?], places: Places) -> List<Text> {
  claim shows(result, figures, places)

  var cells: List<Text> = [heading]
  for figure in figures {
    cells.push(if figure is some(rate) { rate.printed(places) } else { "" })
  }

  cells
}

// The claims are written in terms of this definition.

// Whether a row's cells are these figures, keep their labels, and hide none of their misses.
spec fn shows(row: [Text], figures: [Figure?], places: Places) -> Bool {
  row.size == figures.size + 1 and every column, figure in figures {
    cell = row[column + 1]
    if figure is some(rate) {
      cell == rate.printed(places)
        and (rate is :exact(_) or cell.starts_with("est. "))
        and (rate.missed() == 0 or shows_under_100(cell, places))
    } else {
      cell == ""
    }
  }
}
