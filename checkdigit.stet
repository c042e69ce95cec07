// Measures which typing mistakes an identifier's validation scheme misses.

pub module

import ./figures
import ./format as formats
import ./machine
import ./mistakes
import ./paired_states
import ./report

pub type Format = formats.Format
pub type FormatError = formats.FormatError
pub type Machine = machine.Machine

pub type Kind = mistakes.Kind
pub type Gap = mistakes.Gap
pub type Mistake = mistakes.Mistake

pub type Figure = figures.Figure
pub type Tally = figures.Tally
pub type Report = report.Report
pub type Basis = report.Basis
pub type Rates = report.Rates
pub type Miss = report.Miss

pub type NoValidCodes = paired_states.NoValidCodes

// Counts every mistake in every valid code, exactly. Swaps are examined across each gap of up to
// `widest_gap` symbols.
pub fn count(scheme: Machine, widest_gap: Size = 1) -> Report fails NoValidCodes {
  paired_states.count(scheme, widest_gap)
}
