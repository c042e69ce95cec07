// Measures which typing mistakes an identifier's validation scheme misses.

pub module

import ./format as formats

pub type Format = formats.Format
pub type FormatError = formats.FormatError
