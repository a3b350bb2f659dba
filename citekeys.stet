// Assigns author-year citation keys, such as Lee2019a and Lee2019b.

pub module

must be proved
must only panic explicitly
must terminate

import ./suffix

// Returns the letters for a suffix's number: none for 0, then a to z, aa, ab and so on.
pub fn suffix_letters(number: Size) -> Text {
  claim result == suffix.spelling(number)

  suffix.letters(number)
}
