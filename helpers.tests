// Short ways for tests to write their inputs.

import ./fraction { Fraction }
import ./odds { Probabilities }

pub fn number(text: Str) -> Fraction { Fraction.parse(text) }

// Reads numbers that have spaces between them.
pub fn numbers(text: Str) -> List<Fraction> { Fraction.parse_all(text.words().list()) }

pub fn chances(text: Str) -> Probabilities { Probabilities(numbers(text)) }
