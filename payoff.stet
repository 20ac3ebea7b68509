// Picks an action from a table of payoffs under uncertain conditions, in exact fractions.

pub module

import ./fraction

pub type Fraction = fraction.Fraction
pub type NumberError = fraction.NumberError
