// Picks an action from a table of payoffs under uncertain conditions, in exact fractions.

pub module

import ./fraction
import ./odds

pub type Fraction = fraction.Fraction
pub type NumberError = fraction.NumberError
pub type Probabilities = odds.Probabilities
pub type OddsError = odds.OddsError
