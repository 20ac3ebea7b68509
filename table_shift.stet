// Shifts the probability of one of a table's conditions, for both the choice and the decision.

part of payoff

pub type ShiftError = unknown_condition(Text) | only_condition | needs_proportions

pub ShiftError is Shown {
  fn text(self) -> Text {
    match self {
      :unknown_condition(name) => "the table has no condition named \"{name}\""
      :only_condition => "the probability of a table's only condition can't shift"
      :needs_proportions => "the other conditions need probabilities, and these can't all be 0, so a certain condition can't shift"
    }
  }
}

fn Table.shift(self, condition: Str, probabilities: Probabilities?) -> Shift
    fails ShiftError | OddsMismatch {
  claim succeeds == @can_shift(condition, probabilities)
  claim if succeeds {
    result.rest.weights.size == @conditions.size and @conditions[result.condition] == condition
  }

  claim if succeeds and @conditions.size > 2 {
    probabilities is some(given) and result.keeps_proportions(given)
  }

  claim if succeeds { @is_shift(condition, probabilities, result) }

  column = @column_of(condition)
  if probabilities is some(given) { @check_odds(given.weights.size) }
  shift = match @conditions.size {
    1 => fail ShiftError.only_condition
    2 => Shift.between_two(column)
    else => probabilities?.shift(column) else fail ShiftError.needs_proportions
  }

  proof shift_is_right(self, condition, probabilities, shift)
  shift
}

fn Table.column_of(self, condition: Str) -> Size fails ShiftError {
  claim succeeds == @conditions.any(name => name == condition)
  claim if succeeds {
    result < @conditions.size and @conditions[result] == condition
  }

  @conditions.find_where(name => name == condition) else fail :unknown_condition(condition)
}

// Returns each action's expected payoff as a ramp over the moving probability.
fn Table.ramps(self, shift: Shift) -> List<Ramp> {
  require shift.rest.weights.size == @conditions.size
  claim @has_ramps(shift, result)

  @rows.map(row => shift.ramp(row))
}

// The table has the condition and at least one other, and any probabilities are for this table. Two
// or more other conditions need probabilities that leave them some chance.
spec fn Table.can_shift(self, condition: Str, probabilities: Probabilities?) -> Bool {
  any column, name in @conditions {
    name == condition
      and if probabilities is some(given) {
        given.weights.size == @conditions.size
          and (@conditions.size == 2
            or (@conditions.size > 2 and given.weights[column].value() < given.total.value()))
      } else {
        @conditions.size == 2
      }
  }
}

spec fn Table.has_ramps(self, shift: Shift, ramps: [Ramp]) -> Bool {
  ramps.size == @rows.size and every i, ramp in ramps { shift.is_ramp(ramp, @rows[i]) }
}

// Whether `shifted` gives the condition this probability, and keeps any given proportions among the
// others.
spec fn Table.is_shifted(
  self,
  condition: Str,
  given: Probabilities?,
  point: Fraction,
  shifted: Probabilities,
) -> Bool {
  shifted.weights.size == @conditions.size and any column, name in @conditions {
    name == condition
      and shifted.gives(column, point)
      and if given is some(original) { shifted.has_proportions_of(original, column) }
  }
}

// The shift passes through just the probabilities that the caller asked about.
spec fn Table.is_shift(self, condition: Str, given: Probabilities?, shift: Shift) -> Bool {
  every point: Fraction {
    every shifted: Probabilities {
      @is_shifted(condition, given, point, shifted) == shift.passes_through(shifted, point)
    }
  }
}

proof fn shift_is_right(table: Table, condition: Str, given: Probabilities?, shift: Shift) {
  require shift.rest.weights.size == table.conditions.size
  require table.conditions[shift.condition] == condition
  require if given is some(original) {
    original.weights.size == table.conditions.size
      and (table.conditions.size == 2 or shift.keeps_proportions(original))
  } else {
    table.conditions.size == 2
  }

  claim table.is_shift(condition, given, shift)

  prove every point: Fraction {
    every shifted: Probabilities {
      table.is_shifted(condition, given, point, shifted) == shift.passes_through(shifted, point)
    }
  } by {
    shifted.pair_keeps_proportions(shift.rest, shift.condition)
  }
}
