// The picnic, the well, the insurance and the batches, which tests share.

import ./helpers { inspection_of, numbers, table_of }
import ./payoff { Action, Inspection, Table }

pub fn picnic() -> Table {
  Table(
    ["rain", "sun"],
    [
      Action("go ahead", numbers("-60 100")),
      Action("rent a tent", numbers("40 70")),
      Action("cancel", numbers("0 0")),
    ],
  )
}

pub fn forecast(cost: Str = "2") -> Inspection {
  inspection_of("forecast", cost, "wet fine", ["80% 20%", "10% 90%"])
}

pub fn radar(cost: Str = "8") -> Inspection {
  inspection_of("radar", cost, "wet fine", ["1 0", "0 1"])
}

pub fn well() -> Table {
  Table(
    ["dry", "wet", "soaking"],
    [Action("drill", numbers("-70 50 200")), Action("leave", numbers("0 0 0"))],
  )
}

pub fn survey() -> Inspection {
  inspection_of("survey", "10", "none open closed", ["60% 30% 10%", "30% 40% 30%", "10% 40% 50%"])
}

pub fn insurance() -> Table {
  Table(
    ["fire", "none"],
    [Action("insure", numbers("-100 -100")), Action("bare", numbers("-1000000 0"))],
  )
}

pub fn batches() -> Table {
  table_of(["ship: -900 100", "inspect: -60 60", "scrap: 0 0"])
}
