// Runs every benchmark. Each fails if a call is too slow, or gives the wrong answer.

import ./inspections
import ./sampling
import ./tables

fn main() {
  tables.run_all()
  inspections.run_all()
  sampling.run_all()
}
