// Lists of things that are each at a point from 0 to 1, such as flips.

import ./fraction { Fraction }

internal trait AtPoint { point(self) -> Fraction }

internal spec fn points_of<T: AtPoint>(items: [T]) -> [Fraction] { items.map(item => item.point()) }

internal spec fn are_rising<T: AtPoint>(items: [T]) -> Bool {
  every k in 0..items.size {
    every i in 0..k { items[i].point().is_below(items[k].point()) }
  }
}
