// General facts about sums, and about the positions that a sum is taken over. None of this runs.

pub spec fn is_rising(positions: [Size]) -> Bool {
  every j in 0..positions.size {
    every i in 0..j { positions[i] < positions[j] }
  }
}

// These are some of the first `count` positions, in order and once each.
pub spec fn is_selection(positions: [Size], count: Int) -> Bool {
  positions.size <= count and is_rising(positions) and every at in positions { at < count }
}

// If values are 0 except at some distinct positions, those positions have the whole sum.
pub proof fn sum_at_positions(values: [Int], positions: [Size]) {
  require every j in 0..positions.size {
    positions[j] < values.size and every i in 0..j { positions[i] != positions[j] }
  }

  require every at in 0..values.size { values[at] == 0 or positions.any(each => each == at) }
  decreases positions.size
  claim values.sum() == range_list(0, positions.size).sum(i => values[positions[i]])

  if positions.size > 0 {
    last = positions.size - 1
    rest = values.with_item_at(positions[last], 0)
    sum_at_positions(rest, positions[..last])
  }
}

// The same, for terms that the code has listed.
pub proof fn sum_of_terms(values: [Int], positions: [Size], terms: [i128]) {
  require is_selection(positions, values.size), terms.size == positions.size
  require every j, at in positions { terms[j] == values[at] }
  require every at in 0..values.size { values[at] == 0 or positions.any(each => each == at) }
  claim values.sum() == terms.sum()

  sum_at_positions(values, positions)
}

// If no term shrinks, the sum grows by as much as any one term does.
pub proof fn sum_grows(before: [Int], after: [Int], at: Int) {
  require 0 <= at < before.size == after.size, every i in 0..before.size { before[i] <= after[i] }
  claim after.sum() - before.sum() >= after[at] - before[at]
}

// If no term is negative, the sum is at least any one of them.
pub proof fn has_term(terms: [Int], at: Int) {
  require 0 <= at < terms.size, every term in terms { term >= 0 }
  claim terms.sum() >= terms[at]
}
