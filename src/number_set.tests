fn closed(low: Int, high: Int) -> NumberSet {
  (start, end) = (Real.of(low), Real.of(high))
  NumberSet([start, end], x => not x.is_below(start) and not end.is_below(x))
}

test "a set is written as its fewest intervals" {
  expect "{closed(3, 5).union(closed(1, 3)).union(closed(7, 7))}" == "[1, 5] ∪ \{7}"
  expect "{NumberSet.everything().without(closed(0, 0))}" == "(-∞, 0) ∪ (0, ∞)"
  expect "{closed(1, 2).intersection(closed(3, 4))}" == "∅"
}

type End = Int where 0 <= it <= 5
type Operation = union | intersection | without

test "sets agree with a list of halves" (steps: List<(Operation, End, End)>) {
  var set = NumberSet.everything(), model = List.filled(13, true)
  for (operation, low, high) in steps {
    set = match operation {
      :union => set.union(closed(low, high))
      :intersection => set.intersection(closed(low, high))
      :without => set.without(closed(low, high))
    }

    for at, edit is_in in model {
      is_inside = 2 * low <= at - 1 <= 2 * high
      is_in = match operation {
        :union => is_in or is_inside
        :intersection => is_in and is_inside
        :without => is_in and not is_inside
      }
    }

    expect List.filled_by(13, at => set.has(Real.of(at - 1).half())) == model
  }
}
