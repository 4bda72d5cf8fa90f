// n points cut the number line into 2n + 1 cells: a gap, a point, a gap and so on. Once the points
// are in order, a question about sets of numbers is one about lists of cells.

pub fn is_point(cell: Size) -> Bool { cell % 2 == 1 }

// The cells from `first` to `last`, including both.
pub data Run { first: Size, last: Size }

pub fn Run.is_one_point(self) -> Bool { @first == @last and is_point(@first) }

pub fn Run.has(self, cell: Size) -> Bool { @first <= cell <= @last }

pub spec fn Run.covers(self, cell: Int) -> Bool { @first <= cell <= @last }

// The longest runs of marked cells, in order. Each is one interval of a set.
pub fn runs(marks: [Bool]) -> List<Run> {
  claim every run in result { run.first <= run.last < marks.size }
  claim every cell in 0..marks.size {
    marks[cell] == any run in result { run.covers(cell) }
  }

  // No two runs touch.
  claim every at in 1..result.size { result[at - 1].last + 1 < result[at].first }

  var found = List<Run>()
  for cell, is_marked in marks {
    if not is_marked { continue }
    if found.last() is some(run) and run.last + 1 == cell {
      found[found.size - 1].last = cell
    } else {
      found.push(Run { first: cell, last: cell })
    }
  }

  found
}
