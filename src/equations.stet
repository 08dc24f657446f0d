// Solves linear equations exactly, by Bareiss's elimination, in which every division comes out
// even.

// The unknown at each index is its numerator over the common denominator.
pub data Solution { numerators: List<Int>, denominator: Int }

// Each row holds an equation's coefficients, and then its right-hand side. Rows are never swapped,
// so every leading minor has to be nonzero. Every number that's stored is a minor of the rows, so
// those have to fit in an Int.
pub fn solve(take rows: List<List<Int>>) -> Solution {
  require rows.all(row => row.size == rows.size + 1)

  size = rows.size
  var last_pivot = 1

  // A step would only rescale a row that has a 0 in its column, as most rows do. So such a row is
  // left behind, and this holds the pivot of the last step that each row took part in.
  var scales = List.filled(size, 1)
  for step in 0..size {
    if scales[step] != last_pivot {
      for edit entry in rows[step][step..] {
        if entry != 0 { entry = Int(i128(entry) * last_pivot / scales[step]) }
      }
    }

    pivot_row = copy rows[step]
    pivot = pivot_row[step]
    for index in step + 1..size {
      edit row = rows[index]
      factor = row[step]
      if factor == 0 { continue }
      for column in step..=size {
        if row[column] == 0 and pivot_row[column] == 0 { continue }
        scaled = i128(row[column]) * pivot - i128(pivot_row[column]) * factor
        row[column] = Int(scaled / scales[index])
      }

      scales[index] = pivot
    }

    last_pivot = pivot
  }

  // The last pivot is the determinant, so by Cramer's rule each numerator is a whole number.
  var numerators = List.filled(size, 0)
  for index, row in reverse rows {
    var rest = i128(row[size]) * last_pivot
    for column in index + 1..size { rest -= i128(row[column]) * numerators[column] }
    numerators[index] = Int(rest / row[index])
  }

  Solution { numerators, denominator: last_pivot }
}

expect solve([[2, 1, 1], [1, 3, 2]]) == Solution { numerators: [1, 3], denominator: 5 }

// The third row sits out one step before it's used, and the last row sits out all three.
expect solve([[2, 1, 0, 0, 4], [1, 3, 1, 0, 10], [0, 1, 4, 1, 18], [0, 0, 0, 5, 20]])
  == Solution { numerators: [90, 180, 270, 360], denominator: 90 }
