// Solves linear equations exactly, by Bareiss's elimination, in which every division comes out
// even.

// The unknown at each index is its numerator over the common denominator.
pub data Solution { numerators: List<Int>, denominator: Int }

// Each row holds an equation's coefficients, and then its right-hand side. Rows are never swapped,
// so every leading minor has to be nonzero. Every number that's stored is a minor of the rows, so
// those have to fit in an Int.
pub fn solve(take rows: List<List<Int>>) -> Solution {
  require rows.all(row => row.size == rows.size + 1)

  size = rows.size
  var last_pivot = 1
  for step in 0..size {
    pivot_row = copy rows[step]
    pivot = pivot_row[step]
    for edit row in rows[step + 1..] {
      factor = row[step]
      for column in step..=size {
        scaled = i128(row[column]) * pivot - i128(pivot_row[column]) * factor
        row[column] = if scaled == 0 { 0 } else { Int(scaled / last_pivot) }  // Most are 0.
      }
    }

    last_pivot = pivot
  }

  // The last pivot is the determinant, so by Cramer's rule each numerator is a whole number.
  var numerators = List.filled(size, 0)
  for index, row in reverse rows {
    var rest = i128(row[size]) * last_pivot
    for column in index + 1..size { rest -= i128(row[column]) * numerators[column] }
    numerators[index] = Int(rest / row[index])
  }

  Solution { numerators, denominator: last_pivot }
}

expect solve([[2, 1, 1], [1, 3, 2]]) == Solution { numerators: [1, 3], denominator: 5 }
