// The normal equations of a least-squares problem, solved by Cholesky's method.
import math

// `products[i][j]`, for j up to i, is the dot product of basis vectors i and j. `matches[i]` is
// that of vector i and the signal.
pub data Equations { products: List<List<F64>>, matches: List<F64> }

// The weight of each basis vector, and the energy of their sum.
pub data Solution { weights: List<F64>, explained: F64 }

// Returns the equations of just some of the vectors, which are listed in ascending order.
pub fn Equations.only(self, kept: [Int]) -> Equations {
  Equations {
    products: List.filled_by(
      kept.size,
      row => kept[..row + 1].map(column => @products[kept[row]][column]),
    ),
    matches: kept.map(index => @matches[index]),
  }
}

// Returns equations that hold back the weights from `first` on. `damping` is a share of each
// vector's energy.
pub fn Equations.damped(self, first: Size, damping: F64) -> Equations {
  var damped = copy self
  for index in first..@matches.size { damped.products[index][index] *= 1.0 + damping }
  damped
}

// A vector has to differ from all mixtures of the earlier ones by this share of its energy.
const min_independence = 1e-11

// Returns none if the vectors are too nearly dependent.
pub fn Equations.solve(self) -> Solution? {
  var factor = List<List<F64>>(), weights = List<F64>()
  for index, products in @products {
    var row = List<F64>()
    for column, earlier in factor {
      row.push((products[column] - math.dot(row, earlier[..column])) / earlier[column])
    }

    independent = products[index] - math.dot(row, row)
    if not (independent > min_independence * products[index]) { return none }
    weights.push((@matches[index] - math.dot(row, weights)) / independent.sqrt())
    row.push(independent.sqrt())
    factor.push(row)
  }

  explained = math.dot(weights, weights)
  for index, row in reverse factor {
    weights[index] /= row[index]
    for column in 0..index { weights[column] -= row[column] * weights[index] }
  }

  Solution { weights, explained }
}
