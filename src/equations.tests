fn equations_of(vectors: [[F64; 3]], signal: [F64; 3]) -> Equations {
  Equations {
    products: List.filled_by(
      vectors.size,
      row => vectors[..row + 1].map(other => math.dot(vectors[row], other)),
    ),
    matches: vectors.map(vector => math.dot(vector, signal)),
  }
}

const slanted: [[F64; 3]; 3] = [[1.0, 0.0, 0.0], [1.0, 1.0, 0.0], [1.0, 2.0, 3.0]]

test "a mixture's weights are found" (weights: [i8; 3]) {
  (a, b, c) = (F64(weights[0]), F64(weights[1]), F64(weights[2]))
  solution = equations_of(slanted, [a + b + c, b + 2.0 * c, 3.0 * c]).solve() else panic("unsolved")
  for index, weight in weights { expect (solution.weights[index] - F64(weight)).abs() < 1e-9 }
}

test "fewer vectors explain just their part of the signal" {
  solution = equations_of(slanted, [3.0, 4.0, 12.0]).only([0, 1]).solve() else panic("unsolved")
  expect solution.explained == 25.0
}

test "dependent vectors have a solution only when they're damped" {
  equations = equations_of([[1.0, 2.0, 0.0], [2.0, 4.0, 0.0]], [1.0, 2.0, 0.0])
  expect equations.solve() is none
  expect equations.damped(1, 0.01).solve() is some(solution) and solution.weights[1].abs() < 1e-9
}
