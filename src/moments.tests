fn moments_of(values: [F64]) -> Moments {
  mean = values.sum() / F64(max(values.size, 1))
  Moments { shots: F64(values.size), mean, squares: values.sum(x => (x - mean) * (x - mean)) }
}

test "merging two parts gives the moments of the whole" (first: List<i8>, second: List<i8>) {
  var merged = moments_of(first.map(x => F64(x)))
  merged.merge(moments_of(second.map(x => F64(x))))
  whole = moments_of((first + second).map(x => F64(x)))
  expect merged.shots == whole.shots
  expect (merged.mean - whole.mean).abs() < 1e-9
  expect (merged.squares - whole.squares).abs() < 1e-6
}

test "a few shots that agree are still uncertain" {
  expect moments_of([1.0, 1.0, 1.0]).variance_of_mean(1.0).sqrt() > 0.7
}

test "with many shots, the padding hardly matters" {
  fair_coin = Moments { shots: 1e6, mean: 0.0, squares: 1e6 }
  expect (fair_coin.variance_of_mean(1.0) - 1e-6).abs() < 1e-12
}

test "pairs have the moments of their two columns, even far from zero" (size: u8, outlier: i8) {
  column = [1e7 + F64(outlier)] + List.filled_by(size, i => 1e7 + F64(i % 7) / 8.0)
  for i, found in of_pairs(column.flat_map(x => [x, -2.0 * x])) {
    expected = moments_of(column.map(x => [x, -2.0 * x][i]))
    expect (found.shots, found.mean) == (expected.shots, expected.mean)
    expect (found.squares - expected.squares).abs() < 1e-6
  }
}
