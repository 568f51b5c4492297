// A floor is a value that no point of a recovered signal may be below.

// This isn't `max`, which could turn -0 into 0 or hide a NaN.
pub fn raise(value: F64, floor: F64?) -> F64 {
  if floor is some(lowest) and value < lowest { lowest } else { value }
}

pub fn raise_all(take signal: List<F64>, floor: F64?) -> List<F64> {
  claim result.size == (old signal).size
  claim every point, value in old signal { identical(result[point], raise(value, floor)) }

  if floor is none { return signal }
  signal.map(value => raise(value, floor))
}

// Returns the positions of the points that would be raised, in rising order.
pub fn points_below(signal: [F64], floor: F64?) -> List<Int> {
  claim every point in result { 0 <= point < signal.size }
  claim every i in 1..result.size { result[i - 1] < result[i] }
  claim every point, value in signal {
    result.has(point) == (floor is some(lowest) and value < lowest)
  }

  lowest = floor else return []
  var points = List<Int>()
  for point, value in signal {
    if value < lowest { points.push(point) }
  }

  points
}

expect raise_all([4.0, -3.0, -1.0, -0.5], -1.0) == [4.0, -1.0, -1.0, -0.5]
expect points_below([-2.0, 4.0, -1.0, (-1.0).nextafter(-2.0)], -1.0) == [0, 3]
expect raise_all([-3.0], none) == [-3.0] and points_below([-3.0], none) == []
expect raise(-0.0, 0.0).bits() == (-0.0).bits() and points_below([-0.0], 0.0) == []
expect raise(F64.nan(), 0.0).is_nan()
