// Worked examples of which points have a width, and how wide they are.

import unblur { Blur, Instrument }
import ./checks { check_six_figures, identity, two_points_thrice }
import ./model

fn check_blur(blur: Blur, own_share: F64, width: F64?) {
  check_six_figures([blur.own_share], [own_share])
  match width {
    some(expected) => check_six_figures([blur.width else panic("no width")], [expected])
    none => expect blur.width is none
  }
}

fn undamped_blur(rows: List<List<F64>>) -> List<Blur> {
  Instrument.from_matrix(rows).recover(rows.map(_ => 1.0), 0.1, [0.0]).best_effort().blur
}

test "a width counts the points that can't be told apart" {
  blur = undamped_blur([[2.0, 0.0, 0.0, 0.0, 0.0], [0.0, 1.0, 1.0, 1.0, 0.0]])
  expect blur[0].width is some(alone) and alone.is_near(1.0, 1e-12)
  expect blur[1..4].all(each => each.width is some(width) and width.is_near(3.0, 1e-12))
  expect blur[4].width is none
}

test "an average of many points is as wide as their count" {
  row = List.filled(300, 1.0) + [0.0]
  expect undamped_blur([row])[..300]
    .all(blur => blur.width is some(width) and width.is_near(300.0, 1e-9))
}

test "a point that's drowned by another is as wide as the signal" {
  expect undamped_blur([[1.0, 0.1, 0.0]])[1].width == 3.0
  expect undamped_blur([[1.0, 0.01, 0.0]])[1].width is none
}

test "a point that's outweighed has a width, until its own share times that width is 0.01" {
  // The second point's own share is about the square of its weight.
  outweighed = undamped_blur([[1.0, 0.071]])[1]
  expect outweighed.own_share < 0.0051 and outweighed.width == 2.0
  expect undamped_blur([[1.0, each(0.07, 1e-3, 1e-4, 1e-6, 1.6e-8, 1.4e-8)]])[1].width is none
}

test "damping a point that's measured alone doesn't widen it" {
  (damping, width) = each((1.0, some(1.0)), (9.9, some(1.0)), (1e2, none), (1e4, none), (1e7, none))
  outcome = identity(3).recover([1.0, 2.0, 3.0], 9.0, [damping])
  expect outcome.best_effort().blur.all(blur => model.is_same_width(blur.width, width, 1e-12))
}

test "rounding doesn't make a point sharper than sharp" {
  // Point 4 once had a width of 0.9999999999999989, and an own share above 1.
  instrument = Instrument.from_kernel([0.2, 0.6, 0.2], 6, :zero)
  for blur in instrument.recover(List.filled(6, 1.0), 0.1, [0.0]).best_effort().blur {
    expect 1.0 - 1e-14 < blur.own_share <= 1.0
    expect blur.width is some(width) and 1.0 <= width < 1.0 + 1e-14
  }
}

test "a point that's measured alone has a width until it's dropped" {
  (damping, own_share, width) = each((9.0, 0.0121951, some(1.0)), (10.0, 0.00990099, none))
  for blur in identity(2).recover([5.0, 1.0], 4.0, [damping]).best_effort().blur {
    check_blur(blur, own_share, width)
  }
}

test "a dropped point has no width beside one that's seen" {
  instrument = Instrument.from_matrix([[1.0, 0.0], [0.0, 0.01]])
  blur = instrument.recover([5.0, 1.0], 4.0, [1.0]).best_effort().blur
  check_blur(blur[0], 0.5, 1.0)
  check_blur(blur[1], 0.00009999, none)
}

test "an average of many points keeps its width, though each own share is small" {
  instrument = Instrument.from_matrix([List.filled(200, 0.005)], each(:size, :slope))
  for blur in instrument.recover([1.0], 0.1, [0.0]).best_effort().blur {
    check_blur(blur, 0.005, 200.0)
  }
}

test "a reading that's damped away doesn't look sharp" {
  readings = List.filled_by(100, i => if i == 50 { 5.0 } else if i % 2 == 0 { 1.0 } else { -1.0 })
  :recovered(found) = identity(100).recover(readings, 1.14) else panic("wrong outcome")
  check_six_figures([found.damping, found.signal[50]], [100.0, 0.00049995])
  expect found.blur.all(blur => blur.width is none)
}

test "a point that only the floor holds up doesn't look sharp" {
  readings = [99.5, 100.5, 101.5, 99.5, 100.5, 101.5]
  :recovered(found) =
    two_points_thrice().recover(readings, 1.0, floor: 100.0) else panic("wrong outcome")
  expect found.signal == [100.0, 100.0] and found.blur.all(blur => blur.width is none)
}
