// Worked examples of which points have a width.

import unblur { Blur, Instrument }
import ./checks { check_six_figures, identity, two_points_thrice }

fn check_blur(blur: Blur, own_share: F64, width: F64?) {
  check_six_figures([blur.own_share], [own_share])
  match width {
    some(expected) => check_six_figures([blur.width else panic("no width")], [expected])
    none => expect blur.width is none
  }
}

test "a point that's measured alone has a width until it's dropped" {
  (damping, own_share, width) = each((9.0, 0.0121951, some(1.0)), (10.0, 0.00990099, none))
  for blur in identity(2).recover([5.0, 1.0], 4.0, [damping]).best_effort().blur {
    check_blur(blur, own_share, width)
  }
}

test "a dropped point has no width beside one that's seen" {
  instrument = Instrument.from_matrix([[1.0, 0.0], [0.0, 0.01]])
  blur = instrument.recover([5.0, 1.0], 4.0, [1.0]).best_effort().blur
  check_blur(blur[0], 0.5, 1.0)
  check_blur(blur[1], 0.00009999, none)
}

test "an average of many points keeps its width, though each own share is small" {
  instrument = Instrument.from_matrix([List.filled(200, 0.005)], each(:size, :slope))
  for blur in instrument.recover([1.0], 0.1, [0.0]).best_effort().blur {
    check_blur(blur, 0.005, 200.0)
  }
}

test "a reading that's damped away doesn't look sharp" {
  readings = List.filled_by(100, i => if i == 50 { 5.0 } else if i % 2 == 0 { 1.0 } else { -1.0 })
  :recovered(found) = identity(100).recover(readings, 1.14) else panic("wrong outcome")
  check_six_figures([found.damping, found.signal[50]], [100.0, 0.00049995])
  expect found.blur.all(blur => blur.width is none)
}

test "a point that only the floor holds up doesn't look sharp" {
  readings = [99.5, 100.5, 101.5, 99.5, 100.5, 101.5]
  :recovered(found) =
    two_points_thrice().recover(readings, 1.0, floor: 100.0) else panic("wrong outcome")
  expect found.signal == [100.0, 100.0] and found.blur.all(blur => blur.width is none)
}
