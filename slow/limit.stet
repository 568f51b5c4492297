// Makes and uses the largest instrument that the default limit allows, under each penalty, which
// takes minutes. `stet build slow/limit.stet -o tmp/limit` builds it, and `tmp/limit 2000` times
// fewer points.

import unblur { Instrument, Penalty }

fn main() {
  points = match Env.args() {
    [] => 5000
    [given, ..] => given.to_int() else panic("the argument has to be a number of points")
  }

  for penalty in Penalty.all { check(points, penalty) }
}

fn check(points: Size, penalty: Penalty) {
  started = Clock.monotonic()
  instrument = Instrument.from_kernel([0.25, 0.5, 0.25], points, :zero, penalty: penalty)
  made = Clock.monotonic()

  truth = List.filled_by(points, i => (F64(i) / 25.0).sin())
  :recovered(found) =
    instrument.recover(instrument.measure(truth), 1e-9) else panic("nothing was recovered")
  for i, value in found.signal {
    if not value.is_near(truth[i], 1e-3) { panic("point {i} is {value}, not {truth[i]}") }
  }

  recovered = Clock.monotonic()
  Console.print("{penalty.name}: made in {made - started}, and recovered in {recovered - made}.")

  outcome = instrument.recover(instrument.measure(truth), 1e-9, floor: 0.0)
  :unexplained(closest) = outcome else panic("a raised signal can't fit these measurements")
  if closest.signal.any(value => value < 0.0) { panic("a point is below the floor") }
  Console.print("With a floor, a recovery took {Clock.monotonic() - recovered}.")
}
