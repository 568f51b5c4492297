// Makes and uses the largest instrument that the default limit allows, which takes minutes.
// `stet build slow/limit.stet -o tmp/limit` builds it.

import unblur { Instrument }

const points = 5000

fn main() {
  started = Clock.monotonic()
  instrument = Instrument.from_kernel([0.25, 0.5, 0.25], points, :zero)
  made = Clock.monotonic()

  truth = List.filled_by(points, i => (F64(i) / 25.0).sin())
  :recovered(found) =
    instrument.recover(instrument.measure(truth), 1e-9) else panic("nothing was recovered")
  for i, value in found.signal {
    if not value.is_near(truth[i], 1e-3) { panic("point {i} is {value}, not {truth[i]}") }
  }

  Console.print("Made in {made - started}, and recovered in {Clock.monotonic() - made}.")
}
