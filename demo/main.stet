// A spectrometer smears two close lines into one hump. This separates them again, first with the
// noise level known and then without it, and shows how far the answer can be trusted.

import random
import unblur { Fate, Instrument, Outcome, Recovery }

const points = 64
const noise_deviation = 0.002

fn bell(x: Int, deviation: F64) -> F64 { (-F64(x * x) / (2.0 * deviation * deviation)).exp() }

// Draws values from 0 to 1 as bars that are four lines tall.
fn plot(title: Str, values: [F64]) {
  blocks = " ▁▂▃▄▅▆▇█".char_list()
  Console.print(title)
  for line in reverse 0..4 {
    var text = "  |"
    for value in values {
      text.push_char(blocks[(value * 32.0 - F64(8 * line)).round().to_int_clamped(0, 8)])
    }

    Console.print(text.trim_end())
  }
}

fn verdict(outcome: Outcome) -> Text {
  match outcome {
    :recovered(found) => {
      fates =
        Fate.all.map(fate => "{found.components.count(each => each.fate == fate)} {fate.name}")
      "damping {found.damping.to_fixed(4)}, noise {found.noise.to_fixed(4)}, components {fates.join(", ")}"
    }
    :unexplained(closest) =>
      "unexplained, as the closest fit misses by {closest.residual.to_fixed(4)}"
    :undecided(_) => "undecided, as signal can't be told from noise"
  }
}

fn print_point(found: Recovery, truth: [F64], point: Int) {
  band = found.bands[point]
  blur = if found.blur[point].width is some(width) {
    "blurred over {width.to_fixed(1)} points"
  } else {
    "unseen"
  }

  range = "{band.low.to_fixed(2)} to {band.high.to_fixed(2)}"
  value = found.signal[point].to_fixed(2)
  Console.print(
    "Point {point} is {value} ({range}), {blur}. The truth is {truth[point].to_fixed(2)}."
  )
}

fn main() {
  truth = List.filled_by(
    points,
    i => bell(i - 22, 2.2) + 0.8 * bell(i - 30, 2.2) + 0.4 * bell(i - 49, 3.0),
  )
  shape = List.filled_by(29, i => bell(i - 14, 3.5))
  instrument = Instrument.from_kernel(shape.map(x => x / shape.sum()), points, :full)
  var rng = random.new(1)
  measurements = instrument.measure(truth).map(x => x + noise_deviation * rng.normal())

  // The noise level is a ceiling, and any one sample's noise can come out above its deviation.
  outcome = instrument.recover(measurements, noise: 1.1 * noise_deviation)
  plot("The true signal", truth)
  plot("What was measured", measurements[14..14 + points])
  if outcome is :recovered(found) {
    plot("What was recovered", found.signal)
    Console.print("")
    for point in [22, 26, 30, 49] { print_point(found, truth, point) }
    Console.print("The ranges cover noise alone. The blur that's left still lowers narrow peaks.")
  }

  Console.print("")
  Console.print("Noise known:    {verdict(outcome)}")
  Console.print("Noise unknown:  {verdict(instrument.recover(measurements))}")
  Console.print("Noise too low:  {verdict(instrument.recover(measurements, noise: 0.0001))}")
}
