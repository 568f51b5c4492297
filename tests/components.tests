import unblur { Fate, Instrument, Penalty }
import ../src/helpers { Side, Texture, sample_rows }
import ./model

test "strong components are kept, middling ones damped and weak ones dropped" {
  rows: List<List<F64>> = [[0.0, 0.0, 0.05], [20.0, 0.0, 0.0], [0.0, 1.0, 0.0]]
  outcome = Instrument.from_matrix(rows).recover([7.0, 8.0, 9.0], 10.0, [1.0])
  components = outcome.best_effort().components
  expect components.map(component => component.fate) == [Fate.kept, Fate.damped, Fate.dropped]
  expect components[1].singular_value.is_near(1.0, 1e-14)
  expect components[1].amplitude.abs().is_near(9.0, 1e-14)
  expect components[1].share.is_near(0.5, 1e-14)
}

test "what the instrument can't see is dropped, even with no damping" {
  instrument = Instrument.from_matrix([[1.0, 1.0], [1.0, 1.0]])
  recovery = instrument.recover([2.0, 2.0], 0.1, [0.0]).best_effort()
  expect recovery.components.map(component => component.fate) == [Fate.kept, Fate.dropped]
  expect model.distance(recovery.signal, [1.0, 1.0]) < 1e-14
}

test "the list accounts for the whole signal" (
  texture: Texture,
  height: Side,
  width: Side,
  seed: u16,
) {
  instrument = Instrument.from_matrix(sample_rows(texture, height, width, seed))
  recovery = instrument.recover(model.noise(height, Int(seed) + 1), 0.5).best_effort()
  count = min(height, width)
  expect instrument.component_count() == count
  expect recovery.components.map(component => component.index) == List.filled_by(count, i => i)
  expect instrument.pattern(-1) is none and instrument.pattern(count) is none

  var rebuilt = List.filled(width, 0.0)
  for component in recovery.components {
    if component.singular_value == 0.0 {
      expect component.share == 0.0 and component.fate == :dropped
      continue
    }

    pattern = instrument.pattern(component.index) else panic("a component has no pattern")
    undamped = component.amplitude / component.singular_value
    for i, x in pattern { rebuilt[i] += component.share * undamped * x }
  }

  size = model.distance(recovery.signal, List.filled(width, 0.0))
  expect model.distance(rebuilt, recovery.signal) <= 1e-12 * size
}

test "the list accounts for the whole signal with slope and curvature too" (
  texture: Texture,
  height: Side,
  width: Side,
  seed: u16,
) {
  penalty = each(Penalty.slope, Penalty.curvature)
  rows = sample_rows(texture, height, width, seed)
  instrument = Instrument.from_matrix(rows, penalty) catch :unseen_baseline { return }
  recovery = instrument.recover(model.noise(height, Int(seed) + 1), 0.5, [0.3]).best_effort()
  expect recovery.components.size == min(height, width)

  var fitted = List.filled(height, 0.0)
  for component in recovery.components {
    pattern = instrument.pattern(component.index) else panic("a component has no pattern")
    expect model.sum_of_squares(pattern).is_near(1.0, 1e-13)

    measured = model.times(rows, pattern)
    length = model.sum_of_squares(measured).sqrt()
    rough = model.sum_of_squares(model.times(model.terms(penalty, false, width), pattern)).sqrt()
    if component.is_baseline {
      expect rough < 1e-14 and length.is_near(component.singular_value, 1e-12)
      expect component.share == 1.0 and component.fate == :kept
    } else {
      expect length.is_near(component.singular_value * rough, 1e-11)
    }

    if component.singular_value == 0.0 { continue }
    for i, x in measured {
      fitted[i] += component.share * component.amplitude * x / length
    }
  }

  size = max(1.0, model.sum_of_squares(recovery.signal).sqrt())
  expect model.distance(fitted, model.times(rows, recovery.signal)) <= 1e-10 * size
}

test "less noise leaves more components in" {
  instrument = Instrument.from_matrix(model.gaussian_blur(40, 2.5))
  exact = instrument.measure(model.two_hills(40))
  dropped = [1e-1, 1e-3, 1e-6].map(noise => {
    outcome = instrument.recover(model.with_noise(exact, noise, 1), 1.3 * noise)
    outcome.best_effort().components.count(component => component.fate == :dropped)
  })

  expect dropped[0] > dropped[1] > dropped[2]
}
