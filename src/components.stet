// The account of what a damping does to each singular component.

import ./damping { share }
import ./truncation { Truncated }

// A component is kept if at least 99% of it comes through, and dropped if at most 1% does.
pub type Fate = kept | damped | dropped

pub data Component {
  // Its place, from 0. Any baselines come first, and each kind is in order of falling singular
  // value.
  index: Int,
  // How strongly the instrument passes it: the length of its pattern's measurements, over the
  // square root of what the penalty counts in that pattern, unless it's a baseline. This is 0 if it
  // can't be told from rounding error.
  singular_value: F64,
  // How much of it is in the measurements. Noise alone gives about the noise level, of either sign.
  amplitude: F64,
  // How much of it comes through into the recovered signal, from 0 to 1.
  share: F64,
  fate: Fate,
  // A baseline has none of the slope or curvature that's damped, so it's always kept whole.
  is_baseline: Bool = false,
}

fn fate_of(share: F64) -> Fate {
  if share >= 0.99 { :kept } else if share <= 0.01 { :dropped } else { :damped }
}

pub spec fn lists_each_once(components: [Component], modes: Truncated, damping: F64) -> Bool {
  components.size == modes.all.size and every i, component in components {
    component.index == i
      and identical(
        component.singular_value,
        if i < modes.rank { modes.all[i].singular_value } else { 0.0 },
      )
      and component.is_baseline == modes.all[i].is_baseline
      and identical(
        component.share,
        if component.is_baseline { 1.0 } else { share(component.singular_value, damping) },
      )
      and (component.fate == :kept) == (component.share >= 0.99)
      and (component.fate == :dropped) == (component.share <= 0.01)
      and if component.singular_value == 0.0 { component.fate == :dropped }
  }
}

pub fn list(modes: Truncated, amplitudes: [F64], damping: F64) -> List<Component> {
  require amplitudes.size == modes.all.size
  proved require every mode in modes.all {
    if mode.is_baseline { mode.singular_value != 0.0 }
  }

  claim lists_each_once(result, modes, damping)
  claim every i, component in result { identical(component.amplitude, amplitudes[i]) }

  List.filled_by(modes.all.size, index => {
    mode = modes.all[index]
    (singular_value, passed) = if index < modes.rank {
      (mode.singular_value, mode.share(damping))
    } else {
      (0.0, 0.0)
    }

    Component {
      index,
      singular_value,
      amplitude: amplitudes[index],
      share: passed,
      fate: fate_of(passed),
      is_baseline: mode.is_baseline,
    }
  })
}

expect fate_of(1.0) == :kept and fate_of(0.99) == :kept and fate_of(0.989) == :damped
expect fate_of(0.0) == :dropped and fate_of(0.01) == :dropped and fate_of(0.011) == :damped
