import ./generalized
import ./helpers { Side, Texture, sample_rows }
import ./kernel { KernelMagnitude }
import ./matrix { Matrix }
import ./roughness { Roughness }

test "beside a baseline, a point's weights add up to 1 and give its blur, at any damping" (
  texture: Texture,
  height: Side,
  size: Side,
  seed: u16,
) {
  matrix = Matrix.new(sample_rows(texture, height, size, seed))
  roughness = Roughness.new(each(1, 2), each(false, true), size)
  all = generalized.decompose(matrix, roughness, KernelMagnitude.zero()) catch :unseen_baseline {
    return
  }

  modes = Truncated.new(matrix, all, roughness.baseline_count(), matrix.nonblank_row_count())
  for damping in [1e300, 1.0, 1e-8, 0.0] {
    for point, found in blur(modes, damping, size) {
      mixed = weights(modes, damping, point, size)
      length = vector.length(mixed)
      expect math.sum(mixed).is_near(1.0, 1e-12 * length)
      expect found.own_share == mixed[point]
      if found.width is some(width) {
        expect width.is_near(min((length / mixed[point]).powi(2), F64(size)), 1e-9)
      }
    }
  }
}

test "weights add up to 1 even if a baseline is barely seen" {
  matrix = Matrix.new(sample_rows(:graded, 2, 7, 384))
  all = generalized.decompose(matrix, Roughness.new(2, false, 7), KernelMagnitude.zero())
  modes = Truncated.new(matrix, all, 2, matrix.height())
  expect math.sum(weights(modes, 1.0, each(0..7), 7)).is_near(1.0, 1e-13)
}
