import ./helpers { Side, Texture, sample_rows }

test "a frame keeps its vectors' lengths and angles" (
  texture: Texture,
  a: Side,
  b: Side,
  seed: u16,
) {
  vectors = sample_rows(texture, min(a, b), max(a, b), seed)
  (_, coordinates) = Frame.spanning(vectors)
  for i, later in coordinates {
    expect later.size == i + 1
    for j, earlier in coordinates[..=i] {
      expect math.dot(later[..=j], earlier).is_near(math.dot(vectors[i], vectors[j]), 1e-12)
    }
  }
}

test "a complement is at right angles to the frame's vectors" (
  texture: Texture,
  count: Side,
  spare: Side,
  seed: u16,
) {
  vectors = sample_rows(texture, count, count + spare, seed)
  (frame, _) = Frame.spanning(vectors)
  coordinates = sample_rows(:dense, 1, spare, Int(seed) + 1)[0]
  xs = frame.from_complement(coordinates)
  expect vectors.all(given => math.dot(given, xs).abs() < 1e-13)
  expect vector.length(xs).is_near(vector.length(coordinates), 1e-13)
  for i, x in frame.to_complement(xs) { expect x.is_near(coordinates[i], 1e-13) }
}
