import random
import /test/cameras { Drawn, pair_of, rgb }

fn plain_influence(a: Color, b: Color) -> F64 {
  var squared = 0.0, product = 0.0
  for axis in 0..3 {
    (x, y) = (F64(a[axis]) / 65_280.0 - 0.5, F64(b[axis]) / 65_280.0 - 0.5)
    squared += (x - y) * (x - y)
    product += x * y
  }

  1.0 / (1.0 + squared / (reach * reach)) + affine_freedom * (1.0 + product)
}

// The same fit for one channel, by Gauss-Jordan elimination, with no vectors, strips or padding.
fn plain_pulls(samples: [Pair], smoothing: F64, channel: Int) -> List<F64> {
  var rows = samples.map(a => samples.map(b => plain_influence(a.from(), b.from())))
  for at, pair in samples {
    rows[at][at] += smoothing / F64(pair.weight())
    rows[at].push(F64(pair.to()[channel]) - F64(pair.from()[channel]))
  }

  for at in 0..rows.size {
    pivot = rows[at].map(value => value / rows[at][at])
    for other, edit row in rows {
      factor = row[at]
      for k, edit value in row {
        value = if other == at { pivot[k] } else { value - factor * pivot[k] }
      }
    }
  }

  rows.map(row => row[samples.size])
}

fn matches_plain_fit(samples: [Pair], smoothing: Smoothing, inputs: [Color]) {
  outputs = fit(samples, smoothing).apply(inputs)
  for channel in 0..3 {
    pulls = plain_pulls(samples, smoothing, channel)
    for at, input in inputs {
      var expected = F64(input[channel])
      for k, pair in samples { expected += pulls[k] * plain_influence(input, pair.from()) }
      expect (F64(outputs[at][channel]) - expected.clamp(0.0, 65_280.0)).abs() < 0.51
    }
  }
}

test "the vector fit matches a plain one, on any pairs" (drawn: List<Drawn>, inputs: List<Color>) {
  matches_plain_fit(cameras.pairs_of(drawn), 0.001, inputs)
}

test "the vector fit matches a plain one, on each side of a strip's and a block's end" {
  inputs = cameras.shoot(259, 0.0, seed: 2).map(pair => pair.from())
  matches_plain_fit(cameras.shoot(each(1, 7, 8, 9, 64, 65, 83), 1.0), each(1e-5, 1.0), inputs)
}

test "the table predicts colors that weren't sampled" {
  lookup = fit(cameras.shoot(120, 0.0), 1e-5).bake()
  var rng = random.new(3), before = 0, after = 0
  for _ in 0..200 {
    input = cameras.any_color(edit rng)
    before += color.difference(input, cameras.reference(input))
    after += color.difference(lookup.look_up(input), cameras.reference(input))
  }

  expect before / 200 > 5000 and after / 200 < 250
}

test "pairs that agree give exactly the identity" {
  agreeing = cameras.shoot(21, 0.0).map(pair => Pair { ..pair, to_values: pair.from_values })
  expect fit(agreeing, each(1e-7, 1e3)).bake().entries == Table.identity().entries
}

test "every pair has a say in a color at the far side of the cube" {
  samples = cameras.shoot(20, 0.0)
  corner: [Point; 1] = [[0.5, -0.5, 0.5]]
  usual = fit(samples, 0.001)
  for at in 0..samples.size {
    var changed = copy samples
    changed[at].to_values = samples[at].from_values
    other = fit(changed, 0.001)
    expect other.shifts(corner) != usual.shifts(corner)
  }
}

test "an important pair counts four times against one that contradicts it" {
  gray = rgb(100, 100, 100)
  samples = [
    pair_of(gray, rgb(110, 100, 100), is_important: true),
    pair_of(gray, rgb(90, 100, 100)),
  ]
  expect fit(samples, 1e-5).apply([gray]) == [rgb(106, 100, 100)]
}

test "many copies of a heavy pair can be solved with the least smoothing" {
  pair = pair_of(rgb(255, 0, 0), rgb(250, 3, 1), is_skin: true, is_important: true)
  expect fit(List.filled(300, pair), 1e-7).apply([pair.from()]) == [pair.to()]
}

test "colors are looked up as in the whole table, even where its grays are mended" (seed: Int) {
  // Random targets make a wild fit, whose gray ramp has dips.
  var rng = random.new(seed)
  samples =
    List.filled_by(30, _ => pair_of(cameras.any_color(edit rng), cameras.any_color(edit rng)))

  fitted = fit(samples, 0.001)
  lookup = fitted.bake()
  near_gray = List.filled_by(
    50,
    _ => cameras.with_noise(color.shifted([0; 3], [rng.float(); 3]), 8.0, edit rng),
  )
  inputs = near_gray + samples.map(pair => pair.from())
  partial = fitted.bake_for(inputs)
  expect inputs.map(input => partial.look_up(input)) == inputs.map(input => lookup.look_up(input))
}

// This is a Cholesky factorization with pivoting. It has less regard for the cube's faces, where
// the grid is finer.
test "each landmark is at the node that those before it explain worst" {
  points = List.filled_by(grid_side * grid_side * grid_side, node => grid_point(node))
  images = points.map(point => points_of(mirror_images(point)))
  regard = points.map(point => {
    var volume = 1.0
    for position in point { volume *= (1.0 - 4.0 * position * position).sqrt() }
    volume.sqrt()
  })

  var left = List.filled_by(points.size, node => by_symmetry(influence(images[node], points[node])))
  var features = points.map(_ => List<Column>())
  for best in landmark_nodes {
    // Nodes that differ by a swap of axes tie, so any within rounding of the best will do.
    scores = List.filled_by(points.size, node => left[node].sum() * regard[node])
    expect scores.all(score => score <= scores[best] * 1.000001)
    (pivot, pivot_features) = (left[best], copy features[best])
    for node, edit own in features {
      var feature = by_symmetry(influence(images[best], points[node]))
      for k in 0..lanes {
        for at, earlier in own { feature[k] -= earlier[k] * pivot_features[at][k] }
        feature[k] /= pivot[k].sqrt()
        left[node][k] -= feature[k] * feature[k]
      }

      own.push(feature)
    }
  }
}

test "the dot product of two colors' features is very nearly their influence" (a: Color, b: Color) {
  var total = 0.0
  for strip in feature_strips([point_of(a), point_of(b)], [1.0, 1.0]) {
    for k in 0..lanes { total += strip[0][k] * strip[1][k] }
  }

  expect (total - plain_influence(a, b)).abs() < 1e-6
}

test "a draft with every landmark is within a level of the true fit" {
  samples = cameras.shoot(pairs_per_pass + 40, 1.0)
  digest =
    Digest.join([Digest.of(samples[..9]), Digest.of(samples[9..])]) else panic("there are two")
  inputs = cameras.shoot(100, 0.0, seed: 2).map(pair => pair.from())
  smoothing = each(Smoothing(0.003), 10.0)
  expected = fit(samples, smoothing).apply(inputs)
  for at, output in draft(digest, smoothing, 0.0).warp.apply(inputs) {
    for channel in 0..3 {
      expect (Int(output[channel]) - expected[at][channel]).abs() <= 1
    }
  }
}

// A lower bound on how far apart two warps' shifts get, as a fraction of white.
fn largest_gap(first: Warp, second: Warp) -> F64 {
  var gap = 0.0
  points = landmarks[..10 * lanes]
  others = second.shifts(points)
  for at, shift in first.shifts(points) {
    for k in 0..3 { gap = max(gap, (shift[k] - others[at][k]).abs()) }
  }

  gap
}

test "refinement finds the direct fit, wherever the pairs lie" (
  spread: cameras.Spread,
  relation: cameras.Relation,
  seed: Int,
) {
  samples = cameras.odd_shoot(100, spread, relation, seed)
  digest = Digest.of(samples)
  for smoothing in [Smoothing(100.0), 0.1, 1e-5] {
    refined = refine(samples, smoothing, digest, :for_table) else panic("it gave up")

    // Less smoothing magnifies rounding, in both fits.
    expect largest_gap(refined, fit(samples, smoothing)) < 1e-11 + 1e-11 / smoothing
  }
}

test "many heavy pairs with the least smoothing are refined, in spite of rounding" {
  set_time_limit(120s)
  samples = cameras.shoot(800, 1.0).map(pair => Pair { ..pair, is_skin: true, is_important: true })
  expect refine(samples, 1e-5, Digest.of(samples), :for_table) is not none
}

test "drafts that are no help give way to the direct fit" {
  samples = cameras.shoot(200, 1.0)
  wrong = Digest.of(samples[..3])
  expect lanes * sets_for(wrong, 100.0, refining_doubt) < samples.size
  expect refine(samples, 100.0, wrong, :for_table) is none
  expect largest_gap(fit_with(samples, 100.0, wrong, :for_table), fit(samples, 100.0)) == 0.0
}

test "a table's nodes get the warp's own shifts, however wild the fit is" (seed: Int) {
  nodes = Table.identity().entries.map(entry => point_of(entry))
  for (smoothing, limit) in [(Smoothing(0.1), 1e-12), (1e-5, 1e-9)] {
    fitted = fit(cameras.odd_shoot(40, :everywhere, :unrelated, seed), smoothing)
    expected = fitted.shifts(nodes)
    for node, shift in fitted.node_shifts() {
      for k in 0..3 { expect (shift[k] - expected[node][k]).abs() < limit }
    }
  }
}
