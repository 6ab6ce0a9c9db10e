// A made-up pair of cameras, whose true relation the tests know.
import random
import /src/color { Color, Values }
import /src/pairs { Pair }

pub fn rgb(red: u8, green: u8, blue: u8) -> Color {
  [color.level_of(red, 255), color.level_of(green, 255), color.level_of(blue, 255)]
}

// Any two colors make a pair, at the depth where each value is a level.
pub fn pair_of(
  from: Color,
  to: Color,
  is_skin: Bool = false,
  is_important: Bool = false,
  line: Size = 0,
) -> Pair {
  Pair {
    from_values: values_of(from),
    to_values: values_of(to),
    full_scale: color.white,
    is_skin,
    is_important,
    line,
  }
}

fn values_of(levels: Color) -> Values { [levels[0], levels[1], levels[2]] }

pub fn with_answer(pair: Pair, to: Color) -> Pair {
  require pair.full_scale == color.white

  Pair { ..pair, to_values: values_of(to) }
}

// What a test's parameter draws for a pair, so that its colors come from the whole cube.
pub data Drawn { from: Color, to: Color, is_skin: Bool, is_important: Bool, name: Text, line: Size }

pub fn pairs_of(drawn: [Drawn]) -> List<Pair> {
  drawn.map(one => Pair {
    ..pair_of(one.from, one.to, one.is_skin, one.is_important, one.line),
    name: one.name,
  })
}

// The reference camera is warmer, mixes its channels a little, and has more contrast.
pub fn reference(seen: Color) -> Color {
  [red, green, blue] = color.position(seen)
  color.shifted([0; 3], [
    contrast(0.92 * red + 0.08 * green).pow(0.92),
    contrast(0.03 * red + 0.92 * green + 0.05 * blue),
    0.96 * contrast(0.06 * green + 0.94 * blue),
  ])
}

fn contrast(value: F64) -> F64 { 0.75 * value + 0.25 * value * value * (3.0 - 2.0 * value) }

pub fn any_color(edit rng: random.Rng) -> Color {
  color.shifted([0; 3], [rng.float(), rng.float(), rng.float()])
}

pub fn skin_color(edit rng: random.Rng) -> Color {
  red = 0.35 + 0.6 * rng.float()
  color.shifted([0; 3], [red, red * (0.7 + 0.1 * rng.float()), red * (0.55 + 0.15 * rng.float())])
}

// `noise` is a standard deviation, in 8-bit steps.
pub fn with_noise(seen: Color, noise: F64, edit rng: random.Rng) -> Color {
  scale = noise / 255.0
  color.shifted(seen, [scale * rng.normal(), scale * rng.normal(), scale * rng.normal()])
}

// Every fourth pair is skin, and the rest are from all over the cube.
pub fn shoot(count: Size, noise: F64, seed: Int = 1) -> List<Pair> {
  var rng = random.new(seed)
  List.filled_by(count, at => {
    is_skin = at % 4 == 0
    from = if is_skin { skin_color(edit rng) } else { any_color(edit rng) }
    pair_of(from, with_noise(reference(from), noise, edit rng), is_skin, line: at + 2)
  })
}

pub type Spread =
  | everywhere
  | grays
  | near_grays
  | faces
  | corners
  | one_edge
  | few_colors
  | plane
  | grays_and_faces
  | mostly_grays

pub type Relation = noisy | exact | clipped | wavy | tinted | unrelated

// Pairs that are unlike a usual shoot, in where they lie and in how the cameras differ.
pub fn odd_shoot(count: Size, spread: Spread, relation: Relation, seed: Int) -> List<Pair> {
  var rng = random.new(seed)
  List.filled_by(count, at => {
    from = source_color(spread, edit rng)
    to = target_color(relation, from, edit rng)
    pair_of(from, to, is_skin: at % 4 == 0, is_important: rng.below(10) == 0, line: at + 2)
  })
}

fn source_color(spread: Spread, edit rng: random.Rng) -> Color {
  match spread {
    :everywhere => any_color(edit rng)
    :grays => color.shifted([0; 3], [rng.float(); 3])
    :near_grays => with_noise(color.shifted([0; 3], [rng.float(); 3]), 1.0, edit rng)
    :faces => skin_color(edit rng)
    :corners => with_noise(grid_color(1, edit rng), 10.0, edit rng)
    :one_edge => rgb(255, u8(rng.below(256)), 0)
    :few_colors => grid_color(2, edit rng)
    :plane => color.shifted([0; 3], [rng.float(), rng.float(), 0.4])
    :grays_and_faces => source_color(if rng.below(2) == 0 { :near_grays } else { :faces }, edit rng)
    :mostly_grays => source_color(if rng.below(10) < 7 { :grays } else { :everywhere }, edit rng)
  }
}

fn grid_color(steps: Int, edit rng: random.Rng) -> Color {
  var position = [0.0; 3]
  for edit value in position { value = F64(rng.below(steps + 1)) / F64(steps) }
  color.shifted([0; 3], position)
}

fn target_color(relation: Relation, from: Color, edit rng: random.Rng) -> Color {
  [red, green, blue] = color.position(from)
  match relation {
    :noisy => with_noise(reference(from), 1.0, edit rng)
    :exact => reference(from)
    :clipped => color.shifted(from, [0.3 * red, 0.0, -0.1])
    :wavy =>
      color.shifted(from, [0.05 * (20.0 * red).sin(), 0.05 * (12.0 * (green + blue)).sin(), 0.0])
    :tinted => color.shifted(from, [0.02, 0.01, -0.01])
    :unrelated => any_color(edit rng)
  }
}
