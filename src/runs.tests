// Helpers for the tests of whole runs, which run the real main on a simulated machine.
import server/scenarios { CommandResult }
import ./main

pub const bare_header = "from_r,from_g,from_b,to_r,to_g,to_b\n"
pub const skin_header = "name,from_r,from_g,from_b,to_r,to_g,to_b,skin\n"
pub const full_header = "name,from_r,from_g,from_b,to_r,to_g,to_b,skin,important\n"

pub fn with_files(files: [(Str, [u8])], scene: fn()) {
  scenarios.run(main.main, autostart: false, files: files, scene)
}

// The machine starts with pairs.csv, and with the photos as a.ppm, b.ppm and so on.
pub fn with_pairs(text: Str, photos: [Str] = [], scene: fn()) {
  names = List.filled_by(photos.size, at => "{Char(u8('a' + at))}.ppm")
  var files: List<(Str, [u8])> = [("pairs.csv", text)]
  for at, contents in photos { files.push((names[at], contents)) }
  with_files(files, scene)
}

pub fn without_rows(text: Str, names: [Str]) -> Text {
  text.lines().filter(row => not names.has(row.cut(',').0)).join("\n")
}

// How a run ends if its input is bad.
pub fn refusal(message: Str, stdout: Str = "") -> CommandResult {
  CommandResult { exit_code: 2, stdout, stderr: "colormatch: {message}\n" }
}

pub const too_few_colors = "the pairs need two different colors, so that one can be held out: "
  + "some source color must be more than ten 8-bit steps from the darkest (of skin, if any is marked)"

// The error that a run prints if its correction worsens these samples.
pub fn rejection(samples: Str) -> Text {
  "colormatch: rejected: the correction worsens {samples}, so no table was written\n"
}

// The error that a run prints if its held-out pairs are far off.
pub fn far_off(when: Str = "") -> Text {
  "colormatch: rejected: the held-out samples are still far off{when}, so no table was written. "
    + "Check that the pairs, and any chart's corners, match up\n"
}

pub const agreeing = skin_header + "dress,240,240,238,240,240,238,\n"

// What a run prints for one pair that agrees, if it leaves this many previews that aren't its own.
pub fn agreeing_summary(old_count: Int = 0) -> Text {
  "1 pair, 0 of skin. The cameras already agree.\nNo suspect pairs.\n" + match old_count {
    0 => ""
    1 => "Warning: 1 preview in the folder wasn't made by this run.\n"
    else => "Warning: {old_count} previews in the folder weren't made by this run.\n"
  }
}

// The reference camera is warmer, by the same amount everywhere.
pub const warmer_without_skin = skin_header + """
  dress,240,240,238,246,240,230,
  suit,30,32,40,36,32,32,
  roses,180,30,50,186,30,42,
  leaves,60,120,50,66,120,42,
  sky,110,160,220,116,160,212,

  """

pub const warmer =
  warmer_without_skin + "cheek,220,170,145,226,170,137,yes\nhand,140,95,70,146,95,62,yes\n"

pub const example: Str = embed "../example/wedding.csv"
