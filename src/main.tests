// These tests run the real main on a simulated machine.
import sim
import server/scenarios {
  CommandResult, check_concurrent, read_file, read_file_bytes, run_command, write_file,
}
import ./runs {
  agreeing, agreeing_summary, bare_header, full_header, refusal, rejection, skin_header, with_pairs,
  without_rows,
}

const others = skin_header + """
  dress,240,240,238,246,240,230,
  suit,30,32,40,36,32,32,
  roses,180,30,50,186,30,42,
  leaves,60,120,50,66,120,42,
  sky,110,160,220,116,160,212,

  """

const warmer = others + "cheek,220,170,145,226,170,137,yes\nhand,140,95,70,146,95,62,yes\n"
const skin_agrees = others + "cheek,220,170,145,220,170,145,yes\nhand,140,95,70,140,95,70,yes\n"

test "cameras that agree get the identity table" with scenarios {
  with_pairs(agreeing, () => {
    expect run_command("pairs.csv out") == CommandResult { stdout: agreeing_summary() }
    expect read_file("out/match.cube") == Table.identity().cube_text()
  })
}

test "a warmer camera gets a table that warms middle gray" with scenarios {
  with_pairs(warmer, () => {
    result = run_command("pairs.csv out")
    expect result.exit_code == 0
    expect result.stdout.lines() == [
      "7 pairs, 2 of skin. Smoothing 0.0001.",
      "Mean color difference (delta E) of held-out pairs, before and after:",
      "  all    5.40 -> 0.14",
      "  skin   5.60 -> 0.12",
      "No suspect pairs.",
    ]
    text = read_file("out/match.cube") else panic("there's no table")
    gray = text.lines()[2 + 16 * (1 + 33 + 1089)].words().filter_map(word => word.to_float())
    expect gray.map(value => ((value - 0.5) * 255.0).round()) == [6.0, 0.0, -8.0]
    expect read_file_bytes("out/swatches.png") is some([_, 'P', 'N', 'G', ..])
  })
}

test "a mistyped pair is listed with its line" with scenarios {
  with_pairs(warmer + "veil,200,200,205,206,20,197,\n", () => {
    expect run_command("pairs.csv out").stdout.ends_with("1 suspect pair: see suspects.csv.\n")
    expect (read_file("out/suspects.csv") else "").lines()[1].starts_with("9,veil,")
  })
}

test "without skin samples, the table comes with a warning" with scenarios {
  with_pairs(others, () => {
    result = run_command("pairs.csv out")
    expect result.exit_code == 0 and result.stdout.contains("Warning: no pair is marked as skin")
  })
}

test "a rejected correction leaves the last table alone" with scenarios {
  with_pairs(skin_agrees, () => {
    write_file("out/match.cube", "last week's")
    result = run_command("pairs.csv out")
    expect result.exit_code == 1
    expect result.stderr == rejection("the held-out skin samples")
    expect read_file("out/match.cube") == "last week's"
    expect read_file("out/suspects.csv") is not none
    expect read_file_bytes("out/swatches.png") is none
  })
}

// The folds' tables happen to help these two faces, and the table of all the pairs doesn't.
const scattered = skin_header + """
  a,120,120,120,121,120,122,yes
  b,100,100,100,101,102,99,yes
  c,110,110,110,120,90,120,
  d,120,120,120,140,140,110,
  e,130,130,130,140,130,140,
  f,120,120,120,100,140,140,
  g,120,120,120,130,140,100,
  h,110,110,110,100,130,130,
  i,110,110,110,90,130,110,

  """

test "a table that hurts the skin that it was fitted to is rejected too" with scenarios {
  with_pairs(scattered, () => {
    write_file("out/match.cube", "last week's")
    result = run_command("pairs.csv out")
    expect result.exit_code == 1
    expect result.stderr == rejection("the skin samples that it was fitted to")
    expect read_file("out/match.cube") == "last week's"
  })
}

// The wrong answer in row f pushes the smoothing up to 10. At that, the held-out faces go from 4.87
// to 6.20, though the folds' own smoothings take them to 4.76.
const oversmoothed = skin_header + """
  a,160,117,106,167,116,100,yes
  b,222,155,207,225,164,200,
  c,172,32,233,170,40,218,
  d,127,12,162,124,19,149,
  e,180,132,107,187,134,103,yes
  f,148,229,22,72,185,133,
  g,128,232,111,145,228,113,
  h,112,10,93,108,13,78,
  i,137,97,92,143,94,85,yes
  j,75,104,5,80,95,7,
  k,71,107,50,76,101,46,
  l,43,117,224,49,118,215,

  """

test "a smoothing that worsens held-out skin is rejected, whatever the folds chose" with scenarios {
  with_pairs(oversmoothed, () => {
    write_file("out/match.cube", "last week's")
    result = run_command("pairs.csv out")
    expect result.exit_code == 1
    expect result.stderr == rejection("the held-out skin samples at the chosen smoothing")
    expect read_file("out/match.cube") == "last week's"
  })
}

// The first two pairs have each other's answers.
const swapped = full_header + """
  p0,70,0,77,86,179,83,,
  p1,85,169,96,63,0,68,,yes
  p2,69,65,66,64,58,56,,
  p3,233,186,132,241,190,127,yes,
  p4,153,110,87,158,105,75,yes,
  p5,179,132,99,186,131,91,yes,
  p6,77,103,95,76,100,88,,
  p7,215,172,128,225,176,120,yes,
  p8,255,187,237,255,194,236,,
  p9,76,98,56,68,93,45,,
  p10,194,153,108,203,152,100,yes,yes
  p11,206,214,201,219,222,202,,

  """

test "a table that helps skin and wrecks the rest is rejected" with scenarios {
  with_pairs(swapped, () => {
    write_file("out/match.cube", "last week's")
    write_file("out/preview-1.png", "old")
    expect run_command("pairs.csv out") == CommandResult {
      exit_code: 1,
      stderr: rejection("the held-out samples as a whole"),
      stdout: """
        12 pairs, 5 of skin. Smoothing 0.1.
        Mean color difference (delta E) of held-out pairs, before and after:
          all   23.56 -> 32.31
          skin   6.30 -> 3.69
        No suspect pairs.

        """,
    }

    expect io.list_names("out") == ["match.cube", "preview-1.png", "suspects.csv"]
    expect read_file("out/match.cube") == "last week's"
    expect read_file("out/preview-1.png") == "old"
  })
}

const just_over = full_header + """
  p0,181,133,117,194,140,100,yes,
  p1,244,180,82,227,248,155,,
  p2,218,236,169,254,195,1,,
  p3,145,107,94,156,108,80,yes,
  p4,160,193,175,169,206,173,,
  p5,44,69,84,37,64,76,,yes
  p6,91,90,94,90,88,85,,
  p7,216,161,136,228,173,121,yes,
  p8,174,189,190,186,203,191,,
  p9,196,197,196,205,211,197,,
  p10,10,10,14,7,8,9,,
  p11,1,14,61,1,13,53,,

  """

test "a rise of just over 1 is rejected" with scenarios {
  with_pairs(just_over, () => {
    expect run_command("pairs.csv out") == CommandResult {
      exit_code: 1,
      stderr: rejection("the held-out samples as a whole"),
      stdout: """
        12 pairs, 3 of skin. Smoothing 10.
        Mean color difference (delta E) of held-out pairs, before and after:
          all   15.02 -> 16.07
          skin  12.90 -> 8.48
        2 suspect pairs: see suspects.csv.

        """,
    }
  })
}

const just_under = full_header + """
  p0,119,96,68,79,11,82,,
  p1,74,1,74,114,100,74,,
  p2,162,151,71,152,152,69,,
  p3,151,158,156,148,156,149,,
  p4,224,236,154,214,236,149,,
  p5,154,106,97,146,111,101,yes,yes
  p6,199,226,211,190,225,204,,
  p7,180,186,181,172,183,177,,
  p8,200,205,205,191,204,198,,
  p9,126,133,99,123,135,98,,
  p10,31,24,32,35,28,40,,
  p11,148,216,241,145,212,237,,

  """

test "a rise of less than 1 is accepted" with scenarios {
  with_pairs(just_under, () => {
    expect run_command("pairs.csv out") == CommandResult {
      stdout: """
        12 pairs, 1 of skin. Smoothing 100.
        Mean color difference (delta E) of held-out pairs, before and after:
          all   13.54 -> 14.38
          skin   5.97 -> 5.41
        2 suspect pairs: see suspects.csv.

        """,
    }
  })
}

const skinless = full_header + """
  p0,248,214,248,255,210,252,,
  p1,177,179,211,180,176,212,,
  p2,174,162,159,178,158,161,,
  p3,137,134,140,141,130,143,,
  p4,125,184,157,123,176,157,,
  p5,90,89,105,89,82,105,,
  p6,107,65,70,112,65,72,,
  p7,57,30,1,61,33,8,,
  p8,193,154,181,202,153,184,,
  p9,110,115,116,112,110,115,,
  p10,131,124,143,136,122,143,,
  p11,31,0,45,29,5,143,,

  """

test "the pairs as a whole are judged even if none is skin" with scenarios {
  with_pairs(skinless, () => {
    expect run_command("pairs.csv out") == CommandResult {
      stdout: """
        12 pairs, 0 of skin. Smoothing 100.
        Mean color difference (delta E) of held-out pairs, before and after:
          all    8.26 -> 6.61
        Warning: no pair is marked as skin, so skin tones weren't checked.
        1 suspect pair: see suspects.csv.

        """,
    }

    write_file("pairs.csv", without_rows(skinless, ["p7"]))
    expect run_command("pairs.csv out") == CommandResult {
      exit_code: 1,
      stderr: rejection("the held-out samples as a whole"),
      stdout: """
        11 pairs, 0 of skin. Smoothing 100.
        Mean color difference (delta E) of held-out pairs, before and after:
          all    8.85 -> 10.87
        Warning: no pair is marked as skin, so skin tones weren't checked.
        1 suspect pair: see suspects.csv.

        """,
    }
  })
}

const all_worse = full_header + """
  p0,86,177,85,116,0,39,,
  p1,233,161,133,233,163,133,yes,
  p2,125,2,50,71,179,59,,yes
  p3,114,83,73,109,69,60,yes,
  p4,173,115,113,175,111,108,yes,
  p5,76,64,48,62,49,35,yes,
  p6,217,228,174,217,232,174,,
  p7,73,90,58,58,76,44,,
  p8,255,194,138,246,195,131,,
  p9,86,88,88,72,77,76,,
  p10,88,80,86,73,70,77,,
  p11,87,89,81,73,78,69,,

  """

test "if skin gets worse too, that's the reason given" with scenarios {
  with_pairs(all_worse, () => {
    expect run_command("pairs.csv out") == CommandResult {
      exit_code: 1,
      stderr: rejection("the held-out skin samples"),
      stdout: """
        12 pairs, 4 of skin. Smoothing 0.1.
        Mean color difference (delta E) of held-out pairs, before and after:
          all   22.45 -> 29.96
          skin   4.46 -> 14.07
        2 suspect pairs: see suspects.csv.

        """,
    }
  })
}

const sixteen_bit = full_header + """
  p0,41798,32075,23404,40973,33620,20408,yes,
  p1,12138,9415,11579,61037,10589,11627,,
  p2,58975,41077,38205,58591,43838,35427,yes,
  p3,24154,33534,31916,25582,34169,32000,,
  p4,20262,31286,1548,20639,30730,0,,
  p5,33383,10873,32947,33243,17537,31312,,
  p6,22965,22917,22158,22475,23858,21816,,
  p7,30286,25053,24306,30323,26621,22395,,
  p8,38120,40378,31510,38296,40007,29932,,
  p9,39384,20573,18543,39411,23270,14464,,
  p10,1673,29032,33224,9524,28939,32675,,
  p11,7740,44995,31383,14784,43757,30994,,
  p12,15440,24822,28391,16694,25487,27173,,
  p13,30527,32792,39009,31319,33759,37805,,
  p14,28004,5785,10064,28130,10332,6265,,
  p15,21931,15106,13067,21830,15987,11686,yes,
  p16,56311,37463,33874,55806,39982,29795,yes,
  p17,42272,30028,25258,41496,31882,22885,yes,
  p18,42677,37951,34841,42790,39259,32524,,
  p19,50371,24855,24467,49215,28615,19775,,

  """

fn expect_suspect_as_given(folder: Str) {
  row = (read_file("{folder}/suspects.csv") else "").lines()[1].split(',').map(cell => copy cell)
  expect row[..2] == ["3", "p1"]
  expect row[3..6] == ["61037", "10589", "11627"]
}

test "a suspect's 16-bit reference color is the one in the file, whatever the verdict"
    with scenarios {
  with_pairs(sixteen_bit, () => {
    expect run_command("pairs.csv rejected --bits 16") == CommandResult {
      exit_code: 1,
      stderr: rejection("the held-out skin samples"),
      stdout: """
        20 pairs, 5 of skin. Smoothing 10.
        Mean color difference (delta E) of held-out pairs, before and after:
          all   12.55 -> 14.48
          skin  10.09 -> 15.00
        1 suspect pair: see suspects.csv.

        """,
    }

    expect_suspect_as_given("rejected")

    write_file("pairs.csv", without_rows(sixteen_bit, ["p6"]))
    expect run_command("pairs.csv accepted --bits 16") == CommandResult {
      stdout: """
        19 pairs, 5 of skin. Smoothing 10.
        Mean color difference (delta E) of held-out pairs, before and after:
          all   13.00 -> 10.40
          skin  10.09 -> 8.05
        1 suspect pair: see suspects.csv.

        """,
    }

    expect_suspect_as_given("accepted")
  })
}

const example: Str = embed "../example/wedding.csv"

// Follows each row with two more readings, whose red or green is one higher in both cameras.
fn read_thrice(text: Str) -> Text {
  var file: Text = full_header
  for row in text.lines()[1..] {
    file.add("{row}\n")
    for column in [1, 2] {
      var cells = row.split(',').map(cell => copy cell)
      for at in [column, column + 3] {
        cells[at] = "{(cells[at].to_int() else panic("it's a value")) + 1}"
      }

      file.add(cells.join(",") + "\n")
    }
  }

  file
}

test "three readings of each thing get the figures of one, and yellow stays yellow" with scenarios {
  with_pairs(read_thrice(example), () => {
    expect run_command("pairs.csv out") == CommandResult {
      stdout: """
        90 pairs, 24 of skin. Smoothing 0.3.
        Mean color difference (delta E) of held-out pairs, before and after:
          all    5.85 -> 1.84
          skin   5.67 -> 0.85
        3 suspect pairs: see suspects.csv.

        """,
    }

    text = read_file("out/match.cube") else panic("there's no table")
    yellow = text.lines()[2 + 32 * (1 + 33)].words().filter_map(word => word.to_float())
    expect yellow[0] > 0.95 and yellow[1] > 0.95 and yellow[2] < 0.1
  })
}

test "a mistyped cheek is rejected, though it's read three times" with scenarios {
  with_pairs(read_thrice(example.replace("222,178,160,227", "222,178,160,127")), () => {
    expect run_command("pairs.csv out") == CommandResult {
      exit_code: 1,
      stderr: rejection("the held-out skin samples"),
      stdout: """
        90 pairs, 24 of skin. Smoothing 1.
        Mean color difference (delta E) of held-out pairs, before and after:
          all    6.97 -> 8.96
          skin   9.87 -> 16.81
        6 suspect pairs: see suspects.csv.

        """,
    }
  })
}

// Each patch of this chart has the answer of the one that's opposite.
const upside_down = full_header + """
  p0,115,82,68,43,47,45,yes,
  p1,194,150,130,76,83,79,yes,
  p2,98,122,157,115,126,119,,
  p3,87,108,67,156,169,163,,
  p4,133,128,177,198,212,205,,
  p5,103,189,170,237,251,244,,
  p6,214,126,44,40,141,161,,
  p7,80,91,166,179,75,149,,
  p8,193,90,99,221,211,62,,
  p9,94,60,108,165,36,59,,
  p10,157,188,64,68,158,72,,
  p11,224,163,46,54,55,147,,
  p12,56,61,150,214,170,63,,
  p13,70,148,73,152,202,73,,
  p14,175,54,60,84,53,103,,
  p15,231,199,31,184,80,98,,
  p16,187,86,149,77,89,165,,
  p17,8,133,161,204,125,56,,
  p18,243,243,242,106,204,174,,
  p19,200,200,200,129,132,178,,
  p20,160,160,160,78,110,64,,
  p21,122,122,121,94,126,157,,
  p22,85,85,85,187,156,133,,
  p23,52,52,52,104,78,64,,

  """

test "a chart that's matched upside down is rejected, though its figures improve" with scenarios {
  with_pairs(upside_down, () => {
    write_file("out/match.cube", "last week's")
    expect run_command("pairs.csv out") == CommandResult {
      exit_code: 1,
      stderr: "colormatch: rejected: the held-out samples are still far off, so no table was written. Check that the pairs, and any chart's corners, match up\n",
      stdout: """
        24 pairs, 2 of skin. Smoothing 1.
        Mean color difference (delta E) of held-out pairs, before and after:
          all   51.61 -> 44.82
          skin  32.92 -> 28.68
        No suspect pairs.

        """,
    }

    expect io.list_names("out") == ["match.cube", "suspects.csv"]
    expect read_file("out/match.cube") == "last week's"
  })
}

test "colors within ten steps of the darkest are too few, and eleven is enough" with scenarios {
  close = "110,110,110,114,111,107\n100,100,100,104,101,97\n110,95,100,114,96,97\n"
  with_pairs(bare_header + close, () => {
    expect run_command("pairs.csv out") == refusal(runs.too_few_colors)
    expect not io.exists("out")

    apart = "111,110,110,116,111,107\n100,100,100,104,101,97\n110,110,110,114,111,106\n"
    write_file("pairs.csv", bare_header + apart)
    expect run_command("pairs.csv out") == CommandResult {
      stdout: """
        3 pairs, 0 of skin. Smoothing 0.3.
        Mean color difference (delta E) of held-out pairs, before and after:
          all    2.98 -> 2.80
        Warning: no pair is marked as skin, so skin tones weren't checked.
        No suspect pairs.

        """,
    }
  })
}

test "8-bit values with a greater --bits are refused, and the last table stays" with scenarios {
  with_pairs(example, () => {
    write_file("out/match.cube", "last week's")
    bits = each(9..=16)
    expect run_command("pairs.csv out --bits {bits}")
      == refusal("--bits is {bits}, but the pairs to fit have no value above 255")
    expect io.list_names("out") == ["match.cube"]
    expect read_file("out/match.cube") == "last week's"
  })
}

test "one value above 255 in any column, or pairs that agree, may have any depth" with scenarios {
  column = each(0..6)
  with_pairs(bare_header + "10,20,30,10,20,30\n", () => {
    expect run_command("pairs.csv agreeing --bits 9").exit_code == 0
    for (value, is_refused) in [("255", true), ("256", false)] {
      row = List.filled_by(6, at => if at == column { value } else { "250" }).join(",")
      write_file("pairs.csv", bare_header + "10,20,30,10,20,30\n{row}\n")
      result = run_command("pairs.csv out --bits 9")
      expect (result.exit_code == 2) == is_refused
        and result.stderr.contains("--bits") == is_refused
    }
  })
}

test "more than 20,000 pairs are refused, even if they agree" with scenarios {
  with_pairs(bare_header + "1,2,3,1,2,3\n".repeat(20_001), () => {
    expect run_command("pairs.csv out") == refusal("pairs.csv: there are more than 20,000 pairs")
    expect not io.exists("out")
  })
}

test "bad input is refused, and nothing is written" with scenarios {
  with_pairs(skin_header + "dress,1000,0,0,1,2,3,\n", () => {
    expect run_command("pairs.csv out")
      == refusal("pairs.csv: line 2: from_r must be a whole number from 0 to 255")
    expect run_command("pairs.csv out --bits 10") == refusal(runs.too_few_colors)
    expect run_command("x out") == refusal("\"x\": no such file or folder")
    expect run_command("pairs.csv out --bits 17").exit_code == 2
    expect read_file("out/match.cube") is none
  })
}

test "an input is never overwritten" with scenarios {
  with_pairs(agreeing, () => {
    path = each("out/match.cube", "out/suspects.csv", "out/swatches.png")
    write_file(path, agreeing)
    expect run_command("{path} out") == refusal("{path} is an input, and would be overwritten")
    expect read_file(path) == agreeing
  })
}

test "a folder that can't be written is reported" with scenarios {
  with_pairs(agreeing, () => {
    write_file("out", "a file")
    expect run_command("pairs.csv out").exit_code == 3
  })
}

fn one_pixel_png(take pixel: List<u8>) -> List<u8> {
  png.encode(png.Picture { width: 1, height: 1, bytes: pixel })
}

test "each photo gets a corrected preview, in order" with scenarios {
  with_pairs(warmer, () => {
    write_file("a.ppm", "P6 1 1 255\nddd")
    write_file("b.ppm", "P6 1 1 255\nxdP")
    expect run_command("pairs.csv out --preview a.ppm --preview b.ppm").exit_code == 0
    expect read_file_bytes("out/preview-1.png") == one_pixel_png([106, 100, 92])
    expect read_file_bytes("out/preview-2.png") == one_pixel_png([126, 100, 72])
  })
}

// Writes photos whose one pixel is their number, and returns the command that previews them.
fn write_numbered_photos(count: u8) -> Text {
  var command = "pairs.csv out"
  for number in 1..=Int(count) {
    write_file("{number}.ppm", concat(["P6 1 1 255\n", [u8(number); 3]]))
    command.add(" --preview {number}.ppm")
  }

  command
}

test "a run's file operations grow no faster than its photos" (count: u8) with scenarios {
  set_time_limit(120s)
  with_pairs(agreeing, () => {
    command = write_numbered_photos(count)
    (result, overrun) =
      sim.pause_at_file_operation(100 + 50 * Int(count), 1m, () => run_command(command), _ => {})
    expect result.exit_code == 0 and overrun is none
  })
}

test "more photos than threads each get their own preview" with scenarios {
  with_pairs(agreeing, () => {
    expect run_command(write_numbered_photos(20)).exit_code == 0
    for number in 1..=20 {
      expect read_file_bytes("out/preview-{number}.png")
        == one_pixel_png(List.filled(3, u8(number)))
    }
  })
}

const slightly_off = full_header + """
  p0,254,255,174,254,249,173,,
  p1,77,63,46,79,62,48,yes,
  p2,41,26,47,41,27,48,,
  p3,28,12,19,29,12,21,,
  p4,148,161,160,145,159,163,,
  p5,120,83,72,123,79,74,yes,
  p6,141,110,98,145,105,102,,
  p7,111,145,93,108,144,94,,
  p8,184,182,179,179,179,188,,
  p9,234,251,237,229,249,244,,
  p10,119,95,74,119,92,75,yes,
  p11,105,122,195,97,127,207,,

  """

test "previews that this run didn't make are counted, and kept" with scenarios {
  with_pairs(slightly_off, () => {
    write_file("a.ppm", "P6 1 1 255\nabc")
    kept = ["2.png", "10.png", "0.png", "03.png", "4.jpg", "best.png"]
    for ending in kept[..] + ["1.png"] { write_file("out/preview-{ending}", "old") }
    expect run_command("pairs.csv out --preview a.ppm") == CommandResult {
      stdout: """
        12 pairs, 3 of skin. Smoothing 0.1.
        Mean color difference (delta E) of held-out pairs, before and after:
          all    3.48 -> 1.98
          skin   3.15 -> 1.43
        No suspect pairs.
        Warning: 2 previews in the folder weren't made by this run.

        """,
    }

    for ending in kept { expect read_file("out/preview-{ending}") == "old" }
  })
}

test "an old preview is reported with no photos, and when the cameras agree" with scenarios {
  text = "from_r,from_g,from_b,to_r,to_g,to_b\n10,20,30,10,20,30\n200,150,120,200,150,120\n"
  with_pairs(text, () => {
    write_file("out/preview-1.png", "old")
    expect run_command("pairs.csv out") == CommandResult {
      stdout: """
        2 pairs, 0 of skin. The cameras already agree.
        No suspect pairs.
        Warning: 1 preview in the folder wasn't made by this run.

        """,
    }
  })
}

type PhotoCount = Int where 0 <= it <= 12
type History = List<PhotoCount> where it.size <= 4

// Each run has its own photo, so a preview's pixel shows which run made it.
test "after any runs, each preview is the last run's or is counted" (history: History)
    with scenarios {
  set_time_limit(120s)
  with_pairs(agreeing, () => {
    for turn, photo_count in history {
      pixel = List.filled(3, u8(turn))
      write_file("a.ppm", concat(["P6 1 1 255\n", pixel]))
      result = run_command("pairs.csv out" + " --preview a.ppm".repeat(photo_count))

      previews = io.list_names("out").filter(name => name.starts_with("preview"))
      old_count = previews.count(name => read_file_bytes("out/{name}") != one_pixel_png(pixel))
      expect result == CommandResult { stdout: agreeing_summary(old_count) }
      expect previews.size == history[..turn + 1].max()
    }
  })
}

test "an entry counts as a preview by its name alone, however large its number" with scenarios {
  with_pairs(agreeing, () => {
    (path, old_count) = each(
      ("preview-7.png/inside", 1),
      ("preview-{"9".repeat(40)}.png", 1),
      ("preview-{"9".repeat(40)}x.png", 0),
      ("preview-.png", 0),
      ("preview-+7.png", 0),
      ("preview--7.png", 0),
      ("preview- 7.png", 0),
      ("preview-7.5.png", 0),
      ("preview-7.png.png", 0),
      ("preview-7.PNG", 0),
      ("my-preview-7.png", 0),
      ("kept/preview-7.png", 0),
    )

    write_file("out/{path}", "old")
    expect run_command("pairs.csv out") == CommandResult { stdout: agreeing_summary(old_count) }
    expect read_file("out/{path}") == "old"
  })
}

test "a run counts the previews of one that took its turn first" with scenarios {
  set_time_limit(120s)
  with_pairs(agreeing, () => {
    write_file("other.csv", skin_header + "suit,30,32,40,30,32,40,\n")
    write_file("a.ppm", "P6 1 1 255\nddd")
    check_concurrent("pairs.csv out", "other.csv out --preview a.ppm")
  })
}

test "a preview that can't be written leaves the last table alone" with scenarios {
  with_pairs(agreeing, () => {
    write_file("a.ppm", "P6 1 1 255\nddd")
    write_file("out/match.cube", "last week's")
    write_file("out/preview-{each(1, 2)}.png/inside", "")
    expect run_command("pairs.csv out --preview a.ppm --preview a.ppm").exit_code == 3
    expect read_file("out/match.cube") == "last week's"
  })
}

// A photo that's too large to be held, so that it's read again for its preview.
fn large_photo(comment: Str, value: u8) -> List<u8> {
  concat(["P6 #{comment}\n50 40 200\n", List.filled(6000, value)])
}

test "a large photo is previewed, however long its header is" with scenarios {
  with_pairs(agreeing, () => {
    write_file("a.ppm", large_photo("x".repeat(each(0, head_size)), 40))
    expect run_command("pairs.csv out --preview a.ppm").exit_code == 0
    expect read_file_bytes("out/preview-1.png")
      == png.encode(png.Picture { width: 50, height: 40, bytes: List.filled(6000, u8(51)) })
  })
}

test "a large photo is checked to its end before anything is written" with scenarios {
  with_pairs(agreeing, () => {
    write_file("bright.ppm", concat([large_photo("", 40)[..6000], List.filled(15, u8(201))]))
    write_file("short.ppm", large_photo("", 40)[..6000])
    expect run_command("pairs.csv out --preview bright.ppm")
      == refusal("bright.ppm: it has a value above its header's maximum")
    expect run_command("pairs.csv out --preview short.ppm")
      == refusal("short.ppm: its size doesn't match its header")
    expect read_file("out/suspects.csv") is none
  })
}

test "a bad photo, or one in a preview's place, stops the run before it writes" with scenarios {
  with_pairs(agreeing, () => {
    expect run_command("pairs.csv out --preview pairs.csv")
      == refusal("pairs.csv: it isn't a binary PPM (P6) picture")
    write_file("out/preview-1.png", "P6 1 1 255\nddd")
    expect run_command("pairs.csv out --preview out/preview-1.png")
      == refusal("out/preview-1.png is an input, and would be overwritten")
    expect read_file("out/suspects.csv") is none
  })
}

test "two runs that share a folder don't mix their files" with scenarios {
  set_time_limit(120s)
  with_pairs(agreeing, () => {
    write_file("other.csv", skin_header + "suit,30,32,40,30,32,40,\n")
    write_file("a.ppm", "P6 1 1 255\nddd")
    write_file("b.ppm", "P6 1 1 255\nxdP")
    check_concurrent("pairs.csv out --preview a.ppm", "other.csv out --preview b.ppm")
  })
}

// It's read a band at a time, so a change could come between the two.
fn two_band_photo(value: u8) -> List<u8> { concat(["P6 50 400 200\n", List.filled(60_000, value)]) }

fn flat_preview(value: u8) -> List<u8> {
  png.encode(png.Picture { width: 50, height: 400, bytes: List.filled(60_000, value) })
}

const with_two_photos = "pairs.csv out --preview a.ppm --preview b.ppm"

fn write_photos_and_last_table() {
  write_file("a.ppm", two_band_photo(40))
  write_file("b.ppm", two_band_photo(80))
  write_file("out/match.cube", "last week's")
}

const identity_text = Table.identity().cube_text()

test "whatever fails, a new table is whole and has its previews, and no input changes"
    with scenarios {
  set_time_limit(120s)
  with_pairs(agreeing, () => {
    write_photos_and_last_table()
    result = simulate(() => run_command(with_two_photos))
    if result.exit_code == 0 or read_file("out/match.cube") != "last week's" {
      expect read_file("out/match.cube") == identity_text
      expect read_file_bytes("out/preview-1.png") == flat_preview(51)
      expect read_file_bytes("out/preview-2.png") == flat_preview(102)
      expect result.exit_code is not 1 | 2
    }

    expect read_file("pairs.csv") == agreeing
    expect read_file_bytes("a.ppm") == two_band_photo(40)
    expect read_file_bytes("b.ppm") == two_band_photo(80)
  })
}

const more_operations_than_a_run = 150

test "a photo that changes at any moment is previewed whole, or the last table stays"
    with scenarios {
  set_time_limit(120s)
  with_pairs(agreeing, () => {
    write_photos_and_last_table()
    is_cut_short = each(false, true)
    operation = each(1..=more_operations_than_a_run)
    edited = two_band_photo(120)
    (result, change) = sim.pause_at_file_operation(
      operation,
      1m,
      () => run_command(with_two_photos),
      _ => write_file("b.ppm", edited.first_items(if is_cut_short { 55_000 } else { edited.size })),
    )

    if operation == more_operations_than_a_run { expect change is none }
    if result.exit_code == 0 {
      preview = read_file_bytes("out/preview-2.png")
      expect preview == flat_preview(102) or (preview == flat_preview(153) and not is_cut_short)
      expect read_file("out/match.cube") == identity_text
    } else {
      expect result.exit_code == 2 and result.stderr.contains("b.ppm")
      expect read_file("out/match.cube") == "last week's"
      expect read_file_bytes("out/preview-2.png") is none
    }
  })
}

test "no output takes the place of a photo, whichever photo it is" with scenarios {
  with_pairs(agreeing, () => {
    path =
      "out/" + each("match.cube", "suspects.csv", "swatches.png", "preview-1.png", "preview-2.png")
    write_file("a.ppm", "P6 1 1 255\nddd")
    write_file(path, "P6 1 1 255\nxdP")
    photos = each("--preview a.ppm --preview {path}", "--preview {path} --preview a.ppm")
    expect run_command("pairs.csv out {photos}")
      == refusal("{path} is an input, and would be overwritten")
    expect read_file(path) == "P6 1 1 255\nxdP"
  })
}

test "an input that's moved into the folder while the run waits its turn isn't overwritten"
    with scenarios {
  with_pairs(agreeing, () => {
    input = each("pairs.csv", "a.ppm")
    name = each("match.cube", "suspects.csv", "swatches.png", "preview-1.png")
    write_file("a.ppm", "P6 1 1 255\nddd")
    contents = read_file(input)
    io.make_folders("out")
    (_, result) = tasks.all(
      () => {
        _lock = io.lock("out/")
        _ = tasks.sleep(10s)
        io.rename("./{input}", "out/{name}")
      },
      () => {
        _ = tasks.sleep(5s)
        run_command("pairs.csv out --preview a.ppm")
      },
    )

    expect read_file("out/{name}") == contents
    expect result.exit_code == 2
    expect result.stderr == "colormatch: {input} is an input, and would be overwritten\n"
  })
}
