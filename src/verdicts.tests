// Whole runs: when a correction is rejected, in the order of the checks.
import io
import server/scenarios { CommandResult, read_file, read_file_bytes, run_command, write_file }
import ./runs {
  example, far_off, full_header, rejection, skin_header, warmer_without_skin, with_pairs,
  without_rows,
}

const skin_agrees =
  warmer_without_skin + "cheek,220,170,145,220,170,145,yes\nhand,140,95,70,140,95,70,yes\n"

test "a rejected correction leaves the last table alone" with scenarios {
  with_pairs(skin_agrees, () => {
    write_file("out/match.cube", "last week's")
    result = run_command("pairs.csv out")
    expect result.exit_code == 1
    expect result.stderr == rejection("the held-out skin samples")
    expect read_file("out/match.cube") == "last week's"
    expect read_file("out/suspects.csv") is not none
    expect read_file_bytes("out/swatches.png") is none
  })
}

// The folds' tables happen to help these two faces, and the table of all the pairs doesn't.
const scattered = skin_header + """
  a,120,120,120,121,120,122,yes
  b,100,100,100,101,102,99,yes
  c,110,110,110,120,90,120,
  d,120,120,120,140,140,110,
  e,130,130,130,140,130,140,
  f,120,120,120,100,140,140,
  g,120,120,120,130,140,100,
  h,110,110,110,100,130,130,
  i,110,110,110,90,130,110,

  """

test "a table that hurts the skin that it was fitted to is rejected too" with scenarios {
  with_pairs(scattered, () => {
    write_file("out/match.cube", "last week's")
    result = run_command("pairs.csv out")
    expect result.exit_code == 1
    expect result.stderr == rejection("the skin samples that it was fitted to")
    expect read_file("out/match.cube") == "last week's"
  })
}

const one_face = full_header + """
  p0,188,177,227,183,167,218,,
  p1,19,53,25,27,63,32,,
  p2,186,192,188,180,178,175,,
  p3,235,225,223,240,214,212,,
  p4,192,199,199,166,72,0,,
  p5,117,82,67,125,87,71,yes,
  p6,177,156,160,176,148,153,,
  p7,234,238,232,233,230,220,,
  p8,156,118,147,157,119,142,,

  """

test "the summary may show a gain for skin that the table itself hurts" with scenarios {
  with_pairs(one_face, () => {
    expect run_command("pairs.csv out") == CommandResult {
      exit_code: 1,
      stderr: rejection("the skin samples that it was fitted to"),
      stdout: """
        9 pairs, 1 of skin. Smoothing 100.
        Mean color difference (delta E) of held-out pairs, before and after:
          all   12.20 -> 10.68
          skin   2.76 -> 1.85
        1 suspect pair: see suspects.csv.

        """,
    }

    expect io.list_names("out") == ["suspects.csv"]
  })
}

// The wrong answer in row f pushes the smoothing up to 10. At that, the held-out faces go from 4.87
// to 6.20, though the folds' own smoothings take them to 4.76.
const oversmoothed = skin_header + """
  a,160,117,106,167,116,100,yes
  b,222,155,207,225,164,200,
  c,172,32,233,170,40,218,
  d,127,12,162,124,19,149,
  e,180,132,107,187,134,103,yes
  f,148,229,22,72,185,133,
  g,128,232,111,145,228,113,
  h,112,10,93,108,13,78,
  i,137,97,92,143,94,85,yes
  j,75,104,5,80,95,7,
  k,71,107,50,76,101,46,
  l,43,117,224,49,118,215,

  """

test "a smoothing that worsens held-out skin is rejected, whatever the folds chose" with scenarios {
  with_pairs(oversmoothed, () => {
    write_file("out/match.cube", "last week's")
    result = run_command("pairs.csv out")
    expect result.exit_code == 1
    expect result.stderr == rejection("the held-out skin samples at the chosen smoothing")
    expect read_file("out/match.cube") == "last week's"
  })
}

const all_worse = full_header + """
  p0,86,177,85,116,0,39,,
  p1,233,161,133,233,163,133,yes,
  p2,125,2,50,71,179,59,,yes
  p3,114,83,73,109,69,60,yes,
  p4,173,115,113,175,111,108,yes,
  p5,76,64,48,62,49,35,yes,
  p6,217,228,174,217,232,174,,
  p7,73,90,58,58,76,44,,
  p8,255,194,138,246,195,131,,
  p9,86,88,88,72,77,76,,
  p10,88,80,86,73,70,77,,
  p11,87,89,81,73,78,69,,

  """

test "if skin gets worse too, that's the reason given" with scenarios {
  with_pairs(all_worse, () => {
    expect run_command("pairs.csv out") == CommandResult {
      exit_code: 1,
      stderr: rejection("the held-out skin samples"),
      stdout: """
        12 pairs, 4 of skin. Smoothing 0.1.
        Mean color difference (delta E) of held-out pairs, before and after:
          all   22.45 -> 29.96
          skin   4.46 -> 14.07
        2 suspect pairs: see suspects.csv.

        """,
    }
  })
}

// The first two pairs have each other's answers.
const swapped = full_header + """
  p0,70,0,77,86,179,83,,
  p1,85,169,96,63,0,68,,yes
  p2,69,65,66,64,58,56,,
  p3,233,186,132,241,190,127,yes,
  p4,153,110,87,158,105,75,yes,
  p5,179,132,99,186,131,91,yes,
  p6,77,103,95,76,100,88,,
  p7,215,172,128,225,176,120,yes,
  p8,255,187,237,255,194,236,,
  p9,76,98,56,68,93,45,,
  p10,194,153,108,203,152,100,yes,yes
  p11,206,214,201,219,222,202,,

  """

test "a table that helps skin and wrecks the rest is rejected" with scenarios {
  with_pairs(swapped, () => {
    write_file("out/match.cube", "last week's")
    write_file("out/preview-1.png", "old")
    expect run_command("pairs.csv out") == CommandResult {
      exit_code: 1,
      stderr: rejection("the held-out samples as a whole"),
      stdout: """
        12 pairs, 5 of skin. Smoothing 0.1.
        Mean color difference (delta E) of held-out pairs, before and after:
          all   23.56 -> 32.31
          skin   6.30 -> 3.69
        No suspect pairs.

        """,
    }

    expect io.list_names("out") == ["match.cube", "preview-1.png", "suspects.csv"]
    expect read_file("out/match.cube") == "last week's"
    expect read_file("out/preview-1.png") == "old"
  })
}

const just_over = full_header + """
  p0,181,133,117,194,140,100,yes,
  p1,244,180,82,227,248,155,,
  p2,218,236,169,254,195,1,,
  p3,145,107,94,156,108,80,yes,
  p4,160,193,175,169,206,173,,
  p5,44,69,84,37,64,76,,yes
  p6,91,90,94,90,88,85,,
  p7,216,161,136,228,173,121,yes,
  p8,174,189,190,186,203,191,,
  p9,196,197,196,205,211,197,,
  p10,10,10,14,7,8,9,,
  p11,1,14,61,1,13,53,,

  """

test "a rise of just over 1 is rejected" with scenarios {
  with_pairs(just_over, () => {
    expect run_command("pairs.csv out") == CommandResult {
      exit_code: 1,
      stderr: rejection("the held-out samples as a whole"),
      stdout: """
        12 pairs, 3 of skin. Smoothing 10.
        Mean color difference (delta E) of held-out pairs, before and after:
          all   15.02 -> 16.07
          skin  12.90 -> 8.48
        2 suspect pairs: see suspects.csv.

        """,
    }
  })
}

const just_under = full_header + """
  p0,119,96,68,79,11,82,,
  p1,74,1,74,114,100,74,,
  p2,162,151,71,152,152,69,,
  p3,151,158,156,148,156,149,,
  p4,224,236,154,214,236,149,,
  p5,154,106,97,146,111,101,yes,yes
  p6,199,226,211,190,225,204,,
  p7,180,186,181,172,183,177,,
  p8,200,205,205,191,204,198,,
  p9,126,133,99,123,135,98,,
  p10,31,24,32,35,28,40,,
  p11,148,216,241,145,212,237,,

  """

test "a rise of less than 1 is accepted" with scenarios {
  with_pairs(just_under, () => {
    expect run_command("pairs.csv out") == CommandResult {
      stdout: """
        12 pairs, 1 of skin. Smoothing 100.
        Mean color difference (delta E) of held-out pairs, before and after:
          all   13.54 -> 14.38
          skin   5.97 -> 5.41
        2 suspect pairs: see suspects.csv.

        """,
    }
  })
}

const skinless = full_header + """
  p0,248,214,248,255,210,252,,
  p1,177,179,211,180,176,212,,
  p2,174,162,159,178,158,161,,
  p3,137,134,140,141,130,143,,
  p4,125,184,157,123,176,157,,
  p5,90,89,105,89,82,105,,
  p6,107,65,70,112,65,72,,
  p7,57,30,1,61,33,8,,
  p8,193,154,181,202,153,184,,
  p9,110,115,116,112,110,115,,
  p10,131,124,143,136,122,143,,
  p11,31,0,45,29,5,143,,

  """

test "the pairs as a whole are judged even if none is skin" with scenarios {
  with_pairs(skinless, () => {
    expect run_command("pairs.csv out") == CommandResult {
      stdout: """
        12 pairs, 0 of skin. Smoothing 100.
        Mean color difference (delta E) of held-out pairs, before and after:
          all    8.26 -> 6.61
        Warning: no pair is marked as skin, so skin tones weren't checked.
        1 suspect pair: see suspects.csv.

        """,
    }

    write_file("pairs.csv", without_rows(skinless, ["p7"]))
    expect run_command("pairs.csv out") == CommandResult {
      exit_code: 1,
      stderr: rejection("the held-out samples as a whole"),
      stdout: """
        11 pairs, 0 of skin. Smoothing 100.
        Mean color difference (delta E) of held-out pairs, before and after:
          all    8.85 -> 10.87
        Warning: no pair is marked as skin, so skin tones weren't checked.
        1 suspect pair: see suspects.csv.

        """,
    }
  })
}

// Each patch of this chart has the answer of the one that's opposite.
const upside_down = full_header + """
  p0,115,82,68,43,47,45,yes,
  p1,194,150,130,76,83,79,yes,
  p2,98,122,157,115,126,119,,
  p3,87,108,67,156,169,163,,
  p4,133,128,177,198,212,205,,
  p5,103,189,170,237,251,244,,
  p6,214,126,44,40,141,161,,
  p7,80,91,166,179,75,149,,
  p8,193,90,99,221,211,62,,
  p9,94,60,108,165,36,59,,
  p10,157,188,64,68,158,72,,
  p11,224,163,46,54,55,147,,
  p12,56,61,150,214,170,63,,
  p13,70,148,73,152,202,73,,
  p14,175,54,60,84,53,103,,
  p15,231,199,31,184,80,98,,
  p16,187,86,149,77,89,165,,
  p17,8,133,161,204,125,56,,
  p18,243,243,242,106,204,174,,
  p19,200,200,200,129,132,178,,
  p20,160,160,160,78,110,64,,
  p21,122,122,121,94,126,157,,
  p22,85,85,85,187,156,133,,
  p23,52,52,52,104,78,64,,

  """

test "a chart that's matched upside down is rejected, though its figures improve" with scenarios {
  with_pairs(upside_down, () => {
    write_file("out/match.cube", "last week's")
    expect run_command("pairs.csv out") == CommandResult {
      exit_code: 1,
      stderr: far_off(),
      stdout: """
        24 pairs, 2 of skin. Smoothing 1.
        Mean color difference (delta E) of held-out pairs, before and after:
          all   51.61 -> 44.82
          skin  32.92 -> 28.68
        No suspect pairs.

        """,
    }

    expect io.list_names("out") == ["match.cube", "suspects.csv"]
    expect read_file("out/match.cube") == "last week's"
  })
}

// Follows each row with two more readings, whose red or green is one higher in both cameras.
fn read_thrice(text: Str) -> Text {
  var file: Text = full_header
  for row in text.lines()[1..] {
    file.add("{row}\n")
    for column in [1, 2] {
      var cells = row.split(',').map(cell => copy cell)
      for at in [column, column + 3] {
        cells[at] = "{(cells[at].to_int() else panic("it's a value")) + 1}"
      }

      file.add(cells.join(",") + "\n")
    }
  }

  file
}

test "three readings of each thing get the figures of one, and yellow stays yellow" with scenarios {
  with_pairs(read_thrice(example), () => {
    expect run_command("pairs.csv out") == CommandResult {
      stdout: """
        90 pairs, 24 of skin. Smoothing 0.3.
        Mean color difference (delta E) of held-out pairs, before and after:
          all    5.85 -> 1.84
          skin   5.67 -> 0.85
        3 suspect pairs: see suspects.csv.

        """,
    }

    text = read_file("out/match.cube") else panic("there's no table")
    yellow = text.lines()[2 + 32 * (1 + 33)].words().filter_map(word => word.to_float())
    expect yellow[0] > 0.95 and yellow[1] > 0.95 and yellow[2] < 0.1
  })
}

test "a mistyped cheek is rejected, though it's read three times" with scenarios {
  with_pairs(read_thrice(example.replace("222,178,160,227", "222,178,160,127")), () => {
    expect run_command("pairs.csv out") == CommandResult {
      exit_code: 1,
      stderr: rejection("the held-out skin samples"),
      stdout: """
        90 pairs, 24 of skin. Smoothing 1.
        Mean color difference (delta E) of held-out pairs, before and after:
          all    6.97 -> 8.96
          skin   9.87 -> 16.81
        6 suspect pairs: see suspects.csv.

        """,
    }
  })
}
