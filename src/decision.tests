// Whole runs with --drop-suspects.
import io
import server/scenarios { CommandResult, read_file, read_file_bytes, run_command, write_file }
import ./lut { Table }
import ./png
import ./runs { far_off, full_header, refusal, rejection, too_few_colors, with_pairs, without_rows }
import ./swatches
import /test/cameras

const dropping = "pairs.csv out --drop-suspects --preview a.ppm"

const small_photo = "P6 2 1 255\nxdP0Az"

fn expect_same_files(first: Str, second: Str, names: [Str]) {
  for name in names {
    contents = read_file_bytes("{first}/{name}") else panic("there's no {name}")
    expect read_file_bytes("{second}/{name}") == contents
  }
}

// Deletes the rows with these names, runs without the option into by_hand, and returns the result.
fn delete_and_run(text: Str, names: [Str]) -> CommandResult {
  write_file("rest.csv", without_rows(text, names))
  run_command("rest.csv by_hand --preview a.ppm")
}

const two_glares = full_header + """
  p0,219,157,127,212,157,134,yes,
  p1,131,87,75,129,96,86,yes,
  p2,171,132,96,163,132,109,yes,
  p3,33,33,32,42,41,42,,
  p4,138,38,113,136,56,119,,
  p5,187,157,113,179,153,122,yes,
  p6,1,9,0,0,12,0,,
  p7,59,0,0,71,13,9,,
  p8,178,180,209,177,169,204,,
  p9,130,43,33,169,105,93,,
  p10,61,80,65,72,86,75,,
  p11,164,164,166,163,155,163,,
  p12,34,33,33,42,38,43,,yes
  p13,237,96,106,230,113,120,,
  p14,133,91,75,131,100,89,yes,
  p15,86,101,80,135,145,130,,
  p16,123,104,122,125,107,123,,
  p17,202,150,126,191,148,135,yes,
  p18,30,24,26,38,32,35,,
  p19,90,81,104,98,89,110,,

  """

test "the table and previews are the rest's, and the reports cover every pair" with scenarios {
  with_pairs(two_glares, [small_photo], () => {
    expect run_command(dropping) == CommandResult {
      stdout: """
        20 pairs, 6 of skin. Smoothing 0.3.
        Mean color difference (delta E) of held-out pairs, before and after:
          all    7.38 -> 5.32
          skin   7.04 -> 3.19
        2 suspect pairs: see suspects.csv.
        Fitted again without suspects: 18 pairs, 6 of skin. Smoothing 0.003.

        """,
    }

    expect delete_and_run(two_glares, ["p9", "p15"]).exit_code == 0
    expect_same_files("out", "by_hand", ["match.cube", "preview-1.png"])
    expect run_command("pairs.csv plain").exit_code == 0
    expect_same_files("out", "plain", ["suspects.csv"])

    samples = pairs.parse(two_glares, 255)
    rest = samples.filter(pair => pair.name != "p9" and pair.name != "p15")
    :accepted(lookup) = matching.match_cameras(rest).verdict else panic("it was rejected")
    expect read_file_bytes("out/swatches.png") == png.encode(swatches.draw(samples, lookup))
  })
}

const clean = full_header + """
  p0,149,115,85,138,115,83,yes,
  p1,142,96,82,134,92,81,yes,
  p2,210,162,130,201,165,135,yes,
  p3,100,113,129,93,117,129,,
  p4,163,129,100,156,130,102,yes,
  p5,83,65,55,73,63,49,yes,
  p6,124,77,61,113,71,56,,
  p7,194,176,216,192,185,221,,
  p8,173,215,182,174,230,185,,yes
  p9,28,33,27,23,28,22,,
  p10,157,139,158,151,146,161,,
  p11,173,139,95,164,143,95,yes,
  p12,231,187,139,223,195,148,yes,yes
  p13,234,238,232,229,250,236,,yes

  """

test "with no suspects, the option changes nothing" with scenarios {
  with_pairs(clean, [small_photo], () => {
    result = run_command(dropping)
    expect result == CommandResult {
      stdout: """
        14 pairs, 7 of skin. Smoothing 0.1.
        Mean color difference (delta E) of held-out pairs, before and after:
          all    5.30 -> 2.10
          skin   5.09 -> 1.90
        No suspect pairs.

        """,
    }

    expect run_command("pairs.csv plain --preview a.ppm") == result
    expect io.list_names("out") == io.list_names("plain")
    expect_same_files("out", "plain", [
      "match.cube", "preview-1.png", "suspects.csv", "swatches.png",
    ])
  })
}

const hidden_suspects = full_header + """
  p0,121,187,133,132,184,136,,yes
  p1,215,58,71,218,75,70,,
  p2,75,125,152,81,121,153,,
  p3,60,76,57,58,69,51,,
  p4,184,167,169,193,170,170,,
  p5,206,42,180,215,78,178,,yes
  p6,159,166,166,170,168,166,,
  p7,22,51,0,21,43,3,,
  p8,246,140,120,251,145,121,,
  p9,147,107,92,151,105,88,yes,
  p10,202,147,118,213,149,120,yes,
  p11,160,154,154,168,154,155,,
  p12,169,116,99,175,113,98,yes,
  p13,183,187,187,193,187,188,,
  p14,131,143,126,161,164,149,,
  p15,0,0,1,2,0,1,,
  p16,192,123,101,199,122,100,,
  p17,138,113,87,143,110,85,yes,
  p18,149,147,145,156,146,145,,
  p19,170,133,103,174,133,102,yes,
  p20,0,32,31,2,28,30,,
  p21,189,166,156,225,189,182,,

  """

test "the rest aren't searched for new suspects" with scenarios {
  with_pairs(hidden_suspects, [small_photo], () => {
    expect run_command(dropping) == CommandResult {
      stdout: """
        22 pairs, 5 of skin. Smoothing 0.03.
        Mean color difference (delta E) of held-out pairs, before and after:
          all    4.97 -> 3.62
          skin   3.45 -> 1.84
        1 suspect pair: see suspects.csv.
        Fitted again without suspects: 21 pairs, 5 of skin. Smoothing 1.

        """,
    }

    expect delete_and_run(hidden_suspects, ["p5"]).stdout.ends_with("see suspects.csv.\n")
    expect_same_files("out", "by_hand", ["match.cube", "preview-1.png"])
  })
}

const chart_places = """
  name,from_photo,from_at,to_photo,to_at,size,chart,skin
  card,a.ppm,0 0 4 0 4 3 0 3,b.ppm,0 0 4 0 4 3 0 3,1,5x4,A1 A2 A3 A4

  """

const chart_summary = """
  19 pairs, 4 of skin. Smoothing 0.1.
  Mean color difference (delta E) of held-out pairs, before and after:
    all    4.98 -> 2.47
    skin   2.37 -> 0.86
  1 suspect pair: see suspects.csv.
  Fitted again without suspects: 18 pairs, 4 of skin. Smoothing 0.03.

  """

test "only a chart's suspect patch is dropped, and measured.csv still has it" with scenarios {
  with_pairs(chart_places, [small_photo], () => {
    write_file("a.ppm", "P6 5 4 126\neVJmaSlXRl]P&;&kCgQSSdec_`_VxxZwxZTT?:6ggf776xnnB=CT^bawrT\\R")
    write_file("b.ppm", "P6 5 4 126\ncWJkbRjXQj]O)>'hBePTQbfa]a\\V}uY|uXTRQNIehd8:7wolB?BS__`|o~]P")
    write_file("out/preview-2.png", "old")
    expect run_command("{dropping} --sample") == CommandResult {
      stdout: "Left out line 2 \"card D5\": clipped in b.ppm.\n"
        + chart_summary
        + "Warning: 1 preview in the folder wasn't made by this run.\n",
    }

    measured = read_file("out/measured.csv") else ""
    expect measured.lines().size == 1 + 19
    expect (read_file("out/suspects.csv") else "").lines()[1..]
      == ["2,card C3,13.80,164,158,148,129,122,110"]
    expect run_command("pairs.csv plain --sample").exit_code == 0
    expect_same_files("out", "plain", ["measured.csv", "suspects.csv"])
    expect delete_and_run(measured, ["card C3"]).exit_code == 0
    expect_same_files("out", "by_hand", ["match.cube", "preview-1.png"])

    expect run_command("out/measured.csv again --drop-suspects")
      == CommandResult { stdout: chart_summary }
    expect_same_files("out", "again", ["match.cube"])
  })
}

const one_disagrees = full_header + """
  p0,217,159,181,217,159,181,,
  p1,109,84,104,109,84,104,,
  p2,80,0,60,80,0,60,,
  p3,161,251,255,161,251,255,,
  p4,90,85,85,104,99,99,,
  p5,255,224,223,255,224,223,,
  p6,120,188,172,120,188,172,,
  p7,203,204,197,203,204,197,,
  p8,39,45,35,39,45,35,,
  p9,114,106,106,114,106,106,,

  """

test "if the rest agree, the table is the identity" with scenarios {
  with_pairs(one_disagrees, [small_photo], () => {
    expect run_command(dropping) == CommandResult {
      stdout: """
        10 pairs, 0 of skin. Smoothing 100.
        Mean color difference (delta E) of held-out pairs, before and after:
          all    0.58 -> 0.74
        Warning: no pair is marked as skin, so skin tones weren't checked.
        1 suspect pair: see suspects.csv.
        Fitted again without suspects: 9 pairs, 0 of skin. The cameras already agree.

        """,
    }

    expect read_file("out/match.cube") == Table.identity().cube_text()
  })
}

const rest_worsens_skin = full_header + """
  p0,76,0,0,78,0,8,,
  p1,102,78,63,102,80,71,yes,
  p2,112,112,114,113,110,122,,
  p3,146,161,140,143,154,141,,
  p4,182,181,220,174,171,225,,
  p5,173,174,176,166,165,177,,
  p6,133,26,52,130,2,67,,
  p7,59,60,60,95,92,101,,
  p8,106,182,254,107,175,255,,
  p9,219,232,214,212,219,215,,
  p10,1,36,4,5,40,1,,
  p11,127,128,204,124,124,209,,

  """

test "if the rest are rejected, the last table stays, with no new previews" with scenarios {
  with_pairs(rest_worsens_skin, [small_photo], () => {
    write_file("out/match.cube", "last week's")
    write_file("out/preview-2.png", "old")
    expect run_command(dropping) == CommandResult {
      exit_code: 1,
      stderr: rejection("the held-out skin samples"),
      stdout: """
        12 pairs, 1 of skin. Smoothing 10.
        Mean color difference (delta E) of held-out pairs, before and after:
          all    7.26 -> 4.32
          skin   4.02 -> 3.52
        1 suspect pair: see suspects.csv.
        Fitted again without suspects: 11 pairs, 1 of skin. Smoothing 1.

        """,
    }

    expect io.list_names("out") == ["match.cube", "preview-2.png", "suspects.csv"]
    expect read_file("out/match.cube") == "last week's"
  })
}

const rest_oversmoothed = full_header + """
  p0,125,146,156,123,141,151,,
  p1,157,255,255,163,244,248,,
  p2,179,181,177,178,180,178,,
  p3,164,128,101,160,124,91,yes,
  p4,105,186,87,107,177,87,,yes
  p5,188,150,116,6,234,40,yes,
  p6,109,177,160,108,171,160,,
  p7,35,23,36,24,19,26,,
  p8,30,31,31,24,26,23,,
  p9,111,88,72,102,80,63,yes,
  p10,157,104,87,198,128,78,yes,
  p11,237,231,232,234,232,229,,

  """

test "if the rest's smoothing worsens their skin, that's the reason given" with scenarios {
  with_pairs(rest_oversmoothed, () => {
    expect run_command("pairs.csv out --drop-suspects") == CommandResult {
      exit_code: 1,
      stderr: rejection("the held-out skin samples at the chosen smoothing"),
      stdout: """
        12 pairs, 4 of skin. Smoothing 100.
        Mean color difference (delta E) of held-out pairs, before and after:
          all   13.74 -> 20.78
          skin  33.22 -> 38.98
        1 suspect pair: see suspects.csv.
        Fitted again without suspects: 11 pairs, 3 of skin. Smoothing 100.

        """,
    }

    expect io.list_names("out") == ["suspects.csv"]
  })
}

const rest_has_one_color = full_header + """
  p0,120,120,120,121,120,119,,
  p1,120,120,120,122,120,119,,
  p2,120,120,120,121,120,119,,
  p3,120,120,120,122,120,119,,
  p4,40,60,160,70,60,120,,

  """

test "if the rest have too few colors, nothing is printed or written" with scenarios {
  with_pairs(rest_has_one_color, [small_photo], () => {
    expect run_command(dropping) == refusal(too_few_colors)
    expect not io.exists("out")
  })
}

test "if only a suspect had a value above 255, the rest have the wrong depth" with scenarios {
  with_pairs(clean + "typo,100,200,100,100,200,900,,\n", [small_photo], () => {
    expect run_command("pairs.csv plain --bits 10").exit_code != 2
    expect run_command("{dropping} --bits 10")
      == refusal("--bits is 10, but the pairs to fit have no value above 255")
    expect not io.exists("out")
  })
}

// The last two pairs have typos.
const typos = full_header + """
  p0,201,156,126,210,146,125,yes,
  p1,175,138,98,181,130,97,yes,
  p2,165,85,165,171,77,164,,
  p3,56,142,217,58,134,216,,
  p4,106,85,23,110,76,23,,
  p5,155,51,125,161,47,123,,
  p6,68,49,99,70,42,99,,
  p7,85,68,36,87,62,36,,
  p8,85,149,190,87,140,190,,
  p9,47,48,214,46,42,215,,
  p10,181,211,47,76,201,45,,
  p11,120,25,118,37,18,116,,

  """

// The cameras differ on this face in the opposite way from the rest.
const odd_face = full_header + """
  p0,142,106,86,128,114,80,yes,
  p1,87,86,176,85,72,190,,
  p2,125,119,192,122,106,205,,
  p3,194,34,226,188,25,240,,
  p4,152,189,201,150,172,216,,
  p5,105,36,176,104,27,188,,
  p6,70,137,128,69,123,140,,
  p7,122,207,188,121,190,199,,
  p8,51,165,104,50,150,115,,
  p9,117,33,75,114,24,83,,
  p10,127,128,122,126,115,133,,
  p11,175,166,151,172,152,164,,

  """

// While they're both in the fit, these faces help each other. Without them, they go from 11 to 15.
const odd_faces = full_header + """
  p0,155,116,93,136,112,103,yes,
  p1,136,106,93,117,102,103,yes,
  p2,225,65,136,239,61,135,,
  p3,122,234,50,133,235,52,,
  p4,24,100,31,33,97,36,,
  p5,207,71,140,219,70,139,,
  p6,77,189,61,86,188,63,,
  p7,217,89,91,230,87,92,,
  p8,22,182,95,30,181,95,,
  p9,36,232,216,44,233,212,,
  p10,107,177,226,116,176,223,,
  p11,44,66,201,54,61,198,,
  p12,194,31,219,208,28,216,,
  p13,36,38,157,44,35,157,,

  """

test "deleting the suspects would pass these, but they worsen the held-out pairs" with scenarios {
  (text, names, figures, worsened) = each(
    (odd_face, "p0", "skin  12.17 -> 23.62", "skin samples"),
    (odd_faces, "p0 p1", "skin  11.31 -> 10.84", "skin samples"),
    (typos, "p10 p11", "all   10.25 -> 12.10", "samples as a whole"),
  )

  with_pairs(text, [small_photo], () => {
    write_file("out/match.cube", "last week's")
    result = run_command(dropping)
    expect result.exit_code == 1 and result.stdout.contains(figures)
    expect result.stderr == rejection("the held-out {worsened} when the suspects are counted")
    expect io.list_names("out") == ["match.cube", "suspects.csv"]
    expect read_file("out/match.cube") == "last week's"
    expect delete_and_run(text, names.words().list()).exit_code == 0
  })
}

// The last two pairs have answers that belong to something else.
const mismatched = full_header + """
  p0,128,137,40,151,139,16,,
  p1,133,107,152,156,109,127,,
  p2,159,65,102,181,65,79,,
  p3,94,166,210,118,166,186,,
  p4,55,216,48,79,217,24,,
  p5,173,55,120,196,56,97,,
  p6,193,82,171,216,83,148,,
  p7,96,45,170,118,45,147,,
  p8,132,211,201,156,211,178,,
  p9,156,115,92,180,116,69,,
  p10,46,78,175,229,46,41,,
  p11,111,160,155,149,63,170,,

  """

test "deleting the suspects would pass this, but with them the pairs are far off" with scenarios {
  with_pairs(mismatched, [small_photo], () => {
    result = run_command(dropping)
    expect result.exit_code == 1 and result.stdout.contains("all   29.70 -> 24.37")
    expect result.stderr.contains("still far off when the suspects are counted")
    expect io.list_names("out") == ["suspects.csv"]
    expect delete_and_run(mismatched, ["p10", "p11"]).exit_code == 0
  })
}

const suspects_worsen_skin = full_header + """
  p0,75,72,4,80,71,7,,
  p1,200,196,194,201,196,192,,
  p2,238,235,235,240,236,237,,
  p3,81,85,119,81,85,120,,
  p4,57,137,98,73,149,114,,yes
  p5,201,255,255,200,255,255,,
  p6,168,194,179,169,193,180,,
  p7,155,123,168,158,125,171,,
  p8,171,119,2,173,122,5,,
  p9,171,8,34,175,18,31,,
  p10,133,91,82,136,94,83,yes,
  p11,163,178,141,164,179,140,,
  p12,51,44,68,58,8,38,,yes

  """

test "the rest pass, but skin gets worse with the suspects" with scenarios {
  with_pairs(suspects_worsen_skin, () => {
    expect run_command("pairs.csv out --drop-suspects") == CommandResult {
      exit_code: 1,
      stderr: rejection("the held-out skin samples when the suspects are counted"),
      stdout: """
        13 pairs, 1 of skin. Smoothing 100.
        Mean color difference (delta E) of held-out pairs, before and after:
          all    3.34 -> 3.78
          skin   1.60 -> 3.64
        1 suspect pair: see suspects.csv.
        Fitted again without suspects: 12 pairs, 1 of skin. Smoothing 100.

        """,
    }

    expect io.list_names("out") == ["suspects.csv"]
  })
}

const suspects_raise_mean = full_header + """
  p0,223,180,142,198,47,220,yes,
  p1,173,136,106,169,128,110,yes,
  p2,188,145,134,183,136,131,,yes
  p3,120,6,112,120,0,112,,
  p4,8,1,24,10,6,29,,yes
  p5,248,255,157,251,243,156,,
  p6,15,7,76,4,23,81,,
  p7,110,99,91,107,84,172,,
  p8,75,29,103,83,42,103,,
  p9,123,124,127,124,124,123,,

  """

test "the rest pass, but the mean rises with the suspects" with scenarios {
  with_pairs(suspects_raise_mean, () => {
    expect run_command("pairs.csv out --drop-suspects") == CommandResult {
      exit_code: 1,
      stderr: rejection("the held-out samples as a whole when the suspects are counted"),
      stdout: """
        10 pairs, 2 of skin. Smoothing 100.
        Mean color difference (delta E) of held-out pairs, before and after:
          all   21.11 -> 26.14
          skin  57.91 -> 57.11
        1 suspect pair: see suspects.csv.
        Fitted again without suspects: 9 pairs, 1 of skin. Smoothing 100.

        """,
    }

    expect io.list_names("out") == ["suspects.csv"]
  })
}

const suspects_far_off = full_header + """
  p0,159,185,208,153,179,202,,
  p1,178,194,159,172,189,150,,
  p2,173,175,42,172,177,0,,
  p3,65,63,69,71,70,75,,
  p4,138,131,139,25,70,192,,
  p5,163,167,167,155,163,159,,
  p6,93,65,59,97,73,66,yes,
  p7,88,84,83,203,201,130,,
  p8,255,116,199,251,103,191,,
  p9,123,93,79,123,100,82,yes,yes

  """

test "the rest pass, but the pairs are far off with the suspects" with scenarios {
  with_pairs(suspects_far_off, () => {
    expect run_command("pairs.csv out --drop-suspects") == CommandResult {
      exit_code: 1,
      stderr: far_off(" when the suspects are counted"),
      stdout: """
        10 pairs, 2 of skin. Smoothing 10.
        Mean color difference (delta E) of held-out pairs, before and after:
          all   16.31 -> 16.60
          skin   3.99 -> 2.82
        2 suspect pairs: see suspects.csv.
        Fitted again without suspects: 8 pairs, 2 of skin. Smoothing 1.

        """,
    }

    expect io.list_names("out") == ["suspects.csv"]
  })
}

const glaring_face = full_header + """
  p0,219,162,141,247,205,167,yes,
  p1,189,134,113,185,145,105,yes,
  p2,131,103,85,129,111,76,yes,
  p3,224,169,135,216,178,125,yes,
  p4,219,109,217,212,118,207,,
  p5,180,213,229,173,221,221,,
  p6,216,61,81,210,68,74,,
  p7,123,180,107,119,190,98,,
  p8,187,179,39,181,188,32,,
  p9,178,121,86,174,130,77,,
  p10,159,56,69,155,63,62,,
  p11,94,202,96,91,214,87,,
  p12,177,102,204,174,110,195,,
  p13,64,224,123,63,235,116,,
  p14,109,195,109,107,205,101,,
  p15,193,157,138,186,166,131,,

  """

// Its last pair spoils the table of all the pairs, though the held-out ones gain.
const spoiled_table = full_header + """
  p0,175,125,110,188,125,112,yes,
  p1,175,136,114,187,135,115,yes,
  p2,136,96,93,146,97,94,yes,
  p3,70,83,21,80,87,22,,
  p4,139,220,38,150,220,38,,
  p5,43,43,83,51,47,84,,
  p6,66,219,31,74,219,30,,
  p7,165,92,87,178,96,89,,
  p8,49,172,22,56,172,22,,
  p9,232,185,110,246,184,113,,
  p10,20,206,230,24,203,236,,
  p11,149,144,29,161,145,30,,
  p12,151,199,103,164,198,94,,
  p13,226,124,144,39,126,147,,

  """

test "a face with glare is dropped, and so is a pair that got the first table rejected"
    with scenarios {
  (text, name, plain_code) = each((glaring_face, "p0", 0), (spoiled_table, "p13", 1))
  with_pairs(text, [small_photo], () => {
    expect run_command("pairs.csv plain").exit_code == plain_code
    expect run_command(dropping).exit_code == 0
    expect delete_and_run(text, [name]).exit_code == 0
    expect_same_files("out", "by_hand", ["match.cube", "preview-1.png"])
  })
}

test "if the rest agree, the identity is written though the first match worsened skin"
    with scenarios {
  with_pairs(one_disagrees + "face,120,90,80,120,90,80,yes,\n", [small_photo], () => {
    expect run_command("pairs.csv plain").stderr == rejection("the held-out skin samples")
    expect run_command(dropping).exit_code == 0
    expect read_file("out/match.cube") == Table.identity().cube_text()
  })
}

test "any pairs give a decision, whose table is the one for the rest" (
  extra: List<cameras.Drawn>,
  seed: u8,
) {
  set_time_limit(120s)
  samples = cameras.shoot(8, 1.0, seed) + cameras.pairs_of(extra.first_items(3))
  doubted = suspects.find(matching.match_cameras(samples))
  var rest = samples.filter(pair => not doubted.any(suspect => suspect.pair == pair))
  for at, edit pair in rest { pair.line = at + 2 }

  decided = decide(samples, true)
  expect decided.suspects() == doubted
  if decided.verdict is not :rejected_with_suspects(_) {
    expect decided.verdict == matching.match_cameras(rest).verdict
  }
}
