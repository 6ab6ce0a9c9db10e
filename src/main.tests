// Whole runs: the table, the summary and the list of suspects.
import server/scenarios { CommandResult, read_file, read_file_bytes, run_command, write_file }
import ./runs {
  agreeing, agreeing_summary, full_header, rejection, warmer, warmer_without_skin, with_pairs,
  without_rows,
}

test "cameras that agree get the identity table" with scenarios {
  with_pairs(agreeing, () => {
    expect run_command("pairs.csv out") == CommandResult { stdout: agreeing_summary() }
    expect read_file("out/match.cube") == Table.identity().cube_text()
  })
}

test "a warmer camera gets a table that warms middle gray" with scenarios {
  with_pairs(warmer, () => {
    result = run_command("pairs.csv out")
    expect result.exit_code == 0
    expect result.stdout.lines() == [
      "7 pairs, 2 of skin. Smoothing 0.0001.",
      "Mean color difference (delta E) of held-out pairs, before and after:",
      "  all    5.40 -> 0.14",
      "  skin   5.60 -> 0.12",
      "No suspect pairs.",
    ]
    text = read_file("out/match.cube") else panic("there's no table")
    gray = text.lines()[2 + 16 * (1 + 33 + 1089)].words().filter_map(word => word.to_float())
    expect gray.map(value => ((value - 0.5) * 255.0).round()) == [6.0, 0.0, -8.0]
    expect read_file_bytes("out/swatches.png") is some([_, 'P', 'N', 'G', ..])
  })
}

test "a mistyped pair is listed with its line" with scenarios {
  with_pairs(warmer + "veil,200,200,205,206,20,197,\n", () => {
    expect run_command("pairs.csv out").stdout.ends_with("1 suspect pair: see suspects.csv.\n")
    expect (read_file("out/suspects.csv") else "").lines()[1].starts_with("9,veil,")
  })
}

test "without skin samples, the table comes with a warning" with scenarios {
  with_pairs(warmer_without_skin, () => {
    result = run_command("pairs.csv out")
    expect result.exit_code == 0 and result.stdout.contains("Warning: no pair is marked as skin")
  })
}

const spreadsheet = """
  Skin;Name;To_R;To_G;To_B;From_R;From_G;From_B;Important
  No;p0;545;540;583;534;556;556;FALSE
  ;p1;476;457;481;473;470;479;FALSE
  y;p2;699;542;447;663;561;434;FALSE
  ;p3;632;719;669;599;714;639;1
  ;p4;92;128;114;93;158;126;FALSE
  0;p5;100;531;469;0;524;453;FALSE
  0;p6;418;417;437;413;425;431;FALSE
  ;p7;622;559;316;595;573;312;FALSE
  0;p8;498;459;355;482;473;359;FALSE
  y;p9;604;369;318;592;395;327;1
  X;p10;938;692;570;909;692;537;FALSE
  0;p11;536;653;689;519;645;653;FALSE
  ;p12;415;378;170;406;394;181;FALSE
  No;p13;308;268;293;319;298;297;FALSE

  """

test "a spreadsheet's export of 10-bit values gets a table" with scenarios {
  with_pairs("\u{feff}" + spreadsheet.replace("\n", "\r\n"), () => {
    expect run_command("pairs.csv out --bits 10") == CommandResult {
      stdout: """
        14 pairs, 3 of skin. Smoothing 0.3.
        Mean color difference (delta E) of held-out pairs, before and after:
          all    4.50 -> 2.33
          skin   5.63 -> 1.95
        No suspect pairs.

        """,
    }

    expect io.list_names("out") == ["match.cube", "suspects.csv", "swatches.png"]
  })
}

const sixteen_bit = full_header + """
  p0,41798,32075,23404,40973,33620,20408,yes,
  p1,12138,9415,11579,61037,10589,11627,,
  p2,58975,41077,38205,58591,43838,35427,yes,
  p3,24154,33534,31916,25582,34169,32000,,
  p4,20262,31286,1548,20639,30730,0,,
  p5,33383,10873,32947,33243,17537,31312,,
  p6,22965,22917,22158,22475,23858,21816,,
  p7,30286,25053,24306,30323,26621,22395,,
  p8,38120,40378,31510,38296,40007,29932,,
  p9,39384,20573,18543,39411,23270,14464,,
  p10,1673,29032,33224,9524,28939,32675,,
  p11,7740,44995,31383,14784,43757,30994,,
  p12,15440,24822,28391,16694,25487,27173,,
  p13,30527,32792,39009,31319,33759,37805,,
  p14,28004,5785,10064,28130,10332,6265,,
  p15,21931,15106,13067,21830,15987,11686,yes,
  p16,56311,37463,33874,55806,39982,29795,yes,
  p17,42272,30028,25258,41496,31882,22885,yes,
  p18,42677,37951,34841,42790,39259,32524,,
  p19,50371,24855,24467,49215,28615,19775,,

  """

fn expect_suspect_as_given(folder: Str) {
  row = (read_file("{folder}/suspects.csv") else "").lines()[1].split(',').map(cell => copy cell)
  expect row[..2] == ["3", "p1"]
  expect row[3..6] == ["61037", "10589", "11627"]
}

test "a suspect's 16-bit reference color is the one in the file, whatever the verdict"
    with scenarios {
  with_pairs(sixteen_bit, () => {
    expect run_command("pairs.csv rejected --bits 16") == CommandResult {
      exit_code: 1,
      stderr: rejection("the held-out skin samples"),
      stdout: """
        20 pairs, 5 of skin. Smoothing 10.
        Mean color difference (delta E) of held-out pairs, before and after:
          all   12.55 -> 14.48
          skin  10.09 -> 15.00
        1 suspect pair: see suspects.csv.

        """,
    }

    expect_suspect_as_given("rejected")

    write_file("pairs.csv", without_rows(sixteen_bit, ["p6"]))
    expect run_command("pairs.csv accepted --bits 16") == CommandResult {
      stdout: """
        19 pairs, 5 of skin. Smoothing 10.
        Mean color difference (delta E) of held-out pairs, before and after:
          all   13.00 -> 10.40
          skin  10.09 -> 8.05
        1 suspect pair: see suspects.csv.

        """,
    }

    expect_suspect_as_given("accepted")
  })
}
