// Whole runs with --sample.
import sim
import server/scenarios { CommandResult, check_concurrent, read_file, run_command, write_file }
import ./runs { agreeing_summary, full_header, refusal, too_few_colors, with_files, with_pairs }

const card_a = "P6 12 9 126\n"
  + "WB5YB5~~~fSAgSEhOFWL?ZMAWKCGeZFe[HfZVD6~~~VA9hSDePBiQCXL?WMBVJ@Hf^Gf[Hg]TA7YA3WA5gRDgP@gRE"
  + "WMAYK@WNAGg]He]Fe]FLaEKdGMd+3N*3L*3I+1)'2+)2'8>M:<J6>JFObFKdFKd*4L+4K,7M*1*)0))2)8<K8>L9@L"
  + "HLcHMdFLc*3K,5K)5K)0))1(*2(7>M9?K7>L+)1+)3))1KVZKW]JW[X^KY^LY[M*JP+IP*GS++0'+2**0HV]KW]KV["
  + "Y^MU^LX[N*GQ)IR*GR+*3))2,+.LW]JV]KW[W]JY^KZ]M)GS)JP)GR"

const card_b = "P6 12 9 126\n"
  + ".HO.IQ/HQZ^HY^FX_GNVXKWXLZX+-0,,1++1/HO2IR1JOY_HZ]IY_HNXYKYXMYZ+,1++0*,0,KO0HO.GP]_FX]IZ^H"
  + "MXXNZYLYY+)/)+0++0;AK9BJ;@K,3**2(*3).9L.7K08IGQaISaHPb:AJ;AI<@I+4'+2(+2*~~~-8J.7IJP_HO_IOa"
  + "9AJ:@I9AK-2'-4')3*+8J-:L/7KHOaIQ_JP_MhZKh[LfZVP=WP;XM<fT>dT<fX>VF1UE0TD3JfYJdXKfZVP=UM?YM@"
  + "gV>eU:dT>TE/UH2WE1IfZJf]JfYWM=XP?WM<gW?eV@fW=UE0UE1UF0"

const faces_a = "P6 6 3 126\nVE5VC3WD5vtuswtvvsVD4VC6UD6wtstwuwtsTC6WE5WE7wsrwvuvwv"
const faces_b = "P6 6 3 126\nzz|zz|zzySG/TH1TG2yzyy|x~~~~~~UF0UH/~~~||x~~~~~~VH2RG2"

const shoot_places = """
  name,from_photo,from_at,to_photo,to_at,size,chart,skin,important
  card,a1.ppm,1 1 10 1 10 7 1 7,b1.ppm,10 7 1 7 1 1 10 1,3,4x3,A1 A2,C4
  dress,a2.ppm,4 1,b2.ppm,1 1,3,,,yes
  cheek,a2.ppm,1 1,b2.ppm,4 1,3,,yes,yes

  """

const shoot_summary = """
  13 pairs, 3 of skin. Smoothing 0.1.
  Mean color difference (delta E) of held-out pairs, before and after:
    all    6.38 -> 1.84
    skin   9.99 -> 2.77
  No suspect pairs.

  """

const shoot_files: [(Str, [u8]); 5] = [
  ("shoot/places.csv", shoot_places),
  ("shoot/a1.ppm", card_a),
  ("shoot/b1.ppm", card_b),
  ("shoot/a2.ppm", faces_a),
  ("shoot/b2.ppm", faces_b),
]

test "a chart and two spots are measured in the photos beside PAIRS" with scenarios {
  with_files(shoot_files, () => {
    expect run_command("shoot/places.csv out --sample")
      == CommandResult { stdout: "Left out line 3 \"dress\": clipped in b2.ppm.\n" + shoot_summary }
    expect measured_rows().size == 13
    expect measured_rows()[0] == "card A1,177,134,110,172,140,98,yes,"
  })
}

fn measured_rows() -> List<Text> {
  text = read_file("out/measured.csv") else panic("nothing was measured")
  expect text.starts_with(full_header)
  text.lines()[1..].map(row => copy row)
}

test "a run on measured.csv gives the same table, and leaves that file alone" with scenarios {
  with_files(shoot_files, () => {
    expect run_command("shoot/places.csv out --sample").exit_code == 0
    (lookup, measured) = (read_file("out/match.cube"), read_file("out/measured.csv"))
    io.remove("out/match.cube")
    expect run_command("out/measured.csv out") == CommandResult { stdout: shoot_summary }
    expect read_file("out/match.cube") == lookup and read_file("out/measured.csv") == measured
  })
}

const tilted_a = "P6 8 6 126\n"
  + "...............QD*......_Ln......dL<......fTS......RVq...Q<2........................c]l..."
  + "OXj......DF=...............B_0......QjJ......?Zk......"

const tilted_b = "P6 3 4 126\n]LkbL>OF-QVnO=5dTRCH<%q%MYgQlH@[gCb1"

const tilted_places = """
  name,from_photo,from_at,to_photo,to_at,size,chart,skin,important
  card,a.ppm,0 1 5 0 7 4 2 5,b.ppm,0 0 2 0 2 3 0 3,1,3x4,A2 B2,

  """

test "a tilted chart is measured to 16 bits, and its suspect has the chart's line" with scenarios {
  with_pairs(tilted_places, [tilted_a, tilted_b], () => {
    result = run_command("pairs.csv out --sample --bits 16")
    expect result.exit_code == 1 and result.stderr.contains("rejected")
    expect result.stdout == """
      12 pairs, 2 of skin. Smoothing 100.
      Mean color difference (delta E) of held-out pairs, before and after:
        all   12.55 -> 10.76
        skin   3.44 -> 3.41
      1 suspect pair: see suspects.csv.

      """

    row = (read_file("out/suspects.csv") else "").lines()[1].split(',').map(cell => copy cell)
    expect row[..2] == ["2", "card C2"]
    expect row[3..6] == ["19244", "58773", "19244"]
    expect measured_rows().has("card D2,32768,46811,55653,33288,47331,53572,,")
    expect io.list_names("out") == ["measured.csv", "suspects.csv"]
    expect run_command("out/measured.csv out --bits 16") == result
  })
}

const grain =
  "cbebhhhgdbhaggahedbfaaaagdgadhhdfddheagbcebfgdeehgahdggcffbhbcgfhahaegccdaddgffheagcdgahfd"
    + "ghfgfafhadccbeabbahaedebcfebcceceehfhhbaegfgdebedgadagcachgdhdagfgaecdaebbeecgecaadhcagdfb"
    + "dgdhbgehafgeacdfcfgdebgfhdbabcccdefefffbedhcbfagbgccfbgbdbefebhebaeaabgbaddgcbhcdcbggeehfb"
    + "dfaaaefhgfgbbfhbedhfecdeddfbebhbfdgeafcfedfbbddadgbebbaaefhhcbfbccccfebecdcafdcegcadebhgeh"
    + "hag"

test "one picture measures the same at 8 bits and at 16" with scenarios {
  deep = "P6 11 11 65535\n" + grain.chars.map(digit => "{digit}{digit}").join("")
  text = "from_photo,from_at,to_photo,to_at\na.ppm,5 5,b.ppm,5 5\n"
  with_pairs(text, ["P6 11 11 255\n" + grain, deep], () => {
    expect run_command("pairs.csv out --sample --bits 16")
      == CommandResult { stdout: agreeing_summary() }
  })
}

const flawed_a = "P6 15 3 120\n"
  + "F0FF0FFAFF0FF0FFAFFAFFAFFAFFAFFAFFAFFAFFAFFAFFAFFAFFAFFAFFAFFAFFAFFAFFAFFAFFAFFAFFAFFZFFZF"
  + "FPFFxFFxFFQFFxFFxFFxFFxFFxFFAFFAFFAFFZFFZFFZF"

const flawed_b = "P6 15 3 120\n"
  + "F0FF0FFAFFAFFAFFAFFAFFAFFAFFAFFAFFAFFxFFxFFxFFAFFAFFAFFAFFAFFAFFAFFAFFAFFAFFZFFZFFxFFxFFxF"
  + "FPFFxFFxFFAFFAFFAFFAFFAFFAFFZFFZFFZFFxFFxFFxF"

const flawed_places = """
  name,from_photo,from_at,to_photo,to_at,size,skin
  wall,a.ppm,1 1,b.ppm,1 1,3,
  lace,a.ppm,4 1,b.ppm,4 1,3,
  veil,a.ppm,7 1,b.ppm,7 1,3,
  cheek,a.ppm,10 1,b.ppm,10 1,3,yes
  ,a.ppm,13 1,b.ppm,13 1,3,

  """

test "each pair with a bad patch is left out, and has a line that says why" with scenarios {
  with_pairs(flawed_places, [flawed_a, flawed_b], () => {
    expect run_command("pairs.csv out --sample") == CommandResult {
      stdout: """
        Left out line 3 "lace": uneven in a.ppm.
        Left out line 4 "veil": clipped in a.ppm.
        Left out line 5 "cheek": uneven in b.ppm.
        Left out line 6 "": uneven in a.ppm.

        """
        + agreeing_summary(),
    }

    expect measured_rows() == ["wall,149,145,149,149,145,149,,"]
  })
}

const muted_card = "P6 6 4 127\n"
  + "9)\"aKA1=N+6!B@X3^U"
  + "k?\u{16}(-S`-1/\u{1e}6N^ pQ\u{17}"
  + "\u{1c}\u{1e}K#J$W\u{1b}\u{1e}sc\u{f}]+J\u{4}BP"
  + "yyydddPPP==<***\u{1a}\u{1a}\u{1a}"

// A channel of four patches reaches 0.
const saturated_card = "P6 6 4 127\n"
  + ":(!bJ?0=P+6\u{1f}B?Z._T"
  + "m>\u{0}'-Uc+00\u{1d}7M^\u{f}rQ\u{0}"
  + "\u{1b}\u{1e}M\u{1e}J Z\u{17}\u{1b}tc\u{0}`)K\u{0}CR"
  + "yyxdddPPP==<***\u{1a}\u{1a}\u{1a}"

const card_places = """
  name,from_photo,from_at,to_photo,to_at,size,chart,skin
  card,a.ppm,0 0 5 0 5 3 0 3,b.ppm,0 0 5 0 5 3 0 3,1,6x4,A1 A2

  """

test "a chart passes without the patches that a saturated camera clips at 0" with scenarios {
  with_pairs(card_places, [muted_card, saturated_card], () => {
    expect run_command("pairs.csv out --sample") == CommandResult {
      stdout: """
        Left out line 2 "card B1": clipped in b.ppm.
        Left out line 2 "card B6": clipped in b.ppm.
        Left out line 2 "card C4": clipped in b.ppm.
        Left out line 2 "card C6": clipped in b.ppm.
        20 pairs, 2 of skin. Smoothing 0.03.
        Mean color difference (delta E) of held-out pairs, before and after:
          all    2.83 -> 1.51
          skin   2.34 -> 1.75
        1 suspect pair: see suspects.csv.

        """,
    }
  })
}

const spot_header = "from_photo,from_at,to_photo,to_at,size\n"
const flat = "P6 6 5 255\n" + "a".repeat(90)

test "what was left out is printed, a line each, even if too few pairs remain" with scenarios {
  clipped = "name," + spot_header + "\"two\nlines\",./a.ppm,0 0,b.ppm,0 0,1\n"
  left_out = "Left out line 2 \"two\u{fffd}lines\": clipped in ./a.ppm.\n"
  with_pairs(clipped, ["P6 2 1 122\nzzzbbb", flat], () => {
    expect run_command("pairs.csv out --sample")
      == refusal("pairs.csv: there are no pairs", left_out)
    write_file("pairs.csv", clipped + ",a.ppm,1 0,b.ppm,1 0,1\n")
    expect run_command("pairs.csv out --sample") == refusal(too_few_colors, left_out)
    write_file("pairs.csv", spot_header)
    expect run_command("pairs.csv out --sample") == refusal("pairs.csv: there are no pairs")
    expect not io.exists("out")
  })
}

test "measured values that all fit in 8 bits are refused at a greater depth" with scenarios {
  spots = spot_header + "a.ppm,0 0,b.ppm,0 0,1\na.ppm,1 0,b.ppm,1 0,1\n"
  with_pairs(spots, ["P6 2 1 255\n000zzz", "P6 2 1 255\n123xyz"], () => {
    expect run_command("pairs.csv out --sample --bits 9")
      == refusal("--bits is 9, but the pairs to fit have no value above 255")
    expect not io.exists("out")
  })
}

test "thirty charts of 26x26 are too many pairs, before any photo is looked for" with scenarios {
  corners = "0 0 25 0 25 25 0 25"
  rows = List.filled_by(30, at => "a{at + 1}.ppm,{corners},b{at + 1}.ppm,{corners},1,26x26\n")
  with_pairs("from_photo,from_at,to_photo,to_at,size,chart\n" + rows.join(""), ["", ""], () => {
    expect run_command("pairs.csv out --sample")
      == refusal("pairs.csv: there are more than 20,000 pairs")
    expect not io.exists("out")
  })
}

test "a row that can't be measured is refused by its line, and nothing is written" with scenarios {
  (row, problem) = each(
    ("a.ppm,4 1,./b.ppm,3 3,3", "\"\" shares pixels with an earlier pair, \"\" (row 2)"),
    (
      "a.ppm,4 3,b.ppm,5 3,3",
      "the patch of \"\" isn't wholly inside b.ppm, which is 6 by 5 pixels",
    ),
    ("a.ppm,4 3,b.ppm,4 3,2", "size must be an odd number of pixels that fits in the photos"),
  )

  with_pairs(spot_header + "a.ppm,1 1,b.ppm,1 1,3\n{row}\n", [flat, flat], () => {
    expect run_command("pairs.csv out --sample") == refusal("pairs.csv: line 3: {problem}")
    expect not io.exists("out")
  })
}

test "a pair that would be left out can't share pixels either" with scenarios {
  white = "P6 6 5 97\n" + "a".repeat(90)
  with_pairs(spot_header + "a.ppm,1 1,b.ppm,1 1,3\na.ppm,3 3,a.ppm,3 3,3\n", [white, flat], () => {
    expect run_command("pairs.csv out --sample")
      == refusal("pairs.csv: line 3: \"\" shares pixels with an earlier pair, \"\" (row 2)")
    expect not io.exists("out")
  })
}

test "a sampled photo is refused as a preview's is, even for a fault outside its patch"
    with scenarios {
  with_pairs(spot_header + "a.ppm,0 0,c.ppm,0 0,1\n", [flat, flat], () => {
    expect run_command("pairs.csv out --sample") == refusal("\"./c.ppm\": no such file or folder")
    write_file("c.ppm", "P6 50 40 98\n" + "a".repeat(5999) + "c")
    expect run_command("pairs.csv out --sample")
      == refusal("c.ppm: it has a value above its header's maximum")
    write_file("c.ppm", flat + "a")
    expect run_command("pairs.csv out --sample")
      == refusal("c.ppm: its size doesn't match its header")
    expect not io.exists("out")
  })
}

test "no output takes the place of a sampled photo" with scenarios {
  path =
    "out/" + each("measured.csv", "match.cube", "suspects.csv", "swatches.png", "preview-1.png")
  with_pairs(spot_header + "a.ppm,0 0,{path},0 0,1\n", [flat, flat], () => {
    write_file(path, flat)
    expect run_command("pairs.csv out --sample --preview b.ppm")
      == refusal("{path} is an input, and would be overwritten")
    expect read_file(path) == flat
  })
}

test "PAIRS itself isn't replaced by what's measured" with scenarios {
  text = spot_header + "../a.ppm,0 0,../b.ppm,0 0,1\n"
  with_pairs(text, [flat, flat], () => {
    write_file("out/measured.csv", text)
    expect run_command("out/measured.csv out --sample")
      == refusal("out/measured.csv is an input, and would be overwritten")
    expect run_command("out/measured.csv elsewhere --sample")
      == CommandResult { stdout: agreeing_summary() }
  })
}

const one_spot = spot_header + "a.ppm,1 1,b.ppm,1 1,3\n"

// It's too large to be held, so its patch is read from the disk, a row at a time.
fn large_flat(value: Str) -> Text { "P6 50 40 120\n" + value.repeat(6000) }

test "two sampling runs that share a folder don't mix their files" with scenarios {
  set_time_limit(120s)
  with_pairs(one_spot, [flat, flat], () => {
    write_file("other.csv", spot_header + "c.ppm,1 1,c.ppm,4 1,3\n")
    write_file("c.ppm", large_flat("d"))
    check_concurrent("pairs.csv out --sample", "other.csv out --sample")
  })
}

test "whatever fails, a new table comes with its measured.csv, and no photo changes"
    with scenarios {
  set_time_limit(120s)
  with_pairs(one_spot, [large_flat("0"), large_flat("0")], () => {
    write_file("out/match.cube", "last week's")
    result = simulate(() => run_command("pairs.csv out --sample"))
    if result.exit_code == 0 or read_file("out/match.cube") != "last week's" {
      expect measured_rows() == [",102,102,102,102,102,102,,"]
    }

    expect read_file("a.ppm") == large_flat("0") and read_file("b.ppm") == large_flat("0")
  })
}

const more_operations_than_a_run = 100

test "a photo that changes at any moment is measured whole, or nothing is written" with scenarios {
  set_time_limit(120s)
  with_pairs(one_spot, [large_flat("0"), large_flat("0")], () => {
    operation = each(1..=more_operations_than_a_run)

    // One of these is clipped, and the other is above the photo's maximum.
    edited = large_flat(each("x", "z"))
    (result, change) = sim.pause_at_file_operation(
      operation,
      1m,
      () => run_command("pairs.csv out --sample"),
      _ => write_file("b.ppm", edited),
    )

    if operation == more_operations_than_a_run { expect change is none }
    if result.exit_code == 0 {
      expect measured_rows() == [",102,102,102,102,102,102,,"]
    } else {
      expect result.exit_code == 2 and not io.exists("out")
      expect result.stderr.contains("b.ppm")
        or result.stdout == "Left out line 2 \"\": clipped in b.ppm.\n"
    }
  })
}
