// Whole runs: the pairs and options that are refused.
import io
import server/scenarios { CommandResult, read_file, run_command, write_file }
import ./runs { bare_header, example, refusal, skin_header, too_few_colors, with_pairs }

test "bad input is refused, and nothing is written" with scenarios {
  with_pairs(skin_header + "dress,1000,0,0,1,2,3,\n", () => {
    expect run_command("pairs.csv out")
      == refusal("pairs.csv: line 2: from_r must be a whole number from 0 to 255")
    expect run_command("pairs.csv out --bits 10") == refusal(too_few_colors)
    expect run_command("x out") == refusal("\"x\": no such file or folder")
    expect run_command("pairs.csv out --bits 17").exit_code == 2
    expect read_file("out/match.cube") is none
  })
}

test "colors within ten steps of the darkest are too few, and eleven is enough" with scenarios {
  close = "110,110,110,114,111,107\n100,100,100,104,101,97\n110,95,100,114,96,97\n"
  with_pairs(bare_header + close, () => {
    expect run_command("pairs.csv out") == refusal(too_few_colors)
    expect not io.exists("out")

    apart = "111,110,110,116,111,107\n100,100,100,104,101,97\n110,110,110,114,111,106\n"
    write_file("pairs.csv", bare_header + apart)
    expect run_command("pairs.csv out") == CommandResult {
      stdout: """
        3 pairs, 0 of skin. Smoothing 0.3.
        Mean color difference (delta E) of held-out pairs, before and after:
          all    2.98 -> 2.80
        Warning: no pair is marked as skin, so skin tones weren't checked.
        No suspect pairs.

        """,
    }
  })
}

test "8-bit values with a greater --bits are refused, and the last table stays" with scenarios {
  with_pairs(example, () => {
    write_file("out/match.cube", "last week's")
    bits = each(9..=16)
    expect run_command("pairs.csv out --bits {bits}")
      == refusal("--bits is {bits}, but the pairs to fit have no value above 255")
    expect io.list_names("out") == ["match.cube"]
    expect read_file("out/match.cube") == "last week's"
  })
}

test "one value above 255 in any column, or pairs that agree, may have any depth" with scenarios {
  column = each(0..6)
  with_pairs(bare_header + "10,20,30,10,20,30\n", () => {
    expect run_command("pairs.csv agreeing --bits 9").exit_code == 0
    for (value, is_refused) in [("255", true), ("256", false)] {
      row = List.filled_by(6, at => if at == column { value } else { "250" }).join(",")
      write_file("pairs.csv", bare_header + "10,20,30,10,20,30\n{row}\n")
      result = run_command("pairs.csv out --bits 9")
      expect (result.exit_code == 2) == is_refused
        and result.stderr.contains("--bits") == is_refused
    }
  })
}

test "more than 20,000 pairs are refused, even if they agree" with scenarios {
  with_pairs(bare_header + "1,2,3,1,2,3\n".repeat(20_001), () => {
    expect run_command("pairs.csv out") == refusal("pairs.csv: there are more than 20,000 pairs")
    expect not io.exists("out")
  })
}

test "a file with no pairs is refused before a bad photo is" with scenarios {
  with_pairs(bare_header, ["not a photo\n"], () => {
    expect run_command("pairs.csv out --preview a.ppm") == refusal("pairs.csv: there are no pairs")
    expect not io.exists("out")
  })
}
