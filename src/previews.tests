// Whole runs: each photo's preview, and the warning about old ones.
import sim
import server/scenarios {
  CommandResult, check_concurrent, read_file, read_file_bytes, run_command, write_file,
}
import ./runs { agreeing, agreeing_summary, full_header, skin_header, warmer, with_pairs }

fn one_pixel_png(take pixel: List<u8>) -> List<u8> {
  png.encode(png.Picture { width: 1, height: 1, bytes: pixel })
}

test "each photo gets a corrected preview, in order" with scenarios {
  with_pairs(warmer, () => {
    write_file("a.ppm", "P6 1 1 255\nddd")
    write_file("b.ppm", "P6 1 1 255\nxdP")
    expect run_command("pairs.csv out --preview a.ppm --preview b.ppm").exit_code == 0
    expect read_file_bytes("out/preview-1.png") == one_pixel_png([106, 100, 92])
    expect read_file_bytes("out/preview-2.png") == one_pixel_png([126, 100, 72])
  })
}

// Writes photos whose one pixel is their number, and returns the command that previews them.
fn write_numbered_photos(count: u8) -> Text {
  var command = "pairs.csv out"
  for number in 1..=Int(count) {
    write_file("{number}.ppm", concat(["P6 1 1 255\n", [u8(number); 3]]))
    command.add(" --preview {number}.ppm")
  }

  command
}

test "a run's file operations grow no faster than its photos" (count: u8) with scenarios {
  set_time_limit(120s)
  with_pairs(agreeing, () => {
    command = write_numbered_photos(count)
    (result, overrun) =
      sim.pause_at_file_operation(100 + 50 * Int(count), 1m, () => run_command(command), _ => {})
    expect result.exit_code == 0 and overrun is none
  })
}

test "more photos than threads each get their own preview" with scenarios {
  with_pairs(agreeing, () => {
    expect run_command(write_numbered_photos(20)).exit_code == 0
    for number in 1..=20 {
      expect read_file_bytes("out/preview-{number}.png")
        == one_pixel_png(List.filled(3, u8(number)))
    }
  })
}

const slightly_off = full_header + """
  p0,254,255,174,254,249,173,,
  p1,77,63,46,79,62,48,yes,
  p2,41,26,47,41,27,48,,
  p3,28,12,19,29,12,21,,
  p4,148,161,160,145,159,163,,
  p5,120,83,72,123,79,74,yes,
  p6,141,110,98,145,105,102,,
  p7,111,145,93,108,144,94,,
  p8,184,182,179,179,179,188,,
  p9,234,251,237,229,249,244,,
  p10,119,95,74,119,92,75,yes,
  p11,105,122,195,97,127,207,,

  """

test "previews that this run didn't make are counted, and kept" with scenarios {
  with_pairs(slightly_off, () => {
    write_file("a.ppm", "P6 1 1 255\nabc")
    kept = ["2.png", "10.png", "0.png", "03.png", "4.jpg", "best.png"]
    for ending in kept[..] + ["1.png"] { write_file("out/preview-{ending}", "old") }
    expect run_command("pairs.csv out --preview a.ppm") == CommandResult {
      stdout: """
        12 pairs, 3 of skin. Smoothing 0.1.
        Mean color difference (delta E) of held-out pairs, before and after:
          all    3.48 -> 1.98
          skin   3.15 -> 1.43
        No suspect pairs.
        Warning: 2 previews in the folder weren't made by this run.

        """,
    }

    for ending in kept { expect read_file("out/preview-{ending}") == "old" }
  })
}

test "an old preview is reported with no photos, and when the cameras agree" with scenarios {
  text = "from_r,from_g,from_b,to_r,to_g,to_b\n10,20,30,10,20,30\n200,150,120,200,150,120\n"
  with_pairs(text, () => {
    write_file("out/preview-1.png", "old")
    expect run_command("pairs.csv out") == CommandResult {
      stdout: """
        2 pairs, 0 of skin. The cameras already agree.
        No suspect pairs.
        Warning: 1 preview in the folder wasn't made by this run.

        """,
    }
  })
}

type PhotoCount = Int where 0 <= it <= 12
type History = List<PhotoCount> where it.size <= 4

// Each run has its own photo, so a preview's pixel shows which run made it.
test "after any runs, each preview is the last run's or is counted" (history: History)
    with scenarios {
  set_time_limit(120s)
  with_pairs(agreeing, () => {
    for turn, photo_count in history {
      pixel = List.filled(3, u8(turn))
      write_file("a.ppm", concat(["P6 1 1 255\n", pixel]))
      result = run_command("pairs.csv out" + " --preview a.ppm".repeat(photo_count))

      previews = io.list_names("out").filter(name => name.starts_with("preview"))
      old_count = previews.count(name => read_file_bytes("out/{name}") != one_pixel_png(pixel))
      expect result == CommandResult { stdout: agreeing_summary(old_count) }
      expect previews.size == history[..turn + 1].max()
    }
  })
}

test "an entry counts as a preview by its name alone, however large its number" with scenarios {
  with_pairs(agreeing, () => {
    (path, old_count) = each(
      ("preview-7.png/inside", 1),
      ("preview-{"9".repeat(40)}.png", 1),
      ("preview-{"9".repeat(40)}x.png", 0),
      ("preview-.png", 0),
      ("preview-+7.png", 0),
      ("preview--7.png", 0),
      ("preview- 7.png", 0),
      ("preview-7.5.png", 0),
      ("preview-7.png.png", 0),
      ("preview-7.PNG", 0),
      ("my-preview-7.png", 0),
      ("kept/preview-7.png", 0),
    )

    write_file("out/{path}", "old")
    expect run_command("pairs.csv out") == CommandResult { stdout: agreeing_summary(old_count) }
    expect read_file("out/{path}") == "old"
  })
}

test "a run counts the previews of one that took its turn first" with scenarios {
  set_time_limit(120s)
  with_pairs(agreeing, () => {
    write_file("other.csv", skin_header + "suit,30,32,40,30,32,40,\n")
    write_file("a.ppm", "P6 1 1 255\nddd")
    check_concurrent("pairs.csv out", "other.csv out --preview a.ppm")
  })
}
