// Whole runs: a photo is checked to its end, and then read again.
import server/scenarios { read_file, read_file_bytes, run_command, write_file }
import ./runs { agreeing, refusal, with_pairs }

// A photo that's too large to be held, so that it's read again for its preview.
fn large_photo(comment: Str, value: u8) -> List<u8> {
  concat(["P6 #{comment}\n50 40 200\n", List.filled(6000, value)])
}

test "a large photo is previewed, however long its header is" with scenarios {
  with_pairs(agreeing, () => {
    write_file("a.ppm", large_photo("x".repeat(each(0, head_size)), 40))
    expect run_command("pairs.csv out --preview a.ppm").exit_code == 0
    expect read_file_bytes("out/preview-1.png")
      == png.encode(png.Picture { width: 50, height: 40, bytes: List.filled(6000, u8(51)) })
  })
}

test "a large photo is checked to its end before anything is written" with scenarios {
  with_pairs(agreeing, () => {
    write_file("bright.ppm", concat([large_photo("", 40)[..6000], List.filled(15, u8(201))]))
    write_file("short.ppm", large_photo("", 40)[..6000])
    expect run_command("pairs.csv out --preview bright.ppm")
      == refusal("bright.ppm: it has a value above its header's maximum")
    expect run_command("pairs.csv out --preview short.ppm")
      == refusal("short.ppm: its size doesn't match its header")
    expect read_file("out/suspects.csv") is none
  })
}

test "a bad photo, or one in a preview's place, stops the run before it writes" with scenarios {
  with_pairs(agreeing, () => {
    expect run_command("pairs.csv out --preview pairs.csv")
      == refusal("pairs.csv: it isn't a binary PPM (P6) picture")
    write_file("out/preview-1.png", "P6 1 1 255\nddd")
    expect run_command("pairs.csv out --preview out/preview-1.png")
      == refusal("out/preview-1.png is an input, and would be overwritten")
    expect read_file("out/suspects.csv") is none
  })
}
