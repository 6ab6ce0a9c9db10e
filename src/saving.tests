// Whole runs: what's left in the folder after a failure, or beside another run.
import sim
import server/scenarios { check_concurrent, read_file, read_file_bytes, run_command, write_file }
import ./runs { agreeing, bare_header, skin_header, with_pairs }

test "a folder that can't be written is reported" with scenarios {
  with_pairs(each(agreeing, bare_header + "10,20,30,10,20,30\n"), () => {
    write_file("out", "a file\n")
    result = run_command("pairs.csv out")
    expect result.exit_code == 3 and result.stdout == ""
    expect read_file("out") == "a file\n"
  })
}

test "a preview that can't be written leaves the last table alone" with scenarios {
  with_pairs(agreeing, () => {
    write_file("a.ppm", "P6 1 1 255\nddd")
    write_file("out/match.cube", "last week's")
    write_file("out/preview-{each(1, 2)}.png/inside", "")
    expect run_command("pairs.csv out --preview a.ppm --preview a.ppm").exit_code == 3
    expect read_file("out/match.cube") == "last week's"
  })
}

test "two runs that share a folder don't mix their files" with scenarios {
  set_time_limit(120s)
  with_pairs(agreeing, () => {
    write_file("other.csv", skin_header + "suit,30,32,40,30,32,40,\n")
    write_file("a.ppm", "P6 1 1 255\nddd")
    write_file("b.ppm", "P6 1 1 255\nxdP")
    check_concurrent("pairs.csv out --preview a.ppm", "other.csv out --preview b.ppm")
  })
}

// It's read a band at a time, so a change could come between the two.
fn two_band_photo(value: u8) -> List<u8> { concat(["P6 50 400 200\n", List.filled(60_000, value)]) }

fn flat_preview(value: u8) -> List<u8> {
  png.encode(png.Picture { width: 50, height: 400, bytes: List.filled(60_000, value) })
}

const with_two_photos = "pairs.csv out --preview a.ppm --preview b.ppm"

fn write_photos_and_last_table() {
  write_file("a.ppm", two_band_photo(40))
  write_file("b.ppm", two_band_photo(80))
  write_file("out/match.cube", "last week's")
}

const identity_text = Table.identity().cube_text()

test "whatever fails, a new table is whole and has its previews, and no input changes"
    with scenarios {
  set_time_limit(120s)
  with_pairs(agreeing, () => {
    write_photos_and_last_table()
    result = simulate(() => run_command(with_two_photos))
    if result.exit_code == 0 or read_file("out/match.cube") != "last week's" {
      expect read_file("out/match.cube") == identity_text
      expect read_file_bytes("out/preview-1.png") == flat_preview(51)
      expect read_file_bytes("out/preview-2.png") == flat_preview(102)
      expect result.exit_code is not 1 | 2
    }

    expect read_file("pairs.csv") == agreeing
    expect read_file_bytes("a.ppm") == two_band_photo(40)
    expect read_file_bytes("b.ppm") == two_band_photo(80)
  })
}

const more_operations_than_a_run = 150

test "a photo that changes at any moment is previewed whole, or the last table stays"
    with scenarios {
  set_time_limit(120s)
  with_pairs(agreeing, () => {
    write_photos_and_last_table()
    is_cut_short = each(false, true)
    operation = each(1..=more_operations_than_a_run)
    edited = two_band_photo(120)
    (result, change) = sim.pause_at_file_operation(
      operation,
      1m,
      () => run_command(with_two_photos),
      _ => write_file("b.ppm", edited.first_items(if is_cut_short { 55_000 } else { edited.size })),
    )

    if operation == more_operations_than_a_run { expect change is none }
    if result.exit_code == 0 {
      preview = read_file_bytes("out/preview-2.png")
      expect preview == flat_preview(102) or (preview == flat_preview(153) and not is_cut_short)
      expect read_file("out/match.cube") == identity_text
    } else {
      expect result.exit_code == 2 and result.stderr.contains("b.ppm")
      expect read_file("out/match.cube") == "last week's"
      expect read_file_bytes("out/preview-2.png") is none
    }
  })
}
