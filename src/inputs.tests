// Whole runs: no input is overwritten.
import server/scenarios { read_file, run_command, write_file }
import ./runs { agreeing, refusal, with_pairs }

test "an input is never overwritten" with scenarios {
  with_pairs(agreeing, () => {
    path = each("out/match.cube", "out/suspects.csv", "out/swatches.png")
    write_file(path, agreeing)
    expect run_command("{path} out") == refusal("{path} is an input, and would be overwritten")
    expect read_file(path) == agreeing
  })
}

test "no output takes the place of a photo, whichever photo it is" with scenarios {
  with_pairs(agreeing, () => {
    path =
      "out/" + each("match.cube", "suspects.csv", "swatches.png", "preview-1.png", "preview-2.png")
    write_file("a.ppm", "P6 1 1 255\nddd")
    write_file(path, "P6 1 1 255\nxdP")
    photos = each("--preview a.ppm --preview {path}", "--preview {path} --preview a.ppm")
    expect run_command("pairs.csv out {photos}")
      == refusal("{path} is an input, and would be overwritten")
    expect read_file(path) == "P6 1 1 255\nxdP"
  })
}

test "an input that's moved into the folder while the run waits its turn isn't overwritten"
    with scenarios {
  with_pairs(agreeing, () => {
    input = each("pairs.csv", "a.ppm")
    name = each("match.cube", "suspects.csv", "swatches.png", "preview-1.png")
    write_file("a.ppm", "P6 1 1 255\nddd")
    contents = read_file(input)
    io.make_folders("out")
    (_, result) = tasks.all(
      () => {
        _lock = io.lock("out/")
        _ = tasks.sleep(10s)
        io.rename("./{input}", "out/{name}")
      },
      () => {
        _ = tasks.sleep(5s)
        run_command("pairs.csv out --preview a.ppm")
      },
    )

    expect read_file("out/{name}") == contents
    expect result.exit_code == 2
    expect result.stderr == "colormatch: {input} is an input, and would be overwritten\n"
  })
}
