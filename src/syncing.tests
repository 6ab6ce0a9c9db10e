import sim
import system { FakeDisk }

fn save_in_pieces() {
  save_while_syncing(io.Folder.open_to_edit("out"), "a.png", 2, write => {
    for piece in ["ab", "cd", "e"] { write(piece) }
  })
}

test "a file that's synced as it grows is saved whole or not at all"
    with Fs, Disk, FileInfo, FileControl = FakeDisk.new() {
  io.make_folders("out")
  io.save("out/a.png", "old")
  is_saved = simulate(() => {
    save_in_pieces() catch _ { return false }
    true
  })

  Disk.restart(Sim.below(9))
  contents = io.read_text("out/a.png")
  expect contents == "abcde" or (contents == "old" and not is_saved)
}

test "a sync that fails along the way fails the save"
    with Fs, Disk, FileInfo, FileControl = FakeDisk.new() {
  io.make_folders("out")
  Disk.sync_yielding.answer_next(:failed(:full))
  expect save_in_pieces() fails Failure.write_failed(_)
  expect io.list_names("out") == []
}
