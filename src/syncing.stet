// Saves a large file, while the disk takes in what has been written so far.
part of main

// Saves a file as `io.save_with` does. The disk only starts on a file when it's synced, so a second
// task keeps syncing this one while it's being filled.
fn save_while_syncing(
  folder: io.Folder,
  name: Str,
  bytes_between_syncs: Size,
  fill: fn(fn([u8]) fails Failure) fails Failure,
) {
  options = file_changes.SaveOptions { mode: 0o666 }
  file_changes.with_uncommitted_file_in(folder, name, options, pending => {
    var size = 0, next_sync = bytes_between_syncs
    queue.Queue<Int>.new(1).with_handle(
      syncs => tasks.all(
        () => {
          fill(piece => {
            if Disk.write_at(pending.file, size, piece) is :failed(reason) {
              fail unwritable(folder.error(name, reason))
            }

            size += piece.size
            if size < next_sync { return }
            next_sync += bytes_between_syncs
            _ = queue.try_put(syncs, size)  // If it's full, the sync that's waiting will do.

            // Tasks only switch at a wait, and writing isn't one, so this lets the sync start.
            if tasks.sleep(0s) is not :woke { fail unwritable(folder.error(name, :canceled)) }
          })

          queue.close(syncs)
        },
        () => while queue.pop(syncs) is :ok(_) {
          match Disk.sync_yielding(pending.file, false) {
            :done => {}
            :failed(reason) => fail unwritable(folder.error(name, reason))
            else => fail unwritable(folder.error(name, :canceled))
          }
        },
      )
    )
    pending.commit()
  })
}
