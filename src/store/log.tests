import system { FakeDisk }
import alerts/samples { pass, spot }
import ./store

with Fs, Disk, FileInfo, FileControl = FakeDisk.new()

test "nothing is added to a log whose records aren't those that were read" {
  _ = store.ingest("data", [pass("P1", spot(0), spot(1))])
  expect open_writer("data", each(0, 2)) fails Problem.changed
}
