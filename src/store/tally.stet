// A small file beside the log, which says how many of its records are known to be safely on disk.
//
// The log alone can't always tell a last record that was damaged from one that a crash tore. The
// tally can, since it counts a record after that's synced and before it's acknowledged.
import crc
import io

// Returns none if there's no tally, as in a folder that an earlier version wrote, or if it's torn
// or damaged. That loses nothing, since the records are all in the log.
pub fn load(path: Path) -> Int? {
  saved = io.read(path) catch io.Error { reason: :missing, .. } { return none }
  count = try saved.be64(0)
  if saved == encode(count) { Int.of(count) } else { none }
}

// A sound tally is overwritten in place, which needs no room on the disk.
pub fn save(path: Path, count: Size) {
  if load(path) is none { return io.save_private(path, encode(u64(count))) }
  file = io.open_to_write(path)
  file.write_at(0, encode(u64(count)))
  file.sync()
}

fn encode(count: u64) -> List<u8> {
  concat([count.be_bytes(), crc.crc32(0, count.be_bytes()).be_bytes()])
}
