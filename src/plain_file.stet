// Reads a file that the program is going to replace.
import io

// Returns none if it's missing. A pipe or a terminal is refused, since reading one may never end.
pub inline fn read(path: Path) -> List<u8>? {
  if io.stat(path) is some(stat) and stat.kind is not :file { fail io.error(path, :not_file) }
  io.read(path) catch io.Error { reason: :missing, .. } { none }
}
