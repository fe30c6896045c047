// The bytes of an export. A file is read in pieces, as they're needed. A pipe can only be read
// once, so it's held in memory.
import io
import tasks

type Place = memory(List<u8>) | file(io.File, io.Stat)

// A last line with no line feed is given one, which `size` counts.
pub type Input { place: Place, pub readonly size: Size, pub readonly stored_size: Size }

// Up to this size a file is read whole, which also covers those that report no size.
const small_size = 1 << 16

pub fn Input.of(take text: List<u8>) -> Input {
  claim result.is_incomplete() == ((old text).last() is some(byte) and byte != '\n')

  size = text.size + Int(not text.is_empty() and not text.ends_with("\n"))
  Input { size, stored_size: text.size, place: :memory(text) }
}

// Pipes are read side by side, since one program may be writing to several.
pub fn open_all(paths: [Path]) -> List<Input> {
  var texts = tasks.map(paths, path => if is_large_file(path) { none } else { io.read(path) })
  paths.map(path => if take texts.remove(0) is some(text) {
    Input.of(text)
  } else {
    open_file(path)
  })
}

fn is_large_file(path: Path) -> Bool {
  io.stat(path) is some(found) and found.kind is :file and io.open(path).size() > small_size
}

fn open_file(path: Path) -> Input {
  file = io.open(path)
  stat = file.stat()
  last = file.read_exact(max(stat.size - 1, 0), 1) else fail file.error(:changed)
  Input { size: stat.size + Int(last != "\n"), stored_size: stat.size, place: :file(file, stat) }
}

// An input that lacks its last line feed may have stopped early.
pub fn Input.is_incomplete(self) -> Bool { @size > @stored_size }

// Fills `into` with the bytes from `at` on.
pub fn Input.read(self, at: Size, edit into: [u8]) {
  require at + into.size <= @size

  count = min(into.size, max(@stored_size - at, 0))
  into[count..].fill('\n')
  match @place {
    :memory(text) => if count > 0 { into[..count].copy_from(text[at..at + count]) }
    :file(file, _) => if file.read_at(at, edit into[..count]) < count { fail file.error(:changed) }
  }
}

// Fails if the file's size or time isn't what it was when it was opened.
pub fn Input.check_unchanged(self) {
  if @place is :file(file, stat) and file.stat() != stat { fail file.error(:changed) }
}

// Returns up to `size` bytes from `at` on.
pub fn Input.bytes(self, at: Size, size: Size) -> List<u8> {
  var bytes = List.filled(min(size, @size - at), u8(0))
  @read(at, edit bytes)
  bytes
}

pub simd fn count_feeds(text: [u8]) -> Size { text.count(byte => byte == '\n') }

// Reads everything before the offset, so it's only for messages.
pub fn Input.line_at(self, offset: Size) -> Size {
  var line = 1
  for at in 0..offset by small_size {
    line += count_feeds(@bytes(at, min(small_size, offset - at)))
  }

  line
}
