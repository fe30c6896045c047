// Writes a repair to a file, or to standard output.
import io
import system
import ./repairs { Repair }

// The save failed, and so did the look at what it had left.
pub data Unsure { cause: io.Error }

// If this fails with an io.Error, a regular file is as it was.
pub fn write(repair: Repair, path: Path?) {
  target = path else return io.save_or_print(none, add => repair.write(add))
  before = io.stat(target)
  io.save_or_print(target, add => repair.write(add)) catch e {
    // A save's last step is to sync the folder, and by then the old file is gone for good.
    is_saved = was_replaced(target, before, repair) catch _ { fail Unsure { cause: e } }
    if not is_saved { fail e }

    reason = system.unquoted_line(e.unquoted())
    Log.line("reconcile: the repair was saved, but a power cut could undo that: {reason}")
  }
}

// Says whether there's a new file at the path, which holds just this repair.
fn was_replaced(path: Path, before: io.Stat?, repair: Repair) -> Bool {
  now = io.stat(path) else return false
  if now.kind is not :file or (before is some(old_file) and old_file.is_same_file(now)) {
    return false
  }

  file = io.open(path)
  var at = 0, is_same = true
  repair.write(bytes => {
    is_same = is_same and file.read_exact(at, bytes.size) is some(found) and found == bytes
    at += bytes.size
  })

  is_same and at == now.size
}
