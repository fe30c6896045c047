import system { FakeDisk }

with Fs, Disk, FileInfo, FileControl = FakeDisk.new()

test "a last line is given its line feed, in memory or in a file" {
  text = "abc\n".repeat(each(0, 20_000)) + each("d", "d\n")
  io.save("export", text)
  input = open_all(["export"]).remove(0)
  expect input.bytes(0, 1 << 20) == (text.trim() + "\n").bytes
  expect input.line_at(input.size - 1) == input.size / 4 + 1
  expect input.is_incomplete() == text.ends_with("d")
  input.check_unchanged()
}

test "a file that changes once it's open is refused" {
  io.save("export", "abc\n".repeat(20_000))
  input = open_all(["export"]).remove(0)
  io.open_to_write("export").resize(100)
  expect input.bytes(0, 200) fails io.Error { reason: :changed, .. }
  expect input.check_unchanged() fails io.Error { reason: :changed, .. }
}
