import system { FakeDisk }

with Fs, Disk, FileInfo, FileControl = FakeDisk.new()

// These sizes decide the last bits of the figures in users' histories, so they can't be tuned.
test "the pieces are the size that they've always been" {
  (columns, bytes) = each((1, 262_144), (256, 262_144), (257, 263_168), (8193, 8_388_608))
  Fs.files["day.csv"] = concat(["a", ",".repeat(columns - 1), "\n"])
  expect open("day.csv").piece_bytes == bytes
}

test "a long header may start with a byte-order mark and a quote" {
  Fs.files["day.csv"] = concat(["\u{feff}\"a\nb\",", "c".repeat(header_window_bytes), "\n1,2\n"])
  expect open("day.csv").names == ["a\nb", "c".repeat(header_window_bytes)]
}
