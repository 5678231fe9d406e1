import system { FakeDisk }

with Fs, Disk, FileInfo, FileControl = FakeDisk.new()

// These sizes decide the last bits of the figures in users' histories, so they can't be tuned.
test "the pieces are the size that they've always been" {
  (columns, bytes) = each((1, 262_144), (256, 262_144), (257, 263_168), (8193, 8_388_608))
  Fs.files["day.csv"] = concat(["a", ",".repeat(columns - 1), "\n"])
  expect open("day.csv").piece_bytes == bytes
}
