import io
import random
import system { FakeDisk }
import tasks

with Fs, Disk, FileInfo, FileControl = FakeDisk.new()

// These sizes decide the last bits of the figures, and the allowance for rounding counts on them.
test "the pieces are the size that they've always been" {
  (columns, bytes) = each((1, 262_144), (256, 262_144), (257, 263_168), (8193, 8_388_608))
  Fs.files["day.csv"] = concat(["a", ",".repeat(columns - 1), "\n"])
  expect open("day.csv").piece_bytes == bytes
}

test "a long header may start with a byte-order mark and a quote" {
  Fs.files["day.csv"] = concat(["\u{feff}\"a\nb\",", "c".repeat(header_window_bytes), "\n1,2\n"])
  expect open("day.csv").names == ["a\nb", "c".repeat(header_window_bytes)]
}

test "a NUL spoils a header wherever it is in it, and nowhere else" (seed: u32) {
  var rng = random.new(seed)
  names = List.filled_by(1 + rng.below(4), at => {
    name = "c{at}{"x".repeat(rng.below(1 << rng.below(18)))}"
    if rng.chance(0.4) { "\"{name}\n,\"\"y\"" } else { name }
  })

  (mark, ending) = (["", byte_order_mark][rng.below(2)], ["\n", "\r\n"][rng.below(2)])
  header = concat([names.join(","), ending])
  nuls = List.filled(1 + rng.below(1 << rng.below(18)), u8(0))
  Fs.files["day.csv"] = concat([mark, header, nuls])
  expect open("day.csv").names.size == names.size

  at = [0, rng.below(header.size), header.size - 1][rng.below(3)]
  Fs.files["day.csv"] =
    concat([mark, header[..at], nuls, if rng.chance(0.5) { header[at..] } else { [] }])
  expect open("day.csv") fails BadHeader.not_csv
}

test "every pass reads the file as it was opened, or fails" {
  io.save("day.csv", "a,b\n1,2\n")
  source = open("day.csv")
  (_, stretches) = source.fold(0, (edit _piece) => 0, (edit _total, take _part) => {})
  _ = tasks.sleep(1s)

  contents = each("", "a,b\n", "b,a\n1,2\n", "a,b\n3,4\n", "a,b\n1,2\n3,4\n")
  file = io.open_to_write("day.csv")
  file.resize(0)
  file.write_at(0, contents)
  expect source.fold(0, (edit _piece) => 0, (edit _total, take _part) => {}) fails io.Error {
    reason: :changed,
    ..,
  }

  expect source.read_again(stretches, (edit _piece, row) => row) fails io.Error {
    reason: :changed,
    ..,
  }
}

test "a file that has another renamed over it is still read whole" {
  io.save("day.csv", "a,b\n1,2\n")
  source = open("day.csv")
  io.save("day.csv", "c\n")
  expect source.fold(
    0,
    (edit piece) => piece.grid.rows.size,
    (edit total, take rows) => { total += rows },
  ).0 == 1
}
