// Whether a file is known again depends on its readings, and not on how it's written or cut.
import random
import system { FakeDisk }
import ./delivery { Delivery }
import ./export
import ./judge
import ./profile { Profile }
import ./samples { Source, field_of, history_of }

with Fs, Disk, FileInfo, FileControl = FakeDisk.new()

// Each is hard on rounding in its own way.
type Scale = plain | large_mean | few_bits | rising | one_wild | huge | tiny

fn Scale.apply(self, reading: F64, at: Int) -> F64 {
  match self {
    :plain => reading
    :large_mean => 1.8e9 + reading
    :few_bits => 4e15 + reading
    :rising => 1.8e12 + 0.37 * F64(at)
    :one_wild => if at == 3 { -1e12 } else { reading }
    :huge => reading * 1e300
    :tiny => reading * 1e-320
  }
}

// The padding of its note, its line endings and the size of its pieces are all drawn.
fn delivered(name: Str, readings: [F64], edit rng: random.Rng) -> Delivery {
  (ending, padding) = (if rng.chance(0.5) { "\r\n" } else { "\n" }, 1 + rng.below(40))
  rows = readings.map(value => "{"-".repeat(rng.below(padding))},{value}{ending}")
  Fs.files["day.csv"] = concat(["note,x{ending}", rows.join("")])
  source = export.open("day.csv", 16 << rng.below(13))
  Delivery.of(name, source.names, Profile.of(source), none)
}

// Whether it's sent again, and how many files there are once it has joined.
fn outcome(first: Delivery, second: Delivery) -> (Bool, Int) {
  (
    judge.complaints(second, history_of([first])).any(about => about.kind is :sent_again),
    history_of([first, second]).accepted.size,
  )
}

test "the same readings are sent again and count once, however they're written" (
  seed: u32,
  source: Source,
  scale: Scale,
) {
  var rng = random.new(seed)
  day = source.day(edit rng, 10 + rng.below(400))
  readings = List.filled_by(day.size, at => scale.apply(day[at], at)) + [scale.apply(7.0, 1000)]
  (first, second) = (delivered("a", readings, edit rng), delivered("b", readings, edit rng))
  expect outcome(first, second) == (first.fields.get("x")?.kept.varies() == true, 1)
}

test "one reading that's off by a hundredth makes another file, however they're written" (
  seed: u32,
  source: Source,
  has_large_mean: Bool,
) {
  var rng = random.new(seed)
  scale: Scale = if has_large_mean { :large_mean } else { :plain }
  var readings = source.day(edit rng, 10 + rng.below(40)).map(value => scale.apply(value, 0))
  at = rng.below(readings.size)
  readings[at] = scale.apply(7.0, 0)
  first = delivered("a", readings, edit rng)
  readings[at] += 0.01
  expect outcome(first, delivered("b", readings, edit rng)) == (false, 2)
}

// `moved` makes figures that have gone this fraction of the way to the end of the allowance.
fn expect_allowance(moved: fn(F64) -> Figures) {
  saved = [with_figures(million)]
  side = each(-1.0, 1.0)
  expect names_among(saved, with_figures(moved(0.99 * side))) == ["day.csv"]
  expect names_among(saved, with_figures(moved(1.01 * side))) == []
}

const million = Figures {
  count: 1_000_000,
  low: -1000.0,
  high: 50.0,
  mean: 5.0,
  spread: 2.0,
  skew: -1.5,
}

fn with_figures(ordinary: Figures) -> Record {
  field = Field { ..field_of([1.0]).kept, numbers: ordinary.count, ordinary }
  Record {
    name: "day.csv",
    rows: ordinary.count,
    bad_rows: 0,
    fields: Map.of_pairs([("x", field)]),
  }
}

test "the allowance for rounding is where README.md puts it, and extremes get none" {
  expect_allowance(part => Figures { ..million, mean: 5.0 + 4e-9 * part })
  expect_allowance(part => Figures { ..million, spread: 2.0 + 4e-9 * part })
  expect_allowance(part => Figures { ..million, skew: -1.5 + 2e-8 * part })

  other = each(
    Figures { ..million, low: -1000.0000000000001 },
    Figures { ..million, high: 50.00000000000001 },
  )
  expect names_among([with_figures(million)], with_figures(other)) == []
}
