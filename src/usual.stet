// What a figure has been in the accepted files.
import ./summary { Summary }

// How many standard deviations from the usual it takes to be more than chance.
pub const sigmas = 4.0

// The figure's mean over the files, and its standard deviation from file to file.
pub data Usual { center: F64, wobble: F64 }

pub fn Usual.of(figures: [F64]) -> Usual {
  require not figures.is_empty()

  shape = Summary.of(figures, List.filled(figures.size, 0)).shape else panic("figures are finite")
  Usual { center: shape.mean, wobble: shape.spread }
}

// How far the figure may move: as far as it's been seen to, and at least by `floor`.
pub fn Usual.leeway(self, floor: F64) -> F64 { max(floor, sigmas * @wobble) }
