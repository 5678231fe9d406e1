// How numbers are written for people.
import printf

pub fn rounded(number: F64) -> Text { printf.format_double(number, 'g', 6) }

// Adding 0 turns -0 into 0.
pub fn two_places(number: F64) -> Text { (number.round_to(2) + 0.0).to_fixed(2) }

pub fn percent(share: F64) -> Text { "{printf.format_double(100.0 * share, 'g', 3)}%" }
