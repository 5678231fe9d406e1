// Tells from its first word that a cell is text, as a name, a date or a time is, a vector at a
// time.
import ./cell
import ./grid { lanes }
import ./words { Floats, Ints, Words, first_bytes, map_bytes }

// A cell is text if it's sure to be neither a number nor missing. Any other is left unread.
pub inline fn read(written: Words, sizes: Ints) -> Floats {
  var content = [u64(0); lanes], found = [0.0; lanes]
  for k in 0..lanes {
    is_quoted = (written[k] & 0xff) == '"'
    size = if is_quoted { sizes[k] - 2 } else { sizes[k] }
    content[k] = first_bytes(if is_quoted { written[k] >> 8 } else { written[k] }, max(size, 0))
  }

  foreign = map_bytes(content, byte => flag((byte > '9') & ((byte | 0x20) != 'e')))
  digits = map_bytes(content, byte => flag(byte -% '0' <= 9))
  dashes = map_bytes(content, byte => flag((byte | 2) == '/'))  // That's a minus or a slash.
  for k in 0..lanes {
    is_no_number = (foreign[k] | ((digits[k] <<% 8) & dashes[k])) != 0

    // Each word for a missing cell starts with an n, and has at most four bytes.
    first = content[k] & 0xff
    is_long = (content[k] & 0xff_0000_0000) > 0x20_0000_0000
    is_not_missing = (first > ' ') & (((first | 0x20) != 'n') | is_long)
    found[k] = if is_no_number & is_not_missing { cell.text } else { cell.unread }
  }

  found
}

inline fn flag(is_set: Bool) -> u8 {
  if is_set { 0xff } else { 0 }
}
