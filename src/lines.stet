// The lines of a listing or a sheet. The prelude's `lines` doesn't end one at a bare CR.

const line_breaks = ascii_set("\r\n")

// A line ends at LF, CR LF or a bare CR, and the last needs no ending. A byte order mark at the
// start is dropped.
pub fn of_bytes(bytes: [u8]) -> List<[u8]> {
  var lines = List<[u8]>(), rest = bytes.strip_prefix("\u{feff}") else bytes
  while rest.find_in(line_breaks) is some(end) {
    lines.push(rest[..end])
    rest = rest[end..].strip_prefix("\r\n") else rest[end + 1..]
  }

  if not rest.is_empty() { lines.push(rest) }
  lines
}

pub fn of_text(text: Str) -> List<Str> {
  of_bytes(text).map(line => line.utf8() else panic("a line ends between characters"))
}
