pub fn text_of(piece: Piece) -> Text {
  if piece is :text(bytes) { bytes.utf8_lossy() } else { "" }
}
