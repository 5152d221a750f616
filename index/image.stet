// What memory held before the run.
import ./span { Piece, Span, region_size }

// A region that nothing was loaded into has `fill` in every byte.
pub type Image { fill: u8, regions: Map<u64, [u8; region_size]> }

pub fn Image.new(fill: u8) -> Image { Image { fill, regions: Map() } }

pub fn Image.load(edit self, span: Span, bytes: [u8]) {
  require bytes.size == span.size

  for number in 0..span.piece_count() {
    piece = span.piece(number)
    edit region = @regions.get_or_insert(piece.region, [@fill; region_size])
    region[piece.extent.first..=piece.extent.last].copy_from(piece.share_of(bytes))
  }
}

// Adds a piece's initial contents to the end of a list.
pub fn Image.append_to(self, edit bytes: List<u8>, piece: Piece) {
  if @regions.get(piece.region) is some(region) {
    bytes.extend(region[piece.extent.first..=piece.extent.last])
  } else {
    bytes.grow_by(piece.extent.size(), @fill)
  }
}
