// Drops one UTF-8 byte-order mark from the very start of a file that arrives in chunks.
must only panic explicitly

const mark = "\u{feff}"

// The opening bytes are held back while they could all be the mark's, and after that none are. A
// file that ends partway through a mark looks empty, but it's too short for a grid either way.
pub type MarkFilter { held: List<u8>? }

pub fn MarkFilter.new() -> MarkFilter { MarkFilter { held: List<u8>() } }

// Returns the bytes that are now known to be the file's text.
pub fn MarkFilter.pass(edit self, chunk: [u8]) -> List<u8> {
  held = @held.take() else return copy chunk
  opening = held + chunk
  if mark.bytes.starts_with(opening) {
    @held = opening
    return []
  }

  copy (opening.strip_prefix(mark) else opening[..])
}
