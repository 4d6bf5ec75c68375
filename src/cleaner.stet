// Takes out what an editor may add to a file unseen, as the file arrives in chunks.
must only panic explicitly

const byte_order_mark = "\u{feff}"

// The opening bytes are held back while they could all be the mark's, and after that none are. A
// file that ends partway through a mark looks empty, but it's too short for a grid either way.
pub type Cleaner { held: List<u8>? }

pub fn Cleaner.new() -> Cleaner { Cleaner { held: List<u8>() } }

// Drops carriage returns, and one byte-order mark at the very start, and turns tabs into spaces.
pub fn Cleaner.clean(edit self, chunk: [u8]) -> List<u8> {
  var text = @without_mark(chunk)
  text.retain(byte => byte != '\r')
  for edit byte in text {
    byte = if byte == '\t' { ' ' } else { byte }
  }

  text
}

fn Cleaner.without_mark(edit self, chunk: [u8]) -> List<u8> {
  held = @held.take() else return copy chunk
  opening = held + chunk
  if byte_order_mark.bytes.starts_with(opening) {
    @held = opening
    return []
  }

  copy (opening.strip_prefix(byte_order_mark) else opening[..])
}
