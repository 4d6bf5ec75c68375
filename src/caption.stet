// Reads a file's first line as a caption, for any size that it begins with, such as "10 x 9,". It
// takes a piece at a time, since the line may be of any length.
must only panic explicitly

import ./digits { CellCount, with_digit }
import ./grid { Grid }

type Stage =
  | before_width
  | in_width
  | before_x
  | after_x
  | before_height
  | in_height
  | before_comma
  | found
  | absent

table next_stage(stage: Stage, byte: u8) -> Stage {
  :before_width                | ' '       => :before_width
  :before_width or :in_width   | '0'..='9' => :in_width
  :in_width or :before_x       | ' '       => :before_x
  :before_x                    | 'x'       => :after_x
  :after_x or :before_height   | ' '       => :before_height
  :before_height or :in_height | '0'..='9' => :in_height
  :in_height or :before_comma  | ' '       => :before_comma
  :in_height or :before_comma  | ','       => :found
  _                            | _         => :absent
}

// A width or a height is none once it's too large for any grid.
pub type Caption {
  pub readonly has_prose: Bool = false,  // anything but dots, digits and spaces
  stage: Stage = :before_width,
  width: CellCount? = 0,
  height: CellCount? = 0,
}

pub fn Caption.new() -> Caption { Caption {} }

const row_bytes = ascii_set(". 0123456789")

pub fn Caption.add(edit self, piece: [u8]) {
  @has_prose = @has_prose or piece.skip(0, row_bytes) < piece.size
  for byte in piece {
    if @stage is :found | :absent { return }
    @stage = next_stage(@stage, byte)
    if @stage is :in_width and @width is some(start) { @width = with_digit(start, byte) }
    if @stage is :in_height and @height is some(start) { @height = with_digit(start, byte) }
  }
}

// A caption that doesn't begin with a size allows any grid.
pub fn Caption.allows(self, grid: Grid) -> Bool {
  @stage is not :found or (@width == grid.width and @height == grid.height)
}
