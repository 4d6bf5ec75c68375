// Reads an SVG sheet as a printer would: as things that are painted on a page, in order. It panics
// at any markup whose look it doesn't know.

pub data Area { left: F64, top: F64, right: F64, bottom: F64 }

pub fn Area.holds(self, other: Area) -> Bool {
  @left <= other.left and other.right <= @right and @top <= other.top and other.bottom <= @bottom
}

// Areas that only touch don't overlap.
pub fn Area.overlaps(self, other: Area) -> Bool {
  @left < other.right and other.left < @right and @top < other.bottom and other.top < @bottom
}

pub fn Area.grown(self, margin: F64) -> Area {
  Area {
    left: @left - margin,
    top: @top - margin,
    right: @right + margin,
    bottom: @bottom + margin,
  }
}

pub data Color { red: Int, green: Int, blue: Int }

// From 0 for black to 255 for white, as it would be printed in gray.
pub fn Color.brightness(self) -> Int { (30 * @red + 59 * @green + 11 * @blue) / 100 }

// A line's area has no width or no height. A frame is a rectangle's outline.
pub type Shape = patch | frame | line | label(Text)

// `weight` is the width of a stroke times its opacity. `class` is the markup's name for the paint,
// which nobody sees.
pub data Paint { shape: Shape, area: Area, color: Color, weight: F64 = 0.0, class: Text }

pub data Picture { page: Area, paints: List<Paint> }

// Returns the color of the top patch that covers the whole area.
pub fn Picture.color_under(self, area: Area) -> Color {
  patch = @paints.last_where(paint => paint.shape is :patch and paint.area.holds(area))
  patch?.color else panic("there's no background")
}

pub fn Picture.words_in(self, area: Area) -> List<Text> {
  @paints.filter_map(paint => {
    if paint.shape is :label(words) and area.holds(paint.area) { words } else { none }
  })
}

pub fn Picture.frames(self) -> List<Area> {
  @paints.filter(paint => paint.shape is :frame).map(paint => paint.area)
}

// What an element has from its own attributes, and from the groups around it.
data Style { x: F64 = 0.0, y: F64 = 0.0, scale: F64 = 1.0, attributes: Map<Text, Text> = Map() }

const known_attributes: List<Text> = [
  "class", "d", "fill", "font-family", "font-size", "font-style", "font-weight", "height", "stroke",
  "stroke-linecap", "stroke-opacity", "stroke-width", "text-anchor", "transform", "viewBox",
  "width", "x", "xmlns", "y",
]

fn number_of(text: Str) -> F64 { text.to_float() else panic("{text} isn't a number") }

fn Style.inside(self, tag: Str) -> Style {
  var style = copy self
  for name in ["x", "y", "width", "height"] { style.attributes.swap_remove(name) }
  pieces = tag.split('"').list()
  for at in 0..pieces.size - 1 by 2 {
    (name, value) = (pieces[at].trim().trim_suffix("="), pieces[at + 1])
    if not known_attributes.has(name) { panic("unknown attribute {name}") }
    if name == "transform" { style.transform(value) } else { style.attributes[name] = value }
  }

  style
}

fn Style.transform(edit self, transform: Str) {
  match transform.replace("(", " ").replace(")", "").words().list() {
    ["translate", x, y] => {
      @x += @scale * number_of(x)
      @y += @scale * number_of(y)
    }
    ["scale", factor] => @scale *= number_of(factor)
    else => panic("unknown transform {transform}")
  }
}

fn Style.text(self, name: Str) -> Str { @attributes.get(name) else "" }

fn Style.number(self, name: Str, default: F64 = 0.0) -> F64 {
  number_of(@attributes.get(name) else return default)
}

fn Style.color(self, name: Str) -> Color {
  rgb = @text(name).trim_prefix("#").parse_digits(16) else panic("the {name} isn't a color")
  Color { red: Int(rgb >> 16), green: Int((rgb >> 8) & 255), blue: Int(rgb & 255) }
}

fn Style.area(self, x: F64, y: F64, width: F64, height: F64) -> Area {
  (left, top) = (@x + @scale * x, @y + @scale * y)
  Area { left, top, right: left + @scale * width, bottom: top + @scale * height }
}

fn Style.stroked(self, shape: Shape, area: Area) -> Paint {
  weight = @scale * @number("stroke-width", 1.0) * @number("stroke-opacity", 1.0)
  Paint { shape, area, color: @color("stroke"), weight, class: @text("class") }
}

fn Style.rectangle(self) -> Paint {
  area = @area(@number("x"), @number("y"), @number("width"), @number("height"))
  if @text("fill") == "none" { return @stroked(:frame, area) }
  Paint { shape: :patch, area, color: @color("fill"), class: @text("class") }
}

// Each part of a path is a move and then one straight line, as in M0 36h72.
fn Style.lines(self) -> List<Paint> {
  @text("d").split('M').list()[1..].map(part => {
    [x, y, direction, length] = part.replace("h", " h ").replace("v", " v ").words().list() else {
      panic("unknown path {part}")
    }

    (width, height) = if direction == "h" { (length, "0") } else { ("0", length) }
    @stroked(:line, @area(number_of(x), number_of(y), number_of(width), number_of(height)))
  })
}

// The area is an estimate. Helvetica's digits are 0.56 em wide, and its prose averages under 0.5.
fn Style.label(self, escaped: Str) -> Paint {
  (words, size) = (escaped.replace("&#39;", "'"), @number("font-size"))
  width = size * (0.5 * F64(words.size) + 0.06 * F64(words.bytes.count(byte => byte.is_digit())))
  left = match @text("text-anchor") {
    "" => @number("x")
    "middle" => @number("x") - width / 2.0
    else => panic("unknown anchor")
  }

  Paint {
    shape: :label(words),
    area: @area(left, @number("y") - 0.8 * size, width, size),
    color: @color("fill"),
    class: @text("class"),
  }
}

pub fn picture_of(svg: Str) -> Picture {
  var groups: List<Style> = [Style {}], paints = List<Paint>(), page: Area? = none
  for element in svg.split('<').list()[1..] {
    (tag, content) = element.cut('>')
    (name, attributes) = tag.cut(' ')
    style = groups[groups.size - 1].inside(attributes else "")
    match name {
      "svg" => {
        if style.text("viewBox") != "0 0 {style.text("width")} {style.text("height")}" {
          panic("the view isn't the whole page")
        }

        page = style.area(0.0, 0.0, style.number("width"), style.number("height"))
        groups.push(style)
      }
      "g" => groups.push(style)
      "/g" | "/svg" => groups.truncate(groups.size - 1)
      "rect" => paints.push(style.rectangle())
      "path" => paints.append(style.lines())
      "text" => paints.push(style.label(content else ""))
      "/text" | "title" | "/title" => {}
      else => panic("unknown element {name}")
    }
  }

  Picture { page: page else panic("there's no svg element"), paints }
}
