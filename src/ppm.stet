// Binary PPM (P6), the format of the frames, the picture and the map. A short text header is
// followed by each pixel's red, green and blue, in rows from the top.
must not panic

import ./color { Color }

pub type Side = Size where it >= 1
pub type MaxValue = u16 where it >= 1

// A picture's size, and the value that stands for a channel's full brightness.
pub data Format { width: Side, height: Side, max_value: MaxValue }

// `size` is the number of bytes before the first pixel.
pub data Header { format: Format, size: Size }

// How a channel's value is stored. A value of two bytes has its high byte first.
pub table Depth | channel_bytes: Int | pixel_bytes: Int {
  one_byte      | 1                  | 3
  two_bytes     | 2                  | 6
}

pub table Problem  | message: Str {
  not_ppm          | "it isn't a binary PPM (P6) picture"
  header_cut_short | "it ends inside its header"
  bad_header       | "its header needs a width, a height and a maximum value from 1 to 65535"
  pixels_cut_short | "it ends before its last pixel"
  extra_bytes      | "it has more bytes after its last pixel"
}

// Both outputs begin with these lines, which tell them from a photograph.
pub const signature = "P6\n# made by empty-square\n"

const digits = ascii_set("0123456789")
const whitespace = ascii_set(" \t\n\u{b}\u{c}\r")

pub spec fn byte_at(bytes: [u8], at: Int) -> u8 {
  if 0 <= at < bytes.size { bytes[at] } else { 0 }
}

// The color whose bytes begin here.
pub spec fn color_from(bytes: [u8], at: Int, depth: Depth) -> Color {
  match depth {
    :one_byte => Color {
      red: u16(byte_at(bytes, at)),
      green: u16(byte_at(bytes, at + 1)),
      blue: u16(byte_at(bytes, at + 2)),
    }
    :two_bytes => Color {
      red: u16(256 * Int(byte_at(bytes, at)) + byte_at(bytes, at + 1)),
      green: u16(256 * Int(byte_at(bytes, at + 2)) + byte_at(bytes, at + 3)),
      blue: u16(256 * Int(byte_at(bytes, at + 4)) + byte_at(bytes, at + 5)),
    }
  }
}

pub fn Format.depth(self) -> Depth {
  if @max_value <= 255 { :one_byte } else { :two_bytes }
}

pub fn Format.header_text(self) -> Text { "{signature}{@width} {@height}\n{@max_value}\n" }

// Returns true if no value in these pixels is above the maximum.
pub simd fn Format.allows_values(self, pixels: [u8]) -> Bool {
  if @max_value is 255 | 65_535 { return true }

  var highest: u16 = 0
  match @depth() {
    :one_byte => for value in pixels { highest = max(highest, u16(value)) }
    :two_bytes => for i in 0..pixels.size / 2 { highest = max(highest, pixels.load_be16(2 * i)) }
  }

  highest <= @max_value
}

// Reads the header from `start`, the first bytes of a file that has `file_size` in all. If it fails
// with :header_cut_short, a longer start may still succeed.
pub fn parse_header(start: [u8], file_size: Size) -> Header {
  // The file holds all of its pixels and nothing more, so no strip can be short or misaligned.
  claim if succeeds {
    format = result.format
    file_size == result.size + format.width * format.height * format.depth().pixel_bytes
  }

  if not start.starts_with("P6") { fail Problem.not_ppm }
  var at: Size = 2
  width = Side.of(next_number(start, edit at)) else fail Problem.bad_header
  height = Side.of(next_number(start, edit at)) else fail Problem.bad_header
  max_value = MaxValue.of(next_number(start, edit at)) else fail Problem.bad_header

  // Just one byte ends the header, since the first pixel may look like whitespace too.
  if not whitespace.has(start[at]) { fail Problem.bad_header }
  header = Header { format: Format { width, height, max_value }, size: at + 1 }

  needed = header.size + i128(width) * height * header.format.depth().pixel_bytes
  if file_size < needed { fail Problem.pixels_cut_short }
  if file_size > needed { fail Problem.extra_bytes }
  header
}

// Passes over whitespace and comments, reads a number, and leaves `at` on the byte that ends it.
fn next_number(text: [u8], edit at: Size) -> Int {
  require at <= text.size
  claim if succeeds { at < text.size }

  var first = at, is_in_comment = false
  while first < text.size {
    byte = text[first]
    is_in_comment = byte == '#' or (is_in_comment and byte != '\n' and byte != '\r')
    if not is_in_comment and not whitespace.has(byte) { break }
    first += 1
  }

  end = text.skip(first, digits)
  if end == text.size { fail Problem.header_cut_short }
  if first == at { fail Problem.bad_header }
  at = end
  text[first..end].to_int() else fail Problem.bad_header
}
