fn parse_file(file: [u8]) -> Header { parse_header(file, file.size) }

test "a header may have comments and any whitespace" {
  header = parse_file("P6 # from a camera\r2\t# 7 7\n\n1\n255\nrgbRGB")
  expect header == Header { format: Format { width: 2, height: 1, max_value: 255 }, size: 34 }
}

test "pixels that look like whitespace or a comment are still pixels" {
  expect parse_file("P6 1 1 255\n\n# ").size == 11
}

test "a maximum above 255 takes two bytes a channel" {
  expect parse_file("P6 1 1 256\nrrggbb").format.depth() == :two_bytes
  expect parse_file("P6 1 1 256\nrgb") fails :pixels_cut_short
}

test "each kind of damage is named" {
  expect parse_file(each("", "P5 1 1 255\nv", "P3 1 1 255\n1 2 3")) fails :not_ppm
  expect parse_file("P6 1 1 255\nrg") fails :pixels_cut_short
  expect parse_file("P6 1 1 255\r\nrgb") fails :extra_bytes
  expect parse_file("P6 70000000000000000 70000000000000000 65535\nrgb") fails :pixels_cut_short
}

test "a number that's missing or out of range is refused" {
  header = each(
    "P61 1 255",
    "P6 0 1 255",
    "P6 1 0 255",
    "P6 1 1 0",
    "P6 1 1 65536",
    "P6 -1 1 255",
    "P6 1x1 255",
    "P6 1 1 255x",
    "P6 99999999999999999999 1 255",
  )

  expect parse_file("{header}\nrgb") fails :bad_header
}

test "a start that ends inside the header asks for more" {
  header = "P6\n# note\n12 10\n255\n"
  expect parse_header(header.bytes[..each(2..20)], header.size + 360) fails :header_cut_short
}

test "a header that was written reads back" (width: u16, height: u16, max_value: MaxValue) {
  format = Format { width: Int(width) + 1, height: Int(height) + 1, max_value }
  text = format.header_text()
  file_size = text.size + format.width * format.height * (if max_value > 255 { 6 } else { 3 })
  expect parse_header(text, file_size) == Header { format, size: text.size }
}
