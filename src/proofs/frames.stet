// Why a strip that has a run of a file's bytes has its colors.
part of frames

spec fn has_run(bytes: [u8], at: Int, contents: [u8], from: Int, size: Int) -> Bool {
  size <= 0
    or (0 <= at <= bytes.size - size
      and 0 <= from <= contents.size - size
      and bytes[at..at + size] == contents[from..from + size])
}

proof fn run_has_colors(
  bytes: [u8],
  at: Int,
  contents: [u8],
  from: Int,
  pixels: Int,
  depth: Depth,
) {
  spec size = depth.pixel_bytes

  require has_run(bytes, at, contents, from, pixels * size)

  claim every pixel in 0..pixels {
    color_from(bytes, at + pixel * size, depth) == color_from(contents, from + pixel * size, depth)
  } by {
    ppm.same_bytes(bytes, at + pixel * size, contents, from + pixel * size, depth)
  }
}
