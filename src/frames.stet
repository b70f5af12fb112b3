// The frames on disk. A file is only open while it's being read, so the system's limit on open
// files doesn't limit their number.
import io
import ./ppm
import ./ppm { Format, Header }
import ./strip { FrameCount, Strip }

// The first frame's format is every frame's.
pub type Frames { pub readonly format: Format, pub readonly count: FrameCount, files: List<Frame> }

type Frame { path: Path, stat: io.Stat, header: Header }

// A file that could be read, but can't be used.
pub data BadFrame { name: Text, reason: Text }

// Almost every header fits in this many bytes. Only long comments take another read.
const first_read_bytes = 512

// Reads every frame's header, so that nearly all bad frames are found before the work begins.
pub fn Frames.open(paths: [Path]) -> Frames {
  count = FrameCount(paths.size)
  var files = List<Frame>()
  for path in paths {
    file = io.open(path)
    stat = file.stat()
    if stat.kind is :folder { fail file.error(:is_folder) }
    if stat.kind is not :file { fail file.error(:not_file) }
    header = read_header(file, stat.size)
    if files.first() is some(first) and header.format != first.header.format {
      reason = "it's {describe(header.format)}, but the first is {describe(first.header.format)}"
      fail BadFrame { name: file.name, reason }
    }

    files.push(Frame { path, stat, header })
  }

  Frames { format: files[0].header.format, count, files }
}

fn read_header(file: io.File, file_size: Size) -> Header {
  var size = min(first_read_bytes, file_size)
  loop {
    decreases file_size - size

    start = file.read_exact(0, size) else fail file.error(:changed)
    header = ppm.parse_header(start, file_size) catch problem {
      if problem is not :header_cut_short or size == file_size {
        fail BadFrame { name: file.name, reason: problem.message }
      }

      size = min(2 * size, file_size)
      continue
    }

    return header
  }
}

fn describe(format: Format) -> Text {
  "{format.width}x{format.height} with values up to {format.max_value}"
}

// Reads the same rows of every frame.
pub fn Frames.read_strip(self, first_row: Size, rows: Size) -> Strip {
  require first_row + rows <= @format.height

  var strip = Strip.new(@count, rows * @format.width, @format.depth())
  offset = first_row * @format.width * @format.depth().pixel_bytes
  for index, frame in @files {
    strip.load(index, (edit bytes) => frame.read(offset, edit bytes))
  }

  strip
}

// Fills `bytes` from the frame's pixels, starting `offset` bytes into them.
fn Frame.read(self, offset: Size, edit bytes: [u8]) {
  file = io.open(@path)
  size = file.read_at(@header.size + offset, edit bytes)

  // Otherwise the strips of one picture could come from different versions of a frame.
  if size < bytes.size or file.stat() != @stat { fail file.error(:changed) }

  if not @header.format.allows_values(bytes) {
    reason = "it has a value above its maximum of {@header.format.max_value}"
    fail BadFrame { name: file.name, reason }
  }
}
