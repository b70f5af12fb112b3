// The frames on disk. Their files stay open if the system's limit on open files has room. The rest
// are opened for each read, which is slower, so that limit doesn't limit the number of frames.
must only panic explicitly

import cores
import io
import unix
import ./ppm { Format, Header, color_from }
import ./color { Color }
import ./strip { FrameCount, Strip }

// The first frame's format is every frame's.
pub type Frames { pub readonly format: Format, pub readonly count: FrameCount, files: List<Frame> }
  claim @files.size == @count
  claim every frame in @files { frame.header.format == @format }
  // So no offset in a frame, or size of a strip, overflows.
  claim raster_bytes(@format) <= max_total_bytes / @count

type Frame { path: Path, stat: io.Stat, header: Header, kept_open: io.File? }
  claim if @kept_open is some(file) { file.name == @path.display() }

// The most that a Size can count.
const max_total_bytes = 1 << 56

spec fn raster_bytes(format: Format) -> Int {
  format.width * format.height * format.depth().pixel_bytes
}

pub spec fn Frames.name(self, index: Int) -> [u8] {
  require 0 <= index < @count

  @files[index].path.display()
}

pub spec fn Frames.are_named_like(self, other: Frames) -> Bool {
  @count == other.count and every index in 0..@count { @name(index) == other.name(index) }
}

// The color that a frame has at one of its pixels, if this is what its file holds.
pub spec fn Frames.color(self, index: Int, contents: [u8], pixel: Int) -> Color {
  require 0 <= index < @count

  depth = @format.depth()
  color_from(contents, @files[index].header.size + pixel * depth.pixel_bytes, depth)
}

// A file that could be read, but can't be used.
pub data BadFrame { name: Text, reason: Text }

// Almost every header fits in this many bytes. Only long comments take another read.
const first_read_bytes = 512

// Room for the outputs, the standard streams and the runtime's own files.
const other_files = 32

// Returns how many frames can stay open. It leaves half of the room, since the program may have
// been started with files open, and each core needs one for the frames that don't stay open.
pub fn room_for_open_files() -> Size {
  :ok(limit, _) = Process.resource_limit(:files) else return 0
  (limit / 2 - cores.count() - other_files).clamp(0, 65_535)
}

// Reads every frame's header, so that nearly all bad frames are found before the work begins. The
// first `keep_open` frames stay open.
pub fn Frames.open(paths: [Path], keep_open: Size) -> Frames {
  require 1 <= paths.size <= 65_535
  claim if succeeds {
    result.count == paths.size
      and every index, path in paths { result.name(index) == path.display() }
  }

  claim if succeeds {
    every path in paths { io.open(path) returned _ }
  }

  count = FrameCount(paths.size)
  var files = List<Frame>()
  for path in paths {
    file = io.open(path)
    stat = file.stat()
    if stat.kind is :folder { fail file.error(:is_folder) }
    if stat.kind is not :file { fail file.error(:not_file) }
    if not (0 <= stat.size <= max_total_bytes / count) { fail file.error(:too_large) }
    header = read_header(file, stat.size)
    if files.first() is some(first) and header.format != first.header.format {
      reason = "it's {describe(header.format)}, but the first is {describe(first.header.format)}"
      fail BadFrame { name: file.name, reason }
    }

    kept_open = if files.size < keep_open { some(file) } else { none }
    files.push(Frame { path, stat, header, kept_open })
  }

  Frames { format: files[0].header.format, count, files }
}

fn read_header(file: io.File, file_size: Size) -> Header {
  claim if succeeds { raster_bytes(result.format) <= file_size }

  var size = min(first_read_bytes, file_size)
  loop {
    decreases file_size - size

    start = file.read_exact(0, size) else fail file.error(:changed)
    header = ppm.parse_header(start, file_size) catch problem {
      if problem is not :header_cut_short or size == file_size {
        fail BadFrame { name: file.name, reason: problem.message }
      }

      size = min(2 * size, file_size)
      continue
    }

    return header
  }
}

fn describe(format: Format) -> Text {
  "{format.width}x{format.height} with values up to {format.max_value}"
}

// Fills the strip from every frame, with as many pixels from `first_pixel` on as it has room for.
pub fn Frames.read_strip(self, first_pixel: Size, edit strip: Strip) {
  require first_pixel < @format.width * @format.height
  require strip.frames == @count, strip.depth == @format.depth()
  claim never uses files except [files.read]
  claim if succeeds {
    strip.pixels == min(old strip.capacity, @format.width * @format.height - first_pixel)
  }

  // Each sample comes from its own frame and pixel, whatever the strip held before.
  claim every index in 0..@count {
    every contents: List<u8> {
      if succeeds and io.holds(@name(index), contents) {
        every pixel in 0..strip.pixels {
          strip.samples(pixel)[index] == @color(index, contents, first_pixel + pixel)
        }
      }
    }
  }

  strip.resize(min(strip.capacity, @format.width * @format.height - first_pixel))
  offset = first_pixel * strip.depth.pixel_bytes
  spec size = strip.pixels * strip.depth.pixel_bytes
  for index, frame in @files {
    invariant every done in 0..index {
      every contents: List<u8> {
        if io.holds(@name(done), contents) {
          has_run(
            strip.bytes,
            done * strip.stride,
            contents,
            @files[done].header.size + offset,
            size,
          )
        }
      }
    }

    strip.load(index, (edit bytes) => frame.read(offset, edit bytes))
  }

  prove every index in 0..@count {
    every contents: List<u8> {
      if io.holds(@name(index), contents) {
        every pixel in 0..strip.pixels {
          strip.samples(pixel)[index] == @color(index, contents, first_pixel + pixel)
        }
      }
    }
  }
}

// Fails if any frame isn't as it was when it was opened. Call it after the last read and before
// anything is saved, or the strips of one picture could come from different versions of a frame.
pub fn Frames.refuse_changes(self) {
  claim if succeeds {
    every frame in @files {
      any io.File.stat(file) returned stat {
        file.name == frame.path.display() and stat == frame.stat
      }
    }
  }

  for frame in @files { _ = frame.reopen() }
}

fn Frame.reopen(self) -> io.File {
  file = io.open(@path)
  if file.stat() != @stat { fail file.error(:changed) }
  file
}

// `bytes` has, at `at`, a copy of `size` bytes of `contents`.
spec fn has_run(bytes: [u8], at: Int, contents: [u8], from: Int, size: Int) -> Bool {
  size <= 0
    or (0 <= at <= bytes.size - size
      and 0 <= from <= contents.size - size
      and bytes[at..at + size] == contents[from..from + size])
}

// Fills `bytes` from the frame's pixels, starting `offset` bytes into them.
fn Frame.read(self, offset: Size, edit bytes: [u8]) {
  claim every contents: List<u8> {
    if succeeds and io.holds(@path.display(), contents) {
      has_run(bytes, 0, contents, @header.size + offset, bytes.size)
    }
  }

  match @kept_open {
    some(file) => @read_from(file, offset, edit bytes)
    none => @read_from(@reopen(), offset, edit bytes)
  }
}

fn Frame.read_from(self, file: io.File, offset: Size, edit bytes: [u8]) {
  if file.read_at(@header.size + offset, edit bytes) < bytes.size { fail file.error(:changed) }

  if not @header.format.allows_values(bytes) {
    reason = "it has a value above its maximum of {@header.format.max_value}"
    fail BadFrame { name: file.name, reason }
  }
}
