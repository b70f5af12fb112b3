import system { FakeDisk }
import tasks
import unix
import ./scenes { Scene, make_scene, ppm_file }

with Fs, Disk, FileInfo, FileControl = FakeDisk.new()

// Each test is run with neither, one and both of the files kept open.
fn open_both() -> Frames { Frames.open(["a", "b"], keep_open: each(0..=2)) }

fn Frames.strip_at(self, first_pixel: Size, pixels: Size) -> Strip {
  var strip = Strip.new(@count, pixels, @format.depth())
  @read_strip(first_pixel, edit strip)
  strip
}

test "a strip has the same rows of each frame, however long their headers are" {
  format = Format { width: 5, height: 4, max_value: each(u16(255), 4095) }
  scene = make_scene(format, 2, :noise, 1)
  Fs.files["a"] = ppm_file(format, scene.frames[0])
  Fs.files["b"] = ppm_file(format, scene.frames[1], "#{"x".repeat(each(1, 500, 3000))}\n")

  middle = Scene {
    format: Format { ..format, height: 2 },
    frames: scene.frames.map(frame => copy frame[5..15]),
  }

  expect open_both().strip_at(5, 10).bytes == middle.strip().bytes
  expect open_both().strip_at(13, 10).pixels == 7
}

test "frames have to match in width, height and depth" {
  Fs.files["a"] = copy "P6 2 1 255\nrgbrgb".bytes
  Fs.files["b"] = copy each("P6 1 2 255\nrgbrgb", "P6 1 1 255\nrgb", "P6 2 1 254\nrgbrgb").bytes
  expect open_both() fails BadFrame { name: "b", .. }
}

test "a file that ends inside a long comment is refused" {
  Fs.files["a"] = concat(["P6 #", "x".repeat(2000)])
  expect open_both() fails BadFrame { name: "a", reason: "it ends inside its header" }
}

test "a value above the frame's maximum is refused" {
  (header, at_most, above) =
    each(("P6 1 1 98\n", "bbb", "bbc"), ("P6 1 1 24930\n", "ababab", "ababac"))
  Fs.files["a"] = concat([header, at_most])
  Fs.files["b"] = concat([header, above])
  expect open_both().strip_at(0, 1) fails BadFrame { name: "b", .. }
}

fn open_two_pixels(keep_open: Size) -> Frames {
  for name in ["a", "b"] { Fs.files[name] = copy "P6 1 1 255\nrgb".bytes }
  Frames.open(["a", "b"], keep_open)
}

test "a frame that's replaced during the run is noticed" {
  frames = open_two_pixels(keep_open: each(0..=2))
  frames.refuse_changes()
  io.save("b", each("P6 1 1 255\nRGB", "P6"))
  expect frames.refuse_changes() fails io.Error { path: "b", reason: :changed, .. }
}

test "a frame that isn't kept open is never read from its replacement" {
  frames = open_two_pixels(keep_open: each(0..=1))
  io.save("b", each("P6 1 1 255\nRGB", "P6"))
  expect frames.strip_at(0, 1) fails io.Error { path: "b", reason: :changed, .. }
}

test "a frame that's rewritten in place is noticed" {
  frames = open_two_pixels(keep_open: each(0..=2))
  _ = tasks.sleep(1s)
  io.open_to_write("b").write_at(11, "RGB")
  expect frames.refuse_changes() fails io.Error { path: "b", reason: :changed, .. }
}

test "a frame that's cut short is noticed as it's read" {
  frames = open_two_pixels(keep_open: each(0..=2))
  io.open_to_write("b").resize(12)
  expect frames.strip_at(0, 1) fails io.Error { path: "b", reason: :changed, .. }
}

test "with no limit on open files, every frame can stay open" {
  Process.resource_limit.answer_next(:ok(unix.unlimited, unix.unlimited))
  expect room_for_open_files() >= 65_535
}

// Opens a square frame several times. The disk has only its header, but reports its whole size, as
// it would for a sparse file.
fn open_sparse(side: Size, times: Size) -> Frames {
  header = Format { width: side, height: side, max_value: 255 }.header_text()
  Fs.files["a"] = concat([header, "x".repeat(first_read_bytes)])
  stat = io.Stat { ..io.open("a").stat(), size: header.size + 3 * side * side }
  for _ in 0..times { Disk.stat_file.answer_next(:ok(stat)) }
  Frames.open(List.filled<Path>(times, "a"), keep_open: 0)
}

test "frames with more bytes than a size can count are refused, alone or together" {
  expect open_sparse(1 << 27, 1).format.width == 1 << 27
  (side, times) = each((1 << 28, 1), (1 << 27, 2))
  expect open_sparse(side, times) fails io.Error { path: "a", reason: :too_large, .. }
}
