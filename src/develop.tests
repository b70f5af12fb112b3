import io
import system { FakeDisk }
import ./model { plain_stack }
import ./policy { Mode }
import ./scenes { Few, Shoot, ppm_file }

with Fs, Disk, FileInfo, FileControl = FakeDisk.new()

fn pixels_for(width: Size, max_value: u16, frames: Size, rows: StripRows?) -> Size {
  strip_pixels(Format { width, height: 4000, max_value }, frames, rows)
}

test "a strip has the rows that were asked for, up to the whole frame" {
  expect pixels_for(6000, 255, 300, 7) == 42_000
  expect pixels_for(6000, 255, 300, Int.max_value()) == 24_000_000
}

test "by default it has 48 KB of each frame, up to the whole frame" {
  expect pixels_for(6000, 255, 300, none) == 16_384
  expect pixels_for(60_000, 65_535, 300, none) == 8192
  expect pixels_for(2, 255, 300, none) == 8000
}

test "thousands of frames get what fits in 32 MB, or a row" {
  expect pixels_for(100, 255, 65_535, none) == 170
  expect pixels_for(6000, 255, 65_535, none) == 6000
}

// By default a strip isn't whole rows, but the other tests' frames are too small to show that.
test "strips that end inside a row give the model's files" (shoot: Shoot, mode: Mode, pixels: Few) {
  scene = shoot.scene()
  for index, frame in scene.frames { Fs.files["f{index}"] = ppm_file(scene.format, frame) }
  frames = Frames.open(List.filled_by<Path>(shoot.frames, index => "./f{index}"), keep_open: 3)
  policy = Policy { mode, tolerance: 16, min_agreeing: shoot.frames / 2 + 1 }
  expected = plain_stack(scene, policy)
  expect develop(frames, policy, pixels, "out", "map") == expected.flagged
  expect io.read("out") == ppm_file(scene.format, expected.picture)
  expect io.read("map") == ppm_file(Format { ..scene.format, max_value: 255 }, expected.map)
}

test "nothing is saved if an open frame was replaced during the run" {
  io.save("frame", "P6 1 2 255\nrgbrgb")
  frames = Frames.open(["frame"], keep_open: 1)
  io.save("frame", "P6 1 2 255\nRGBRGB")
  policy = Policy { mode: :median, tolerance: 16, min_agreeing: 1 }
  expect develop(frames, policy, 1, "out", "map") fails io.Error { reason: :changed, .. }
  expect io.list_names(".") == ["frame"]
}
