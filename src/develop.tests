import io
import system { FakeDisk }

with Fs, Disk, FileInfo, FileControl = FakeDisk.new()

fn pixels_for(width: Size, max_value: u16, frames: Size, rows: StripRows?) -> Size {
  strip_pixels(Format { width, height: 4000, max_value }, frames, rows)
}

test "a strip has the rows that were asked for, up to the whole frame" {
  expect pixels_for(6000, 255, 300, 7) == 42_000
  expect pixels_for(6000, 255, 300, Int.max_value()) == 24_000_000
}

test "by default it has 48 KB of each frame, up to the whole frame" {
  expect pixels_for(6000, 255, 300, none) == 16_384
  expect pixels_for(60_000, 65_535, 300, none) == 8192
  expect pixels_for(2, 255, 300, none) == 8000
}

test "thousands of frames get what fits in 32 MB, or a row" {
  expect pixels_for(100, 255, 65_535, none) == 170
  expect pixels_for(6000, 255, 65_535, none) == 6000
}

test "nothing is saved if an open frame was replaced during the run" {
  io.save("frame", "P6 1 2 255\nrgbrgb")
  frames = Frames.open(["frame"], keep_open: 1)
  io.save("frame", "P6 1 2 255\nRGBRGB")
  policy = Policy { mode: :median, tolerance: 16, min_agreeing: 1 }
  expect develop(frames, policy, 1, "out", "map") fails io.Error { reason: :changed, .. }
  expect io.list_names(".") == ["frame"]
}
