import io
import system { FakeDisk }
import ./model { plain_stack }
import ./policy { ChoiceRule, Mode }
import ./scenes { Few, Shoot, output_file }

with Fs, Disk, FileInfo, FileControl = FakeDisk.new()

fn pixels_for(width: Size, max_value: u16, frames: Size, rows: StripRows?) -> Size {
  strip_pixels_for(Format { width, height: 4000, max_value }, frames, rows)
}

test "a strip has the rows that were asked for, up to the whole frame" {
  expect pixels_for(6000, 255, 300, 7) == 42_000
  expect pixels_for(6000, 255, 300, Int.max_value()) == 24_000_000
}

test "by default it has 48 KB of each frame, up to the whole frame" {
  expect pixels_for(6000, 255, 300, none) == 16_384
  expect pixels_for(60_000, 65_535, 300, none) == 8192
  expect pixels_for(2, 255, 300, none) == 8000
}

test "thousands of frames get what fits in 32 MB, or a row" {
  expect pixels_for(100, 255, 65_535, none) == 170
  expect pixels_for(6000, 255, 65_535, none) == 6000
}

// By default a strip isn't whole rows, but the other tests' frames are too small to show that.
test "strips that end inside a row give the model's files" (
  shoot: Shoot,
  mode: Mode,
  choose: ChoiceRule,
  pixels: Few,
) {
  scene = shoot.scene()
  for index, file in scene.files() { Fs.files["f{index}"] = file }
  frames = Frames.open(List.filled_by<Path>(shoot.frames, index => "./f{index}"), keep_open: 3)
  policy = Policy {
    mode,
    tolerance: 16,
    min_agreeing: choose.usual_min_agreeing(shoot.frames),
    choose,
  }

  expected = plain_stack(scene, policy)
  expect develop(frames, policy, pixels, "out", "map") == expected.counts
  expect io.read("out") == output_file(scene.format, expected.picture)
  expect io.read("map") == output_file(Format { ..scene.format, max_value: 255 }, expected.map)
}

// Makes a strip of each pixel. By default there's no sync until the end, since these outputs are
// smaller than the usual space between syncs, as the end of any picture is.
fn develop_by_pixel(frames: Frames, sync_bytes: SyncBytes = usual_sync_bytes) {
  policy = Policy { mode: :median, tolerance: 16, min_agreeing: 1, choose: :middle }
  _ = develop(frames, policy, 1, "out", "map", sync_bytes)
}

// This is one pixel, so there's a sync after each of those strips.
const every_strip = 3

test "nothing is saved if an open frame was replaced during the run" {
  io.save("frame", "P6 1 2 255\nrgbrgb")
  frames = Frames.open(["frame"], keep_open: 1)
  io.save("frame", "P6 1 2 255\nRGBRGB")
  expect develop_by_pixel(frames) fails io.Error { reason: :changed, .. }
  expect io.list_names(".") == ["frame"]
}

fn tall_file(row: Str) -> List<u8> {
  concat(["P6\n# made by empty-square\n1 4\n255\n", row.repeat(4)])
}

fn open_beside_old_outputs() -> Frames {
  io.save("frame", tall_file("rgb"))
  io.save("out", "old")
  io.save("map", "old")
  Frames.open(["frame"], keep_open: 1)
}

fn expect_old_outputs() {
  expect io.read("out") == "old".bytes and io.read("map") == "old".bytes
}

fn expect_whole_outputs(has_succeeded: Bool) {
  (stale, picture, map) = (copy "old".bytes, tall_file("rgb"), tall_file("\u{0}\u{0}\u{0}"))
  found = (io.read("out"), io.read("map"))
  expect found == (picture, map)
    or (not has_succeeded and (found == (stale, stale) or found == (stale, map)))
}

test "a sync that fails between strips fails the run, and leaves the old outputs" {
  frames = open_beside_old_outputs()
  Fs.syncs_before_failure = each(0..8)
  expect develop_by_pixel(frames, sync_bytes: every_strip) fails io.Error { .. }
  expect_old_outputs()
  expect io.list_names(".") == ["frame", "map", "out"]
}

// A failed sync loses what it should have saved, though that only shows after a restart.
test "whichever one write or sync fails, the outputs are whole after a restart" {
  frames = open_beside_old_outputs()
  (before, change) = (Fs.changes_tried, each(0..40))
  Fs.failing_changes = [change]
  var has_succeeded = true
  develop_by_pixel(frames, sync_bytes: every_strip) catch _ { has_succeeded = false }

  // Changes 1 and 3 copy the old outputs' permissions, and std only logs a failure of that.
  expect has_succeeded == (change is 1 | 3 or Fs.changes_tried - before <= change)

  Fs.failing_changes = []
  Disk.restart(each(0..3))
  expect_whole_outputs(has_succeeded)
}

test "wherever the power is cut among the syncs, the outputs are whole" {
  frames = open_beside_old_outputs()
  Disk.power_loss_after = each(0..40)
  var has_succeeded = true
  develop_by_pixel(frames, sync_bytes: every_strip) catch _ { has_succeeded = false }
  Disk.restart(each(0..10))
  expect_whole_outputs(has_succeeded)
}

test "a disk that has room for just one output leaves both old ones" {
  frames = open_beside_old_outputs()
  Fs.free_bytes = tall_file("rgb").size + 7
  expect develop_by_pixel(frames) fails io.Error { reason: :full, .. }
  expect_old_outputs()
}

test "however little room there is, both outputs are replaced or neither is" {
  frames = open_beside_old_outputs()
  room = each(0..100)
  Fs.free_bytes = room
  if room >= 2 * tall_file("rgb").size {
    develop_by_pixel(frames)
    expect_whole_outputs(has_succeeded: true)
  } else {
    expect develop_by_pixel(frames) fails io.Error { reason: :full, .. }
    expect_old_outputs()
  }

  expect io.list_names(".") == ["frame", "map", "out"]
}

// Nothing that's left to do once the map is in place should be able to lose the picture's bytes.
test "no output is replaced until a sync of each has succeeded" {
  frames = open_beside_old_outputs()
  Fs.syncs_before_failure = each(0..2)
  expect develop_by_pixel(frames) fails io.Error { .. }
  expect_old_outputs()
}
