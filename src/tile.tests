import ./scenes { Scene, Shoot, rgb }
import ./sliced { members, value_at }

fn check_tiles<bits>(scene: Scene) {
  strip = scene.strip()
  var tile = Tile.new<bits>(strip.frames)
  for pixel in 0..strip.pixels {
    if pixel % (lanes * batches(bits)) == 0 { tile.load(strip, pixel) }
    (samples, lane) = (tile.samples(pixel % batches(bits)), pixel / batches(bits) % lanes)
    found = List.filled_by(
      strip.frames,
      frame => rgb(
        value_at(samples.channel(0), frame, lane),
        value_at(samples.channel(1), frame, lane),
        value_at(samples.channel(2), frame, lane),
      ),
    )

    expect found == scene.samples(pixel)
  }
}

test "each pixel's samples lie together, in the frames' order" (shoot: Shoot) {
  scene = shoot.scene()
  match scene.format.depth() {
    :one_byte => check_tiles<8>(scene)
    :two_bytes => check_tiles<16>(scene)
  }
}

test "only the bits past the last frame are padding" {
  frames = each(1, 15, 16, 17, 31, 32, 33, 64)
  expect members(Tile.new<8>(frames).everyone, each(0, 15)) == List.filled_by(frames, k => k)
}
