import ./scenes { Shoot }

test "each pixel's samples lie together, in the frames' order" (shoot: Shoot) {
  scene = shoot.scene()
  strip = scene.strip()
  var tile = Tile.new(strip.frames)
  for pixel in 0..strip.pixels {
    if pixel % 16 == 0 { tile.load(strip, pixel) }
    samples = tile.samples(pixel % 16)
    found = List.filled_by(strip.frames, frame => samples.at(frame / 16, frame % 16))
    expect found == scene.samples(pixel)
  }
}

test "only the lanes past the last frame are padding" {
  frames = each(1, 15, 16, 17, 32)
  marks = Tile.new(frames).padding.flat_map(row => copy row[..])
  expect marks == List.filled_by(frames.round_up(16), k => u16(if k < frames { 0 } else { 0xffff }))
}
