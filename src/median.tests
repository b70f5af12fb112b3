import random
import ./color { Color }
import ./model { plain_median }
import ./scenes { Scene, Shoot, one_pixel, rgb }
import ./sliced { any_subset, members }
import ./tile { Tile, batches, color_at }

fn scene_medians(scene: Scene) -> List<Color> {
  match scene.format.depth() {
    :one_byte => medians_at<8>(scene)
    :two_bytes => medians_at<16>(scene)
  }
}

fn medians_at<bits>(scene: Scene) -> List<Color> {
  strip = scene.strip()
  var tile = Tile.new<bits>(strip.frames), selector = Selector.new<bits>(strip.frames)
  var medians = List<Color>()
  for first_pixel in 0..strip.pixels by lanes * batches(bits) {
    tile.load(strip, first_pixel)
    found = List.filled_by(batches(bits), batch => selector.medians(tile.samples(batch)))
    for k in 0..lanes { medians.extend(found.map(colors => color_at(colors, k))) }
  }

  medians.truncate(strip.pixels)
  medians
}

fn median_of(samples: [Color], max_value: u16) -> Color {
  scene_medians(one_pixel(samples, max_value))[0]
}

test "selection finds what sorting does" (shoot: Shoot) {
  scene = shoot.scene()
  for pixel, median in scene_medians(scene) { expect median == plain_median(scene.samples(pixel)) }
}

fn expect_median_of_some<bits>(scene: Scene, seed: u32) {
  var tile = Tile.new<bits>(scene.frames.size), selector = Selector.new<bits>(scene.frames.size)
  var rng = random.new(seed)
  tile.load(scene.strip(), 0)
  set = any_subset(edit rng, tile.samples(0).everyone)
  expect color_at(selector.medians_among(tile.samples(0), set, count(set)), 0)
    == plain_median(members(set, 0).map(frame => scene.frames[frame][0]))
}

test "the median of a set leaves the other samples out" (shoot: Shoot) {
  scene = shoot.scene()
  match scene.format.depth() {
    :one_byte => expect_median_of_some<8>(scene, shoot.seed)
    :two_bytes => expect_median_of_some<16>(scene, shoot.seed)
  }
}

test "the median is a whole sample, and not each channel's own" {
  (red, green, blue) = (rgb(255, 0, 0), rgb(0, 255, 0), rgb(0, 0, 255))
  expect median_of([green, blue, red], each(255, 65_535)) == red
}

test "of two middle samples, the darker is chosen" {
  grays = [rgb(9, 9, 9), rgb(1, 1, 1), rgb(200, 200, 200), rgb(5, 5, 5)]
  expect median_of(grays, each(255, 65_535)) == rgb(5, 5, 5)
}

test "a passer-by who is exactly as bright as the pavement loses to it" {
  (pavement, coat) = (rgb(100, 100, 100), each(rgb(119, 100, 46), rgb(81, 100, 154)))
  var samples = List.filled(3, pavement)
  samples[each(0..3)] = coat
  expect median_of(samples, each(255, 65_535)) == pavement
}

test "white is told apart from padding" {
  top = each(u16(255), 65_535)
  (white, black) = (rgb(top, top, top), rgb(0, 0, 0))
  expect median_of([white, black, white], top) == white
  expect median_of([black, white, black], top) == black
}
