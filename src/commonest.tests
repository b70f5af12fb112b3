import random
import ./color { Color }
import ./model { plain_agreeing, plain_leader }
import ./ppm { Format }
import ./scenes { Scene, Shoot, rgb }
import ./sliced { any_subset, members }
import ./tile { Tile, batches }

fn expect_plain_leaders<bits>(scene: Scene, tolerance: u16, seed: u32) {
  var tile = Tile.new<bits>(scene.frames.size), rng = random.new(seed)
  strip = scene.strip()
  tile.load(strip, 0)
  voters = any_subset(edit rng, tile.samples(0).everyone)
  var agreeing = List.filled(voters.size, zeros)
  found = leaders(tile.samples(0), voters, tolerance, edit agreeing)
  for k in 0..min(lanes, strip.pixels.ceil_div(batches(bits))) {
    pool = members(voters, k).map(frame => scene.frames[frame][k * batches(bits)])
    expected = plain_leader(pool, tolerance)
    expect color_at(found.colors, k) == expected
    expect found.agreeing[k] == plain_agreeing(pool, expected, tolerance).size
  }
}

test "the leader of a set is that of a plain count" (shoot: Shoot, levels: u8) {
  scene = shoot.scene()
  tolerance = u16(Int(levels) * scene.format.max_value / 255)
  match scene.format.depth() {
    :one_byte => expect_plain_leaders<8>(scene, tolerance, shoot.seed)
    :two_bytes => expect_plain_leaders<16>(scene, tolerance, shoot.seed)
  }
}

// `voters` has a bit for each sample. Returns the leader, and how many agree with it.
fn leader_of(samples: [Color], voters: u32, tolerance: u16) -> (Color, Int) {
  format = Format { width: 1, height: 1, max_value: 65_535 }
  var tile = Tile.new<16>(samples.size), agreeing = [zeros]
  tile.load(Scene { format, frames: samples.map(sample => List.filled(1, sample)) }.strip(), 0)
  found = leaders(tile.samples(0), [[voters; lanes]], tolerance, edit agreeing)
  (color_at(found.colors, 0), found.agreeing[0])
}

test "of several leaders, the darkest is taken: by brightness, then red, then blue" {
  (darker, brighter) = each(
    (rgb(200, 0, 200), rgb(0, 100, 0)),
    (rgb(81, 100, 154), rgb(100, 100, 100)),
    (rgb(100, 119, 17), rgb(100, 100, 200)),
  )

  expect leader_of([darker, brighter], 0b11, 0) == (darker, 1)
  expect leader_of([brighter, darker], 0b11, 0) == (darker, 1)
}

test "a sample that isn't a voter can't lead, though the voters agree with it" {
  grays = [rgb(10, 10, 10), rgb(20, 20, 20), rgb(30, 30, 30)]
  expect leader_of(grays, 0b111, 10) == (grays[1], 3)
  expect leader_of(grays, 0b101, 10) == (grays[0], 1)
  expect leader_of(grays, 0, 10).1 == 0
}
