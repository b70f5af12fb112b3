import ./model { plain_agreeing, plain_mean, plain_median }
import ./scenes { Scene, Shoot, one_pixel, rgb }
import ./tile { Tile, color_at }

// The number of samples that agree at the scene's first pixel, and their mean.
fn survey(scene: Scene, tolerance: u16) -> (Int, Color) {
  match scene.format.depth() {
    :one_byte => survey_at<8>(scene, tolerance)
    :two_bytes => survey_at<16>(scene, tolerance)
  }
}

fn survey_at<bits>(scene: Scene, tolerance: u16) -> (Int, Color) {
  var tile = Tile.new<bits>(scene.frames.size)
  tile.load(scene.strip(), 0)
  samples = tile.samples(0)
  median = plain_median(scene.samples(0))
  chosen = [[u32(median.red); lanes], [u32(median.green); lanes], [u32(median.blue); lanes]]
  var agreeing = copy samples.everyone
  counts = poll(samples, samples.everyone, chosen, tolerance, edit agreeing)

  // The other lanes have other pixels, and each needs a sample to average.
  for k in 1..lanes { agreeing[0][k] = 1 }
  (counts[0], color_at(mean(samples, agreeing), 0))
}

test "the count and the mean are those of a plain filter" (shoot: Shoot, tolerance: u16) {
  scene = shoot.scene()
  agreeing = plain_agreeing(scene.samples(0), plain_median(scene.samples(0)), tolerance)
  expect survey(scene, tolerance) == (agreeing.size, plain_mean(agreeing))
}

test "a sample at the tolerance agrees, and one past it in any channel doesn't" {
  gray = rgb(100, 100, 100)
  expect survey(one_pixel([gray, gray, rgb(109, 91, 109)]), 9) == (3, rgb(103, 97, 103))

  past = each(90, 110)
  outlier = each(rgb(past, 100, 100), rgb(100, past, 100), rgb(100, 100, past))
  expect survey(one_pixel([gray, gray, outlier]), 9) == (2, gray)
}

test "padding doesn't count as black samples" {
  expect survey(one_pixel([rgb(2, 2, 2)]), each(u16(5), 65_535)) == (1, rgb(2, 2, 2))
}

test "only the voters are polled" {
  var tile = Tile.new<16>(3), agreeing = [zeros]
  tile.load(one_pixel([rgb(5, 5, 5), rgb(6, 6, 6), rgb(4, 4, 4)]).strip(), 0)
  expect poll(tile.samples(0), [[0b101; lanes]], [[5; lanes]; 3], 1, edit agreeing)[0] == 2
  expect agreeing[0][0] == 0b101
}

test "a half is rounded up" {
  expect survey(one_pixel([rgb(0, 0, 0), rgb(1, 2, 3)]), 3) == (2, rgb(1, 1, 2))
}

test "the division is exact for any sum" (sum: u32, count: u16) {
  divisor = max(u32(count), 1)
  expect divide(sum, divisor) == sum / divisor
  expect divide(0xffff_ffff, divisor) == 0xffff_ffff / divisor
}
