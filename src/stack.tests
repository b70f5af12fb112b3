import random
import ./model { plain_median, plain_stack }
import ./ppm { Format }
import ./policy { ChoiceRule, Mode }
import ./scenes { Few, Palette, Scene, Shoot, make_scene, one_pixel, raster, rgb }

fn stack_scene(scene: Scene, policy: Policy) -> Stacked {
  stack(scene.strip(), scene.format.max_value, policy)
}

fn expected_for(scene: Scene, policy: Policy) -> Stacked {
  expected = plain_stack(scene, policy)
  Stacked {
    picture: raster(expected.picture, scene.format.max_value),
    map: raster(expected.map, 255),
    counts: expected.counts,
  }
}

test "it matches the model" (shoot: Shoot, mode: Mode, tolerance: u8, min_agreeing: Few) {
  scene = shoot.scene()
  policy = Policy { mode, tolerance, min_agreeing, choose: :middle }
  expect stack_scene(scene, policy) == expected_for(scene, policy)
}

// A tolerance of many levels would give nearly every pixel a majority.
type Narrow = u8 where it <= 40

test "the commonest colors match the model" (
  shoot: Shoot,
  mode: Mode,
  tolerance: Narrow,
  min_agreeing: Few,
) {
  scene = shoot.scene()
  policy = Policy { mode, tolerance, min_agreeing, choose: :commonest }
  expect stack_scene(scene, policy) == expected_for(scene, policy)
}

test "the commonest colors match the model on hundreds of frames" {
  format = Format { width: 5, height: 1, max_value: each(u16(255), 65_535) }
  scene = make_scene(format, 261, each(Palette.all), 1)
  policy = Policy { mode: :mean, tolerance: 16, min_agreeing: 53, choose: :commonest }
  expect stack_scene(scene, policy) == expected_for(scene, policy)
}

test "it matches the model on hundreds of frames" {
  format = Format { width: 17, height: 1, max_value: each(u16(255), 65_535) }
  scene = make_scene(format, 523, each(Palette.all), 1)
  policy = Policy { mode: each(Mode.all), tolerance: 16, min_agreeing: 262, choose: :middle }
  expect stack_scene(scene, policy) == expected_for(scene, policy)
}

test "the frames' order changes nothing" (
  shoot: Shoot,
  mode: Mode,
  tolerance: u8,
  choose: ChoiceRule,
) {
  policy = Policy { mode, tolerance, min_agreeing: choose.usual_min_agreeing(shoot.frames), choose }
  var scene = shoot.scene(), rng = random.new(shoot.seed)
  before = stack_scene(scene, policy)
  rng.shuffle(edit scene.frames)
  expect stack_scene(scene, policy) == before
}

fn stack_pixel(samples: [Color], max_value: u16, policy: Policy) -> Stacked {
  stack_scene(one_pixel(samples, max_value), policy)
}

test "a coat whose brightness falls within the pavement's noise leaves no speck" {
  scale = each(1, 257)
  colors = [(98, 98, 98), (101, 100, 100), (251, 60, 60), (101, 101, 101), (100, 102, 100)]
  samples = colors.map(((red, green, blue)) => rgb(scale * red, scale * green, scale * blue))
  expect plain_median(samples) == samples[2]

  max_value = u16(255 * scale)
  stacked = stack_pixel(samples, max_value, Policy {
    mode: :median,
    tolerance: 16,
    min_agreeing: 3,
    choose: :middle,
  })

  expect stacked
    == Stacked { picture: raster([samples[3]], max_value), map: [51, 51, 51], counts: Counts {} }
}

test "a coat that agrees with only a little of the pavement leaves no speck either" {
  coat = rgb(100, 99, 117)
  samples = [rgb(99, 99, 99), rgb(100, 100, 100), coat, rgb(101, 101, 101), rgb(102, 102, 100)]
  expect plain_median(samples) == coat
  expect stack_pixel(samples, 255, Policy {
    mode: :median,
    tolerance: 16,
    min_agreeing: 3,
    choose: :middle,
  }) == Stacked { picture: [100, 100, 100], map: [51, 51, 51], counts: Counts {} }
}

test "gray frames give their exact median" (first: u16, others: [u16], tolerance: u8) {
  values = [first] + others
  samples = values.map(value => rgb(value, value, value))
  middle = values.sorted()[(values.size - 1) / 2]
  expect stack_pixel(samples, 65_535, Policy {
    mode: :median,
    tolerance,
    min_agreeing: 1,
    choose: :middle,
  }).picture == raster([rgb(middle, middle, middle)], 65_535)
}

test "a color that most frames have is kept" (shoot: Shoot, tolerance: u8, min_agreeing: Few) {
  others = shoot.scene().samples(0)
  samples = others + List.filled(others.size, others[0])
  policy = Policy { mode: :median, tolerance, min_agreeing, choose: each(ChoiceRule.all) }
  expect stack_pixel(samples, shoot.camera.max_value, policy).picture
    == raster([others[0]], shoot.camera.max_value)
}

// Returns the gray that `--choose commonest` shows, at 8 bits.
fn commonest_gray(grays: [Int], tolerance: u8) -> Int {
  policy = Policy { mode: :median, tolerance, min_agreeing: 1, choose: :commonest }
  stack_pixel(grays.map(gray => rgb(gray, gray, gray)), 255, policy).picture[0]
}

test "a choice that most frames agree with stays, though more agree with another" {
  // Five of the nine agree with 20, and six with 10.
  expect commonest_gray([0, 0, 10, 10, 20, 20, 25, 99, 99], 10) == 20

  // Five of ten are no majority.
  expect commonest_gray([0, 0, 10, 10, 20, 20, 25, 99, 99, 99], 10) == 10
}

test "the leader's place is taken by the middle of those that agree with it" {
  expect commonest_gray([10, 11, 12, 20, 30, 80, 110, 140, 170, 200, 230], 10) == 12
}

test "a candidate that only as many agree with replaces nothing" {
  // 20 leads with five, but its candidate, 12, has four, as the median does.
  expect commonest_gray([10, 11, 12, 20, 30, 80, 81, 82, 83, 200, 230], 10) == 80
}

fn is_yellow(grays: [Int], max_value: u16, tolerance: u8) -> Bool {
  policy = Policy { mode: :median, tolerance, min_agreeing: 1, choose: :commonest }
  stack_pixel(grays.map(gray => rgb(gray, gray, gray)), max_value, policy).map == [255, 255, 0]
}

test "a rival needs half of the choice's support, and the choice no majority" {
  expect is_yellow([40, 40, 40, 40, 100, 100, 160, 220], 255, 16)
  expect not is_yellow([40, 40, 40, 100, 160, 220], 255, 16)
  expect not is_yellow([40, 40, 40, 100, 100], 255, 16)
}

test "samples within twice the tolerance of the choice lend a rival no support" {
  expect not is_yellow([40, 40, 40, 72, 73, 160, 220], 255, 16)
  expect is_yellow([40, 40, 40, 73, 73, 160, 220], 255, 16)
}

test "the tolerance is rounded down before it's doubled" {
  // At 12 bits, 16 levels are 256.9 units.
  expect not is_yellow([0, 512], 4095, 16)
  expect is_yellow([0, 513], 4095, 16)
}

test "twice the tolerance may be more than full brightness" {
  top = each(u16(255), 65_535)
  expect is_yellow([0, top], top, 127)
  expect not is_yellow([0, top], top, each(u8(128), 254))
}

test "the most frames, all white, overflow no count or sum" {
  set_time_limit(120s)
  scene = one_pixel(List.filled(65_535, rgb(65_535, 65_535, 65_535)))
  expect stack_scene(scene, Policy {
    mode: :mean,
    tolerance: 0,
    min_agreeing: 65_535,
    choose: :middle,
  }) == Stacked { picture: List.filled(6, 255), map: [0, 0, 0], counts: Counts {} }
}
