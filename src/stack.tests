import random
import ./model { plain_stack }
import ./ppm { Format }
import ./policy { Mode }
import ./scenes { Few, Palette, Scene, Shoot, make_scene, raster, rgb }

fn stack_scene(scene: Scene, policy: Policy) -> Stacked {
  stack(scene.strip(), scene.format.max_value, policy)
}

fn expected_for(scene: Scene, policy: Policy) -> Stacked {
  expected = plain_stack(scene, policy)
  Stacked {
    picture: raster(expected.picture, scene.format.max_value),
    map: raster(expected.map, 255),
    flagged: expected.flagged,
  }
}

test "it matches the model" (shoot: Shoot, mode: Mode, tolerance: u8, min_agreeing: Few) {
  scene = shoot.scene()
  policy = Policy { mode, tolerance, min_agreeing }
  expect stack_scene(scene, policy) == expected_for(scene, policy)
}

test "it matches the model on hundreds of frames" {
  format = Format { width: 17, height: 1, max_value: each(u16(255), 65_535) }
  scene = make_scene(format, 523, each(Palette.all), 1)
  policy = Policy { mode: each(Mode.all), tolerance: 16, min_agreeing: 262 }
  expect stack_scene(scene, policy) == expected_for(scene, policy)
}

test "the frames' order changes nothing" (shoot: Shoot, mode: Mode, tolerance: u8) {
  policy = Policy { mode, tolerance, min_agreeing: shoot.frames / 2 + 1 }
  var scene = shoot.scene(), rng = random.new(shoot.seed)
  before = stack_scene(scene, policy)
  rng.shuffle(edit scene.frames)
  expect stack_scene(scene, policy) == before
}

test "the most frames, all white, overflow no count or sum" {
  set_time_limit(120s)
  format = Format { width: 1, height: 1, max_value: 65_535 }
  white = List.filled(1, rgb(65_535, 65_535, 65_535))
  scene = Scene { format, frames: List.filled(65_535, white) }
  expect stack_scene(scene, Policy { mode: :mean, tolerance: 0, min_agreeing: 65_535 })
    == Stacked { picture: List.filled(6, 255), map: [0, 0, 0], flagged: 0 }
}
