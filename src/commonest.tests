import random
import server/scenarios { read_file_bytes, run_command, write_file }
import ./main {
  expect_stacked, gray, gray_frames, red, row_frames, two_pixels, with_square, yellow,
}
import ./model { plain_agreeing, plain_leader }
import ./scenes { Scene, Shoot, one_pixel, rgb }
import ./sliced { any_subset, members }
import ./tile { Tile, batches }

fn expect_plain_leaders<bits>(scene: Scene, tolerance: u16, seed: u32) {
  var tile = Tile.new<bits>(scene.frames.size), rng = random.new(seed)
  strip = scene.strip()
  tile.load(strip, 0)
  voters = any_subset(edit rng, tile.samples(0).everyone)
  var agreeing = List.filled(voters.size, zeros)
  found = leaders(tile.samples(0), voters, tolerance, edit agreeing)
  for k in 0..min(lanes, strip.pixels.ceil_div(batches(bits))) {
    pool = members(voters, k).map(frame => scene.frames[frame][k * batches(bits)])
    expected = plain_leader(pool, tolerance)
    expect color_at(found.colors, k) == expected
    expect found.agreeing[k] == plain_agreeing(pool, expected, tolerance).size
  }
}

test "the leader of a set is that of a plain count" (shoot: Shoot, levels: u8) {
  scene = shoot.scene()
  tolerance = u16(Int(levels) * scene.format.max_value / 255)
  match scene.format.depth() {
    :one_byte => expect_plain_leaders<8>(scene, tolerance, shoot.seed)
    :two_bytes => expect_plain_leaders<16>(scene, tolerance, shoot.seed)
  }
}

// `voters` has a bit for each sample. Returns the leader, and how many agree with it.
fn leader_of(samples: [Color], voters: u32, tolerance: u16) -> (Color, Int) {
  var tile = Tile.new<16>(samples.size), agreeing = [zeros]
  tile.load(one_pixel(samples).strip(), 0)
  found = leaders(tile.samples(0), [[voters; lanes]], tolerance, edit agreeing)
  (color_at(found.colors, 0), found.agreeing[0])
}

test "of several leaders, the darkest is taken: by brightness, then red, then blue" {
  (darker, brighter) = each(
    (rgb(200, 0, 200), rgb(0, 100, 0)),
    (rgb(81, 100, 154), rgb(100, 100, 100)),
    (rgb(100, 119, 17), rgb(100, 100, 200)),
  )

  expect leader_of([darker, brighter], 0b11, 0) == (darker, 1)
  expect leader_of([brighter, darker], 0b11, 0) == (darker, 1)
}

test "a sample that isn't a voter can't lead, though the voters agree with it" {
  grays = [rgb(10, 10, 10), rgb(20, 20, 20), rgb(30, 30, 30)]
  expect leader_of(grays, 0b111, 10) == (grays[1], 3)
  expect leader_of(grays, 0b101, 10) == (grays[0], 1)
  expect leader_of(grays, 0, 10).1 == 0
}

// The rest run the whole command, with the helpers in main.tests.

test "the commonest color shows through a crowd, if more than a fifth agree" with scenarios {
  with_square(() => {
    write_file("d", "P6 2 1 255\n!!!ZZZ")
    write_file("e", "P6 2 1 255\n!!!!!!")
    expect run_command("a b c d e -o out -m map --choose commonest --tolerance 0").exit_code == 0
    expect read_file_bytes("out") == two_pixels("!!!PPP")
    expect read_file_bytes("map") == two_pixels([255, 255, 0, 255, 0, 0])
  })
}

test "pavement that three frames of seven show is only found by commonest" with scenarios {
  rows = ["zzz", "!!!", "ZZZ", "xxx", "444", "yyy", "GGG"]
  (choose, report, pixel, mark) = each(
    (
      "commonest",
      "flagged 0 of 1 pixels, where fewer than 2 of 7 frames agree\nreplaced: 1; close calls: 0\n",
      gray(121),
      gray(146),
    ),
    ("middle", "flagged 1 of 1 pixels, where fewer than 4 of 7 frames agree\n", gray(90), red),
  )

  expect_stacked(row_frames(rows), "--choose {choose}", report, [pixel], [mark])
}

test "a coat of middle brightness gives way to the mean of two grays" with scenarios {
  report = "flagged 0 of 1 pixels, where fewer than 2 of 3 frames agree\n"
    + "replaced: 1; close calls: 0\n"
  expect_stacked(
    row_frames(["hhh", "~_e", "ddd"]),
    "--choose commonest --mode mean",
    report,
    [gray(102)],
    [gray(85)],
  )
}

test "neither a majority nor a pixel where nothing agrees is replaced" with scenarios {
  rows = ["xxxyyy", "(((!!!", "(((ccc", "xxxMMM", "(((777"]
  report = "flagged 1 of 2 pixels, where fewer than 2 of 5 frames agree\n"
    + "replaced: 0; close calls: 0\n"
  expect_stacked(
    row_frames(rows),
    "--choose commonest",
    report,
    [gray(40), gray(77)],
    [gray(102), red],
  )
}

test "with few frames, commonest still flags a pixel where no two agree" with scenarios {
  rows = ["(((ddd", "<<<ddd", "PPP(((", "dddFFF"]
  report = "flagged 1 of 2 pixels, where fewer than 2 of 4 frames agree\n"
    + "replaced: 1; close calls: 1\n"
  expect_stacked(
    row_frames(rows),
    "--choose commonest",
    report,
    [gray(60), gray(100)],
    [red, yellow],
  )
}

test "one frame is only enough for commonest if that's asked for, or it's alone" with scenarios {
  (options, flags, pixel, mark) = each(
    ("", "1 of 1 pixels, where fewer than 2 of 3", gray(100), red),
    ("--min-agreeing 1", "0 of 1 pixels, where fewer than 1 of 3", gray(100), gray(170)),
    ("--every 3", "0 of 1 pixels, where fewer than 1 of 1", gray(120), gray(0)),
  )

  report = "flagged {flags} frames agree\nreplaced: 0; close calls: 0\n"
  expect_stacked(gray_frames("xdP"), "--choose commonest {options}", report, [pixel], [mark])
}

test "of two colors that are as common, the darker wins a close call" with scenarios {
  report = "flagged 0 of 1 pixels, where fewer than 2 of 5 frames agree\n"
    + "replaced: 1; close calls: 1\n"
  expect_stacked(gray_frames("x(Px("), "--choose commonest", report, [gray(40)], [yellow])
}

test "a red pixel is no close call, but counts as replaced" with scenarios {
  report = "flagged 1 of 1 pixels, where fewer than 3 of 5 frames agree\n"
    + "replaced: 1; close calls: 0\n"
  expect_stacked(
    gray_frames("x(Px("),
    "--choose commonest --min-agreeing 3",
    report,
    [gray(40)],
    [red],
  )
}

test "a rival is more than twice the tolerance away" with scenarios {
  rows = ["HHH(((", "(((III", "HHH(((", "(((III", "HHH(((", "(((III"]
  report = "flagged 0 of 2 pixels, where fewer than 2 of 6 frames agree\n"
    + "replaced: 0; close calls: 1\n"
  expect_stacked(
    row_frames(rows),
    "--choose commonest",
    report,
    [gray(40), gray(40)],
    [gray(128), yellow],
  )
}

test "both lines of the report have commas" with scenarios {
  rows = ["x", "(", "P", "x", "("].map(byte => byte.repeat(3 * 1204))
  report = "flagged 0 of 1,204 pixels, where fewer than 2 of 5 frames agree\n"
    + "replaced: 1,204; close calls: 1,204\n"
  expect_stacked(
    row_frames(rows.map(row => row[..])),
    "--choose commonest",
    report,
    List.filled(1204, gray(40)),
    List.filled(1204, yellow),
  )
}
