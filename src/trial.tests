import random
import server/scenarios { CommandResult, run_command, write_file }
import ./main {
  expect_nothing_saved, expect_stacked, gray, gray_frames, on_machine, outcome, red, with_square,
  write_shoot, yellow,
}
import ./policy { ChoiceRule, Mode }
import ./ppm { Format }
import ./scenes { Shoot, output_file }

fn is_before(a: Str, b: Str) -> Bool { shooting_order(a) < shooting_order(b) }

test "names are in the order that they were shot" {
  (earlier, later) = each(
    ("frame-01.ppm", "frame-02.ppm"),
    ("frame-9.ppm", "frame-10.ppm"),
    ("frame-999.ppm", "frame-1000.ppm"),
    ("frame-2.ppm", "frame-003.ppm"),
    ("frame-000.ppm", "frame-1.ppm"),
    ("100CANON/IMG_9999.ppm", "101CANON/IMG_0001.ppm"),
    ("card9/2.ppm", "card10/1.ppm"),
    ("9".repeat(300)[..], "1{"0".repeat(300)}"[..]),
    ("frame-07.ppm", "frame-7.ppm"),
    ("10", "a"),
    ("a", "a0"),
    ("z", "é"),
  )

  expect is_before(earlier, later) and not is_before(later, earlier)
}

test "a lower number is earlier, however either is padded" (
  a: u32,
  b: u32,
  widths: (Width, Width),
) {
  (first, second) = ("f{Int(a).zero_pad(widths.0)}.ppm", "f{Int(b).zero_pad(widths.1)}.ppm")
  if a != b { expect is_before(first, second) == (a < b) }
}

type Width = Int where 1 <= it <= 12

// The rest run the whole command, with the helpers in main.tests.

test "a trial uses the first frame and every Nth, and doesn't scale --min-agreeing" with scenarios {
  report = "flagged 0 of 1 pixels, where fewer than 3 of 3 frames agree\n"
  expect_stacked(
    gray_frames("d(<f~Me"),
    "--every 3 --min-agreeing 3",
    report,
    [gray(101)],
    [gray(0)],
  )
}

test "a trial counts from frame-8, though frame-10 is listed first" with scenarios {
  on_machine(() => {
    names: List<Text> = ["frame-10.ppm", "frame-11.ppm", "frame-8.ppm", "frame-9.ppm"]
    for index, file in gray_frames("Fhd(") { write_file(names[index], file) }
    format = Format { width: 1, height: 1, max_value: 255 }
    (report, picture, map) = outcome(names, "--every 3")
    expect report == "flagged 0 of 1 pixels, where fewer than 2 of 2 frames agree\n"
    expect picture == output_file(format, [gray(100)]) and map == output_file(format, [gray(0)])
  })
}

test "a step of the whole shoot or more uses just the first frame" with scenarios {
  step = each(3, 10, 65_536, Int.max_value())
  report = "flagged 0 of 1 pixels, where fewer than 1 of 1 frames agree\n"
  expect_stacked(gray_frames("(ZZ"), "--every {step}", report, [gray(40)], [gray(0)])
}

test "a majority is of the frames that are used" with scenarios {
  (step, report, mark) = each(
    (2, "flagged 1 of 1 pixels, where fewer than 2 of 3 frames agree\n", red),
    (1, "flagged 0 of 1 pixels, where fewer than 4 of 6 frames agree\n", gray(85)),
  )

  expect_stacked(gray_frames("(PPPxP"), "--every {step}", report, [gray(80)], [mark])
}

test "a trial can average the commonest color" with scenarios {
  report = "flagged 0 of 1 pixels, where fewer than 2 of 5 frames agree\n"
    + "replaced: 1; close calls: 1\n"
  options = "--every 2 --choose commonest --mode mean"
  expect_stacked(gray_frames("xP(PyP<PPP"), options, report, [gray(121)], [yellow])
}

test "a file with two names takes two places in the shoot" with scenarios {
  with_square(() => expect outcome(["c", "a", "b", "./a"], "--every 2") == outcome(["a", "b"], ""))
}

test "a skipped frame may be damaged or of another size" with scenarios {
  files: List<Text> = [
    "P6\n2 1\n255\n222xxx",
    "not a picture\n",
    "P6\n1 1\n255\n222",
    "P6\n2 1\n255\n444ZZZ",
    "P6\n2 1\n255\nabc",
  ]

  report = "flagged 1 of 2 pixels, where fewer than 2 of 2 frames agree\n"
  expect_stacked(
    files.map(file => copy file.bytes),
    "--every 3",
    report,
    [gray(50), gray(90)],
    [gray(0), red],
  )
}

test "a name that leads to nothing fails a trial that would skip it" with scenarios {
  name = each("mean", "more-*.ppm")
  on_machine(() => {
    names = write_shoot(gray_frames("xP("))
    expect run_command("{names.join(" ")} -o out -m map --every 2 {name}") == CommandResult {
      exit_code: 1,
      stderr: "empty-square: \"{name}\": no such file or folder\n",
    }

    expect_nothing_saved()
  })
}

type SmallStep = Int where 1 <= it <= 12

// The names aren't padded, so frame-10 would come before frame-2 if they were sorted as plain text.
test "in any frame order, a trial is an ordinary run on the frames that it uses" (
  shoot: Shoot,
  mode: Mode,
  choose: ChoiceRule,
  step: SmallStep,
) with scenarios {
  options = "--mode {mode.name} --choose {choose.name}"
  on_machine(() => {
    var names = write_shoot(shoot.scene().files())
    var used = List<Text>()
    var rng = random.new(shoot.seed)
    for index, name in names {
      if index % step == 0 { used.push(name) } else { write_file(name, "damaged") }
    }

    rng.shuffle(edit names)
    trial = outcome(names, "{options} --every {step}")
    expect trial == outcome(used, options)
  })
}
