// These tests run the whole command, with the helpers in main.tests.
import file_details
import server/scenarios { CommandResult, read_file_bytes, run_command, write_file }
import ./main {
  expect_nothing_saved, gray_frames, on_machine, outcome, two_pixels, with_square, write_shoot,
}

test "a frame that's listed twice is a mistake, even if a trial skips it" with scenarios {
  step = each(1, 6)
  on_machine(() => {
    names = write_shoot(gray_frames("ddd(("))
    expect run_command("{names.join(" ")} frame-4.ppm -o out -m map --every {step}")
      == CommandResult {
        exit_code: 2,
        stderr: "empty-square: \"frame-4.ppm\" is listed twice (see --help)\n",
      }

    expect_nothing_saved()
  })
}

test "an output can't be a frame or the other output" with scenarios {
  with_square(() => {
    outputs = each("-o b -m map", "-o out -m ./b", "-o out -m ./out")
    expect run_command("a b c {outputs}").exit_code == 2
    expect read_file_bytes("b") == "P6 2 1 255\n~0~PPP".bytes
    expect_nothing_saved()
  })
}

test "an output can't be a frame that a trial skips" with scenarios {
  with_square(() => {
    outputs = each("-o b -m map", "-o out -m ./b")
    result = run_command("a b c {outputs} --every 2")
    expect result.exit_code == 2 and result.stderr.contains("both a frame and an output")
    expect read_file_bytes("b") == "P6 2 1 255\n~0~PPP".bytes
    expect_nothing_saved()
  })
}

test "an earlier output may be a frame" with scenarios {
  with_square(() => {
    expect run_command("a b c -o earlier -m map").exit_code == 0
    expect outcome(["earlier"], "").1 == two_pixels("aaaPPP")
  })
}

test "an earlier output isn't replaced while it's listed, even if it's skipped" with scenarios {
  on_machine(() => {
    earlier = "P6\n# made by empty-square\n1 1\n255\nPPP"
    write_file("a", "P6\n1 1\n255\nddd")
    write_file("old", earlier)
    result = run_command("a old -o old -m map --every 2")
    expect result.exit_code == 2 and result.stdout == "" and result.stderr.contains("both a frame")
    expect read_file_bytes("old") == earlier.bytes
    expect_nothing_saved()
  })
}

test "a frame that takes the place of a forgotten output's name is kept" with scenarios {
  outputs = each("-m map.ppm -o", "-o out.ppm -m")
  on_machine(() => {
    names = write_shoot(gray_frames("xP("))
    earlier = "P6\n# made by empty-square\n1 1\n255\nZZZ"
    write_file("out.ppm", earlier)
    expect run_command("{outputs} {names.join(" ")}") == CommandResult {
      exit_code: 2,
      stderr: "empty-square: \"frame-1.ppm\" would be replaced, but isn't marked as made by "
        + "empty-square: delete it, or choose another name (see --help)\n",
    }

    expect read_file_bytes("frame-1.ppm") == "P6\n1 1\n255\nxxx".bytes
    expect read_file_bytes("out.ppm") == earlier.bytes and read_file_bytes("map.ppm") is none
  })
}

test "a binary PPM is only replaced if it begins with both lines in full" with scenarios {
  (contents, is_kept) = each(
    ("P6\n2 1\n255\naaaPPP", true),  // an earlier version's output
    ("P6", true),
    ("P6\n# made by empty-square", true),
    ("P6\n# made by empty-squares\n1 1\n255\nrgb", true),
    ("P6 # made by empty-square\n1 1\n255\nrgb", true),
    ("P6\r\n# made by empty-square\r\n1 1\n255\nrgb", true),
    ("P6\n# retouched\n# made by empty-square\n1 1\n255\nrgb", true),
    ("P6\n# made by empty-square\n", false),
    ("P6\n# made by empty-square\n1 1\n255\nrgb", false),
    ("", false),
    ("P", false),
    ("P5\n1 1\n255\nv", false),
  )

  outputs = each("-o old -m new", "-o new -m old")
  with_square(() => {
    write_file("old", contents)
    result = run_command("a b c {outputs}")
    if is_kept {
      expect result.exit_code == 2 and result.stderr.starts_with(`empty-square: "old" would be`)
      expect read_file_bytes("old") == contents.bytes and read_file_bytes("new") is none
    } else {
      expect result.exit_code == 0 and read_file_bytes("old") != contents.bytes
    }
  })
}

test "an output that may be written but not read fails the run, and is kept" with scenarios {
  outputs = each("-o c -m new", "-o new -m c")
  with_square(() => {
    file_details.chmod("c", 0o200)
    expect run_command("a b {outputs}")
      == CommandResult { exit_code: 1, stderr: "empty-square: \"c\": access is denied\n" }
    file_details.chmod("c", 0o600)
    expect read_file_bytes("c") == "P6 2 1 255\neeezzz".bytes and read_file_bytes("new") is none
  })
}
