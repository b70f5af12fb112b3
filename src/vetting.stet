// Refuses a command line whose names would give a frame two votes, or destroy a photograph.
import cli
import io
import ./ppm { signature }

// The system has said that neither output is any of the frames, and that the two aren't one file,
// whether or not that exists yet.
pub spec fn are_apart(frames: [cli.File], out: Path, map: Path) -> Bool {
  io.is_same_file(out, map) returned false
    and io.is_within(out, map) returned false
    and every frame in frames {
      io.is_same_file(frame.path(), out) returned false
        and io.is_same_file(frame.path(), map) returned false
    }
}

// The name leads to no file, or enough of its file has been read to rule out a binary PPM that this
// program didn't mark as its own.
pub spec fn is_safe_to_replace(path: Path) -> Bool {
  (any io.stat(asked) returned stat { asked == path and stat?.kind is not some(:file) })
    or every contents: List<u8> {
      if io.holds(path.display(), contents) and contents.starts_with("P6") {
        contents.starts_with("P6\n# made by empty-square\n")
      }
    }
}

// `frames` are all that were listed, even those that a trial skips. The checks follow in this
// order, which decides the message if there are several mistakes.
pub fn vet_names(frames: [cli.File], out: cli.File, map: cli.File) {
  claim if succeeds { are_apart(frames, out.path(), map.path()) }

  refuse_repeats(frames)
  refuse_one_output(out.path(), map.path())
  refuse_frame_as_output(frames, out.path(), map.path())
  refuse_unmarked_picture(out)
  refuse_unmarked_picture(map)
}

// Patterns that overlap would give a frame two votes. Other names for one file are separate frames.
fn refuse_repeats(frames: [cli.File]) {
  claim succeeds == frames.all_distinct(frame => frame.text())

  var seen = Set<Text>()
  for frame in frames {
    if not seen.add(frame.text()) {
      fail cli.invalid("empty-square", "{frame.text()} is listed twice")
    }
  }
}

// `is_within` compares the paths, so it catches two spellings of a file that doesn't exist yet.
pub fn refuse_one_output(out: Path, map: Path) {
  if io.is_same_file(out, map) or io.is_within(out, map) {
    fail cli.invalid("empty-square", "--out and --map are the same file")
  }
}

// Catches a slip that would destroy a frame, or that would stack last time's output with them, as
// `*.ppm` does on a second run.
fn refuse_frame_as_output(frames: [cli.File], out: Path, map: Path) {
  for frame in frames {
    if io.is_same_file(frame.path(), out) or io.is_same_file(frame.path(), map) {
      fail cli.invalid("empty-square", "{frame.text()} is both a frame and an output")
    }
  }
}

// Keeps a frame that isn't listed, as when `-o frame-*.ppm` makes the first one an output.
fn refuse_unmarked_picture(output: cli.File) {
  // Reading a pipe or a device could wait forever, and a save doesn't replace those.
  if io.stat(output.path())?.kind is not some(:file) { return }

  file = io.open(output.path())
  if begins_with(file, "P6") and not begins_with(file, signature) {
    problem: LogLine = "{output.text()} would be replaced, but isn't marked as made by empty-square"
    fail cli.invalid("empty-square", "{problem}: delete it, or choose another name")
  }
}

// This avoids `read_at`. If that has a second caller, the build drops some optimizations from the
// loop that reads the strips.
fn begins_with(file: io.File, start: [u8]) -> Bool { file.read_exact(0, start.size) == start }
