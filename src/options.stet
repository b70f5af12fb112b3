// The command line, and the policy that it asks for. The comments on Options make up --help.
import cli
import ./develop { StripRows }
import ./policy { ChoiceRule, Mode, Policy }
import ./strip { FrameCount }
import ./trial { Step }

// Removes passers-by from aligned photographs. All files are binary PPM, of 8 or 16 bits.
pub data Options {
  frames: FrameFiles,
  out: cli.File,  // where to save the clean picture
  map: cli.File,  // where to save the map of disagreement, with flagged pixels in red
  mode: Mode = :median,  // keep the chosen sample, or average those that agree with it
  choose: ChoiceRule = :middle,  // commonest sees through a denser crowd, but is slower
  tolerance: u8 = 16,  // how far a channel may differ and still agree, out of 255
  // flag a pixel if fewer frames agree (default: more than half, or with commonest, more than a
  // fifth and at least 2)
  min_agreeing: FrameCount?,
  strip_rows: StripRows?,  // rows of each frame that a core reads at a time (default: 48 KB)
  step: Step = 1,          // for a trial, use the first frame by name and every Nth after it
}
  where (min_agreeing else 1) <= frames.size, "--min-agreeing is more than the number of frames",
    (min_agreeing else 1) <= frames.size.ceil_div(step),
    "--min-agreeing is more than the number of frames that --every uses"

pub type FrameFiles = List<cli.File> where 1 <= it.size <= 65_535, "give from 1 to 65,535 frames"

pub Options is cli.Cli {
  frames as "FRAME",
  out as "-o --out PICTURE",
  map as "-m --map MAP",
  mode as "--mode",
  choose as "--choose",
  step as "--every N"
}

// `frames` is the number that are used, which a trial's default goes by.
pub fn Options.policy(self, frames: FrameCount) -> Policy {
  min_agreeing = @min_agreeing else @choose.usual_min_agreeing(frames)
  Policy { mode: @mode, tolerance: @tolerance, min_agreeing, choose: @choose }
}

// What that policy should be, with the defaults that README.md gives.
pub spec fn Options.asks_for(self, policy: Policy, frames: FrameCount) -> Bool {
  share = if @choose is :middle { 2 } else { 5 }
  policy.mode == @mode
    and policy.tolerance == @tolerance
    and policy.choose == @choose
    and policy.min_agreeing == (@min_agreeing else max(frames / share + 1, min(frames, 2)))
}
