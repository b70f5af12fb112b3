# Notes

## Open questions about the spec
- **Which files are "raw frames"?** They're taken to be uncompressed pictures, in binary PPM with 8
  or 16 bits a channel, which raw converters write. A camera's own raw format isn't read.
- **What if the sample of middle brightness is a passer-by?** Taken to the letter, the spec leaves
  colored specks wherever a coat is as bright as the pavement: about 1 busy pixel in 100 in the demo.
  It also asks for a clean picture. So if no more than half of the frames agree with the exact
  median, the samples within 1 level in 255 of its brightness (0 if the tolerance is 0) count as
  tied with it. The middle one of those, by red, green and then blue, stands in if more frames agree
  with it and a channel differs by more than that level. Gray frames always give their exact median.
- **Should the color that most frames agree on win, even if it isn't of middle brightness?** It
  doesn't now. Given grays of 100 and 104 and a red coat as bright as 102, both modes show the coat,
  and flag it, though two frames of three agree with each other. The alternative is a cleaner picture
  from few or noisy frames, whose pixels aren't all of middle brightness.
- **When does a sample agree, and how few are too few?** A sample agrees if its red, green and blue
  are each near the chosen sample's. Unless the user says otherwise, "near" is 16 levels out of 255,
  and a pixel is flagged if no more than half of the frames agree.
- **How closely does it have to follow the spec's method?** A pixel's samples are taken to "lie
  together" when they share words: each word has one bit of its samples in 32 frames, and the words
  of 16 pixels alternate. "Branch-free" is taken to mean that no sample is compared by a branch. The
  selections that break a tie or find a stand-in are skipped when none of those 16 pixels needs them.
- **Is it enough that each output is whole?** Two files can't be replaced in one step, so a crash can
  leave an old picture beside a map that doesn't flag its pixels (see below). The alternative is to
  remove the old picture first, so that a crash leaves none.
- **Should any change to a frame's metadata fail the run?** A frame that's rewritten in place with its
  size kept and its time put back isn't noticed. Its status-change time would show that, but a chmod,
  a tag or a backup's hard link would then fail a good run.

## Rules that must always hold
1. In median mode, each pixel of my picture is a color that some frame really had there, and is of
   middle brightness.
2. I get the same picture and the same map for every strip height and every order of the frames.
3. A pixel with too few agreeing samples is always flagged, and no other pixel is.
4. If more than half of my frames show the very same color at a pixel, no passer-by replaces it.
5. With outlier rejection, a sample that's far from the chosen one never tints the average.
6. My frames are never overwritten, and a bad frame or a crash never leaves me half a picture.
7. The frames don't have to fit in memory: only a few strips of them are held at a time.

## Other rules
- Brightness is 54 red + 183 green + 19 blue (Rec. 709's weights), on the values as they're stored.
  Equally bright samples are ordered by red and then blue. Of two middle samples, the darker is taken.
- A mean is rounded to the nearest value, and a half is rounded up.
- A flagged pixel still gets its median or mean in the picture, and flags don't change the exit code.
- The map's gray is the share of frames that disagree, out of 255, rounded up.
- A run takes up to 65,535 frames, which is what its 32-bit sums hold. A file that's named twice
  counts twice. Frames that come to over 2^56 bytes in all are refused as too large.
- A frame has to be a regular file with one picture in it, and nothing after its last pixel.
- A frame that changes during the run fails it, though that may not be noticed until the end.
- An output that's also a frame or the other output is refused, as is a `--min-agreeing` above the
  number of frames. Any other file with an output's name is replaced. One output may be /dev/null.
- Two new names that turn out to be one file, through a dangling link or on a disk that ignores case,
  are only refused at the end. That file is left, and holds the picture.
- The line about flags is printed after the outputs are saved. If it can't be, they stay, and the exit
  code is 101, or 141 for a closed pipe.
- Both outputs are written in full before either is replaced, so a disk without room for them leaves
  both old ones. The map is replaced just before the picture, so a crash or a disk error between the
  two leaves the new map beside the old picture. Two runs at once that name the same outputs may
  leave one file from each.
- A run that's killed leaves a hidden temporary file beside each output, which the next run removes.
- A `--strip-rows` that needs more memory than there is ends the run with exit code 102.
