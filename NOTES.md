# Notes

## Rules that must always hold
1. In median mode, each pixel of my picture is a color that some frame really had there. With
   `--choose middle`, it's of middle brightness.
2. I get the same picture, map and report for every strip height and every order of the frames,
   with `--every` too.
3. A pixel with too few agreeing samples is always flagged in red, and no other pixel is. One where
   no two frames agree has too few, unless I ask for `--min-agreeing 1` or use one frame.
4. If more than half of my frames show the very same color at a pixel, no passer-by replaces it.
5. With outlier rejection, a sample that's far from the chosen one never tints the average.
6. My frames are never overwritten, even those that a trial skips. Nor is any other binary PPM that's
   there when a run starts, unless it begins with the lines `P6` and `# made by empty-square`.
   There's one exception. A hidden file with the exact name of an output's temporary file, such as
   `.clean.ppm.fba0f821da74f667.saving~`, is taken for a killed run's and removed, even if it's a frame.
7. A bad frame or a crash never leaves me half a picture.
8. The frames don't have to fit in memory: only a few strips of them are held at a time.
9. At no pixel do fewer frames agree with `--choose commonest` than with `--choose middle`. Where
   more than half agreed, the picture's pixel is the same.
10. A trial with `--every` gives exactly the picture, map and report of an ordinary run on just the
    frames that it uses.

## Other rules

### Choosing a pixel's color
- The tolerance is rounded down to the frames' units.
- Brightness is 54 red + 183 green + 19 blue (Rec. 709's weights), on the values as they're stored.
  Equally bright samples are ordered by red and then blue. Of two middle samples, the darker is taken.
- The first choice, which `--choose middle` keeps, is the median, with one exception. If no more than
  half of the frames agree with it, the samples within 1 level in 255 of its brightness (0 if the
  tolerance is 0) count as tied with it. The middle one of those, by red, green and then blue, stands
  in if more frames agree with it and a channel differs by more than that level. Gray frames always
  give their exact median.
- `--choose commonest` keeps the first choice if more than half of the frames agree with it. Otherwise
  the leader is the sample that most samples agree with, itself included, and the darkest of several.
  The candidate is the median of the samples that agree with the leader, with no stand-in. It
  replaces the first choice only if strictly more samples agree with it. The mean and the map go by
  the samples that agree with the final choice.
- A mean is rounded to the nearest value, and a half is rounded up.

### The map and the report
- The map's gray is the share of frames that disagree, out of 255, rounded up.
- A flagged pixel still gets its median or mean in the picture, and flags don't change the exit code.
- A close call's rival comes from the samples that are more than twice the rounded tolerance from the
  final choice in some channel. One of them is a rival if those of them that agree with it are at
  least half as many as agree with that choice.
- The report's first line counts only red pixels. With `commonest`, a second counts the pixels whose
  first choice was replaced, whatever their mark, and the yellow ones.
- The report is printed after the outputs are saved. If it can't be, they stay, and the exit
  code is 101, or 141 for a closed pipe.

### Frames
- A frame has to be a regular file with one picture in it, and nothing after its last pixel. A
  camera's own raw format isn't read.
- A run takes up to 65,535 frames, which is what its 32-bit sums hold. That counts those that
  `--every` skips. If the frames that are used come to over 2^56 bytes in all, they're refused as
  too large.
- A `--min-agreeing` above the number of frames used is refused.
- A frame that changes during the run fails it, though that may not be noticed until the end. A chmod
  or a new hard link doesn't count as a change.
- A `--strip-rows` that makes one core's strip too large for the machine ends the run with exit code
  102. Nothing is promised if each strip fits, but those of all the cores together don't.

### Trials
- `--every` takes any N from 1 to 2^63 - 1.
- In the order of the names, a run of digits counts as a number. All else goes byte by byte, as do
  names that differ only in leading zeros.
- A skipped frame may be changing, or even a folder. The run fails if it's a broken link, or if the
  system can't say what it is, as for a loop of links.

### Outputs
- The two outputs can't be one file. Two new names that turn out to be one, through a dangling link
  or on a disk that ignores case, are only refused at the end. That file is left, and holds the picture.
- One output may be /dev/null.
- An output's file is only judged by how it begins, and only when the run starts. One that begins with
  `P6` but not with both lines, each ending in just a line feed, is refused even if it's damaged. Any
  other file is replaced, even a JPEG, or an output that was retouched and kept those lines.
- The map is replaced just before the picture, so a crash or a disk error between the two leaves the
  new map beside the old picture. Two runs at once that name the same outputs may leave one file
  from each.
