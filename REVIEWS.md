# Reviews

## 2027-01-07, at cd56471

I found one small bug, and no pixel or count that breaks the rules.

### What I tried
- 16,000 random shoots against a model written from NOTES.md, with and without AVX-512. They had 1 to
  513 frames, 15 maximum values, ties, samples at the edge of the tolerance, both modes and choices,
  shuffled names, damaged skipped frames and 1 to 16 cores. Every picture, map and report matched.
- 65,535 and 65,536 frames, 20 million rows or columns, low limits on open files, odd headers, names
  and option values, links, pipes and devices. README.md's three examples print what it says.
- A frame that's cut, removed, rewritten or replaced during a run, a limit on an output's size, kills,
  a long pause, and six runs at once with the same outputs.

### Bug
**1. A killed run's temporary files stay, if another run was using the same outputs.**
- Input: start `empty-square frame-*.ppm -o clean.ppm -m map.ppm --choose commonest`, and pause it.
  Start the same command again, and stop that one with Ctrl-C. Let the first finish, and then run
  the command three more times. Killing three runs that overlap does it too.
- Right answer: just clean.ppm and map.ppm are left. NOTES.md says that the next run removes a killed
  run's temporary files.
- What it did: `.clean.ppm.….saving~` and `.map.ppm.….saving~`, each with `-2` in its name, were
  still there, at 7 MB each for a picture of 9 MB. The outputs were right.

### For the owner to decide
Each follows from NOTES.md, but could hurt. The worst is first.
1. **Leaving out the picture's name destroys a frame.** In `empty-square -m map.ppm -o frame-*.ppm`,
   the shell makes frame-000.ppm the output. It was replaced by the picture of the other 199, with
   exit code 0. Should replacing a file need an option, or a sign that this program wrote it?
2. **A trial can hide a typing mistake,** since a skipped frame may be missing. With 200 frames,
   `frame-*.ppm --every 7 mean` (no `--mode`) gave the median's picture and exit code 0. A second
   pattern that matched nothing was ignored too. Without `--every`, a missing name fails the run.
   Should a skipped frame have to exist?
3. **Old outputs can be stacked as frames.** With clean.ppm and map.ppm beside 200 frames of 8 bits,
   `*.ppm` with new output names uses both, and only the report's count shows it. In a trial,
   clean.ppm is the first frame, and shifts which others are used.
4. **A near tie between similar colors isn't yellow.** With `commonest`, 8 frames of gray 100, 9 of
   130 and one each of 10, 200 and 250 give 130, marked gray. A rival has to be over 32 levels away.
5. **A frame that's rewritten in place during a run, with its time put back,** gave exit code 0 and
   a picture made from both versions. **A failure between the two saves** gave exit code 1, and the
   map had been replaced. NOTES.md accepts both.

### Noticed
- NOTES.md's exit code 102 came when one core's strip was too large for the machine. But on four
  cores and 24 GB, `--strip-rows 1000` with 300 frames of 6000 by 4000 at 16 bits was granted 43 GB.
  I stopped it at 16 GB in use, so I didn't see the end. I expect that the system would kill it.
- In a trial, a name that isn't UTF-8 doesn't quite sort byte by byte: the byte 0x80 came after 日
  (0xE6 0x97 0xA5). How the names were listed still made no difference.
