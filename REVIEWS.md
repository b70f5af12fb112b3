# Reviews

## 2027-01-07, at cd56471

I found one small bug, and no pixel or count that breaks the rules.

### What I tried
- 16,000 random shoots against a model written from NOTES.md, with and without AVX-512. They had 1 to
  513 frames, 15 maximum values, ties, samples at the edge of the tolerance, both modes and choices,
  shuffled names, damaged skipped frames and 1 to 16 cores. Every picture, map and report matched.
- 65,535 and 65,536 frames, 20 million rows or columns, low limits on open files, odd headers, names
  and option values, links, pipes and devices. README.md's three examples print what it says.
- A frame that's cut, removed, rewritten or replaced during a run, a limit on an output's size, kills,
  a long pause, and six runs at once with the same outputs.

### Bug
**1. A killed run's temporary files stay, if another run was using the same outputs.**
- Input: start `empty-square frame-*.ppm -o clean.ppm -m map.ppm --choose commonest`, and pause it.
  Start the same command again, and stop that one with Ctrl-C. Let the first finish, and then run
  the command three more times. Killing three runs that overlap does it too.
- Right answer: just clean.ppm and map.ppm are left. NOTES.md says that the next run removes a killed
  run's temporary files.
- What it did: `.clean.ppm.….saving~` and `.map.ppm.….saving~`, each with `-2` in its name, were
  still there, at 7 MB each for a picture of 9 MB. The outputs were right.

### For the owner to decide
Each follows from NOTES.md, but could hurt. The worst is first.
1. **Leaving out the picture's name destroys a frame.** In `empty-square -m map.ppm -o frame-*.ppm`,
   the shell makes frame-000.ppm the output. It was replaced by the picture of the other 199, with
   exit code 0. Should replacing a file need an option, or a sign that this program wrote it?
2. **A trial can hide a typing mistake,** since a skipped frame may be missing. With 200 frames,
   `frame-*.ppm --every 7 mean` (no `--mode`) gave the median's picture and exit code 0. A second
   pattern that matched nothing was ignored too. Without `--every`, a missing name fails the run.
   Should a skipped frame have to exist?
3. **Old outputs can be stacked as frames.** With clean.ppm and map.ppm beside 200 frames of 8 bits,
   `*.ppm` with new output names uses both, and only the report's count shows it. In a trial,
   clean.ppm is the first frame, and shifts which others are used.
4. **A near tie between similar colors isn't yellow.** With `commonest`, 8 frames of gray 100, 9 of
   130 and one each of 10, 200 and 250 give 130, marked gray. A rival has to be over 32 levels away.
5. **A frame that's rewritten in place during a run, with its time put back,** gave exit code 0 and
   a picture made from both versions. **A failure between the two saves** gave exit code 1, and the
   map had been replaced. NOTES.md accepts both.

### Noticed
- NOTES.md's exit code 102 came when one core's strip was too large for the machine. But on four
  cores and 24 GB, `--strip-rows 1000` with 300 frames of 6000 by 4000 at 16 bits was granted 43 GB.
  I stopped it at 16 GB in use, so I didn't see the end. I expect that the system would kill it.
- In a trial, a name that isn't UTF-8 doesn't quite sort byte by byte: the byte 0x80 came after 日
  (0xE6 0x97 0xA5). How the names were listed still made no difference.

## 2027-01-07, second review, at f20acce

I looked where the first review didn't, and found no new bug. The code hasn't changed since, so its
bug and its questions still stand.

### What I tried
- The release build, and the code for processors without AVX2, which I reached by hiding AVX2 from a
  scratch copy of each build. All four matched a new model on 1,339 random shoots of up to 8,193
  frames, with headers of different lengths that end near 512 and 1,024 bytes.
- A frame of 4.5 GB, up to 128 cores, and 4 GB of frames that were out of the system's cache, partly
  in it, or pushed out during the run. The pictures were right, and cold frames took as long as `cat`.
- 2,500 trials on names with stray bytes, look-alike characters and 30-digit numbers, each listed in
  three orders. The same frames were always used.
- Outputs that are folders, pipes, open descriptors, links or names of 255 bytes. Outputs and their
  temporary files removed or relinked during a run, six signals, and errors injected into reads,
  writes, syncs and renames. No output was ever left half written.

### For the owner to decide
Each is allowed by NOTES.md, but could hurt. The worst is first.
1. **Dark 16-bit frames get almost no flags.** The tolerance is a share of the header's maximum, and
   not of the values that the frames use. README.md's 200 frames have 3,169 red pixels. Made linear,
   as `dcraw -4` writes them, and two stops dark, they had 281, and three stops dark, none. Brightened
   again, 1,795 of that picture's pixels were over 20 levels from the empty square. `--tolerance 1`
   brought the flags back, but there's no finer step. With 12-bit values under a maximum of 65535, the
   map was all black, and `--mode mean` averaged the passers-by in. Should the program warn of this?
2. **With `commonest` and four frames or fewer, nothing is red,** since the default `--min-agreeing`
   is 1. On README.md's frames, `--every 50` printed `flagged 0`, and `--every 40` flagged 3,021. Most
   bad pixels were yellow, but grays 70, 100 and 130, of which no two agree, give an ordinary gray.
   Should the default be at least 2?
3. **One sample can join two groups of coats into a majority.** With `commonest`, 7 frames of gray
   200, 4 of 84, 4 of 116 and one of 100 give 100. It's gray in the map, as 9 of 16 agree with it,
   where `middle`'s choice had only 5. Should a replaced pixel with a strong rival be yellow anyway?
4. **A frame that's listed twice votes twice,** as when two patterns overlap. Of three frames of gray
   100 and two of 32, `f-*.ppm f-[45].ppm` gave 32, unflagged. With every name listed twice,
   `--every 2` used every frame. Should a repeat be refused?
5. **`-m mean`, typed for `--mode mean`, is taken as the map's name,** even after `--map map.ppm`. The
   run gave exit code 0 and saved the map as `mean`, leaving the old map.ppm beside the new picture.
   Should a second `--map` or `--out` be refused?

### Noticed
- A frame that has the very name of an output's hidden temporary file, `.o.af63e24c8601f6be.saving~`
  for `-o o`, is deleted as a leftover, and the run then fails. That breaks rule 6, but I can't see a
  real frame getting such a name.
- `commonest`'s time goes by how scattered the crowded pixels are, and not just by their area. With
  one pixel in 16 crowded, it took 0.17 s in one patch and 0.74 s spread evenly. With all, 0.86 s.
- With `STET_MEMORY=1G`, `--strip-rows 100` used 4.1 GB and gave exit code 0, and not 102. That fits
  the first review's doubt about that code. I didn't run the machine out of memory to settle it.
- `-o clean.ppm -m .` says that the two are the same file. If the first frame is the one of another
  size, the message names only the second.
- With 128 cores and a hard limit of 256 open files, the run failed with "too many files are open".
  64 cores, or a limit of 1,024, worked.
