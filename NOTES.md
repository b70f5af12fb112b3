# Notes

## Open questions about the spec
- **Which files are "raw frames"?** They're taken to be uncompressed pictures, in binary PPM with 8
  or 16 bits a channel, which raw converters write. A camera's own raw format isn't read.
- **When does a sample agree, and how few are too few?** A sample agrees if its red, green and blue
  are each near the median sample's. Unless the user says otherwise, "near" is 16 levels out of 255,
  and a pixel is flagged if no more than half of the frames agree.

## Rules that must always hold
1. In median mode, each pixel of my picture is a color that some frame really had there: the one of
   middle brightness.
2. I get the same picture and the same map for every strip height and every order of the frames.
3. A pixel with too few agreeing samples is always flagged, and no other pixel is.
4. If more than half of my frames show the very same color at a pixel, no passer-by replaces it.
5. With outlier rejection, a sample that's far from the median never tints the average.
6. My frames are never overwritten, and a bad frame or a crash never leaves me half a picture.
7. The frames don't have to fit in memory: only a few strips of them are held at a time.
