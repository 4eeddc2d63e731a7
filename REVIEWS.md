# Reviews

## 2027-01-07, at 2f5b406
Positions are (x, y). The tolerance is 63, and the tuck is the usual 32 unless it's given. A *hard line* 3 thick
inks each pixel whose center is within 1.5 of it, with no antialiasing.

### Bugs, worst first
**1. A sharp tip in hard-edged ink keeps white pixels, or gets the background's color.**
- Input: a canvas 220 by 140, with a triangle of hard lines 3 thick, at opacity 255, through (10, 10), (210, 110)
  and (200, 120). Click inside it at (195, 109), with a gap size of 6.
- Right answer: the tip is painted to its end, by rule 5. Its last pixels are (64, 39), (62, 38), (60, 37) and
  (58, 36). They aren't highlights by NOTES.md, since each is just 1 pixel of solid ink from the one before, and
  the first touches the painted (65, 40) at a corner.
- What it did: those four stay white, also with a tuck of 1000, and nothing is reported.
- With the lines at opacity 254 or 230, it leaves (65, 40) and (66, 40) too. A click on the background at (200, 20)
  then paints all six, through an unbroken line. Lines 5 thick do the same to five pixels.
- It's the usual result. With solid hard lines 2 to 5 thick, tips of 2 to 5 degrees kept white pixels in 26 to 29
  of 30 directions, and as many as 22. Antialiased tips of 3 degrees or more were clean, but for one pixel at times.

**2. Where several lines stop short of a junction, a gap's end can be reported in the wrong place.**
- Input: a canvas 100 by 100, with four solid lines 1 thick: (0, 64) to (26, 64), (74, 44) to (99, 44), (44, 0) to
  (44, 42), and (56, 58) to (56, 99). Click (17, 17), with a gap size of 31 and a tuck of 0.
- Right answer: the fill's bare edge runs from (44, 43), by way of (53, 56), to (27, 63). bucket.h says that a gap's
  points are "the region's last pixels at the two ends of the opening", so they're (44, 43) and (27, 63).
- What it did: it reported one gap, from (51, 50) to (27, 63). The first point is 9 pixels from any ink, and nothing
  points to the line that ends at (44, 42). It's rare: 16 ends were off the ink, in 31,640 gaps of random sketches.

### For the owner to decide
These follow NOTES.md, or fall where README.md says that the proofs stop, but they could hurt.
1. **May the background take a hair's tip, through a break that's narrower than the gap size?** On a canvas 340 by
   100, draw a triangle of hard lines 3 thick through (20, 50), (320, 30) and (320, 70). Erase columns 90 to 99 in
   rows 0 to 49, which makes a break of 10. At a gap size of 12 and a tuck of 0, a click on the background at
   (150, 12) paints 233 pixels of the hair, which is all of it up to x = 101. A click in the hair leaves those. The
   gap is reported across the hair, and not at the break. A break of 3 can lose 62 pixels this way, and one of 18
   at a gap size of 20 can lose 960. With that break in columns 150 to 167, neither click fills the tip's 968
   pixels. This is close to the very job that SPEC.md describes, and README.md's Limits don't list it.
2. **Should ink that's nearly solid protect highlights?** Only opacity 255 does. On a canvas 60 by 60, ink the square
   from (10, 10) to (49, 49). From (16, 16) to (43, 43), leave bare each pixel whose x and y both leave a remainder
   under 2 when divided by 4. At a gap size of 6, a click at (2, 2) paints none of those 196 if the ink is 255, and
   all of them if it's 254, through an outline 6 thick. Scanned ink is seldom exactly 255.
3. **May a spread cross an unbroken line into a thin strand?** On a canvas 80 by 40 with solid columns 30, 31, 37 and
   38, at a gap size of 8, a click at (5, 20) with a spread of 3 paints 80 of the strand's 200 pixels. That's what
   the ticket asks, but a wider neighbor is spared. It belongs with the open question in NOTES.md.
4. **Is 5 s "a few seconds"?** On an A4 page where a random tenth of the pixels are ink, a click in a clean box 291
   wide takes 0.5 s at a gap size of 6, and 5.4 s with a spread of just 3. With 20,000 specks of dust, a click at a
   gap size of 300 takes 12 s with no spread, where README.md's slowest click is about 5 s.

### What was tried
All of it was through the released C library, from C++ callers that aren't committed. Nothing panicked.
- About 15,000 small random drawings, with a click on every pixel of paper. Areas never overlapped or
  fell into islands, a lasso filled just the areas inside it, and a drag filled the paper that its clicks did, with a
  spread too. Counts and bounds were exact. With a tuck, a drag and its clicks rarely differed, by a few pixels.
- 2,250 larger sketches at gap sizes up to 51, with spreads checked by measuring to each pixel.
- Slanted gaps at each size up to 39. None that was too narrow leaked, and none stayed closed beyond 1.4 pixels wider.
- Thin strands with a break in the side or the end. NOTES.md's "half as wide again" is a little generous for a break
  in the end: at a gap size of 16, a strand 14 wide is painted through a break of 9.
- Tips at 30 directions, in hard and soft ink. README.md's examples, which print what they say. Its limits on corners,
  wide breaks, shading and pinholes, which are as it says.
- Four threads at once, no points, the extreme coordinates, and the largest gap size, tuck and spread together.
- A4 pages of noise, dust, hatching and gray, in 16 s at worst. A blank canvas 65,536 square took 21 s and 6 GB, and
  one 2^29 by 8 took 33 s and 11 GB. One more row than the first is refused.
