# Reviews
The four bugs below have since been fixed, and the owner has answered each question. NOTES.md has the rules as they
stand, and README.md the limits that remain.

## 2027-01-07, at 2f5b406
Positions are (x, y). The tolerance is 63, and the tuck is the usual 32 unless it's given. A *hard line* 3 thick
inks each pixel whose center is within 1.5 of it, with no antialiasing.

### Bugs, worst first
**1. A sharp tip in hard-edged ink keeps white pixels, or gets the background's color.**
- Input: a canvas 220 by 140, with a triangle of hard lines 3 thick, at opacity 255, through (10, 10), (210, 110)
  and (200, 120). Click inside it at (195, 109), with a gap size of 6.
- Right answer: the tip is painted to its end, by rule 5. Its last pixels are (64, 39), (62, 38), (60, 37) and
  (58, 36). They aren't highlights by NOTES.md, since each is just 1 pixel of solid ink from the one before, and
  the first touches the painted (65, 40) at a corner.
- What it did: those four stay white, also with a tuck of 1000, and nothing is reported.
- With the lines at opacity 254 or 230, it leaves (65, 40) and (66, 40) too. A click on the background at (200, 20)
  then paints all six, through an unbroken line. Lines 5 thick do the same to five pixels.
- It's the usual result. With solid hard lines 2 to 5 thick, tips of 2 to 5 degrees kept white pixels in 26 to 29
  of 30 directions, and as many as 22. Antialiased tips of 3 degrees or more were clean, but for one pixel at times.

**2. Where several lines stop short of a junction, a gap's end can be reported in the wrong place.**
- Input: a canvas 100 by 100, with four solid lines 1 thick: (0, 64) to (26, 64), (74, 44) to (99, 44), (44, 0) to
  (44, 42), and (56, 58) to (56, 99). Click (17, 17), with a gap size of 31 and a tuck of 0.
- Right answer: the fill's bare edge runs from (44, 43), by way of (53, 56), to (27, 63). bucket.h says that a gap's
  points are "the region's last pixels at the two ends of the opening", so they're (44, 43) and (27, 63).
- What it did: it reported one gap, from (51, 50) to (27, 63). The first point is 9 pixels from any ink, and nothing
  points to the line that ends at (44, 42). It's rare: 16 ends were off the ink, in 31,640 gaps of random sketches.

### For the owner to decide
These follow NOTES.md, or fall where README.md says that the proofs stop, but they could hurt.
1. **May the background take a hair's tip, through a break that's narrower than the gap size?** On a canvas 340 by
   100, draw a triangle of hard lines 3 thick through (20, 50), (320, 30) and (320, 70). Erase columns 90 to 99 in
   rows 0 to 49, which makes a break of 10. At a gap size of 12 and a tuck of 0, a click on the background at
   (150, 12) paints 233 pixels of the hair, which is all of it up to x = 101. A click in the hair leaves those. The
   gap is reported across the hair, and not at the break. A break of 3 can lose 62 pixels this way, and one of 18
   at a gap size of 20 can lose 960. With that break in columns 150 to 167, neither click fills the tip's 968
   pixels. This is close to the very job that SPEC.md describes, and README.md's Limits don't list it.
2. **Should ink that's nearly solid protect highlights?** Only opacity 255 does. On a canvas 60 by 60, ink the square
   from (10, 10) to (49, 49). From (16, 16) to (43, 43), leave bare each pixel whose x and y both leave a remainder
   under 2 when divided by 4. At a gap size of 6, a click at (2, 2) paints none of those 196 if the ink is 255, and
   all of them if it's 254, through an outline 6 thick. Scanned ink is seldom exactly 255.
3. **May a spread cross an unbroken line into a thin strand?** On a canvas 80 by 40 with solid columns 30, 31, 37 and
   38, at a gap size of 8, a click at (5, 20) with a spread of 3 paints 80 of the strand's 200 pixels. That's what
   the ticket asks, but a wider neighbor is spared. It belongs with the open question in NOTES.md.
4. **Is 5 s "a few seconds"?** On an A4 page where a random tenth of the pixels are ink, a click in a clean box 291
   wide takes 0.5 s at a gap size of 6, and 5.4 s with a spread of just 3. With 20,000 specks of dust, a click at a
   gap size of 300 takes 12 s with no spread, where README.md's slowest click is about 5 s.

### What was tried
All of it was through the released C library, from C++ callers that aren't committed. Nothing panicked.
- About 15,000 small random drawings, with a click on every pixel of paper. Areas never overlapped or
  fell into islands, a lasso filled just the areas inside it, and a drag filled the paper that its clicks did, with a
  spread too. Counts and bounds were exact. With a tuck, a drag and its clicks rarely differed, by a few pixels.
- 2,250 larger sketches at gap sizes up to 51, with spreads checked by measuring to each pixel.
- Slanted gaps at each size up to 39. None that was too narrow leaked, and none stayed closed beyond 1.4 pixels wider.
- Thin strands with a break in the side or the end. NOTES.md's "half as wide again" is a little generous for a break
  in the end: at a gap size of 16, a strand 14 wide is painted through a break of 9.
- Tips at 30 directions, in hard and soft ink. README.md's examples, which print what they say. Its limits on corners,
  wide breaks, shading and pinholes, which are as it says.
- Four threads at once, no points, the extreme coordinates, and the largest gap size, tuck and spread together.
- A4 pages of noise, dust, hatching and gray, in 16 s at worst. A blank canvas 65,536 square took 21 s and 6 GB, and
  one 2^29 by 8 took 33 s and 11 GB. One more row than the first is refused.

## 2027-01-07, a second review, at 2b5c352
This looked where the first didn't. The code is the same, so the first review's bugs still stand. The tolerance, the
tuck and a *hard line* are as above.

### Bugs, worst first
**1. A long, slender tip is cut off and left white, though its lines have no break.**
- Input: a canvas 525 by 40, with a triangle of hard lines 3 thick, at opacity 255, through (10, 10), (510, 11) and
  (510, 29). Its tip is about 2 degrees. Click inside it at (500, 20), with a gap size of 6.
- Right answer: all 3,095 pixels of paper that are connected to the click are painted, by rule 5, and no gap is
  reported. The outline is closed, and the lines only converge. Each other gap size from 2 to 12 paints them all.
- What it did: it left 552 of them white, which is all of the tip from x = 103 to 260. It reported a gap from
  (261, 13) to (260, 17), straight across the hair. A tuck of 1000 or a spread of 3 leaves the same 552.
- This isn't the first review's bug 1, which is a few enclosed pixels. Antialiased ink does it too. With
  `Canvas::stroke` lines 3 thick through (10, 10), (525, 15) and (525, 33), on a canvas 540 by 45, a click at
  (515, 24) with a gap size of 8 leaves 931 of 2,962 pixels.
- How often: of antialiased tips that lie within about 5 degrees of level, at gap sizes 2 to 12, it cut off 35% at
  half a degree, 8% at 1 degree, under 1% at 2, and none at 3. Of curved locks 600 or 1,200 pixels long, at any
  angle, it cut off 6 of 2,000, and the worst lost 11,185 pixels. Locks 150 or 300 long were all filled.
  Neither README.md nor NOTES.md gives a least angle for a tip.

**2. The tuck crosses an unbroken line into a band of shading that's a little wider than the tuck.**
- Input: a canvas 130 by 40. Columns 30 to 32 are a line of opacity 230, and columns 33 to 67 are shading of opacity
  100. The rest is bare. Click (5, 5), with a gap size of 6.
- Right answer: nothing right of column 32 is painted. NOTES.md says that the tuck doesn't cross a line to shading
  that's at least 7 pixels across, if the line is at least 32 more opaque. With the shading one column wider, or a
  tuck of 31, the color does stop in the line.
- What it did: it painted columns 33 to 35 too, which is a stripe of 120 pixels that shows through the shading on
  the wrong side of the line.
- It happens when the band is 1 to 3 pixels wider than the tuck, and has paper on its far side. It did so behind a
  solid line 1 thick, and a line of opacity 200 that's 6 thick. Behind an antialiased black line 2 thick, bands 2 or
  3 wider did it at each slope and tuck that was tried. A solid hard line 2 thick held, and a widening shadow was clean.

### For the owner to decide
1. **Should a break be closed when there's shading behind it?** On a canvas 120 by 100, make columns 38 to 41 solid,
   and all that's right of them shading of opacity 100. Erase the line in row 50 alone. At a gap size of 12, a click
   at (5, 5) goes through that break of 1, and paints a triangle of 1,024 pixels under the shading, as far as
   x = 73. No gap is reported. Shading isn't an open area, so rule 1 allows it, but it looks just like a leak.
2. **May a shaded hair's tip take the background's color, through unbroken lines?** On a canvas 340 by 100, shade a
   triangle through (20, 50), (320, 30) and (320, 70) at opacity 100, and outline it with antialiased lines 2 thick.
   At a gap size of 6, a click at (5, 5) paints 10 pixels of the shading in its tip, or 50 if the lines are 230.
   NOTES.md calls pale ink that thin a crease, though here it's the end of a wide patch.

### What was tried
All of it was through the released C library, from C++ callers that aren't committed. Nothing panicked.
- 12,580 clicks on random curved sketches, each done again with interleaved and padded layers, a random selection,
  kept colors and a spread. Every pixel and count agreed. Of 13,732 gaps, 4 were over 2 pixels longer than the gap
  size, and none was a tenth longer.
- The same clicks on a mirrored drawing. In 3% of them, over 100 pixels differed. The two that differed most were
  clicks on the very line where two areas meet. The rest weren't looked into.
- About 15,000 closed tips, straight and curved, of half a degree to 10 degrees, which found bug 1.
- Bands of shading up to 69 wide, which found bug 2. Grainy pencil lines 4 to 30 thick, where the two sides' colors
  never overlapped, and left 1 pixel bare at most.
- 18,000 calls in a row, and 9,000 regions found on short-lived threads and then painted and freed on another.
  Memory didn't grow. The library also works from inside a shared object, as a plug-in would use it.
- A strip 1,600 by 60,000 took 1 to 3 s at gap sizes 8 and 60, and 29 s at 1,500. On A4, a gesture of 100,000
  points took 1.4 s at most, one over screentone under 4 s, and gap sizes of 1,000 to 4,900 under 10 s.
