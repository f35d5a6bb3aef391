# Notes

## Rules that must always hold
1. The picture is true to scale: each pixel shows the spot of the sheet that its position says. Its
   width and height are the sheet's size times the resolution, rounded down. If either comes to
   less than one, the run is refused.
2. Marks are used in the order that I gave them, or refused. They're refused unless they go
   clockwise from the top left, don't fold the sheet, and have no three nearly in a line.
3. I get no picture if any of its pixels would come from infinity, or from over a millionth of a
   pixel past the margin. I'm never refused for a source that's within the margin.
4. A photo is read only if it's a binary PPM with a maxval from 1 to 65535 and exactly width times
   height times three samples.
5. Colours are blended in linear light, and every written sample is from 0 to the output's maxval.
6. A run never harms my photo, and one that's refused writes nothing.
7. A report is written only after its picture, gives that picture's size and scale, and changes no
   byte of it.
8. If I give the marks' size, the search never uses a spot that measures over a tenth off it, as a
   corner or as a check mark. A spot's size is the diameter of a disc of its area, as the four
   corners in question would flatten it, the way round that's used.
9. Each check mark is on the sheet, and over twice the tolerance from every other printed mark.
10. I get no picture unless every check mark passes by the very fit that makes the picture, which
    the four corner marks alone decide. One passes if its miss, rounded to a thousandth of a
    millimetre, is at most the tolerance. Four spots whose check marks fail every way round are
    never chosen, and are never a rival.
11. A sheet is turned only if the search, without `--upright`, finds that my check marks pass that
    way round and no other. I get no picture of a sheet that seems to lie on its side, unless it
    finds just one such way, or I say that it's upright.
12. In an ordinary photo, as README.md describes it:
    - The search uses my four marks or lists them as one of its two sets, if every other spot lies
      inside them, however many there are.
    - A look-alike beside a mark is never used in its place.
    - Any spot within the limits of width and blur measures within a twentieth of its true size.

## Other rules that a user would notice
**Numbers and marks**
- Sizes, resolutions and the tolerance have at most six decimal places, and marks are rounded to
  six. None may be over ten billion, and neither side of the picture may be over 2,147,483,647
  pixels.
- The top left mark is the one with the least x + y, and the higher of two that tie. So a photo
  stops being upright at a turn of 45 degrees.
- Three marks are nearly in a line when their triangle's height is under a hundredth of its longest
  side.
- A sheet seems to lie on its side if the marks look wide where the printed ones are tall, or the
  reverse, and that's a stretch of over 1.3.

**The picture**
- A pixel's source is that of its centre. The photo ends half a pixel past its outer pixels'
  centres, and a source in the margin takes the colour of the nearest edge.
- The margin is a straight-line distance, in floats that are rounded to 11 decimal places. So
  rounding can still decide for a source that's a millionth past it to about that many places.
- Depth is measured against the top left mark's. Under a billionth of that is infinity, which no
  margin allows, and a place in the photo that's over a billion times as deep is on the horizon.
- A grid line is one pixel wide, in the pixel that its millimetre falls in.

**Spots**
- A spot's area and centre go by the light that it takes from the paper around it, so a pixel that's
  partly inked counts in part.
- The search passes over a spot that isn't darker than half the paper's level, and over dust, which
  in a small photo is anything under 5 pixels across. A spot is dust only if it's too small both by
  its measured area and by its count of dark pixels.
- The paper around a spot has to have twice the level of its middle. Part of it may have less, if
  that's at least 0.6 of its brightest level, since that may be a shadow.

**The search**
- The marks have to enclose two thirds as much as the largest four spots whose areas in the photo
  are within a ratio of 4, so that a colour chart can't stand in for them. One outer set of four is
  left out of that as weights: with `--mark-size`, if none of them has that size, and with
  `--check`, if the check marks or the size rule them out.
- The spots near a corner are the 20 nearest, and the 4 nearest that have half to twice its area.
- Another four are a rival if they enclose at least half as much, and match in size to within a
  tenth or as well as the chosen four do. They're looked for near the corners, or among all the
  spots if they differ in just one corner.
- With `--mark-size` or `--check`, marks that lie inside other spots are looked for near the
  corners too. With the size alone, their areas then have to match to within a tenth. With any
  number of check marks they have to match as a rival's would, unless just one of them is behind
  another spot.
- Rivals are listed from the photo's top left, as `--marks` takes them.

**Check marks**
- A miss is worked out in floats, so one that's halfway between thousandths may round either way.
- A spot is one of the four corners, and so can't be a check mark, if a disc of its area covers that
  corner's place in the photo. So marks that I give needn't be at their spots' very centres.

**Which refusal comes first**
- A report that would go to the photo or to the picture's place is refused before the photo is read.
- Rivals are refused before the way up is.
- The last two refusals are for a check mark that fails with `--marks`, and then for a sheet that
  seems to lie on its side. Both come before a save is tried, so they exit with 1 even if the output
  couldn't be written.

**Files**
- A comment in a photo's header counts as the line break that ends it, even just after the maxval.
- Two places are the same if they're one file or stream, even one that isn't there yet. So `-o -`
  and `--report -` are refused if standard output is the photo. Standard error isn't checked, so
  don't send it there.
- If two places only show as the same once the picture is saved, as with two new names on a disk
  that ignores case, the picture stays and the report isn't written, which exits with 3.
- Once the picture is written, standard error gets the summary, even if `--report` then fails.
- If a pipe's reader has gone, `--report -` exits with 3, but `--report /dev/stdout` exits with 141,
  as `-o -` does.
- A run that's interrupted while it saves leaves a hidden `.NAME.….saving~` file, until the next
  save of that name.
- The picture and the report are saved one at a time, and runs don't take turns. So a run that's
  interrupted between the two, or two at once with the same `-o` and `--report`, can leave one run's
  picture beside another's report.
