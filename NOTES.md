# Notes

## Open questions about the spec
- What does it take for a mark to be in plain view, in an ordinary photo? I took it to be a solid
  disc or square, darker than half the paper's level, with its own radius of clear paper around it.
  A berry that's closer can still hide a mark, and may then be used in its place.

## Rules that must always hold
1. The picture is true to scale: each pixel shows the spot of the sheet that its position says.
2. Its width and height are the sheet's size times the resolution, rounded down, and at least one.
3. Marks are used in the order that I gave them, or refused. They're refused unless they go
   clockwise from the top left, don't fold the sheet, and have no three nearly in a line.
4. I get no picture if any of its pixels would come from infinity, or from over a millionth of a
   pixel past the margin. I'm never refused for a source that's within the margin.
5. A photo is read only if it's a binary PPM with a maxval from 1 to 65535 and exactly width times
   height times three samples.
6. Colours are blended in linear light, and every written sample is from 0 to the output's maxval.
7. A run never harms my photo, and one that's refused writes nothing.
8. If I give the marks' size, the search never uses a spot that's more than a tenth off it, as a
   corner or as a check mark. A spot's size is the diameter of a disc of its area, as the four
   corners in question would flatten it, the way round that's used.
9. I get no picture of a sheet that seems to lie on its side, unless I say that it's upright, or the
   search tries all four ways round and my check marks pass in just one.
10. I get no picture unless every check mark passes, by the very fit that makes the picture. One
    passes if its miss, rounded to a thousandth of a millimetre, is at most the tolerance.
11. Check marks never bend the fit: the four corner marks alone decide it.
12. A sheet is turned only if its check marks pass that way round and no other. It's never turned
    with `--marks` or `--upright`.
13. Four spots whose check marks fail every way round are never chosen, and are never a rival.
14. Each check mark is on the sheet, and over twice the tolerance from every other printed mark.
15. A report is written only after its picture, and gives that picture's size and scale.
16. The picture is the same, byte for byte, with or without `--report`.
17. In an ordinary photo, as README.md describes it, the search uses my four marks or lists them as
    one of its two sets, if every other spot lies inside them, however many there are.
18. In an ordinary photo, a look-alike beside a mark is never used in its place.
19. In an ordinary photo, any spot within the limits of width and blur measures within a twentieth
    of its true size. Rule 8 goes by that measure.

## Other rules that a user would notice
- A run is refused if a side rounds down to no pixels, since padding it wouldn't be true to scale.
- The top left mark is the one with the least x + y, and the higher of two that tie. So a photo
  that's turned by more than 45 degrees has to be turned upright first, unless check marks turn it.
- Three marks are nearly in a line when their triangle's height is under a hundredth of its longest
  side.
- Four marks always have a reprojection error of 0, apart from rounding, so it can't show that one
  is misplaced.
- The margin is in the photo's pixels, and is 0 by default.
- A pixel's source is that of its centre. The photo ends half a pixel past its outer pixels'
  centres, and the margin is a straight-line distance from there.
- That distance is worked out in floats and rounded to 11 decimal places, so rounding can still
  decide for a source that's a millionth past the margin to about that many places.
- The margin that a refusal suggests is enough.
- A source within the margin takes the colour of the photo's nearest edge.
- A spot beyond the horizon is refused like one at infinity, whatever the margin. A depth under a
  billionth of the top left mark's counts as infinity.
- Printed marks have to be on the sheet, and follow the same rules of order as those in the photo.
- Sizes, resolutions and the tolerance have at most six decimal places, and marks are rounded to
  six. None may be over ten billion, and neither side of a PPM may be over 2,147,483,647 pixels.
- A photo is refused if a sample is above its maxval, or if anything follows its last sample.
- A comment in a photo's header counts as the line break that ends it, even just after the maxval.
- `-o -` and `--report -` are refused if standard output is the photo. Standard error isn't checked,
  so don't send it there.
- A run that's interrupted while it saves leaves a hidden `.NAME.….saving~` file, until the next
  save of that name.
- A grid line is one pixel wide, in the pixel that its millimetre falls in.
- The search passes over spots that are under 5 pixels across, or under 1/200 of the photo's shorter
  side, and those that aren't darker than half the paper's level. A spot is that small only if both
  its measured area and its count of dark pixels are.
- A spot's area and centre go by the light that it takes from the paper around it, so a pixel that's
  partly inked counts in part.
- The paper around a spot has to have twice the level of its middle. Part of it may have less, if
  that's at least 0.6 of its brightest level, since that may be a shadow.
- The search refuses to choose if another four spots enclose at least half as much as the outermost
  four, and match in size to within a tenth or as well as those do. It looks for them among the 20
  spots nearest each corner, and the 4 nearest that have half to twice that corner's area. If they
  differ in just one corner, it looks at every spot.
- The marks have to enclose two thirds as much as any spots of a like size do, so that a colour
  chart can't stand in for them. Spots are of a like size if their areas in the photo are within a
  ratio of 4. With `--mark-size`, one outer set of four that are all of another size is left out of
  that. With `--check`, so is one outer set that the check marks or the size rule out.
- With `--mark-size`, marks that lie inside other spots of nearly their size are looked for among
  those same spots near each corner. Their areas then have to match each other to within a tenth.
- With `--check`, marks that lie inside other spots are looked for among those too. Their areas
  then have to match as a rival's would, unless just one of them is behind another spot.
- The search looks just as hard with one check mark as with several.
- A sheet seems to lie on its side if the marks look wide where the printed ones are tall, or the
  reverse, and that's a stretch of over 1.3. Any other reason to refuse the run comes first, but
  it's refused before a save is tried, so it exits with 1 even if the output couldn't be written.
- With `--marks`, a check mark that fails is reported after every other reason to refuse the run,
  except that the sheet seems to lie on its side.
- A miss is worked out in floats, so one that's halfway between thousandths may round either way.
- A place in the photo counts as on the horizon if it's over a billion times as deep as the top left
  mark.
- A spot is one of the four corners, and so can't be a check mark, if a disc of its area covers that
  corner's place in the photo. So marks that I give needn't be at their spots' very centres.
- Rivals are refused before the way up is, and are listed from the photo's top left, as `--marks`
  takes them.
- `--report` replaces any file but the photo. That's refused with 2, by rule 7.
- The picture and the report go to the same place if they're one file or stream, by any path or
  link, even if the file isn't there yet. That's refused before the photo is read.
- If that only shows once the picture is saved, as with two new names on a disk that ignores case,
  the picture stays and the report isn't written, which exits with 3.
- Once the picture is written, standard error gets the usual report, even if `--report` then fails.
- If a pipe's reader has gone, `--report -` exits with 3, but `--report /dev/stdout` exits with 141,
  as `-o -` does.
- An older report stays until a new one replaces it whole. So it can be left beside a newer picture,
  if the report can't be written or the run is interrupted between the two.
- Runs don't take turns, so two at once with the same `-o` and `--report` can leave one's picture
  and the other's report.
