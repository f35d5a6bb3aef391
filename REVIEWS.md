# Reviews
The five bugs below have been fixed, and so has `--mark-size` with small far marks. The other gaps
are still there.

## 2027-01-07, second review, at 86b3aae
Two more bugs, both in the search, in sharp photos from a close camera. They may share a cause. The
first gives a wrong scale with exit code 0. The code hasn't changed since the review below, so its
bugs are still open.

**Tried, with nothing wrong:**
- 580 grids against an exact model, and all 65,536 sample values through a fit that moves nothing.
- 10,000 runs with the thinnest marks that are allowed, at every size. None panicked.
- About 70 spellings of options, numbers and file names, and reports appended to a stream.
- A photo that's replaced or rewritten during the run, and a save that's interrupted or cut short.
- A 100-megapixel photo with two bytes to a sample, which takes 4 seconds.

**The search** got about 4,600 simulated photos, all sharp, with square marks, noise, dark tables,
other sheets and `--printed` layouts, bunches of berries, and cameras at several distances. A few
sheets with skewed `--printed` marks weren't found, which I didn't follow up. None was a real photo.

`phone.py` is `photo.py`, from the end of this file, with this in place of its `see`. The camera is
420 mm from the sheet's centre, about where a phone is when the sheet fills its frame, and `TURN` is
now the direction of the tilt. Run each photo with
`--sheet 290x420 --inset 10 --dpi 100 -o flat.ppm`.

```python
def see(x, y):
    axis = cmath.rect(1, math.radians(turn))
    p = complex(x - 145, y - 210) * axis
    y = cmath.rect(p.imag, math.radians(tilt))
    return 1200 + 1200j + complex(p.real, y.real) / axis * 1500 / (420 + y.imag)
```

### Bugs
**1. At a tilt of 25 degrees, a berry in a bunch is taken for a mark that's in plain view.**
- Input: `phone.py 25 35 0.3 30,40,5.5 {22..54..8},{50..82..8},4`. That's one 5.5 mm berry and 25
  of 4 mm, all well inside the marks and clear of them.
- Right: use the mark at 624,344, or list both sets and stop. README.md says that it takes the
  outermost four of one size, and no nearby look-alike when it has found all four marks. It does
  find that mark, since it lists it if the 4 mm berries are left out. NOTES.md's limit of 20 spots
  is for rivals and for marks inside other spots, and these marks are the outermost four.
- Seen: exit code 0, with `top left mark at 732.05303,505.679924`, so that corner is 36 mm out.
- `--mark-size 6` doesn't prevent it. With that option,
  `phone.py 25 35 0.3 25,30,6 {17..49..8},{40..72..8},5` exits with 0, and takes a 5 mm berry at
  670,502, which is 31 mm out. Both photos come out right at a tilt of 20.

**2. The search misses a clean, upright sheet that's tilted by 25 to 30 degrees.**
- Input: `phone.py 25 35 0.3` or `phone.py 30 0 0.3`, which have nothing but the four marks.
- Right: a picture. SPEC.md says that every photo is tilted, and neither README.md nor NOTES.md
  limits the tilt. It finds the marks if it's given `--mark-size 6`, which is optional. Unlike bug 3
  below, the sheet isn't turned.
- Seen: exit code 1, with `four matching corner marks weren't found`. With tilts in random
  directions, that happened in none of 45 photos at 20 degrees, 41 of 54 at 25, and 49 of 56 at 30.
- With a bunch of berries, neither the size nor check marks help. Add `40,160,6 262,283,6` to bug
  1's second photo, and give `--mark-size 6 --check 40,160 --check 262,283`. It says that no four
  marks were found that every check mark passes by, though they pass with
  `--marks 624,344 1746,444 1551,1721 741,1835`.

### For the owner to decide
- **A mark that's touched by a seed, or partly covered, is used off its centre,** with exit code 0.
  `photo.py 0 0 0.3 13.6,10,3.5` moves that corner by 0.8 mm, and so does a label over a third of
  the mark's width. Two check marks far from that corner passed the label. README.md only warns of
  a mark that's missed.
- **`--mark-size` also fails in sharp photos whose far marks are small,** much as in bug 2 below.
  With `--mark-size 6`, the clean, sharp `phone.py 40 5 0.3` is refused. In 3-megapixel photos
  tilted by 25 to 40 degrees, a check mark that's printed near a corner, but isn't given by
  `--check`, was taken for that corner in 22 of 150, with exit code 0. At 12 megapixels, that
  happened in none of 150.

## 2027-01-07, at 5f9096c
Three bugs, all in the search. The first two give a wrong scale with exit code 0.

**Tried, with nothing wrong:**
- 3,000 random runs with `--marks`, against an exact model of the fit, the blend, infinity and the
  margin, at maxvals from 1 to 65535.
- About 60 runs of odd options and places for `-o` and `--report`: links, pipes, closed streams, a
  full device, long names, and the program piped into itself.
- 7,000 dots in a 24-megapixel photo with twelve check marks, which takes under a second.

**The search** got about 13,000 simulated photos, with tilt, turns, berries, weights, charts, blur
and uneven light. None was a real photo.

Each case below is a photo from the script at the end, whose four 6 mm marks are all in plain view.
`BLUR` is a Gaussian's sigma in pixels, and a mark is about 22 pixels across. Run it with
`--sheet 290x420 --inset 10 --dpi 100 -o flat.ppm`. `CHECKS` is `--check 40,160 --check 262,283`.

### Bugs
**1. In a slightly soft photo, a berry is taken for a mark that's in plain view.**
- Input: `photo.py 25 0 1.5 288,3,6`, which has one berry 11 mm from the top right mark.
- Right: use the mark at 1767,438, or list both sets and stop. README.md says that it stops if
  another four could be the marks, and takes no nearby look-alike when it has found all four. It
  does find all four without the berry, and does stop with a blur of 0.3.
- Seen: exit code 0, with `top right mark at 1804.194954,407.33945`, so that corner is 11 mm out.
- With a look-alike within 15 mm each way of a mark, in 3-megapixel photos with a blur of 1 or 1.5,
  this happened in 9 of 400 in even light, and in 40 of 400 with one side at 40% of the light. It
  also happened at 12 megapixels with a blur of 3. `CHECKS` gets the case above right, if they're
  printed.

**2. In a slightly soft photo, `--mark-size` rules out the true marks, and takes larger spots.**
- Input: `photo.py 0 0 1.5 10,25,7 280,25,7 280,395,7 10,395,7`, with `--mark-size 6`.
- Right: the 6 mm marks, as with a blur of 0.3. By rule 8, a spot that's over a tenth off the size
  is never used. These are 7 mm, and 7.3 mm as they flatten the sheet.
- Seen: exit code 0, with the 7 mm spots as the corners (`top left mark at 710.050847,528.605327`,
  for 710,474), so the picture is 8% too tall. Without `--mark-size` it lists both sets and stops,
  so the option that README.md advises is what makes the picture wrong.
- With no other spots, `photo.py 0 0 1.5` and `--mark-size 6` is refused with `four corner marks
  weren't found`, though `--mark-size 5.5` works. So is a 24-megapixel photo with a blur of 3, whose
  marks are about 58 pixels across. Check marks of the right size are refused in the same way.

**3. The search misses a clean sheet that's tilted, and turned by about 40 to 45 degrees.**
- Input: `photo.py 25 40 0.3`, which has nothing but the four marks.
- Right: a picture. They're the outermost four of one size, NOTES.md only asks for a photo to be
  turned upright past 45 degrees, and `--marks` accepts those four.
- Seen: exit code 1, with `four matching corner marks weren't found`.
- Check marks, which should work any way round, fail too if the sheet has many berries, though all
  are well inside the marks: `photo.py 20 45 0.3 40,160,6 262,283,6 {60..228..28},{45..365..40},6`
  with `--mark-size 6` and `CHECKS`. Turns of 40 and 50 work.

### Known gaps, for the owner to decide
README.md or NOTES.md allows each of these. I saw each one, and it could hurt a user.
- **Weights far outside the sheet are taken for the marks, with exit code 0,** even with
  `--mark-size 6`: `photo.py 0 0 0.3 -60,-80,9 350,-80,9 350,500,9 -60,500,9`. Everything comes out
  a third too small. The marks enclose under half as much, so they're no rival. Check marks
  catch it.
- **A report can be left beside a picture of another scale.** Make a picture and its report at 30
  dpi, and then the picture alone at 60: the report still says 30. Two runs at once with the same
  `-o` and `--report` left a mismatched pair in 38 of 150 tries.
- **When it lists two sets, both can be wrong,** though README.md says to pass one to `--marks`.
  That happened with two sheets side by side, and in 3 of 250 photos with berries near the marks.
- **A berry of the marks' size stands in for a hidden mark,** with exit code 0. Check marks
  catch it.
- **A sheet that's upside down, or nearly square and on its side, is written as it lies.** One of
  290 by 320 mm came out with its sides 11% off. One check mark doesn't catch a sheet that's upside
  down, if a berry is just opposite it.
- **A chart of 24 dark patches beside a corner hides the marks,** even with `--mark-size 6` and
  `CHECKS`: `photo.py 0 0 0.3 40,160,6 262,283,6 {310..343..11},{-20..35..11},6`. The message blames
  the options.
- **`2>> photo.ppm` adds the report to the photo,** which then can't be read.

### photo.py
```python
import cmath, math, sys  # python3 photo.py TILT TURN BLUR X,Y,DIAMETER ... > photo.ppm
tilt, turn, blur = map(float, sys.argv[1:4])
def see(x, y):
    y = cmath.rect(y - 210, math.radians(tilt))
    scale = cmath.rect(2250 / (620 + y.imag), math.radians(turn))
    return 1200 + 1200j + complex(x - 145, y.real) * scale
photo = bytearray([231]) * (2400 * 2400 * 3)
for disc in ["10,10,6", "280,10,6", "280,410,6", "10,410,6"] + sys.argv[4:]:
    x, y, d = map(float, disc.split(","))
    mid = see(x, y)
    rim = [see(x + d / 2 * math.cos(i / 50), y + d / 2 * math.sin(i / 50)) for i in range(315)]
    for u in range(int(mid.real) - 30, int(mid.real) + 30):
        for v in range(int(mid.imag) - 30, int(mid.imag) + 30):
            p, at = complex(u, v), (v * 2400 + u) * 3
            edge = min(rim, key=lambda q: abs(q - p))
            out = math.copysign(abs(edge - p), abs(p - mid) - abs(edge - mid))
            light = 0.8 - 0.785 * math.erfc(out / blur / 2**0.5) / 2
            photo[at : at + 3] = [min(photo[at], round(269 * light ** (1 / 2.4) - 14))] * 3
sys.stdout.buffer.write(b"P6 2400 2400 255\n" + photo)
```
