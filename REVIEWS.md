# Reviews

## 2027-01-09, at 0952ca7

One bug was found, in a patch's kind and length. None was found in the numbering, the grouping, the spares, the verdict or Undo.

### What was tried

The built page was driven in Chromium by mouse, touch and keyboard, in windows from 360 to 1,440 px wide.

- Forty small random layouts and settings, with errors crowded at the zero angle. Places, defects, spares and the three exports matched a separate slow model after a load, a dismissal and an Undo.
- Dismissing with fills, unread lines and *Scratch it*, in two tabs, and at the 50,000 limit. Delete in each dialog, double clicks and taps where the button appears, and Undo, Redo and reloads.
- Lists with odd separators, comments, encodings and 63-bit numbers, a list cut short, 50,000 errors, a 2 MB file, and the finest and coarsest layouts.
- Through tests that weren't committed, thousands of straight scratches, crossed rings, branches and patches beside their true sizes.

### Bug: a long solid patch is called a scratch, and measures more than its diagonal

**Input.** With the usual layout and settings, load what this Python prints. It's the 4,750 sectors of a solid rectangle of 20 by 6 mm on surface 0.

```python
from math import sin, cos, tau
first = 0
for track in range(240):
    n, r = 1200 - 120 * (track // 40), 46 - (track + 0.5) * 26 / 240
    for p in range(n):
        a = tau * (p + 0.5) / n
        if abs(r * sin(a)) <= 10 and 22 <= r * cos(a) <= 28: print(first + p)
    first += 4 * n
```

**Right answer.** A spot, of about 20 to 20.9 mm. It's 3.3 times as long as it's wide, and README.md makes anything under four times a spot. It also puts a rectangular spot's length between about its long side and its diagonal.

**What the page did.** "Scratch 1", 23.8 mm, in the CSV file too. The spares and the verdict aren't affected.

**More of the same.** With 7, 30 and 34 in place of 10, 22 and 28, the patch is 14 by 4 mm, with a diagonal of 14.6. It's a scratch of 16.5 mm, whose white line leaves the middle for a corner at each end. Moved out by 8 mm, it's a spot of 14.4 mm. Of 105 random rectangles that were 3.5 to 3.75 times as long as wide, 37 weren't called spots.

### For the owner to decide

README.md allows each of these, but they could hurt a user. The worst comes first.

1. **Dismissing a fill's end removes the fill, and can pass a scratched drive.** Give the drive 100 spares, and load `24300` / `57900` / `96300` / `129900` / `163500` / `# Fill: 24300 163500 straight`: "Fail 60 over its 100". Drag from about 150,000 to 180,000, and dismiss that one sector. The scratch becomes 4 spots, with "Pass 40 of 100 left", and the filled sectors between the other four errors lose their spares. A passing notice says that the fill went, and after a reload it can't be brought back. The ticket on *Dismiss* says that a list's fills are kept.
2. **An export that's cut short loads without a warning, and can pass.** With 100 spares, `49200-49249` / `50350-50399` / `24300` fails by 227. Its export, cut to `# Bad sectors: 101` / `24300` / `492`, gives "Pass 75 of 100 left". The count in the first line is only a comment.
3. **A sector that's written as `#24300` is dropped without a warning.** `#24300` / `#57900` / `96300` gives 1 bad sector and a Pass, though `Sector #12` is reported.
4. **A sharp bend can lose nearly half its length.** A V with two arms of 15 mm, whose tips are 2 mm apart, measures 17.5 mm. README.md's example of a narrow V gives 22 to 25.
5. **On some phones, *Dismiss* covers the platter's zoom buttons.** At 390 × 664, 393 × 660 and 430 × 740, with the page at its top and a defect selected, it hides all three. A tap where *Zoom in* was dismisses the defect.
6. **An exported list doesn't say that it was edited.** Loaded again, it has no ", edited", so it can be mistaken for the test's own.
7. **Once every bad sector is dismissed, the export can't be loaded.** It's `# Bad sectors: 0`, and *Load* is disabled, though README.md lists loading an export again among the rules that always hold.
