# Reviews

Each point in the two reviews of 2027-01-09 has since been fixed, or settled by the owner. README.md gives those that stay, under Dismissing and Known limits.

## 2027-01-09, at 0952ca7

One bug was found, in a patch's kind and length. None was found in the numbering, the grouping, the spares, the verdict or Undo.

### What was tried

The built page was driven in Chromium by mouse, touch and keyboard, in windows from 360 to 1,440 px wide.

- Forty small random layouts and settings, with errors crowded at the zero angle. Places, defects, spares and the three exports matched a separate slow model after a load, a dismissal and an Undo.
- Dismissing with fills, unread lines and *Scratch it*, in two tabs, and at the 50,000 limit. Delete in each dialog, double clicks and taps where the button appears, and Undo, Redo and reloads.
- Lists with odd separators, comments, encodings and 63-bit numbers, a list cut short, 50,000 errors, a 2 MB file, and the finest and coarsest layouts.
- Through tests that weren't committed, thousands of straight scratches, crossed rings, branches and patches beside their true sizes.

### Bug: a long solid patch is called a scratch, and measures more than its diagonal

**Input.** With the usual layout and settings, load what this Python prints. It's the 4,750 sectors of a solid rectangle of 20 by 6 mm on surface 0.

```python
from math import sin, cos, tau
first = 0
for track in range(240):
    n, r = 1200 - 120 * (track // 40), 46 - (track + 0.5) * 26 / 240
    for p in range(n):
        a = tau * (p + 0.5) / n
        if abs(r * sin(a)) <= 10 and 22 <= r * cos(a) <= 28: print(first + p)
    first += 4 * n
```

**Right answer.** A spot, of about 20 to 20.9 mm. It's 3.3 times as long as it's wide, and README.md makes anything under four times a spot. It also puts a rectangular spot's length between about its long side and its diagonal.

**What the page did.** "Scratch 1", 23.8 mm, in the CSV file too. The spares and the verdict aren't affected.

**More of the same.** With 7, 30 and 34 in place of 10, 22 and 28, the patch is 14 by 4 mm, with a diagonal of 14.6. It's a scratch of 16.5 mm, whose white line leaves the middle for a corner at each end. Moved out by 8 mm, it's a spot of 14.4 mm. Of 105 random rectangles that were 3.5 to 3.75 times as long as wide, 37 weren't called spots.

### For the owner to decide

README.md allows each of these, but they could hurt a user. The worst comes first.

1. **Dismissing a fill's end removes the fill, and can pass a scratched drive.** Give the drive 100 spares, and load `24300` / `57900` / `96300` / `129900` / `163500` / `# Fill: 24300 163500 straight`: "Fail 60 over its 100". Drag from about 150,000 to 180,000, and dismiss that one sector. The scratch becomes 4 spots, with "Pass 40 of 100 left", and the filled sectors between the other four errors lose their spares. A passing notice says that the fill went, and after a reload it can't be brought back. The ticket on *Dismiss* says that a list's fills are kept.
2. **An export that's cut short loads without a warning, and can pass.** With 100 spares, `49200-49249` / `50350-50399` / `24300` fails by 227. Its export, cut to `# Bad sectors: 101` / `24300` / `492`, gives "Pass 75 of 100 left". The count in the first line is only a comment.
3. **A sector that's written as `#24300` is dropped without a warning.** `#24300` / `#57900` / `96300` gives 1 bad sector and a Pass, though `Sector #12` is reported.
4. **A sharp bend can lose nearly half its length.** A V with two arms of 15 mm, whose tips are 2 mm apart, measures 17.5 mm. README.md's example of a narrow V gives 22 to 25.
5. **On some phones, *Dismiss* covers the platter's zoom buttons.** At 390 × 664, 393 × 660 and 430 × 740, with the page at its top and a defect selected, it hides all three. A tap where *Zoom in* was dismisses the defect.
6. **An exported list doesn't say that it was edited.** Loaded again, it has no ", edited", so it can be mistaken for the test's own.
7. **Once every bad sector is dismissed, the export can't be loaded.** It's `# Bad sectors: 0`, and *Load* is disabled, though README.md lists loading an export again among the rules that always hold.

## 2027-01-09, second review, at ad3c253

One more bug was found, in the length of scratches that cross. This review looked where the first didn't, and doesn't repeat its findings.

### What was tried

The released page was driven in Chromium.

- About 3,300 generated defects beside their true lengths: crosses, forks, bowed, dotted and thick scratches, discs, off-center rings, rings with tails, hairpins, and straight scratches on seven other layouts.
- Clicks on both pictures at high zoom, on four layouts, at the rim, the hub and the zero angle. All 40 sectors were found in both.
- Sorting each column, and stepping through a sorted table of nearly 50,000 rows on the finest layout.
- Odd text in the Sector and Spare sectors fields, dropped files, each export loaded as a list, and one export pasted twice.
- *Scratch it* with an Undo, a zoom or more fingers in mid-stroke, a layout changed in another tab, and full storage, which the page reports.
- About 1,100 random clicks, drags, keys and changes of layout, with no panic.

### Bug: two scratches that cross can measure two thirds too long

**Input.** With the usual layout and settings, load this. It's an X of two straight scratches on surface 0, and each measures 28.4 mm when the other's fill is left out.

    210317
    811244
    209322
    811755
    # Fill: 210317 811244 straight
    # Fill: 209322 811755 straight

**Right answer.** About 28.4 mm. README.md says that a defect that branches is measured "along its longest trail", and that "a branch isn't added". Each of the four arms is about 14.2 mm, so no trail from one tip to another is longer than that of one scratch. README.md gives no tolerance for a cross, but it does give this rule.

**What the page did.** "Scratch 1", 47.0 mm, and 46.952 in the CSV file. Its white line is shaped like an M, and runs mostly over good sectors between the arms. The spares and the verdict aren't affected.

**More of the same.** It needs no fills: the same X is 46.9 mm as a plain list of 482 bad sectors, and 47.3 mm when it's drawn with *Scratch it*. It's still 47.0 mm a quarter turn from the zero angle, at gaps of 0, 2 and 7. Of 400 random square crosses with arms of similar lengths, 138 were more than 2 mm over their two longest arms together. So were none of 400 Ts, and one of 400 Ys. Slanting crosses can be too long as well.

### For the owner to decide

README.md doesn't rule these out, but they could hurt a user. The worst comes first.

1. **Of several files dropped together, only the first is read, and the drive can pass.** Give the drive 100 spares. Drop two files on *Paste errors*, one with `24300` and one with `49200-49249` / `50350-50399`. The dialog says "1 bad sector read.", and nothing of the second file. *Load* gives "Pass 85 of 100 left", where both together give "Fail 227 over its 100". The dialog does ask for "a text file".
2. **A mistyped number leaves another sector selected, ready to dismiss.** Load `24300` / `57900` / `96300`, and type `963000` in Sector. The page says "Sectors go from 0 to 863,999.", but 96300 was selected on the way. *Dismiss* is still offered, and takes it off. Its notice doesn't say which sector went.
3. **Numbers with thousands commas are split when only a comma parts them.** `24,300,57,900` loads as sectors 24, 57, 300 and 900, and can pass. The dialog gives only its warning about several numbers on a line, though it refuses `24,300, 57,900` as unclear.
4. **The sectors to swap load as if they were bad sectors, and lose their warning about the layout.** With 100 spares, `24300` / `900000` gives "Check the layout". Its spares.txt says "Incomplete: the layout has no place for 1 of the errors.", but loads with no warning as 15 bad sectors, with "Pass 55 of 100 left".
