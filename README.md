# Disk Surface Error Viewer

A drive test gives a long list of bad sectors, in which a scratch is hundreds of errors that are thousands of numbers apart. This page shows the list on a number line and wrapped onto the platters, where the errors join up. It groups them into spots, arcs and scratches, measures each one, and says whether the drive has enough spare sectors to replace them.

The page runs in the browser, with no server. It's written in Stet, whose pages are experimental, and it has been tried only in Chromium.

- [Getting started](#getting-started)
- [Rules that always hold](#rules-that-always-hold)
- [The rules, by subject](#the-rules-by-subject)
- [Known limits](#known-limits)
- [What's proved, and what's only tested](#whats-proved-and-whats-only-tested)
- [The code](#the-code)

## Getting started

You need Stet, and Node 22.15 or later. Run this in the project's folder, and open http://127.0.0.1:8080.

    stet run --watch

The page opens on a made-up drive. To check a drive of your own, press *Paste errors*, paste its list, and press *Load*. Try this one, with the settings that the page starts with:

    # A scratch, which fails a sector on every third track
    24300
    38700
    53100
    67500
    81900
    96300
    110700
    # An arc that crosses the zero angle
    49200-49249
    50350-50399
    # Two spots that are close together
    96600
    96604

The page finds 109 bad sectors, in four defects:

| Defect | Surface | Length | Bad | Spares |
|-|-|-|-|-|
| Arc 1 | 1 | 23.5 mm | 100 | 312 |
| Scratch 2 | 0 | 2.1 mm | 7 | 105 |
| Spot 3 | 0 | 0.23 mm | 1 | 15 |
| Spot 4 | 0 | 0.23 mm | 1 | 15 |

Each bad sector needs a spare, and so does each sector in a safety margin round it. The last column adds up to 447, but the two spots' margins share 3 sectors, so the drive needs 444 spares. The verdict is "Pass 9,556 of 10,000 left".

From there you can do these things, and `?` shows the keys for them:

- **Select** a defect by clicking its row, or a mark in either picture. You can also drag along the line, type a sector's number or its place, or press `S` for all that the line shows.
- **Look closer** by scrolling or pinching either picture. *Watch it wrap* shows the line being cut into tracks and bent into a platter.
- **Adjust** the gap that joins errors, the safety margin, the layout and the number of spares.
- **Change the list.** *Fill in* gives spares to the sectors between a faint scratch's errors, *Dismiss* takes off a false alarm, and *Scratch it* draws new errors. *Make up a drive* gives another list. Undo takes any of these back.
- **Export** the defects as a CSV file, the sectors to swap for spares, or the bad sectors.

## Rules that always hold

- Every sector number has exactly one surface, track and position, and back again.
- Errors on different surfaces never join one defect, and a defect that crosses the zero angle stays whole.
- Overlapping margins never count a spare twice.
- A fill that fits puts both its ends in one defect, at any gap, and every sector that it fills gets exactly one spare.
- A fill never changes which sectors are bad, and adding one never takes a spare away.
- Dismissing never takes off a bad sector that wasn't selected, and every one that's left on the drive still gets its spare.
- One Undo after a dismissal brings back the list exactly as it was.
- Every export of the bad sectors loads again, even a clean drive's. With the same settings it gives the same fills, defects, spares and verdict.

The last two are only tested, and the others are [proved](#proved).

## The rules, by subject

### The layout

- Sectors are numbered round track 0 of each surface in turn, then round track 1, and so on from the rim to the hub, with no skew. Everything but a defect counts from 0.
- Tracks come in zones, and those of one zone hold equally many sectors. They fill the ring from 20 to 46 mm.
- Changing the layout keeps the errors' numbers, so a scratch falls apart under the wrong one.
- Errors beyond the last sector are kept, but are left out of the pictures, the totals and the list of defects.

### Loading a list

- A list has numbers and ranges. Hex, `#` comments and the labels `LBA` and `sector` are accepted. It has at most 50,000 errors.
- Every number on a readable line is taken for a bad sector, and a plain space always parts two numbers. That goes for a log's row numbers, and for the pieces of `12 345` or `1,23,456`. The dialog warns of how many readable lines have more than one number or range, which changes neither its button nor the verdict.
- A list with no sectors loads, as a clean drive, only if it has the comment `# Bad sectors: 0`, as that drive's export does. The comment may be indented or padded by a spreadsheet, but doesn't count on a line that can't be read.
- A text file of at most 2 MB may be opened, or dropped anywhere on the dialog. Of several that are dropped together none is read, since they may not be of one drive, and the draft stays as it was. No dropped file is left unread without the page saying so.
- The dialog keeps its draft when it's closed, and after *Load the rest*, so that unread lines can be corrected or given a `#`. A paste on the page, a file or a reload replaces the draft without asking.

### Lines that can't be read

- A line that can't be read is reported, and none of it is loaded. That includes `12,345`, or the same with a no-break space, which could be one number or two, and `Sector #12`, which could be a comment.
- *Load the rest* loads the other lines, and the list keeps a count of the unread ones, even if it's a clean drive's. That count [keeps the drive from passing](#spares-and-the-verdict).
- The count travels in a comment such as `# Incomplete: 2 lines of the list couldn't be read.` When a list is loaded, the count in each such comment is added to its own. One whose count isn't a number, or is too large to add up, is itself a line that can't be read.

### Defects and their lengths

- Two errors are neighbors, and so in one defect, if they're on the same surface with at most the chosen gap between them, both in tracks and in sectors. Between zones this goes by angle, and it's enough that either error reaches the other.
- A **spot** is one sector, or under 2 mm long, or under four times as long as it's wide. Its width takes in the good sectors that lie among its errors.
- An **arc** goes at least ten times as far along the tracks as across them, counting every turn of a spiral. Any other defect is a **scratch**.
- A defect's length is that of the white line that's drawn on it when it's selected. The longest defect is listed first.
- The white line runs down the defect's middle, or if it branches, hooks or spirals, along its longest trail. On a broad spot or a solid, straight band it may go straight from end to end.
- A branch isn't added to the length, though a stub of a millimeter or so, or a branch on a thick band, bends the line a little.
- A ring round the spindle is measured all the way round, and any other closed loop counts for about half its length. A spiral whose turns lie within the gap of each other is one band, and counts as one turn.
- The zero angle plays no part. A defect that's turned round the platter by whole sectors keeps exactly the same length and kind, whatever its shape.

Lengths and widths are worked out from whole sectors. On the usual layout, they're this close to the truth:

| Shape | How it's measured |
|-|-|
| A thin straight scratch | It's within 0.5 mm of its true length, or 0.8 mm if it has a long square branch or bend. |
| A ring with a scratch through it | It's within 1%. |
| A solid rectangle that's at least 2 mm wide | It's between its long side and its diagonal, give or take 1 mm, at any slant, place and gap. It's a spot up to 3.5 times as long as it's wide, and no spot from 4.5 times. In between it may be either. |
| Two thin straight scratches that cross | They measure at most 1 mm more than their two longest arms together. The white line may pass between short arms or cut their corner, but stays within 1.5 mm of a scratch, or 2 mm if the gap is wider than usual. |

On a coarser layout, a straight scratch may also be out by a sector at each end, and a band round the platter is as long as some circle inside it. Nothing bounds other shapes, as the [known limits](#known-limits) show.

### Spares and the verdict

A margin stops at the rim and the hub, and stays on its own surface. Each defect shows the spares that it would need on its own. The drive's total takes any overlap off, and shows that it has, so the list's column can add up to more than the total.

The verdict is the first of these that applies. Beside any verdict, the page says how many lines were unread and how many fills don't fit.

| If | The verdict is |
|-|-|
| The layout has no place for an error | Check the layout |
| The drive needs more spares than it has | Fail |
| A line of the list couldn't be read | Check the list |
| A fill doesn't fit | Check the fills |
| None of those is so | Pass |

### Fills

A faint scratch fails only some of its sectors. A *fill* joins two bad sectors, from middle to middle, and the good sectors that it passes over are *filled*. It's *straight* across the platter, or *round*, changing evenly in radius and angle, the short way round. At exactly half a turn it goes clockwise from the lower number. A sector that it barely grazes may go either way.

- To make one, press *Fill in*, click two marks or type their numbers, and choose the form. A click takes the nearest bad sector, and a third click begins again. Meanwhile the defects' numbers are left off the platter, where they could hide a mark.
- The page shows the path and how many more spares it needs before you confirm it. A confirmed fill selects its defect.
- A list has at most 100 fills, and repeating one changes nothing. Each is listed, and can be removed.
- Filled sectors count as errors do for joining, length, kind, margins and spares, and selecting one selects its defect. They're never counted or exported as bad sectors. They are drawn thinner and in green, and have a count of their own and the CSV's last column, `filled_sectors`.
- A fill doesn't fit if its ends aren't on one surface of the drive, if its path leaves the tracks, or if it would take bad and filled sectors together past 50,000, taking fills in the order made. Errors that the layout has no place for count toward that, and a fill that doesn't fit takes up none of it.
- *Fill in* refuses a fill that doesn't fit, and says why. One that's loaded that way, or stops fitting, is kept and marked, and fills nothing until it fits again.
- In a list, a fill is a comment such as `# Fill: 24300 163500 straight`. Any comment that begins with `Fill:` is taken for one, even if it's indented, padded by a spreadsheet or follows a sector on its line. Its line can't be read if it's malformed, would be the 101st fill, or names a sector that isn't bad in that list.

### Dismissing and scratching

Dust or a knock on the bench can fail sectors that pass a retest. Select a defect or a range, and *Dismiss* takes its bad sectors off the list, without asking. So does the Delete key, except in a field that takes typing or in a dialog.

- Neither is offered unless a bad sector is selected. On a phone the button floats at the bottom of the screen, unless *Fill in* is open.
- The page says how many sectors went, and clears the selection. Both pictures stay where they were.
- A dismissed sector is a good one again, so it may still be in a margin, or be filled by a fill that passes over it. No record of it is kept, and a list that's loaded later has all its own errors.
- The rest of the list stays, with any errors that the layout has no place for.
- A fill goes when either of its ends is dismissed, since it couldn't be loaded again from the export, and the page says so. Its filled sectors then lose their spares, so the rest of a real scratch needs filling in again.
- *Scratch it* makes the sectors under a stroke bad, even filled ones. It needs a pointer, but a scratch's sectors can be pasted instead.
- A dismissal adds ", edited" to the list's name, and a stroke adds ", scratched". Each is added only once, however they take turns. An edited name that's too long to show loses its start and not its end.

### Selecting and looking

- Both pictures, the thumbnails and the list of defects share one selection.
- While what's typed in Sector, Surface, Track or Position names no sector of the drive, nothing is selected. What's typed stays, and has a red border if it isn't a number.
- Both pictures zoom down to single sectors, though the platter stops short of that on the finest layouts.
- A bar's height on the line goes by the cube root of its count of bad and filled sectors.
- The Line and Tracks forms of a surface are for looking at, and draw a share of the errors if there are thousands.

### Saving and Undo

- The list and the settings are kept in the browser, so every change to them lasts through a reload.
- A list's fills and its count of unread lines belong to it. They last through a change of settings or layout, a stroke and a dismissal, apart from a fill that loses an end. Undo and Redo bring them back with their list. A made-up drive has neither, and nor has a list that was saved without them.
- Loading a list, adding or removing a fill, a stroke and a dismissal are each one step of Undo. It covers the last 1,000 steps, and not the settings. It ends at a reload, or when another tab loads a list.

### Exports

The exported bad sectors have every error in the list, and a comment for each fill. When something is missing from the findings, the files say so:

| If | The CSV file | The sectors to swap | The bad sectors |
|-|-|-|-|
| The layout has no place for an error | is named `defects-incomplete.csv` | have a comment that says so | still have that error |
| Lines couldn't be read | has that name too | have a comment with the count | have the same comment |
| Fills don't fit | has that name too | say how many in their last comment | still have those fills |

## Known limits

- An export that's cut short loads without a warning, and an edited list's export doesn't say that it was edited.
- `#24300` is a comment, and `24,300,57,900` is four sectors.
- The sectors to swap load as any list does.
- Tight bends are cut short, and a narrow V can lose nearly half its length. A V of 30 mm whose tips are 4 mm apart measures 22 to 25, a wave of 46 mm that turns every 2 mm measures 26, and an L of 6 mm measures 3.6.
- A patch that's so thin and ragged that it barely holds together may be called a scratch.
- With 50,000 errors a change takes about a second, or two to three if the gap is wide and most of the errors are in one defect that branches. A hundred long fills on the very finest layout add about a second to each change, even if most don't fit.
- On some phones, *Dismiss* can cover the zoom buttons.

## What's proved, and what's only tested

### Proved

These hold for every layout, setting and list. They're about the answers that are worked out from a list, and not about reading it, keeping it or showing them. A calculation could still stop with a panic and give no answer, except one that turns a number into a place or back. In 2 to 4, an error is any bad or filled sector on the drive. The files are in site/src/rules unless they say otherwise.

1. **Numbers and places match one to one,** and a track holds more sectors than one in any zone further in. (layout.stet)
2. **Each error is in exactly one defect, which is on one surface.** Neighbors are never parted, and nothing is joined that a chain of neighbors doesn't link, so no defect spans a band of good tracks that's wider than the gap. (survey.stet, promises.stet)
3. **The zero angle parts no neighbors.** An error in a track's last sector always joins one in the first sector of that track or the next, even in another zone. (reach.stet, promises.stet)
4. **Each sector that's an error or in an error's margin needs exactly one spare,** whether that's counted for the drive, a defect or a range. The overlap is the defects' own spares less the drive's total, and is never negative. (spares.stet, survey.stet)
5. **A drive passes just when no other verdict applies.** The counts of spares left, of spares missing and of errors with no place are exact. Unread lines change no defect and no spare. (survey.stet)
6. **The two text exports have just the right sectors, each once,** with their totals and their comments on unread lines and fills. Of the CSV file, only the name is proved. (exports.stet, list_format.stet)
7. **The table has a row for each defect,** and its bad sectors, spares and kinds add up to the totals. (drawing/rows.stet)
8. **A bad or filled sector selects exactly its defect, and a range exactly the bad and filled sectors in it.** The rows to highlight are those with a selected sector. A sector to be drawn goes to its own surface and to just one bar of the line, in its defect's color or in green. (selection.stet, drawing/)
9. **An export is made from the list and the settings that the page has at that moment.** This relies on Stet's experimental model of a page. (site/src/app.stet)
10. **Fills keep both of their rules that always hold.** A fill fits just when the rules above say so, and the filled sectors are just the good ones on the paths of those that fit. None is counted as bad. (fill.stet, walk.stet, filling.stet, fill_promises.stet)
11. **A fill is offered just when its ends are two bad sectors, it's new, the list has fewer than 100 fills, and it fits.** Adding it takes exactly as many more spares as were forecast. (proposal.stet, fill_promises.stet)
12. **A dismissal leaves just the bad sectors that weren't selected, and each that's on the drive still gets its spare.** An error with no place stays, and still gives "Check the layout". There's something to dismiss just when a bad sector is selected, and the count of those that go is exact. A fill stays just when both its ends are still bad. (dismissal.stet)

### Only tested

- **What the page shows is only tested,** since no claim can say what a view draws. sessions.tests plays whole sessions beside a model, and after each step reads back the figures, the exports and both pictures. Two `tested claim`s check, during the tests alone, that neither the survey nor the selection is stale.
- **The words that the claims use are compared with slow models** and with answers worked out by hand. That covers the order of the numbering, what a neighbor is, and how far each slider reaches.
- **Lengths, angles, kinds and the order of the defects use floating point.** Generated shapes are held to the [bounds above](#defects-and-their-lengths). A patch is tested for being a spot only when its errors are evenly spread.
- **So does a fill's path, and whether it leaves the tracks.** It's compared with thousands of points along its line, to within a fiftieth of a sector.
- **Reading is tested on generated lists** with many kinds of label, padding and line ending, where each line has to be read correctly or reported. Generated drives are exported and read back, after a dismissal too, and a few go through the dialog.
- **Page tests cover the rest,** such as saving, Undo, a list's name, the text of the CSV file, the reason for refusing a fill, dropped files, mistyped sectors and which sector a click means. They also try interrupted gestures, two tabs, narrow screens, the longest list and the example above.

### Checked as it runs

The limits on the settings are checked as they're typed, and again with those on the list and its fills when they're read from the browser's storage. An index, a sum or a `require` that isn't proved safe has a guard, which panics and so gives no wrong answer.

## The code

    stet test       # runs the tests, which need Chromium too
    stet prove      # proves the claims
    stet release    # writes the site to site/dist

In site/src, `rules/` has the plain functions and their claims, `drawing/` turns their answers into paths and words, `state/` has the vars, and `views/` has the markup and its styles.

A list goes through the code in this order:

1. rules/list_reader.stet reads its text.
2. state/drive.stet keeps it as a `Report`, saves it and undoes changes to it.
3. rules/survey.stet works out a `Survey` from that and the settings. It has rules/shape.stet measure each defect, along the line that rules/white_line.stet chooses.
4. The views show the survey, and rules/exports.stet writes it out.

The rules on defects and spares are claims on `Survey`, which only survey.stet can make or change. package.stet lets only state/drive.stet ask for one, and only state/picking.stet turn a pick into a selection, so no view can have its own.

In the code, `reported` is all that a list gives as bad, `errors` is the part of that which is on the drive, and `damaged` is the errors and the filled sectors together. Spec functions, rules/list_format.stet and the tests' slow models stay apart from the code that they check, however alike they look, so that one slip can't change both.

The page uses Stet's look, data table, zoomable frame, gestures, code field, undo, uploads, icons, dialog, tabs, menus, toasts, tooltips and shortcuts. Two parts that might fit were left:

- extra/zoomable frames the platter but not the number line, which zooms one way only, by tens of thousands of times, and redraws its bars as it goes. That uses extra/gestures.
- extra/panes isn't used, since the panels rearrange themselves for a tablet and a phone, and its panes keep one direction.
