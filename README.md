# Disk Surface Error Viewer

A drive test gives a long list of bad sectors, in which a scratch is hundreds of errors that are thousands of numbers apart. This page shows the list on a number line and wrapped onto the platters, where the errors join up. It groups them into spots, arcs and scratches, measures each one, and counts the spare sectors that the drive needs.

It runs in the browser, with no server. It's written in Stet, whose pages are experimental, and it has been tried only in Chromium.

    stet run --watch    # serves it at http://127.0.0.1:8080
    stet test           # runs the tests, which need Node 22.15 or later and Chromium
    stet prove          # proves the claims
    stet release        # writes the site to site/dist

## Using it

- **Load errors.** *Make up a drive*, or *Paste errors* as numbers, ranges or a text file. *Scratch it* lets you draw your own on the platter. Undo takes any of these back.
- **Fill in** a faint scratch, so that the sectors between its errors get spares too. See [Fills](#fills).
- **Dismiss** a false alarm, so that it takes no spares. See [Dismissing](#dismissing).
- **Select.** Click a mark in either picture or a row of the list, drag along the line, or type a sector's number or its place. `S` selects all that the line shows. Both pictures, the thumbnails and the list share the selection.
- **Look closer.** Scroll or pinch either picture, down to single sectors. The platter stops short of that on the finest layouts. *Watch it wrap* shows the line being cut into tracks and bent into a platter.
- **Adjust and export.** Set the gap that joins errors, the safety margin, the layout and the number of spares. *Export* writes the defects, the sectors to swap, or the errors.

Press `?` for the keys. The errors, the fills and the settings are kept in the browser.

## Fills

A faint scratch fails only some of its sectors. A *fill* joins two bad sectors, from middle to middle, and the good sectors that it passes over are *filled*. It's *straight* across the platter, or *round*, changing evenly in radius and angle, the short way round. At exactly half a turn it goes clockwise from the lower number. A sector that it barely grazes may go either way.

- **Making one.** Press *Fill in*, click two marks or type their numbers, and choose the form. The page shows the path and how many more spares it needs before you confirm it. A list has at most 100 fills, and repeating one changes nothing. Each is listed, and can be removed.
- **Filled sectors** count as errors do for joining, length, kind, margins and spares, and selecting one selects its defect. They're never counted or exported as bad sectors. They are drawn thinner and in green, and have a count of their own and the CSV's last column, `filled_sectors`. One that *Scratch it* spoils becomes bad.
- **A fill doesn't fit** if its ends aren't on one surface of the drive, if its path leaves the tracks, or if it would take bad and filled sectors together past 50,000, taking fills in the order made. Errors that the layout has no place for count toward that, and a fill that doesn't fit takes up none of it. *Fill in* refuses such a fill, and says why.
- **One that's loaded that way, or stops fitting,** is kept and marked, and fills nothing until it fits again. Meanwhile a Pass becomes "Check the fills", and the page says how many don't fit beside any verdict. So does the last comment of the sectors to swap, and the CSV file is named `defects-incomplete.csv`.
- **Fills belong to their list.** They last through a reload, *Scratch it* and any change of settings or layout. Adding or removing one is a step of Undo. A made-up drive has none, and nor has a list that was saved before there were fills.
- **The exported bad sectors** have a line such as `# Fill: 24300 163500 straight` for each fill, and loading a list restores them. Any comment that begins with `Fill:` is taken for one, even if it's indented, padded by a spreadsheet or follows a sector on its line. Its line can't be read if it's malformed, would be the 101st fill, or names a sector that isn't bad in that list.

These always hold:

- A fill that fits puts both its ends in one defect, at any gap, and every sector that it fills gets exactly one spare.
- A fill never changes which sectors are bad, and adding one never takes a spare away.
- Every export of the bad sectors loads again, even a clean drive's. With the same settings it gives the same fills, defects, spares and verdict.

## Dismissing

Dust or a knock on the bench can fail sectors that pass a retest. Select a defect or a range, and *Dismiss* takes its bad sectors off the list, without asking. So does the Delete key, except in a field that takes typing or in a dialog. Neither is offered unless a bad sector is selected. On a phone the button floats at the bottom of the screen, unless *Fill in* is open.

- **The page says how many went,** and clears the selection. Both pictures stay where they were.
- **A dismissed sector is a good one again,** so it may still be in a margin, or be filled by a fill that passes over it. No record of it is kept, and a list that's loaded later has all its own errors.
- **The list's name gains ", edited",** unless it has that already. If it's then too long to show, it loses its start and not its end. A dismissal between two strokes of *Scratch it* doesn't bring ", scratched" twice.
- **The rest of the list is kept:** its count of unread lines, any errors that the layout has no place for, and each fill whose ends are both still bad.
- **A fill goes when either of its ends is dismissed,** and the page says so. Its filled sectors then lose their spares, so the rest of a real scratch needs filling in again. A fill that ended at a good sector couldn't be loaded again from the export.
- **It's one step of Undo,** and lasts through a reload and any change of settings or layout.

These always hold:

- Dismissing never takes off a bad sector that wasn't selected, and every one that's left on the drive still gets its spare.
- One Undo brings back the list exactly as it was.

## Where the brief was silent

The owner has decided each of these.

- **Whose is a spare that two defects' margins share?** Each defect shows what it would need on its own. The drive's total takes the overlap off, and shows that it has. So the list's column can add up to more than the total.
- **How are sectors numbered?** Round track 0 of each surface in turn, then track 1, from the rim to the hub, with no skew. Everything but a defect counts from 0. Tracks come in zones, and those of one zone hold equally many sectors. They fill the ring from 20 to 46 mm.
- **What's a neighbor?** An error on the same surface with at most the chosen gap between, both in tracks and in sectors. Between zones this goes by angle, and it's enough that either error reaches the other.
- **What's a spot, an arc or a scratch?** A spot is one sector, or under 2 mm long, or under four times as long as it's wide. Its width takes in the good sectors that lie among its errors. That's worked out from whole sectors, so on the usual layout a solid rectangle that's at least 2 mm wide is a spot up to 3.5 times as long as it's wide, and no spot from 4.5 times. In between it may be either. An arc goes at least ten times as far along the tracks as across them, counting every turn of a spiral. The rest are scratches.
- **What's a defect's length?** That of the white line that's drawn on it when it's selected. That runs down its middle, or if it branches, hooks or spirals, along its longest trail. On a broad spot or a solid, straight band it may go straight from end to end. A branch isn't added, though a stub of a millimeter or so, or a branch on a thick band, bends the line a little. A ring round the spindle is measured all the way round, and any other closed loop counts for about half its length. A spiral whose turns lie within the gap of each other is one band, and counts as one turn. Tight bends are cut short.
- **How long may a list be?** It has at most 50,000 errors. At that size a change takes about a second, or two to three if the gap is wide and most of the errors are in one defect that branches.
- **Does a paste on the page ask before it replaces a draft?** It doesn't.
- **Can a scratch be drawn by keyboard?** No, drawing needs a pointer. Its sectors can be pasted instead.
- **May a drive pass if some lines of its list couldn't be read?** No. After *Load the rest*, a drive that would have passed shows "Check the list". The page gives the number of unread lines beside any verdict, and every export says that it's incomplete.
- **What if a line has numbers that aren't sectors?** The page can't tell, so it takes each for a bad sector. That goes for a log's row numbers, and for the pieces of `12 345` or `1,23,456`. The dialog warns of how many readable lines have more than one number or range, which changes neither its button nor the verdict.

## The rules that it keeps

### Proved

These hold for every layout, every setting and every list of errors and fills. They're about the answers that are worked out from a list. Reading the list, keeping it and showing those answers are [only tested](#only-tested), and so are each defect's length and kind. A calculation could still stop with a panic and give no answer, except one that turns a number into a place or back.

In 2 to 4, an error is any bad or filled sector that the layout has a place for. The files are in site/src/rules unless they say otherwise.

1. **Every sector number has exactly one surface, track and position, and back again.** A track holds more sectors than one in any zone further in. (layout.stet)
2. **Errors on different surfaces never join one defect.** Each error is in exactly one defect, and looking it up finds that one. Neighbors are never parted, and nothing is joined that a chain of neighbors doesn't link. So no defect spans a band of good tracks that's wider than the gap. (survey.stet, promises.stet)
3. **A defect that crosses the zero angle stays whole.** An error in a track's last sector is always in the same defect as one in the first sector of that track or the next, even in another zone. Wider gaps are bridged there as they are anywhere else. (reach.stet, promises.stet)
4. **Overlapping margins never count a spare twice.** The drive needs exactly one spare for each sector that's an error or in an error's margin. The same goes for one defect's errors, and for those in a selected range. The overlap is the sum of the defects' own spares less the drive's total, and is never negative. (spares.stet, survey.stet)
5. **A drive passes just when its list has no unread lines, the layout has a place for every error, every fill fits, and its spares are enough.** The counts of spares left, of spares missing and of errors with no place are exact. The count of unread lines changes no defect and no spare. (survey.stet)
6. **The exported sectors to swap are just those that need a spare, each once,** and are as many as the total. The exported bad sectors are just those on the list, each once, with a line for each fill, in order. Both files say how many lines were unread, if any were, and the sectors to swap say how many fills don't fit. Of the CSV file, only the name is proved: it says "incomplete" just when lines were unread, an error has no place or a fill doesn't fit. (exports.stet, list_format.stet)
7. **The table of defects has a row for each one,** and the rows' bad sectors, spares and kinds add up to the totals. (drawing/rows.stet)
8. **A bad or filled sector selects exactly its defect, and a range exactly the bad and filled sectors in it.** The rows to highlight are those of the defects that have a selected sector. A sector to be drawn goes to its own surface, and is counted in just one bar of the line. It has its defect's color, or green if it's filled. (selection.stet, drawing/ink.stet, drawing/paths.stet, drawing/bars.stet)
9. **An export is never out of date.** It's made from the errors, the fills, the count of unread lines and the settings that the page has at that moment. This proof relies on Stet's experimental model of a page. (app.stet)
10. **A fill that fits puts both its ends in one defect, at any gap, and every sector that it fills gets exactly one spare.** The filled sectors are just the good ones on the paths of the fills that fit. A fill fits just when its ends are on one surface, its path stays on the tracks, and with the earlier fills it doesn't take bad and filled sectors past 50,000. Where a path runs between its ends, and whether it leaves the tracks, are only tested. (fill.stet, walk.stet, filling.stet, fill_promises.stet)
11. **A fill never changes which sectors are bad, and adding one never takes a spare away.** No filled sector is counted among the drive's bad sectors or a defect's. (survey.stet, fill_promises.stet)
12. **A fill is offered just when its ends are two bad sectors, it's new, the list has fewer than 100 fills, and it fits.** Adding it takes exactly as many more spares as were forecast. Which reason a refusal gives is only tested. (proposal.stet, fill_promises.stet)
13. **A dismissal leaves just the bad sectors that weren't selected, and each that's on the drive still gets its spare.** An error that the layout has no place for stays, and still gives "Check the layout". There's something to dismiss just when a bad sector is selected, and the count of those that go is exact. A fill stays just when both its ends are still bad, so a filled sector may lose its spare. (dismissal.stet)

The rules on defects and spares are claims on the type `Survey`, which holds all that's worked out from a list, and which only survey.stet can make or change. package.stet lets only state/drive.stet ask for a survey, and only state/picking.stet turn a pick into a selection, so a view that asked for one of its own wouldn't build.

### Only tested

- **That the page shows those answers.** No claim can say what a view draws. sessions.tests plays sessions of loading, filling, dismissing, undoing, adjusting and selecting beside a model, and after each step reads back the totals, the verdict, the rows, the fills, the three exports, and the sectors that are drawn and lit on the line, the platter and the thumbnails. Two `tested claim`s in state/ check, as the page tests run, that neither the survey nor the selection is stale. A release doesn't run them.
- **The words that the claims use:** the order of the numbering, that "near" means what's said above, and how far each slider reaches. These are compared with slow models and with answers worked out by hand.
- **Lengths, angles and kinds,** which use floating point, and that the longest defect comes first.
  - The zero angle plays no part in a length. A defect that's turned round the platter by whole sectors keeps exactly the same length and kind, whatever its shape.
  - On the usual layout, a thin straight scratch is within 0.5 mm of its true length, one with a long square branch or bend within 0.8 mm, and a ring with a scratch through it within 1%.
  - On the usual layout, a solid rectangle that's at least 2 mm wide is between its long side and its diagonal, give or take 1 mm, and of the kind that's given above. That's tested at any slant, place and gap.
  - On the usual layout, two thin straight scratches that cross measure at most 1 mm more than their two longest arms together. The white line may pass between short arms or cut their corner, but stays within 1.5 mm of a scratch, or 2 mm if the gap is wider than usual.
  - On a coarser layout, a straight scratch may also be out by a sector at each end, and a band round the platter is as long as some circle inside it.
  - Nothing bounds other shapes, and tight bends are cut short. A V of 30 mm whose tips are 4 mm apart measures 22 to 25, a wave of 46 mm that turns every 2 mm measures 26, and an L of 6 mm measures 3.6.
  - A patch is tested for being a spot when its errors are evenly spread. One that's so thin and ragged that it barely holds together may be called a scratch.
- **Where a fill's path runs,** which uses floating point. It's compared with thousands of points along its line. It has to have a sector within a fiftieth of a sector of each, and no other, and to be missing just when the line crosses the hub.
- **That the exported bad sectors load again** with the same fills, defects, spares and verdict. Generated drives are written and read back, after a dismissal too, and a few go through the dialog, clean ones among them.
- **That one Undo takes a dismissal back exactly,** and that a dismissal keeps the count of unread lines and marks the name once.
- **Reading lists, and the text of the CSV file.** Lists are generated with many kinds of label, padding and line ending, and each line has to be read correctly or reported. Generated lists also check the count of unread lines, that an export reads back with its count, and the warning about several numbers on a line.
- **That no dropped file is left unread in silence, and that a mistyped sector selects nothing.** Each kind of drop is tried on each part of the dialog, and keys are pressed at random in the four fields.
- **The rest of what the page draws and does,** such as which sector a click means, which bars are in view, and where a mark goes. Page tests also try interrupted gestures, two tabs, narrow screens and the longest list.

### Checked as it runs

The limits on the settings are checked as they're typed, and again with those on the list and its fills when they're read from the browser's storage. An index, a sum or a `require` that isn't proved safe has a guard, which panics and so gives no wrong answer.

## Other rules that you'd notice

- Errors beyond the last sector are kept, but left out of the pictures, the totals and the list of defects. The verdict is then "Check the layout", the exported spares say so, and the CSV file is named `defects-incomplete.csv`.
- The count of unread lines belongs to its list. It lasts through a reload, a change of settings or layout, and *Scratch it*, and Undo and Redo bring it back. A made-up drive has none, and nor has a list that was saved without a count.
- With unread lines, the CSV file is named `defects-incomplete.csv`, and both text exports have a line such as `# Incomplete: 2 lines of the list couldn't be read.` When a list is loaded, the count in each such comment is added to its own. One whose count isn't a number, or is too large to add up, is reported as a line that can't be read.
- Changing the layout keeps the errors' numbers, so a scratch falls apart under the wrong one. Undo covers the last 1,000 changes to the errors and the fills, and not the settings. It ends at a reload or when another tab loads a list.
- While what's typed in Sector, Surface, Track or Position names no sector of the drive, nothing is selected. What's typed stays, and has a red border if it isn't a number.
- A click with *Fill in* takes the nearest bad sector, and a third begins again. While it's open, the defects' numbers are left off the platter, where they could hide a mark. A confirmed fill selects its defect.
- A hundred long fills on the very finest layout add about a second to each change, even if most don't fit.
- A file has at most 2 MB, and may be dropped anywhere on the dialog. Of several that are dropped together none is read, since they may not be of one drive, and the draft stays as it was. No dropped file is left unread without the page saying so.
- A list with no sectors loads, as a clean drive, only if it has the comment `# Bad sectors: 0`, as that drive's export does. The comment may be indented or padded by a spreadsheet, but doesn't count on a line that can't be read. Unread lines count as they do in any list.
- A line that can't be read is reported, and none of it is loaded. That includes `12,345`, or the same with a no-break space, which could be one number or two, and `Sector #12`, which could be a comment. A plain space always parts two numbers. Hex, `#` comments and the labels `LBA` and `sector` are accepted.
- The dialog keeps what's typed in it when it's closed, and after *Load the rest*, so that the unread lines can be corrected or given a `#`. A paste on the page, a file or a reload replaces that.
- A margin stops at the rim and the hub, and stays on its own surface.
- A bar's height on the line goes by the cube root of its count of bad and filled sectors. The Line and Tracks forms of a surface are for looking at, and draw a share of the errors if there are thousands.

## Known limits

The owner has chosen to leave these as they are.

- An export that's cut short loads without a warning, and an edited list's export doesn't say that it was edited.
- `#24300` is a comment, and `24,300,57,900` is four sectors.
- The sectors to swap load as any list does.
- A narrow V can lose nearly half its length.
- On some phones, *Dismiss* can cover the zoom buttons.

## The code

In site/src, `rules/` has the plain functions and their claims, `drawing/` turns their answers into paths and words, `state/` has the vars, and `views/` has the markup and its styles.

It uses Stet's look, data table, zoomable frame, gestures, code field, undo, uploads, icons, dialog, tabs, menus, toasts, tooltips and shortcuts. Two parts that might fit were left:

- extra/zoomable frames the platter but not the number line, which zooms one way only, by tens of thousands of times, and redraws its bars as it goes. That uses extra/gestures.
- extra/panes isn't used, since the panels rearrange themselves for a tablet and a phone, and its panes keep one direction.
