# Woodblock Color Separator

This page plans a color woodblock print. Every block of wood takes days to carve, but inks that lie far enough apart can be brushed on the same one, so the page finds the fewest blocks that will do.

You paint a **study**, which is a coarse design in transparent inks that mix where they overlap. You choose the **distance**, which is how much bare wood a brush needs between two inks. The page then sorts the inks onto **blocks**, and draws a **guide** for each, which shows the carver what to leave standing. Pressing the paper on one block makes an **impression**, and a print takes one from each block in turn. The blocks in that order are the **plan**, and the **schedule** sets the plan out for the printer.

## Make a print

The page runs in the browser, with no server of its own. It's written in Stet, whose pages are experimental, and has only been tried in Chromium. To start it, you need Stet and Node 22.15 or later. Run this in the project's folder, and open http://127.0.0.1:8080:

    stet run --watch

1. In a new browser, the page opens on the sample "Fuji at dawn". If you see another study, press **Studies** and choose that one. The panel of blocks says "10 inks on 5 blocks" and "Plan MH6JTX32", and lists them:

   | Block | Inks |
   |-|-|
   | 1 | Dayflower blue |
   | 2 | Iron red, Ripple blue |
   | 3 | Vermilion, Pine green, Plum pink |
   | 4 | Dawn yellow, Indigo, Reed green |
   | 5 | Sumi black |

2. The distance is 3 cells, or 24 mm. Slide **Distance** to 4, and the study takes 6 blocks. Slide it back to 3.
3. Press **Carve**, and choose block 2. The paper is laid on the block face down, so the guide is reversed, along with the two dark alignment marks that hold the paper in place.
4. Press **Download this guide** to get `Fuji at dawn - MH6JTX32 - block 2.svg`, at full size. For an ordinary printer, press **Download all guides for A4** to get `Fuji at dawn - MH6JTX32 - guides for A4.html`, which has 20 pages, four for each block.
5. Press **Print**, and then **Pull a print**, to watch the five impressions build the picture. At the end it says "After impression 5 of 5, 1,536 of the 1,536 cells match the study."
6. Press **Download the schedule** to get `Fuji at dawn - MH6JTX32 - schedule.html`. It lists the blocks in printing order, each with its inks, its guide and the picture after its impression.

MH6JTX32 is the plan's code, and guides belong together only if they have the same one. Once you've carved a block, press **Mark as carved** under its guide, and later changes are planned around it. **Slip** shows what would happen if the paper moved for one impression. To make a print of your own, choose "Blank sheet" in **Studies**, and drag on the sheet in **Paint**.

## What is proved

The [spec](SPEC.md) has three rules, and Stet proves each for every design, distance and order:

1. **Two inks share a block only if all their cells are at least the chosen distance apart.** So they never overlap or touch.
2. **Printing every guide in order rebuilds the design cell for cell.** It puts each ink on just the cells where it was painted.
3. **Every guide is reversed from left to right, including its alignment marks.**

They're claims of `separate` in [separation.stet](site/src/separation.stet), and they hold whatever is carved. So do these:

4. Each painted ink is on exactly one block, and no block prints an unused ink. No block is blank.
5. No grouping that keeps the distance and the carved blocks needs fewer new ones, given that an ink isn't split between blocks.
6. The blocks are in the order that was chosen, and all the inks that a block prints count toward its place.
7. Each carved block is in the plan once, with its letter. Its inks stay on it, no other joins them, and each prints only where it has wood.
8. A guide has just its own block's spare wood, reversed, and none of that is a cell that prints. Spare wood is wood that was left standing for an ink, and is no longer wanted.

Rules 1, 7 and 8 need the records of the carved blocks to be sound. That's the first of these, which are proved too:

- A study's records of its carved blocks are always sound, even if they came from a file. That is, a carved ink is on one block and within its wood, each carved block prints something, and two inks' wood on a block keeps the distance, even if it's spare ([wood.stet](site/src/wood.stet)).
- No edit adds wood to a carved block, and only "Release" drops one. Undo, Redo and opening another study aren't edits: they replace the whole study, so they can do both ([study.stet](site/src/study.stet)).
- "Cuts are done" leaves that block no spare wood, and keeps every ink that it prints. Painting with a carved ink keeps just the cells that are on its wood. A distance is accepted just when the wood allows it ([study.stet](site/src/study.stet)).
- A merge puts the chosen ink on exactly the cells that had either ink, and takes the other out of the list. It changes nothing else of any ink, nor their order, the title, the distance or the printing order. All the wood stays on its block, and none passes to another ink. It's refused only if a cell is off the chosen ink's wood, or a carved block prints nothing but the ink that's given up ([study.stet](site/src/study.stet)).
- The distance in rules 1 and 5 is what a ruler finds on the board: the shortest line between two cells' 8 mm squares. There's as much room on the reversed block ([ruler.stet](site/src/ruler.stet)).
- Of the two alignment marks, the L holds a corner of the sheet, and the straight stop meets the far half of its long edge. Reversed or not, each mark is on the wood, outside the sheet, and at least 16 mm from every cell ([board.stet](site/src/board.stet)).
- Each cell of a picture is the paper under one coat of each of its inks, and is no lighter than any of them alone ([design.stet](site/src/design.stet)). A coat never lightens what's under it.
- The shapes for an ink on a guide fill just its cells, and its outline goes all the way round them and nowhere else. The shapes for a picture put each color on just its cells ([shapes.stet](site/src/shapes.stet)).
- A plan's code is made from a description of what its blocks print. Two plans have the same description just when, block for block, they have the same separate areas. Their guides then leave the same wood to print, but may differ in which ink goes on each area, and in spare wood ([plan.stet](site/src/plan.stet)). Turning the description into the code is only tested.
- A guide's four quarters for A4 are each 232 × 168 mm, at the guide's four corners, and every cell is whole on one of them. Two that share an edge have two whole crosses in common, at least 100 mm apart, and no cross is on a mark ([quarters.stet](site/src/quarters.stet)).
- When two studies trade places, the replaced one is first in the list if it's to be kept, the opened one isn't in it, and nothing else is added. If the opened one was listed, no other is dropped. If it wasn't, only a study that would be past the 12th place can be. If the list had no more than 12 others, it ends with no more than 12. When they trade, which samples are untouched, and storing the list are only tested ([drawer.stet](site/src/drawer.stet)).

## What is only tested

The proofs cover what's worked out: the studies, plans, shapes and colors. They don't rule out a step that stops with an error. What the controls do, and all that's drawn, downloaded or saved, is only tested.

| What | How it's tested |
|-|-|
| Writing the shapes as SVG, at full size | Files for generated designs are read back, cell by cell, by a reader that shares no code with the page. |
| That each screen and download has the right guide or picture | [workshop.tests](site/src/workshop.tests) carves three studies from their downloads, and checks rules 1 to 4 on those blocks. It compares them with each guide and impression on the screen and in the schedule. |
| That no style turns or hides a drawing, and that the files open and print at full size | [test/pixels.py](test/pixels.py) looks at one study's pixels in Chromium: on a dark phone, on a light desktop, and in the downloaded guide, picture and schedule. |
| That each guide has its own plan's code, and that codes stay the same | [guide_sets.tests](site/src/guide_sets.tests) edits generated studies, and compares their guides' captions with what they print. Four codes are fixed, from a separate program. The chance of a match rests on SHA-256. |
| That the pages for A4 are the guide, in order, at full size | Files for generated designs are compared with the single guides. [test/paper.py](test/paper.py) prints seven studies to PDF on both papers, measures every page, and joins the pages at their crosses. No real printer has been tried. |
| The color that one coat makes, and how dark an ink looks, which rule 6 goes by | Examples, and a comparison with exact filters for up to 12 coats. |
| The slip preview | A count of every square millimeter, and where each ink lands in generated designs. |
| That marking changes no grouping, number or code, which letter a block takes, and when a change is refused | [study.tests](site/src/study.tests) takes generated steps in a study and in a plain model, and compares their plans after each. The page is tested by examples. |
| That spare wood is hatched and counted, and is in no picture or slip | [spare_wood.tests](site/src/spare_wood.tests) reads each screen and download back. The scripts find the hatching by brightness alone, and on the printed pages. |
| That "Merge into…" merges the two inks that were picked, just once, that a refusal saves nothing, and that one Undo takes it back | Examples by pointer, finger and keys in [merging.tests](site/src/merging.tests), and with carved inks in [carved_inks.tests](site/src/carved_inks.tests). |
| Saving and opening files | Generated studies are read back, carved blocks included, and damaged ones are refused. |
| That the open study and the replaced ones are kept | A study is replaced in each way, from either of two tabs, and opened again after a reload. [replaced_studies.tests](site/src/replaced_studies.tests) compares the list with a plain model over random steps, which checks its order, and when Undo and Redo trade places. [test/crash.py](test/crash.py) kills Chromium and starts it again. |
| That full storage loses no saved study | [full_storage.tests](site/src/full_storage.tests) fills Chromium's storage, opens a study in each way, and reloads. |
| That the sheet holds still during a stroke | [still_sheet.tests](site/src/still_sheet.tests) drags every tool in Chromium, by mouse or finger, on scrolled pages from 320 to 1280 px wide. No real phone has been tried. |
| That a double click works no other control | [double_clicks.tests](site/src/double_clicks.tests) has examples, and [test/mouse.py](test/mouse.py) makes a slow one. [slow/double_press.py](slow/double_press.py), which is run by hand, presses each kind of button, slider and switch twice, on four screens. |
| That every stage fits, with its figures whole | [narrow_screens.tests](site/src/narrow_screens.tests) measures each at six widths from 320 px up, with the widest names. |
| The example under "Make a print" | [app.tests](site/src/app.tests) follows it step by step. |
| The figures on the page, the shapes that the tools paint, and Undo | Examples. |

## The rules in detail

### Painting

The sheet is 48 × 32 cells of 8 mm, and a study has up to 12 inks. They mix as colored filters do, so every printing order ends in the same picture. Real pigments will differ somewhat.

You can paint with a pointer, a finger, or Space and the arrow keys. The keys B, E, R, O, F and M pick the tools, and Escape drops a stroke. Under the sheet is the gap from the ink in hand to each of the others, and pointing at one shows where they come closest. The sheet holds still from a press to its lift, so a long list of a cell's inks lies over what's below it.

Undo, or Ctrl+Z, goes back up to 200 steps. It's cleared by a reload, or by a change in another tab. Changes to one field are a single step until you pause for a second. A merge, a marking, a release and "Cuts are done" are each one step.

### Merging inks

Giving up a shade can save a block. In Paint, take the ink to give up, press "Merge into…" under its fields, and choose another from the list. **The chosen ink is then on exactly the cells that had either ink, and every other ink is as it was.**

- The chosen ink keeps its name, pigment and strength, and is then in hand. A cell that had both gets one coat. The other ink leaves the list, and the rest keep their order.
- Either ink may be unused. The blocks are sorted afresh, so a merge may also cost one.
- It happens whole or not at all, with no question asked. [Carved inks](#carved-blocks) have further limits.

### Distance, order and slips

- The distance is the bare wood between two cells, in a straight line from edge to edge. It's from 1 to 12 cells, and a gap of exactly the distance is enough. The bars over its slider show how many blocks each distance would take, carved and new together.
- An ink is never split between blocks, even where that would save one.
- The order is lightest first, darkest first or smallest area first. A block is as dark as its darkest ink. Blocks that tie go by the first ink that each prints, in the list of inks. Blocks are numbered in printing order.
- An impression prints all of one block's inks together, so they slip together too.
- Slip moves one impression by up to 6 mm each way, and measures the bare paper, wrong color and stray ink. A slip is given as where the impression lands on the finished print.

### Carved blocks

In Carve, "Mark as carved" records a block's inks, and each one's area as its wood. That changes no grouping, number or code. **Until you release it or undo the marking, the block stays in the plan with its letter, and prints each ink only where that ink has wood.**

- It takes the first letter from A that no other has. "Carved A" is shown with its number, on the page and in each download that names blocks. "Release" forgets the record, spare wood included, and its inks are sorted afresh.
- No other ink joins it. The other inks go on as few new blocks as the distance allows, and all the blocks are ordered and numbered together, by what they print.
- The distance can't be raised above the narrowest gap between two inks' wood on it. The slider stops there, and the panel names the block.
- A carved ink's name, pigment and strength change freely. Brush, Box, Oval and Fill paint it only on its own wood, which the sheet outlines, and Move is refused.
- What's erased of it becomes **spare wood**, as all of it does if it's removed or merged away. Every guide hatches spare wood, to be cut away. It never prints, but it limits the distance until "Cuts are done" clears it. Then it can't be painted back, and an ink with no wood left is free again.
- A carved ink that's wholly erased is listed with its block until the cuts are done, but isn't named on the guide, since it prints nothing.
- In a merge, a carved ink can take over only cells that are on its own wood, spare or not. If any cell is off it, the merge is refused whole, and the page names the block to release. So two inks on one carved block can't be merged until it's released, unless the one that's given up is wholly erased. Giving both one pigment and strength prints the same picture.
- Any change that would leave the block with nothing to print is refused whole.
- The records are part of the study, wherever that's kept, and a study from before there were any has nothing carved. A file is refused if its records break these rules, have a letter past L, or have the wood of more than 12 inks on one block, since the page can make no such records.

### The plan's code

A change of distance, order, color or painting can regroup or renumber the blocks. So each plan has a code of eight capitals and digits, and **guides with one code, numbered from 1 to the last, rebuild the design cell for cell.**

- It's in each downloaded guide's caption, in the panel of blocks, at the head of the schedule, and in the file name of each guide, picture and schedule. A blank sheet has none.
- It depends only on what the blocks print: their order, and the separate area of each ink on each block. So it's the same in any browser, on any day.
- Two different carvings have the same code by a chance of 1 in 110 billion (24⁸). It's taken from a SHA-256 hash, and written in 23456789ACEFHJKMNPRTVWXY, which leaves out the look-alikes.
- Letters and spare wood aren't in the code, so an older guide with the same code may show others. A carved block fits each later plan, whatever its code, once its spare wood is cut away.
- It doesn't tell which ink goes where, or vouch for names or colors. If an ink is renamed, or two inks with the very same area trade blocks, older guides still carve the right blocks but may name the wrong ink. Print by the latest schedule.

### Guides on paper

On a guide the tinted areas stay standing, so check a pale one against the screen.

A single guide is an SVG of 448 × 320 mm, which is larger than A3. Saved as a PDF, it has a page of that size. A printer with smaller paper may shrink it even at 100%, so measure the marks as its caption says. That caption is in the margin, and isn't reversed or carved. It shows which side is up, gives the title, "Block 2 of 5", the code and the inks, and counts any spare wood. A character that SVG forbids in an ink's name is shown there as �.

"Download all guides for A4" gives one HTML file, which needs no network, and prints unshrunk on A4 or US Letter. **A block's four pages, joined at their crosses, are exactly its reversed guide, marks included, at full size.**

- Each block has four landscape pages, even if one is empty: upper left, upper right, lower left and lower right, as the reversed guide is seen. The blocks are in printing order, and there are no other pages.
- A page shows its quarter and 8 mm past each inner edge, which is 232 × 168 mm. Everything is at least 10 mm from the paper's edges.
- Thin crosses lie along each seam. They're diagonal, which no cut is. Trim a page's margin, and lay its crosses over its neighbor's against the light.
- Outside the drawing are the title, "Block 2 of 5", any letter, the code, the quarter's name, a note on any hatching, "Already reversed" and a line of 100 mm. Measure that before carving, since a print dialog can still be set to scale.

On either kind of guide, a title is shortened if it has over 60 characters, or is too wide for an A4 page.

### Keeping and replacing studies

Studies has a blank sheet and three samples, which open at 3 cells, lightest first. It also saves and opens files, of up to 1,000,000 bytes. A study from a file or from the browser's storage is checked as it's read, and refused whole if any part is wrong.

The browser keeps the study that's open, even if it crashes. It also keeps the last 12 that others were opened over, and lists them under "Replaced earlier". **A study that comes back, from that list or by Undo or Redo, trades places with the open one, so going back to a listed study loses none.**

- It leaves the list, and the one that it replaces is listed first, unless that's an untouched sample. A sample is untouched if only its distance or order changed, so one with a carved block isn't.
- Opening a study that isn't listed, over a full list, drops the last of the 12. So can going back to an untouched sample by Undo or Redo, since that's never listed. A file counts as listed only if it's the same as a listed study in every way.
- **A saved study that can't be listed isn't overwritten.** If the site's storage is too full to list the open study, opening another is refused with the reason, even by Undo or Redo. Listing takes room for one more study, even in a full list.
- If there's no room to save the study that's opened, it's shown all the same, and nothing leaves the list, which can then have more than 12. Where the browser has stored nothing, studies open as usual, and last until a reload.

### Double clicks and screens

**The second half of a double click or tap never works another control that has come under the pointer.** If a click moves its own control, takes it away or gives it another job, that spot takes no press for half a second. Quick presses on a control that stays as it was, such as Undo, all count.

Every stage fits a screen from 320 px up. High contrast mode isn't supported.

## The code

    stet prove          # proves the claims
    stet test           # runs the tests, most of them in Chromium
    stet test --scripts # also runs the scripts in test/ on the built page (needs Python 3.10 or later)
    stet release        # writes the site to site/dist

The program is in site/src. **Start with `separate` in [separation.stet](site/src/separation.stet),** which turns inks into guides, and whose claims are the rules above. It keeps the carved blocks (carved_blocks.stet), puts the other inks on new ones (new_blocks.stet, by the search in grouping.stet), and sorts them all (printing_order.stet). Then read [study.stet](site/src/study.stet), which has each change that can be made to a study. These are plain functions, with no state.

To see how the page uses them, follow one change:

1. A view calls [edits.stet](site/src/edits.stet), which asks study.stet for the changed study. If that's refused, refusals.stet has the words. A stroke waits in painter.stet until it's finished.
2. [history.stet](site/src/history.stet) records a step of Undo.
3. [saving.stet](site/src/saving.stet) stores the study. Its `replace_with` has the order of writes that keeps a replaced study safe.
4. [studio.stet](site/src/studio.stet) works out the blocks again, and the views draw them. They begin at app.stet, with a `_stage` file for each of the four stages. The files to download begin at downloads.stet.

A file's tests are beside it, under its name. A rule that spans several files has tests under its own name, such as double_clicks.tests, narrow_screens.tests, replaced_studies.tests or merging.tests. Before you write a helper, look in bench.tests, which works the page, and sketches.tests, which writes down designs. The scripts share test/chromium.py and test/sketches.py.

Some copies are there on purpose. The spec functions, the plain models in the tests, tracing.tests and the scripts' own measurements stay apart from the code that they check, so that one slip can't change both.

Of Stet's parts, it uses the look, icons, tabs, menus, dialog, toasts, tooltips, shortcuts, uploads, extra/data_table and extra/undo. It leaves these:

- extra/sortable, because the blocks are regrouped after each stroke, so an order made by dragging wouldn't last.
- extra/zoomable, because a drag on the sheet already paints it or slips it, and the cells are coarse.
- extra/panes, because the sheet has a fixed shape, and the panels have to stack on a phone.
