# Woodblock Color Separator

Every block of a woodblock print takes days to carve, but inks that lie far enough apart can be brushed on the same one. On this page you paint a study in up to 12 transparent inks, on 48 × 32 cells, and it's sorted onto as few blocks as the distance that you choose allows. Mark the blocks that you've carved, and the rest are planned around them.

It runs in the browser, with no server. It's written in Stet, whose pages are experimental, and has only been tried in Chromium. Every stage fits a screen from 320 px up. High contrast mode isn't supported.

    stet run --watch    # serves it at http://127.0.0.1:8080 (needs Node 22.15 or later)
    stet prove          # proves the claims
    stet test           # runs the tests, some of them in Chromium
    stet test --scripts # also checks the built page's pixels, prints to PDF and kills a browser (needs Python 3.10 or later)
    stet release        # writes the site to site/dist

## Using it

Set the **distance** in the panel of blocks. Its bars show how many blocks each distance would take, carved and new together.

- **Paint** with a pointer, a finger, or Space and the arrow keys. Overlap inks to mix them. Under the sheet is the gap from the ink in hand to each of the others, and pointing at one shows where they come closest. The keys B, E, R, O, F and M pick the tools, Ctrl+Z undoes, and Escape drops a stroke. The sheet holds still from a press to its lift, so a long list of a cell's inks lies over what's below it.
- **Carve** shows each block's reversed guide, and downloads it as a full-size SVG, or all of them as one file for A4. On a guide the tinted areas stay standing, so check a pale one against the screen. This stage is also where a block is marked as carved.
- **Print** shows the printing order and the picture after each impression, and downloads them as a schedule for the workshop.
- **Slip** moves one impression by up to 6 mm each way, and measures the bare paper, wrong color and stray ink.
- **Studies** has a blank sheet and three samples, and saves and opens files. The browser keeps the study that's open, and the last 12 that others were opened over, even if it crashes. Undo goes back 200 steps, and is cleared by a reload or by a change in another tab. Changes to one field are a single step until you pause for a second.

**The second half of a double click or tap never works another control that has come under the pointer.** If a click moves its own control, takes it away or gives it another job, that spot takes no press for half a second. Quick presses on a control that stays as it was, such as Undo, all count.

### Replaced studies

**A study that comes back, from "Replaced earlier" or by Undo or Redo, trades places with the open one, so going back to a listed study loses none.**

- It leaves the list, and the one that it replaces is listed first, unless that's an untouched sample. A sample is untouched if only its distance or order changed.
- Opening a study that isn't listed, over a full list, drops the last of the 12. So can going back to an untouched sample by Undo or Redo, since that's never listed. A file counts as listed only if it's the same as a listed study in every way.
- **A saved study that can't be listed isn't overwritten.** If the site's storage is too full to list the open study, opening another is refused with the reason, even by Undo or Redo. Listing takes room for one more study, even in a full list.
- If there's no room to save the study that's opened, it's shown all the same, and nothing leaves the list, which can then have more than 12. Where the browser has stored nothing, studies open as usual, and last until a reload.

### Merging inks

Giving up a shade can save a block. In Paint, take the ink to give up, press "Merge into…" under its fields, and choose another from the list. **The chosen ink is then on exactly the cells that had either ink, and every other ink is as it was.**

- The chosen ink keeps its name, pigment and strength, and is then in hand. A cell that had both gets one coat. The other ink leaves the list, and the rest keep their order.
- Either ink may be unused. The blocks are sorted afresh, so a merge may also cost one.
- It happens whole or not at all, with no question asked, and is one step of Undo.
- A carved ink can take over only cells that are on its own wood, spare or not. If any cell is off it, the merge is refused whole, and the page names the block to release.
- A carved ink that's merged away leaves all its wood as spare, as if it were removed. That's refused if its block would have nothing to print.

### Carved blocks

In Carve, "Mark as carved" records a block's inks, and each one's area as its wood. That changes no grouping, number or code. **Until you release it or undo the marking, the block stays in the plan with its letter, and prints each ink only where that ink has wood.**

- It takes the first letter from A that no other has. "Carved A" is shown with its number, on the page and in each download that names blocks. "Release" forgets the record, spare wood included, and its inks are sorted afresh.
- No other ink joins it. The other inks go on as few new blocks as the distance allows, and all the blocks are ordered and numbered together, by what they print.
- The distance can't be raised above the narrowest gap between two inks' wood on it. The slider stops there, and the panel names the block.
- A carved ink's name, pigment and strength change freely. Brush, Box, Oval and Fill paint it only on its own wood, which the sheet outlines, and Move is refused.
- What's erased of it becomes **spare wood**, as all of it does if it's removed. Every guide hatches spare wood, to be cut away. It never prints, but it limits the distance until "Cuts are done" clears it. Then it can't be painted back, and an ink with no wood left is free again.
- A change that would leave it with nothing to print is refused whole.
- Marking, releasing and "Cuts are done" are each one step of Undo. The records are part of the study, wherever that's kept, and a sample with a carved block isn't untouched. An older study has nothing carved, and a file whose records break these rules is refused.

### The plan's code

A change of distance, order, color or painting can regroup or renumber the blocks. So each plan has a code of eight capitals and digits, such as TJ3RCHM9, and **guides with one code, numbered from 1 to the last, rebuild the design cell for cell.**

- It's in each downloaded guide's caption, with the title and "Block 2 of 5". It's also in the panel of blocks, at the head of the schedule, and in the file name of each guide, picture and schedule. A blank sheet has none.
- It depends only on what the blocks print: their order, and the separate area of each ink on each block. So it's the same in any browser, on any day.
- Two different carvings have the same code by a chance of **1 in 110 billion** (24⁸). It's taken from a SHA-256 hash, and written in 23456789ACEFHJKMNPRTVWXY, which leaves out the look-alikes.
- A carved block fits each later plan, whatever its code, once its spare wood is cut away. Letters and spare wood aren't in the code, so an older guide with the same code may show others.
- It doesn't tell which ink goes where, or vouch for names or colors. If an ink is renamed, or two inks with the very same area trade blocks, older guides still carve the right blocks but may name the wrong ink. Print by the latest schedule.

### Guides for A4

A single guide is 448 × 320 mm, which is larger than A3. Saved as a PDF, it has a page of that size. A printer with smaller paper may shrink it even at 100%, so measure the marks as its margin says.

"Download all guides for A4" gives one HTML file, which needs no network, and prints unshrunk on A4 or US Letter. **A block's four pages, joined at their crosses, are exactly its reversed guide, marks included, at full size.**

- Each block has four landscape pages, even if one is empty: upper left, upper right, lower left and lower right, as the reversed guide is seen. The blocks are in printing order, and there are no other pages.
- A page shows its quarter and 8 mm past each inner edge, which is 232 × 168 mm. Everything is at least 10 mm from the paper's edges.
- Thin crosses lie along each seam. They're diagonal, which no cut is. Trim a page's margin, and lay its crosses over its neighbor's against the light.
- Outside the drawing are the title, "Block 2 of 5", any letter, the code, the quarter's name, a note on any hatching, "Already reversed" and a line of 100 mm. Measure that before carving, since a print dialog can still be set to scale.

## The rules that it keeps

These are proved for every design, distance and order, whatever is carved, as claims of `separate` in [separation.stet](site/src/separation.stet). Rules 1, 7 and 8 also need the records of the carved blocks to be sound, which is proved below.

1. Two inks share a block only if all their cells are at least the chosen distance apart. So they never overlap or touch.
2. Printing every guide in order puts each ink on just the cells where it was painted.
3. Every guide is reversed from left to right, including its alignment marks.
4. Each painted ink is on exactly one block, and no block prints an unused ink. No block is blank.
5. No grouping that keeps the distance and the carved blocks needs fewer new ones, given that an ink isn't split between blocks.
6. The blocks are in the order that was chosen, and all the inks that a block prints count toward its place.
7. Each carved block is in the plan once, with its letter. Its inks stay on it, no other joins them, and each prints only where it has wood.
8. A guide has just its own block's spare wood, reversed, and none of that is a cell that prints.

These are proved too:

- A study's records of its carved blocks are always sound, even if they came from a file. That is, a carved ink is on one block and within its wood, each carved block prints something, and two inks' wood on a block keeps the distance, even if it's spare ([wood.stet](site/src/wood.stet)).
- No edit adds wood to a carved block, and only "Release" drops one. Undo, Redo and opening another study aren't edits: they replace the whole study, so they can do both ([study.stet](site/src/study.stet)).
- "Cuts are done" leaves that block no spare wood, and keeps every ink that it prints. Painting with a carved ink keeps just the cells that are on its wood. A distance is accepted just when the wood allows it ([study.stet](site/src/study.stet)).
- A merge puts the chosen ink on exactly the cells that had either ink, and takes the other out of the list. It changes nothing else of any ink, nor their order, the title, the distance or the printing order. All the wood stays on its block, and none passes to another ink. It's refused only if a cell is off the chosen ink's wood, or a carved block prints nothing but the ink that's given up ([study.stet](site/src/study.stet)).
- The distance in rules 1 and 5 is what a ruler finds on the board: the shortest line between two cells' 8 mm squares. There's as much room on the reversed block ([ruler.stet](site/src/ruler.stet)).
- Of the two alignment marks, the L holds a corner of the sheet, and the straight stop meets the far half of its long edge. Reversed or not, each mark is on the wood, outside the sheet, and at least 16 mm from every cell ([board.stet](site/src/board.stet)).
- Each cell of a picture is the paper under one coat of each of its inks, and is no lighter than any of them alone ([design.stet](site/src/design.stet)). A coat never lightens what's under it.
- The shapes for an ink on a guide fill just its cells, and its outline goes all the way round them and nowhere else. The shapes for a picture put each color on just its cells ([shapes.stet](site/src/shapes.stet)).
- A plan's code is made from a description of what its blocks print. Two plans have the same description just when, block for block, they have the same separate areas. Their guides then leave the same wood to print, but may differ in which ink goes on each area, and in spare wood ([plan.stet](site/src/plan.stet)). Turning the description into the code is only tested.
- A guide's four quarters for A4 are each 232 × 168 mm, at the guide's four corners, and every cell is whole on one of them. Two that share an edge have two whole crosses in common, at least 100 mm apart, and no cross is on a mark ([quarters.stet](site/src/quarters.stet)).
- When two studies trade places, the replaced one is first in the list if it's to be kept, the opened one isn't in it, and nothing else is added. If the opened one was listed, no other is dropped. If it wasn't, only a study that would be past the 12th place can be. If the list had no more than 12 others, it ends with no more than 12. When they trade, which samples are untouched, and storing the list are only tested ([drawer.stet](site/src/drawer.stet)).

### Where the proofs stop

The proofs cover what's worked out: the studies, plans, shapes and colors. They don't rule out a step that stops with an error. What the controls do, and all that's drawn, downloaded or saved, is only tested.

| What | How it's tested |
|-|-|
| Writing those lists as SVG, at full size | Files for generated designs are read back, cell by cell, by a reader that shares no code with the page. |
| That each screen and download has the right guide or picture | [workshop.tests](site/src/workshop.tests) carves three studies from their downloads, and checks rules 1 to 4 on those blocks. It compares them with each guide and impression on the screen and in the schedule. |
| That no style turns or hides a drawing, and that the files open and print at full size | [test/pixels.py](test/pixels.py) looks at one study's pixels in Chromium: on a dark phone, on a light desktop, and in the downloaded guide, picture and schedule. |
| That each guide has its own plan's code, and that codes stay the same | [guide_sets.tests](site/src/guide_sets.tests) edits generated studies, and compares their guides' captions with what they print. Four codes are fixed, from a separate program. The chance of a match rests on SHA-256. |
| That the pages for A4 are the guide, in order, at full size | Files for generated designs are compared with the single guides. [test/paper.py](test/paper.py) prints seven studies to PDF on both papers, measures every page, and joins the pages at their crosses. No real printer has been tried. |
| The color that one coat makes, and how dark an ink looks, which rule 6 goes by | Examples, and a comparison with exact filters for up to 12 coats. |
| The slip preview | A count of every square millimeter, and where each ink lands in generated designs. |
| That marking changes no grouping, number or code, which letter a block takes, and when a change is refused | [study.tests](site/src/study.tests) takes generated steps in a study and in a plain model, and compares their plans after each. The page is tested by examples. |
| That spare wood is hatched and counted, and is in no picture or slip | [spare_wood.tests](site/src/spare_wood.tests) reads each screen and download back. The scripts find the hatching by brightness alone, and on the printed pages. |
| That "Merge into…" merges the two inks that were picked, just once, that a refusal saves nothing, and that one Undo takes it back | Examples by pointer, finger and keys in [merging.tests](site/src/merging.tests), and with carved inks in [carved_inks.tests](site/src/carved_inks.tests). |
| Saving and opening files | Generated studies are read back, carved blocks included, and damaged ones are refused. |
| That the open study and the replaced ones are kept | A study is replaced in each way, from either of two tabs, and opened again after a reload. [going_back.tests](site/src/going_back.tests) compares the list with a plain model over random steps, which checks its order, and when Undo and Redo trade places. [test/crash.py](test/crash.py) kills Chromium and starts it again. |
| That full storage loses no saved study | [full_storage.tests](site/src/full_storage.tests) fills Chromium's storage, opens a study in each way, and reloads. |
| That the sheet holds still during a stroke | [still_sheet.tests](site/src/still_sheet.tests) drags every tool in Chromium, by mouse or finger, on scrolled pages from 320 to 1280 px wide. No real phone has been tried. |
| That a double click works no other control | [shield.tests](site/src/shield.tests) has examples. [slow/double_press.py](slow/double_press.py), which is run by hand, presses each kind of button, slider and switch twice, on four screens. |
| That every stage fits, with its figures whole | [narrow_screens.tests](site/src/narrow_screens.tests) measures each at six widths from 320 px up, with the widest names. |
| The figures on the page, the shapes that the tools paint, and Undo | Examples. |

A study from a file or from the browser's storage is checked as it's read, and refused whole if any part is wrong.

## Where the spec was silent

- **The sheet** is 48 × 32 cells of 8 mm, with up to 12 inks.
- **An ink is never split** between blocks, even where that would save one.
- **A blank sheet or a sample** opens at 3 cells, lightest first.
- **Undo** doesn't outlast a reload.
- **Distance** is the bare wood between two cells, in a straight line from edge to edge. It's from 1 to 12 cells, and a gap of exactly the distance is enough.
- **An impression** prints all of one block's inks together, so they slip together too.
- **The order** is lightest first, darkest first or smallest area first. A block is as dark as its darkest ink. Blocks are numbered in printing order, so a change of order or color can renumber them.
- **A carved ink that's wholly erased** is listed with its block until the cuts are done, but isn't named on the guide, since it prints nothing.
- **Two inks on one carved block** can't be merged until it's released, since each prints only on its own wood. (One that's wholly erased can still be given up.) Giving both one pigment and strength prints the same picture.
- **Blocks that tie** in the order go by the first ink that each prints, in the list of inks.
- **A file's records** have letters from A to L, and the wood of at most 12 inks to a block, since the page can make no others.
- **Inks mix** as colored filters do, so every order ends in the same picture. Real pigments will differ somewhat.
- **A slip** is given as where the impression lands on the finished print.
- **A downloaded guide** has a caption in its margin that isn't reversed or carved. It shows which side is up, names the study, the block, the plan and the inks, counts any spare wood, and says how to check the size. A title is shortened if it has over 60 characters, or is too wide for an A4 page. A character that SVG forbids in an ink's name is shown there as �.

## The code

All of it is in site/src, with each file's tests beside it. The tests share sketches (designs), bench (the page) and tracing (reading a drawing back).

| | Files |
|-|-|
| The rules | grid, color, design, spacing, ruler, survey, grouping, board, guide, wood, separation, study, plan, quarters, slip, stroke |
| Drawings, files and data | shapes, svg_files, a4_guides, schedule, study_file, downloads, samples, pigments |
| The state | studio, drawer, painter, stages, keys |
| The views | app, the four `_stage` files, the two `_panel` files, easel, neighbors, sheet, block, slip_table, studies, shield |

Of Stet's parts, it uses the look, icons, tabs, menus, dialog, toasts, tooltips, shortcuts, uploads, extra/data_table and extra/undo. It leaves these:

- extra/sortable, because the blocks are regrouped after each stroke, so an order made by dragging wouldn't last.
- extra/zoomable, because a drag on the sheet already paints it or slips it, and the cells are coarse.
- extra/panes, because the sheet has a fixed shape, and the panels have to stack on a phone.
