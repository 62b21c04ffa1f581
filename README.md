# Woodblock Color Separator

Every block of a woodblock print takes days to carve, but inks that lie far enough apart can be brushed on the same one. On this page you paint a study in up to 12 transparent inks, on 48 × 32 cells, and it's sorted onto as few blocks as the distance that you choose allows.

It runs in the browser, with no server. It's written in Stet, whose pages are experimental, and has only been tried in Chromium.

    stet run --watch    # serves it at http://127.0.0.1:8080 (needs Node 22.15 or later)
    stet prove          # proves the claims
    stet test           # runs the tests, some of them in Chromium
    stet release        # writes the site to site/dist

## Using it

Set the **distance** in the panel of blocks. Its bars show how many blocks each distance would take.

- **Paint** with a pointer, a finger, or Space and the arrow keys. Overlap inks to mix them. Under the sheet is the gap from the ink in hand to each of the others, and pointing at one shows where they come closest. The keys B, E, R, O, F and M pick the tools, Ctrl+Z undoes, and Escape drops a stroke.
- **Carve** shows each block's reversed guide, and downloads it as a full-size SVG.
- **Print** shows the printing order and the picture after each impression, and downloads them as a schedule for the workshop.
- **Slip** moves one impression by up to 6 mm each way, and measures the bare paper, wrong color and stray ink.
- **Studies** has a blank sheet and three samples, and saves and opens files. The browser keeps the one study that's open. Undo goes back 200 steps, and is cleared by a reload or by a change in another tab.

## The rules that it keeps

These are proved for every design, distance and order, as claims of `separate` in [separation.stet](site/src/separation.stet).

1. Two inks share a block only if all their cells are at least the chosen distance apart. So they never overlap or touch.
2. Printing every guide in order puts each ink on just the cells where it was painted.
3. Every guide is reversed from left to right, including its alignment marks.
4. Each painted ink is on exactly one block, and an unused ink is on none.
5. No grouping that keeps the distance uses fewer blocks, given that an ink isn't split between blocks.

It's also proved that a coat of ink never lightens what's under it.

These are only tested:

- The formula for the gap between two cells, by which rules 1 and 5 are stated. What's proved of it is that cells that pass are also far enough apart between their centers.
- Turning guides and pictures into what's drawn and downloaded, and every figure on the page.
- The order of the blocks, and the colors that inks mix to.
- The slip preview, whose areas are compared with a count of every square millimeter.
- The shapes that the tools paint, Undo, saving and opening files.

## Where the spec was silent

- **Distance** is the bare wood between two cells, in a straight line from edge to edge. It's from 1 to 12 cells, and a gap of exactly the distance is enough. A cell is 8 mm.
- **An impression** prints all of one block's inks together, so they slip together too.
- **The order** is lightest first, darkest first or smallest area first. A block is as dark as its darkest ink. Blocks are numbered in printing order, so a change of order or color can renumber them.
- **Inks mix** as colored filters do, so every order ends in the same picture. Real pigments will differ somewhat.
- **A slip** is given as where the impression lands on the finished print.
- **A downloaded guide** has a caption in its margin that isn't reversed or carved. It shows which side is up.

## The code

All of it is in site/src, with each file's tests beside it.

| | Files |
|-|-|
| The rules | grid, color, design, spacing, survey, grouping, board, guide, separation, slip, stroke |
| Drawings, files and data | shapes, svg_files, schedule, study_file, downloads, samples, pigments |
| The state | studio, painter, stages, keys |
| The views | app, the four `_stage` files, the two `_panel` files, easel, neighbors, sheet, block, slip_table, studies |

Of Stet's parts, it uses the look, icons, tabs, menus, dialog, toasts, tooltips, shortcuts, uploads, extra/data_table and extra/undo. It leaves these:

- extra/sortable, because the blocks are regrouped after each stroke, so an order made by dragging wouldn't last.
- extra/zoomable, because a drag on the sheet already paints it or slips it, and the cells are coarse.
- extra/panes, because the sheet has a fixed shape, and the panels have to stack on a phone.
