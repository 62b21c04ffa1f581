# Reviews

## 2027-01-08, at 5d54eb1

I drove the built page in Chromium, by mouse, touch and keys, at widths from 320 to 1400 px.

- About 2,000 random steps on 57 generated studies: merges, strokes, removals, marking, releasing, cuts, distances, slips and Undo. A separate model agreed after each on the saved study, refusals, reversed faces, gaps, the fewest blocks and the slip's figures. On 18 more, the three orders, spare wood and marks were right.
- Double clicks on controls that move or go, a held Enter, Japanese input, a second tab, and a browser killed after a merge.
- Files that were cut short, doubled, deeply nested or out of range, and odd titles and names in the guides, schedule and saved file.
- Twelve checkered inks over the whole sheet, where a removal, Undo and each stage took under 50 ms.

I printed nothing, and tried no other browser.

### Bug

**1. A double click on "Remove this ink" can also change another ink's strength.**

- **Input:** In a new browser at 1280 × 800, with "Fuji at dawn" open, mark block 4 as carved. Go to Paint, where Dawn yellow is in hand. Double-click "Remove this ink" anywhere from 60% to 95% of the way down the button.
- **Right answer:** Dawn yellow is removed, Dayflower blue stays at 48%, and one Undo brings Dawn yellow back. That's what one click does, and what a double click on the button's upper half does. Nobody asked to change Dayflower blue.
- **What it did:** Dawn yellow was removed, and **Dayflower blue went from 48% to 96%**, which was saved with no message. One Undo then left Dawn yellow still missing. The old strength is kept only by Undo, which a reload clears.
- **Also seen:** by a double tap on a phone (390 × 800), at 70% down or lower. On a tablet (820 × 1180) or a phone on its side (844 × 390) nothing has to be carved: a double tap 85% of the way down took Dayflower blue to 94%.

### For the owner to decide

None of these is counted as a bug.

1. **Should the 12 replaced studies be 12 different ones?** Each version of a study takes a place. I opened files Keep, A and B, and then switched between A and B, with one small change each time. After 11 switches Keep was gone for good, with no warning, and the list had only old copies of A and B, with nothing but a thumbnail to tell them apart.
2. **Should a look at the oldest replaced study cost it its place?** With 12 in the list, I opened the oldest, pressed Undo as the page suggests, and reloaded. It was gone, and 11 were listed.
3. **Is a sample untouched if only its distance was changed?** "Fuji at dawn" at 12 cells wasn't kept when another study was opened over it. It opens again at 3, with other blocks.
4. **Should the code tell which ink goes where?** Red and Blue on one block have the same code after they trade places, so an older guide shows them the wrong way round, though its cuts are right. README says that the code doesn't vouch for names or colors.
5. **Should two inks on one carved block merge?** Dawn yellow into Indigo, on Fuji's carved block 4, is refused. The advised release also forgets any spare wood. README asks this too.
6. **Should a very wide ink name wrap?** With 24 W's, the page is 477 px wide on a 320 px phone.

## 2027-01-08, at 3bfe290

The code is as it was for the review above, so its bug and questions stand. I drove the built page in Chromium, where that review hadn't looked. The phones were Chromium's emulation, and I tried no real phone, printer or other browser.

- Strokes and slips on a page that's scrolled, by finger and mouse, at widths from 360 to 1280 px.
- Shortcuts in fields, menus and the dialog, and Undo after typing. Double presses on "Studies", "Add ink" and "Merge into…", at nine sizes.
- A tab that was frozen, or left and gone back to, while another painted. A study replaced by another tab in mid-stroke, and in each stage. Storage that's full or refused.
- Files with a byte order mark, CRLF, UTF-16 or Shift JIS, and titles that make awkward file names.
- Twelve carved blocks printed to PDF as a guide, the guides for A4 and the schedule. I checked only the number and size of the pages, which were right on A4 and US Letter.
- Twelve inks scattered at random, for the most colors, where each stage opened in under half a second. High contrast mode.

### Bug

**1. On a phone that's scrolled down, the sheet jumps under the finger, so a stroke lands three rows too high.**

- **Input:** In a new browser at 390 × 800 with touch, "Fuji at dawn" is open. Take Indigo, which has 135 cells in rows 1 to 4, and pick Move. Scroll down 220 px, so that the sheet is near the top of the screen, with the inks under it. Drag a finger straight to the right, from column 11 to column 15 of row 10.
- **Right answer:** Indigo moves four columns right, stays in rows 1 to 4, and has 127 cells. The finger never went up or down, and that's what the same drag does when the page isn't scrolled.
- **What it did:** The sheet jumped 19 px down as the finger began to move, and back when it lifted. Indigo also moved three rows up, off the sheet, and **only 12 of its cells were left**. That was saved with no message, and only Undo, before a reload, brings them back.
- **Other tools,** scrolled as far: on a blank sheet, a level stroke of the brush along row 16 paints a step, and runs on in rows 13 and 14, not 16 and 17. A box dragged from row 11 to row 21 ends at row 18. In Fuji, the eraser along row 28 takes Dayflower blue from as high as row 25. A tap that doesn't move is right.
- **Where:** at every scroll that I tried from 190 to 450 px, on phones 360 and 390 px wide, and from 140 px on those 412 to 480 px wide. The sheet also jumps under a mouse, in a window 500 px wide. I didn't see it at 540 px or wider, or in Slip.

### For the owner to decide

None of these is counted as a bug.

1. **Should a study be replaced when it can't be kept?** I filled the site's storage with other data, as another page at the same address could, and opened the blank sheet over a saved study. The page said "Your changes couldn't be saved on this device", but the blank sheet was saved. After a reload the study was gone, and wasn't among the replaced ones.
2. **Should the page work in high contrast mode?** With dark forced colors, the name of the ink in hand is black on near black, and the other inks' swatches vanish. Inks with the same name then can't be told apart by color.
3. **Should a printed guide say which side of a line to keep?** A white ink's area is pale cream on white, and a hole in it has the same outline. The single guide doesn't say that the tinted part stays. A printer that drops pale tints would leave only the lines, though I tried none.
