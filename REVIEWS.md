# Reviews

## 2027-01-08, at 5d54eb1

I drove the built page in Chromium, by mouse, touch and keys, at widths from 320 to 1400 px.

- About 2,000 random steps on 57 generated studies: merges, strokes, removals, marking, releasing, cuts, distances, slips and Undo. A separate model agreed after each on the saved study, refusals, reversed faces, gaps, the fewest blocks and the slip's figures. On 18 more, the three orders, spare wood and marks were right.
- Double clicks on controls that move or go, a held Enter, Japanese input, a second tab, and a browser killed after a merge.
- Files that were cut short, doubled, deeply nested or out of range, and odd titles and names in the guides, schedule and saved file.
- Twelve checkered inks over the whole sheet, where a removal, Undo and each stage took under 50 ms.

I printed nothing, and tried no other browser.

### Bug

**1. A double click on "Remove this ink" can also change another ink's strength.**

- **Input:** In a new browser at 1280 × 800, with "Fuji at dawn" open, mark block 4 as carved. Go to Paint, where Dawn yellow is in hand. Double-click "Remove this ink" anywhere from 60% to 95% of the way down the button.
- **Right answer:** Dawn yellow is removed, Dayflower blue stays at 48%, and one Undo brings Dawn yellow back. That's what one click does, and what a double click on the button's upper half does. Nobody asked to change Dayflower blue.
- **What it did:** Dawn yellow was removed, and **Dayflower blue went from 48% to 96%**, which was saved with no message. One Undo then left Dawn yellow still missing. The old strength is kept only by Undo, which a reload clears.
- **Also seen:** by a double tap on a phone (390 × 800), at 70% down or lower. On a tablet (820 × 1180) or a phone on its side (844 × 390) nothing has to be carved: a double tap 85% of the way down took Dayflower blue to 94%.

### For the owner to decide

None of these is counted as a bug.

1. **Should the 12 replaced studies be 12 different ones?** Each version of a study takes a place. I opened files Keep, A and B, and then switched between A and B, with one small change each time. After 11 switches Keep was gone for good, with no warning, and the list had only old copies of A and B, with nothing but a thumbnail to tell them apart.
2. **Should a look at the oldest replaced study cost it its place?** With 12 in the list, I opened the oldest, pressed Undo as the page suggests, and reloaded. It was gone, and 11 were listed.
3. **Is a sample untouched if only its distance was changed?** "Fuji at dawn" at 12 cells wasn't kept when another study was opened over it. It opens again at 3, with other blocks.
4. **Should the code tell which ink goes where?** Red and Blue on one block have the same code after they trade places, so an older guide shows them the wrong way round, though its cuts are right. README says that the code doesn't vouch for names or colors.
5. **Should two inks on one carved block merge?** Dawn yellow into Indigo, on Fuji's carved block 4, is refused. The advised release also forgets any spare wood. README asks this too.
6. **Should a very wide ink name wrap?** With 24 W's, the page is 477 px wide on a 320 px phone.
