# Reviews

## 2027-01-08, at 8479818

Two small bugs, both of which paint cells that the user didn't choose. Undo takes either back. No wrong number, verdict or link was found, and no panic.

Drafts are written row by row: `A` is an awning, `.` open, `#` a building, `P` a person and `S` the station.

### Bugs

1. **A drag that leaves the map and comes back paints cells that it never passed.**
   - Input: at `?make`, draw `.PPP./...../.A.../...../S....`. With the Awning brush, press on A1, move up off the map, go right above it, come down onto E1 and let go.
   - Right answer: `APPPA` in row 1. README.md says that a drag paints the cells that it passes, and the pointer was never on B1, C1 or D1.
   - What it did: row 1 became `AAAAA`, so three people were wiped out. In Drizzle 1, the same drag from A1 to D1 marks B1 and C1 too.
2. **A double click in Puzzles paints the map that it opens.**
   - Input: in a window of 1366 × 768 or 1920 × 1080, draw `.AAP/PP.A/##.A/SA..` with signs on row 4 and columns B and C, which is fair. Go to Lesson 2, open Puzzles, and double-click the middle of Make your own.
   - Right answer: the draft opens as it was left. The user only asked to open it, and hadn't yet seen the cell.
   - What it did: the person on D1 became an awning, the draft said "7 cells can't be worked out." and lost its link, and that was saved. Double-clicking Lesson 3 likewise opens it with an awning marked on C2.

### For the owner to decide

- **Remix can cost a draft for good.** It replaces the draft without asking, and Undo doesn't outlast a reload. Draw something, remix Drizzle 1 and reload: the drawing is gone, and Undo is disabled. A puzzle's Undo is shorter still: press Start over, open the draft and go back, and the marks can't be brought back. Rules 8 and 16 don't say that Undo ends.
- **A nudge can seem to disagree with a person's range.** Lesson 5's first nudge says "If B1 were open, Ada could do no better than 4". Mark B1 open, and her card says "At best 2" and "3 is within the range, with room on both sides." Both are right, since only the nudge uses other people's numbers, but the page doesn't say so.
- **A ring doesn't always mean a second solution.** `P.PP/PA.A/PAAP/SAAP` with no signs has just one, found by trying every layout, but says "5 cells can't be worked out." and gets no link. That follows rule 13.
- **A homemade link with a typo can open as another district,** with no notice. `home-ppp2-43pp-xxpp-sppp-xxx1-x21x` with `021x` at its end opens with one more sign. The four other typos that were tried got the notice.
- **After a crash, the bare address can open an earlier puzzle** than the one that was being played. The marks and the draft are all there.
- **Undoing a change of size from the keyboard takes the focus off the map,** so the arrows and letters do nothing until it's put back.

### What was tried

All of it was on the built site, in Chromium.

- About 600 random steps of making (painting, signs, sizes, Undo, Redo, Start over, reloads and Add a clue), against a separately written model of the numbers, rings, best clue, station and link. 56 of the fair drafts were then played to the end by nudges, and remixed.
- 37 generated districts with random marks. Each number's verdict, and a sample of the ranges, matched the model, and nudges then solved each one.
- Links that are malformed, out of range, walled in or have extra parameters, and the site served from a folder.
- Add a clue on 8 × 8 mazes, spirals and crowds (at most 0.2 s), three presses at once, and a change of size during a search.
- Two tabs, a tab brought back by Back after another had made changes, and a killed browser reopened at five addresses.
- Saved drafts with no station, 16 stations or 63 people. Storage that's denied, and a worker or Wasm that won't load.
- Shortcuts while a dialog is open, and a full 8 × 8 draft in a window 320 pixels wide.
