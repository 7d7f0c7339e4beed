# Reviews

## 2027-01-08, at 8479818

Two small bugs, both of which paint cells that the user didn't choose. Undo takes either back. No wrong number, verdict or link was found, and no panic.

Drafts are written row by row: `A` is an awning, `.` open, `#` a building, `P` a person and `S` the station.

### Bugs

1. **A drag that leaves the map and comes back paints cells that it never passed.**
   - Input: at `?make`, draw `.PPP./...../.A.../...../S....`. With the Awning brush, press on A1, move up off the map, go right above it, come down onto E1 and let go.
   - Right answer: `APPPA` in row 1. README.md says that a drag paints the cells that it passes, and the pointer was never on B1, C1 or D1.
   - What it did: row 1 became `AAAAA`, so three people were wiped out. In Drizzle 1, the same drag from A1 to D1 marks B1 and C1 too.
2. **A double click in Puzzles paints the map that it opens.**
   - Input: in a window of 1366 × 768 or 1920 × 1080, draw `.AAP/PP.A/##.A/SA..` with signs on row 4 and columns B and C, which is fair. Go to Lesson 2, open Puzzles, and double-click the middle of Make your own.
   - Right answer: the draft opens as it was left. The user only asked to open it, and hadn't yet seen the cell.
   - What it did: the person on D1 became an awning, the draft said "7 cells can't be worked out." and lost its link, and that was saved. Double-clicking Lesson 3 likewise opens it with an awning marked on C2.

### For the owner to decide

- **Remix can cost a draft for good.** It replaces the draft without asking, and Undo doesn't outlast a reload. Draw something, remix Drizzle 1 and reload: the drawing is gone, and Undo is disabled. A puzzle's Undo is shorter still: press Start over, open the draft and go back, and the marks can't be brought back. Rules 8 and 16 don't say that Undo ends.
- **A nudge can seem to disagree with a person's range.** Lesson 5's first nudge says "If B1 were open, Ada could do no better than 4". Mark B1 open, and her card says "At best 2" and "3 is within the range, with room on both sides." Both are right, since only the nudge uses other people's numbers, but the page doesn't say so.
- **A ring doesn't always mean a second solution.** `P.PP/PA.A/PAAP/SAAP` with no signs has just one, found by trying every layout, but says "5 cells can't be worked out." and gets no link. That follows rule 13.
- **A homemade link with a typo can open as another district,** with no notice. `home-ppp2-43pp-xxpp-sppp-xxx1-x21x` with `021x` at its end opens with one more sign. The four other typos that were tried got the notice.
- **After a crash, the bare address can open an earlier puzzle** than the one that was being played. The marks and the draft are all there.
- **Undoing a change of size from the keyboard takes the focus off the map,** so the arrows and letters do nothing until it's put back.

### What was tried

All of it was on the built site, in Chromium.

- About 600 random steps of making (painting, signs, sizes, Undo, Redo, Start over, reloads and Add a clue), against a separately written model of the numbers, rings, best clue, station and link. 56 of the fair drafts were then played to the end by nudges, and remixed.
- 37 generated districts with random marks. Each number's verdict, and a sample of the ranges, matched the model, and nudges then solved each one.
- Links that are malformed, out of range, walled in or have extra parameters, and the site served from a folder.
- Add a clue on 8 × 8 mazes, spirals and crowds (at most 0.2 s), three presses at once, and a change of size during a search.
- Two tabs, a tab brought back by Back after another had made changes, and a killed browser reopened at five addresses.
- Saved drafts with no station, 16 stations or 63 people. Storage that's denied, and a worker or Wasm that won't load.
- Shortcuts while a dialog is open, and a full 8 × 8 draft in a window 320 pixels wide.

## 2027-01-08, at e5a95bd

A second look, where the review above didn't go. The code is the same, so its two bugs stand. Here are three more. The first two lose work that Undo can't bring back, but each needs an uncommon start. No wrong number, nudge or link was found, and no panic.

### Bugs

1. **A tab that's open when its save is damaged loses everything, without a word, once a second tab is opened.**
   - Input: solve Lesson 1, open Lesson 2 and mark A1 and A2. Leave that tab open. From another tab, cut local storage's `stet-account/:unsent/driest-way-home` to 40 characters. The first tab still has its marks and its tick. Now open `?play=lesson-3` in a second tab.
   - Right answer: the first tab keeps them. Rule 7 says "A tab that's already open loses nothing, and so shows no notice."
   - What it did: the first tab's marks and tick vanished, Undo was disabled, and it showed no notice.
   - A draft goes the same way. Draw `.AAP/PP.A/##.A/SA..`, cut `stet-account/:unsent/driest-way-home-draft`, and open `?make` in a second tab. The first tab's drawing became a blank 5 × 5, with no Undo. Only the second tab had a notice.
2. **A drag whose release isn't heard stays under way until the mouse is over the map again.**
   - Input: in Lesson 1, press on A2 and drag through A3 and B3 to C3. Let go while another window has the mouse, and bring it back over the panel without crossing the map. The events were sent by hand, as test/lost_release.py sends them, but that test always comes back over a cell.
   - Right answer: the map is solved and saved. README.md says "A drag is over once its pointer is up, whatever interrupted it."
   - What it did: the whole answer showed, with "3 cells undecided". Give me a nudge and N did nothing. It was solved only when the mouse next touched the map.
   - Until then the drag isn't saved, so a reload loses it, and so does choosing another puzzle. In a new draft, drag from A1 to E1 in the same way, choose Lesson 3 in Puzzles and go Back. The five awnings were gone, and Undo and Redo were disabled.
3. **A quick drag misses cells that it passes, where it leaves the map or changes street.**
   - Input: in a blank 8 × 8 draft on a screen 390 wide, swipe along row 1 from A1 and off the right edge. The finger is reported on C1, E1, G1 and then just past H1, which is at most 84 pixels a frame.
   - Right answer: `AAAAAAAA`. README.md says "A drag paints every cell that it passes", and B1, D1 and F1 are filled in.
   - What it did: `AAAAAAA.`. In Lesson 1, a drag from A3 by C3 and off the right edge likewise misses D3.
   - A straight drag from A2 to H3 in three steps misses D2 and E3, which the same line paints in thirty.

### For the owner to decide

- **A hint can slide the map where scroll bars take up room.** If opening it makes the page scroll, the map moves. Clicking E1 in Drizzle 1 moved it 7.5 pixels left at 768 × 1050 and 1280 × 500, and shrank it by 12 pixels at 560 × 1000. No cell was marked by mistake. README.md's "No move slides the map" may not be meant to cover this.
- **The nudge that solves a map takes the focus with it,** and so does Next puzzle. Tab carries on from a sensible place, but nothing has the focus until then.

### What was tried

It was on the built site in Chromium, except for the generator's counts, which came from running its code natively.

- The words of 1,018 nudges, in the lessons and 40 districts with random numbers, against a separately written model. Every name, count, sum and drawn shortcut was right, and so was each solved map's tally. The slowest district opened in about a second.
- All 999,999 Drizzles, for one with nobody in it, since the train shares its length among the people. There's none, though Drizzle 859 has just one person, and it plays and remixes. The first 150 Cloudbursts have at most 21 people, so all can be remixed.
- A killed browser that's reopened with four tabs at once, six times, and 30 marks made while another tab was loading. Nothing was lost.
- A save of 1,000 solved districts. A mark took under 0.1 s, and Puzzles opened in 0.2 s.
- Double clicks and double taps on Remix, which can lie just where the size buttons appear. They changed no size.
- Undo with four presses of Add a clue waiting, Back during a touch drag, a long press, a pen, a wide finger on a small phone's sign places, a capital N, and forced colors.
- A draft's link from addresses with a fragment, `index.html` or other parameters.
