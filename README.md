# The Driest Way Home

This is a logic puzzle that's played in a web page. A shower has caught everyone in a market district, and each person's number is the fewest open cells that they must enter to reach the station. From those numbers, and from signs that count the awnings in some streets, you work out where the awnings are. Then you watch everyone dash for the train. You can also draw a district of your own, and send it to a friend.

It's written in Stet, whose pages are experimental, and it has only been tried in Chromium.

## Solve a first puzzle

Run this in the project's folder, and open the address that it prints.

    stet run --watch

A first visit opens Lesson 1. Here `.` is a cell to decide, `#` is a building and `S` is the station.

       A B C D
    1  0 # 3 .
    2  . # # .
    3  . . . .
    4  # # S #

The 0 stayed dry, and has only one way to the station, so all of that way is covered. Click A2, A3, B3 and C3 to give them awnings. The 3 got wet on D1, D2 and D3, but only awnings have to be marked, so the map is solved. The page says "2 people took 10 steps, 3 of them in the rain."

A second click marks a cell as open, a third clears it, and a drag marks several. If you're stuck, click a person to see the best and worst *soaking* that your marks leave them, which is the number of open cells that they enter. Or ask for a nudge, which tells you where to look, and then why a cell must be as it is.

**Puzzles** has five lessons, and generated districts from 5 × 5 to 8 × 8. Each has a link, such as `?play=downpour-7`. **How to play** lists the keys.

## Make and share a district

Choose **Make your own** in Puzzles. That opens your *draft*, at `?make`, where you paint the answer and the numbers follow.

1. Choose 4 × 4. The station is on A4.
2. With the Awning brush, click B1, C1, D2, D3 and B4.
3. Put a Building on A3 and B3, and a Person on D1 and A2.
4. Click the + beside row 4, and those above columns B and C, to add signs. The page says "11 cells can't be worked out.", and rings them.
5. Press **Add a clue**. It puts a person on B2, and says "Fair: one solution, and no guessing."
6. Press **Copy link**, and send it to a friend who can reach your copy of the site. They'll see everything but the awnings.

The link ends like this:

    ?play=home-ppp2-43pp-xxpp-sppp-xxx1-x21x

You can also start from any solved map, by pressing **Remix**. To put the site on a host, run `stet release`, which writes it to site/dist.

## What's proved, and what's only tested

`stet prove` proves the claims. `stet test --scripts` runs the tests, which need Chromium and Python 3.10 or later.

### What's proved

The proofs hold for every district, set of marks and draft. They're about what the page works out, and not about what it draws.

**The clues are judged rightly** (forecast.stet, clues.stet). The soaking that's worked out is the least over all routes, and the route that's found has just that soaking. A person's range runs from every undecided cell covered to every one open, and holds however those are decided. A sign's runs from the awnings that are marked to the most that its street has room for. A clue is judged broken exactly when it's outside its range, and the count of broken clues and a sign's remark are exact. None is broken while the marks can still lead to a solution. More marks never mend a broken clue, and one that's met is right however the rest is decided.

**Every puzzle that opens has exactly one solution,** and never needs a guess, whichever right marks have been made (puzzle.stet, solver.stet). A map is judged solved exactly when its marked awnings satisfy every clue and no drag is under way. The dash has everyone once, and each takes a driest route, has the right count of drops at each step, and ends on their own number (dash.stet).

**A nudge always gives a right mark that isn't there yet,** and there's one until every cell has its mark (nudge.stet). If any marks are wrong, it's about one of them, and says just how many there are. Otherwise it picks a clue that rules out the opposite mark.

**A move in a puzzle marks only what it should** (round.stet). Only paving is ever marked, and a save of the map's size keeps all of its marks on paving. A click or a key marks just its own cell. Of the cells that a drag is found to pass, it changes just the paving that was marked as its first was, and all in the same way. A canceled drag changes nothing. Undo takes back the whole of the move just made, and Redo reverses any Undo. Only those two and Start over, which clears every mark, change a solved map.

**A draft's clues are right for its awnings** (draft.stet). Someone has no number exactly when they're walled in. A draft has one station and at most 26 people. Painting is refused only on the station or for a 27th person, and changes no other cell, except that the station leaves an open one behind. At another size, each cell and sign that still fits keeps its place, apart from the one cell that a cut-off station takes, which is open if any is. New streets are open and have no signs, and going larger and straight back gives the same draft.

**A draft that's called fair is a puzzle whose one solution is its awnings** (fairness.stet). Its fairness is the first that applies of those in rule 12, and is never that of another draft. If several people are walled in, it picks the first. The rings are on exactly the cells that following every nudge would leave undecided. Add a clue only chooses a street that has no sign, or an open cell for someone who can reach the station and isn't the 27th.

**A homemade link that arrives unchanged is never read as another district,** and one that's cut short isn't read at all (link.stet). It has at most 94 letters, digits and hyphens after `?play=`. One that opens is from 4 × 4 to 8 × 8, and has one station, 1 to 26 people and an awning (homemade.stet).

### What's checked as it runs

Each district is solved by deduction as it's loaded. So the generator, which isn't proved, could leave a link that never loads, but can't put an unfair puzzle on the screen. A homemade link that can't be solved gets a notice. Each one that's read is also written again and compared, so no district has a second link.

### What's only tested

The proofs don't rule out a panic, or work that never ends. They also rest on a few short definitions: which cells are neighbors, what a cell costs, how a street is counted, what it means to cover or open every undecided cell, and which of a draft's cells are awnings. brute_force.tests checks the first four, by walking every route and trying every layout of the lessons.

The page itself is only tested. That covers what it draws and says, including colors, layout, a nudge's words and the dash's timing. It covers what each press, key and address leads to, and double presses. It covers saving too, through damage, a killed browser and several tabs at once. No real screen reader has been tried.

Some of what the page works out is also only tested. Slow models check which cells a drag passes, undoing several moves, Undo and Redo in a draft, that a cut-off station goes to the nearest cell, and that Add a clue picks the best clue, or any at all. Other tests check what a drag paints in a draft, that a fair draft's link does open, that Remix gives a fair draft, and that Add a clue is quick on the slowest drafts that a search found. Links are pinned for the lessons, and for the first ten districts and the last in each weather.

## The rules that it keeps

### Playing

1. A number is the exact minimum over all routes. People step up, down, left and right, and can't enter buildings. An open cell costs 1, as does another person's. An awning costs nothing, and nor do the cell that someone starts on and the station, whose roof isn't an awning.
2. A number turns red only when it's outside its range, and green when both ends of the range equal it.
3. A sign counts a whole row or column, even where a building interrupts it. Its color, badge and words always agree with each other and with the marks. A met sign is green, has a tick and adds "Met." to its tooltip and spoken label. A broken one is red, has an exclamation mark and adds "Broken: too many." or "Broken: too little room." Any other has no badge, and adds nothing.
4. Every puzzle that opens has one solution, which needs no guess. A link always gives the same puzzle, and no link or draft breaks the page. An address with both `play` and `make` plays.
5. One press of a key gives at most one stage of a nudge, however long it's held. That goes for N, and for a key on the nudge button.
6. Every column has its letter below the map, and every row its number on the right. An 8 × 8 map fits a window 320 pixels wide, with cells at least 32 across. Every drop on a hint's route shows whole, and covers no number or badge. Start over is always on one line with Undo and Redo. No move slides the map, nor does anything that's said of a draft, and no tooltip takes a click.

### Saving, dragging and undoing

7. Marks, the ticks on solved puzzles and the one draft are saved once a click or a drag is over. They're shared between tabs, and outlast a reload or a crash. A save that can be read, even an earlier build's, keeps its marks and ticks. The draft is saved apart from the rest, so damage to one save never costs the other.
   - A tab that's open loses nothing to damage, even through a reload, and shows no notice. It puts the save back as soon as it hears of the damage, or else as it's closed or reloaded.
   - With no tab open, a save that can't be read isn't salvaged, and an earlier build's save that it had replaced doesn't come back. The visit that finds it starts afresh, and says so until it's reloaded or goes to another puzzle, or to or from the draft. A lost draft's notice waits for `?make`.
   - If an open tab was asleep through that, it puts back what was lost when it wakes, and the notice goes. A puzzle that was marked meanwhile, or a draft that was drawn, is a real change, and carries across like any other.
8. A drag is one change, and paints just the cells that it passes, however fast it is. Between two reported positions, on the map or off it, the pointer is taken to move in a straight line. Touching a corner doesn't count, and nor does clipping one by less than a pixel. In a puzzle, it changes only cells that were marked as its first was. In a draft, the last seats on the train go to the cells that it passes first, the station moves to the last cell and harms nothing on its way, and the right button paints Open.
9. No part of a double click or tap that begins off the map paints it, or answers a question that it opened. A press is the second half if it comes within half a second of the first's release, and within 10 pixels of it, or 30 for a finger or a pen. Two quick clicks on a cell count as two, as they do on a button that stays, such as Undo.
10. Undo and Redo cover every change, including a remix. So neither Start over nor a smaller size asks first. Undo ends at a reload, or when another tab changes the same puzzle or the draft. A puzzle's also ends when it's left.

### Making

11. A draft is from 4 × 4 to 8 × 8, and has one station and at most 26 people. Its numbers and counts are worked out from its awnings, and someone who's walled in shows "?". Making never changes a puzzle's marks.
12. A draft's *fairness* is the first that applies of: no person, someone walled in, no awning, cells that nudges would leave undecided, and fair. Those cells are ringed. The numbers, rings, fairness and link on screen are never those of an earlier draft. One of 7 × 7 or more is judged in the background, and meanwhile says "Checking…" and has no rings or link.
13. Add a clue adds the one sign, or person on an open cell, that leaves the fewest rings, and nothing unless it leaves fewer. Ties go to rows from the top, then columns from the left, then people in reading order. It never adds someone who's walled in, or a 27th, and takes under two seconds at 8 × 8. Changing the draft abandons its search.
14. Only a fair draft has a link. It opens just that district, whose solution is just the draft's awnings, and the same district always has the same link. A link that's cut short, or whose district couldn't be drawn or wouldn't be called fair, names no puzzle.
15. Another size keeps the drawing, fixed at the bottom left, and each sign stays with its street. A larger one adds open rows at the top and columns on the right, with no signs. A smaller one takes them off, with their signs and what's on them, and only Undo brings those back. If the station's cell goes, it moves to the nearest open cell, counting rows plus columns, with ties in reading order. Only if none is open does it replace what's on the nearest cell. Choosing the present size does nothing, and Start over keeps the size.
16. Remix asks "Replace your draft?", unless the draft is blank or is already just what Remix would give. Only Replace it goes on. Keep it, Escape or closing the question changes nothing.

### A homemade link

After `home` come the map's rows from the top, then the rows' signs from the top, and then the columns' signs from the left. Each of those groups has a hyphen before it, and one character for each cell or street.

In the map, `p` is paving, with or without an awning, `s` is the station and `x` is a building. A person is their number, where `A` to `Z` are 10 to 35 and `a` to `o` are 36 to 50. None is larger, since a shortest route takes at most three cells of any 2 × 2 block. A sign is its count, or `x` if there's none.

## Its limits

- A drag that's let go in another window isn't over, or saved, until the mouse is next over the map.
- A scroll bar that appears can slide the map, as when a hint makes the page longer than the window.
- The focus is dropped by the nudge that solves a map, by Next puzzle, and by undoing a change of size from the map. The map's keys do nothing until it's put back.
- A homemade link with a typo can open as another district, with no notice. The link above gains a sign if it ends in `021x`.
- After a crash, the bare address can open an earlier puzzle than the one that was being played. The marks and the draft are all there.
- A nudge may use other people's numbers, and a person's range doesn't. So making the mark that a nudge rules out won't always turn its clue red.
- A draft can have rings even though it has only one solution, if finding that takes a guess.
- A generated district with over 26 people would have no Remix, though none has been seen.

## Changing it

The code is in site/src. The files named above have the rules, with their longer proofs in lemmas/. screen.stet reads the address, game.stet holds the puzzle that's being played, and maker.stet holds the draft. save_keeper.stet and lost_save.stet keep rule 7 for both saves. The tests are beside the code, and share what's in test_helpers/. The scripts in site/test drive the built site, where a page test can't.

Links and saved marks name a district by its weather and number. So a change to generator.stet, or to what solver.stet can deduce, can change what they refer to, and pinned_districts.tests is there to stop that. A homemade link holds its whole district, but would stop opening if the solver could deduce less.

An open tab takes any save that it can't read for damage. So a later build that saves what this one can't read has to use another key.

The page uses Stet's look, icons, dialog, tooltips, shortcuts and extra/undo, and widgets/list_keys for a draft's signs. It leaves out these parts:

- widgets/list_keys isn't used on the map, since it moves along one axis, and the map has two.
- extra/zoomable isn't needed, since a drag paints here, and the largest map fits a phone.
- dialog.confirm doesn't ask Remix's question, since it has no Close button and ignores a click outside, unlike the other dialogs.
- There are no tabs or menus, since the puzzles fit in one dialog, which shows every weather's progress at once.
- There are no toasts, since hints, notices and remarks have to stay until something changes, and mustn't cover the map or the brushes.
