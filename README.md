# The Driest Way Home

A logic puzzle. A shower has caught everyone in a market district, and each person's number is the fewest open cells that they must enter to reach the station. From those numbers, and signs that count the awnings in some streets, work out where the awnings are. Then watch everyone dash for the train.

    stet run --watch     # serves the page
    stet test --scripts  # runs the tests, which need Chromium and Python 3.10 or later
    stet prove           # proves the claims
    stet release         # writes the site to site/dist

It's written in Stet, whose pages are experimental. It has only been tried in Chromium.

## Playing

- **Click a cell** for an awning, again for open, and again to clear it. Drag to mark several. Only the awnings have to be marked.
- **Click a person** to see the best and worst soaking that your marks leave them, with a route for each.
- **Ask for a nudge** to be told where to look, and then why a cell must be as it is.
- **Puzzles** has five lessons, and generated districts from 5 × 5 to 8 × 8. Each has a link, such as `?play=downpour-7`, and your marks are kept in the browser once a click or drag is over, even through a crash.
- **Make your own,** in Puzzles, opens your draft at `?make`. Paint a district, add clues until it's fair, and send its link to a friend. **Remix** makes any solved map your draft, and asks first if that would replace a drawing.
- **How to play** lists the keys.

## The rules that it keeps

1. A number is the exact minimum over all routes, and covered cells cost nothing.
2. A number turns red only when it's outside the range from every undecided cell covered to every one open. It turns green when both ends of that range equal it.
3. Every puzzle has one solution, which can be found without guessing.
4. One press of a key never gives more than one stage of a nudge, however long it's held. That goes for N, and for a key on the nudge button.
5. A sign's color, badge and words always agree with each other and with the marks. A met sign is green, has a tick and adds "Met." to its tooltip and spoken label. A broken one is red, has an exclamation mark and adds "Broken: too many." or "Broken: too little room." Any other has no badge, and adds nothing.
6. A link always gives the same puzzle, and a save that can be read keeps its marks and ticks.
7. A tab that's open loses nothing to a damaged save, even through a reload, and so shows no notice. It puts the save back as soon as it hears of the damage, or else as it's closed or reloaded. With no tab open, a save that can't be read isn't salvaged. Every puzzle starts afresh, and the visit that finds it says so, until the level is changed or the page is reloaded. An earlier build's save that it had replaced doesn't come back.
8. Start over doesn't ask first, since Undo takes it back, until a reload or the puzzle is left. It's always on one line with Undo and Redo.
9. Every column has its letter below the map and every row its number on the right, opposite the signs. An 8 × 8 map fits a window 320 pixels wide, with cells at least 32 across.
10. Every drop on a hint's route shows whole, and covers no person's number or badge.
11. Whatever its link, a puzzle that opens has one solution that needs no guess. No link or draft breaks the page.
12. A draft is from 4 × 4 to 8 × 8, and has one station and at most 26 people. Its numbers and counts are worked out from its awnings, and someone who's walled in shows "?".
13. A draft's verdict is the first that applies of: no person, someone walled in, no awning, cells that nudges would leave undecided, and fair. Those cells are ringed. The numbers, rings, verdict and link on screen are never those of an earlier draft, and no verdict slides the map.
14. Add a clue adds the one sign, or person on an open cell, that leaves the fewest rings, and nothing unless it leaves fewer. Ties go to rows from the top, then columns from the left, then people in reading order. It never adds someone who's walled in, or a 27th, and takes under two seconds at 8 × 8.
15. Only a fair draft has a link. It opens just that district, whose solution is just the draft's awnings, and the same district always has the same link. A link that's cut short, or whose district couldn't be drawn or wouldn't be called fair, names no puzzle.
16. There's one draft, which is kept through reloads and across tabs as marks are. Until a reload, Undo and Redo cover every change to it, including its size, Start over and Remix. Making never changes a puzzle's marks.
17. Choosing another size keeps the drawing, fixed at the bottom left, and each sign stays with its street. A larger size adds open rows at the top and open columns on the right, with no signs. A smaller one takes them off without asking, with what's on them and their signs, and only Undo brings those back, until a reload. So going larger and straight back gives just the same draft and link. Choosing the present size does nothing, and Start over keeps the size.
18. Remix never replaces a drawing without its maker's say. It asks "Replace your draft?", unless the draft is blank, as Start over leaves it, or is already just what Remix would give. Only Replace it goes on. Keep it, Escape or closing the question changes nothing.
19. No part of a double click or tap that begins off the map paints it, or answers a question that it opened. A press counts as the second half if it comes within half a second of the first's release, and within 10 pixels of it, or 30 for a finger or a pen. Two quick clicks on a cell still count as two, as they do on a button that stays, such as Undo or the nudge's.
20. A drag paints just the cells that it passes, however fast it is, in a puzzle or a draft. Between two reported positions, on the map or off it, the pointer is taken to move in a straight line, and it passes the cells which that line crosses. Touching only a corner doesn't count, and nor does clipping one by less than a pixel. A puzzle's drag changes only cells that were marked as its first was.

The brief left these open, and they were decided here:

- People step up, down, left and right, and can't enter buildings.
- The cell that someone starts on isn't counted, and nor is the station, which has a roof. That roof isn't an awning.
- Everyone stands in the open, so entering another person's cell costs 1.
- A visit may start afresh while an open tab is asleep. When that tab wakes it puts back what was lost, and the notice goes. A puzzle that was marked meanwhile, or a draft that was drawn, is a real change and carries across like any other.
- A street is a whole row or column, even where a building interrupts it. Its sign turns red at too many awnings, or too little room for them.

So were these, about drafts:

- A drag is one change. The last seats on the train go to the cells that it passes first. The station only follows the pointer, to the last cell that it passed, and harms nothing on its way. A right click paints Open.
- A smaller size never takes the station away, since a draft has to have one (rule 12). If its cell goes, it moves to the nearest open cell that's left, counting rows plus columns, and ties go in reading order. Only if none is open does it replace what's on the nearest cell.
- The draft is saved apart from the marks, so damage to one never costs the other. A draft that can't be read is treated as in rule 7, with a notice of its own at `?make`.
- A draft of 7 × 7 or more is judged in the background. For that moment it says "Checking…", and has no rings or link. Changing the draft abandons a search for a clue.
- An address with both `play` and `make` plays.

## Its limits

- Undo ends at a reload, and a puzzle's ends on leaving it. It also ends when another tab changes the same puzzle or the draft.
- A drag that's let go in another window isn't over, or saved, until the mouse is next over the map.
- A scroll bar that appears can slide the map, as when a hint makes the page longer than the window.

## A homemade district's link

    ?play=home-ppp2-43pp-xxpp-sppp-xxx1-x21x

After `home` come the map's rows from the top, then the rows' signs from the top, and then the columns' signs from the left. Each of those groups has a hyphen before it, and one character for each cell or street. The longest link has 94 characters after `?play=`.

| Character | In the map | Among the signs |
|-|-|-|
| `p` | paving, with or without an awning | |
| `s` | the station | |
| `x` | a building | no sign |
| `0` to `9` | a person with that number | a sign with that count |
| `A` to `Z` | a person with 10 to 35 | |
| `a` to `o` | a person with 36 to 50 | |

No number is larger, since a shortest route takes at most three cells of any 2 × 2 block.

## What's proved

These hold for every district, set of marks and draft. They're about what the page works out, and "Where the proofs stop" says what that leaves out. Someone's *soaking* is the number of open cells that they enter.

### Playing

| What | Where, in site/src |
|-|-|
| The soaking that's worked out is the least over all routes, and the driest route that's found is a real route with just that soaking. | forecast.stet, routes.stet |
| A person's range runs from their least soaking with every undecided cell covered to their least with every one open. However those cells are decided, their least soaking is within it. | clues.stet |
| A sign's range runs from the awnings marked in its street to the most that it has room for. | clues.stet |
| A number or sign is judged broken exactly when it's outside its range. None is while the marks can still lead to a solution, and the count of broken clues is exact. | clues.stet |
| A sign's remark is "Met.", "Broken: too many." or "Broken: too little room." exactly when that's true of the marks. Otherwise it has none. | clues.stet |
| More marks never mend a broken clue. One that's judged met is right however the rest is decided. | clues.stet |
| A map is judged solved exactly when the marked awnings satisfy every number and sign, and no drag is under way. | clues.stet, round.stet |
| Every puzzle that opens has exactly one solution. It never needs a guess, whichever right marks have been made so far. | puzzle.stet, solver.stet |
| There's a nudge until every cell that takes a mark has the right one. A nudge always gives a right mark that isn't there yet. | nudge.stet |
| If any marks are wrong, a nudge is about one of them, and says just how many there are. | puzzle.stet, nudge.stet |
| Otherwise a nudge picks a clue that rules out the opposite mark. It may use other people's numbers to do so, and a person's range doesn't, so making that opposite mark won't always turn the clue red. | nudge.stet, solver.stet |
| The dash has every person once. Each takes a driest route under the solution's awnings, has the right count of drops at each step, and ends on their own number. | dash.stet |
| A person, a building or the station is never marked, whatever was saved. A save of the map's size keeps all of its other marks. | round.stet |
| A click or a key marks just its own cell. The cells that one drag changes all had the same mark, and all get the same mark. It marks just the paving that had that mark, among the cells that it passes. Finding those cells is only tested. | round.stet |
| A solved map takes no more marks. The only moves that change it are Undo, Redo and Start over, which clears every mark. | round.stet |
| In a puzzle, a canceled drag changes nothing, even in what can be undone. Undo takes back the whole of the move just made, and Redo reverses any Undo. | lemmas/round.stet |

### Making

| What | Where, in site/src |
|-|-|
| A draft has one station and at most 26 people. | draft.stet |
| Painting a cell changes no other, except that moving the station leaves its old cell open. It's refused only on the station, or for a 27th person. | draft.stet |
| At another size, each cell and sign that still fits keeps its place from the bottom left. New streets are open and have no signs. | draft.stet |
| A station that no longer fits takes over one cell, which is an open one if there is any. That it's the nearest is only tested. | draft.stet |
| Going larger and straight back gives just the same draft. | lemmas/resizing.stet |
| Each person's number is their least soaking under the draft's awnings. They have no number exactly when they're walled in. | draft.stet |
| The district that's made from a draft has the same map and signs, and all of its numbers and counts are right for the draft's awnings. | draft.stet |
| A draft's verdict is the first that applies of: no person, someone walled in, no awning, ringed cells, and fair. If several people are walled in, it picks the first. Its words are only tested. | fairness.stet |
| The rings are on exactly the cells that following every nudge would leave undecided. So a draft can have rings even though it has only one solution. | fairness.stet |
| A fair draft's district is a puzzle, whose one solution is the draft's awnings. | fairness.stet |
| A verdict that's reached in the background is never given for any other draft. | fairness.stet |
| Add a clue only chooses a street that has no sign, or an open cell for a person who can reach the station and isn't the 27th. That it chooses the best clue, or any at all, is only tested. | fairness.stet |
| A homemade link has at most 94 letters, digits and hyphens after `?play=`. If it arrives unchanged, it's never read as another map or with other clues. If it's cut short, it isn't read at all. | link.stet, lemmas/link.stet |
| A homemade puzzle that opens is from 4 × 4 to 8 × 8, and has one station, 1 to 26 people and an awning. That a fair draft's link does open is only tested. | homemade.stet |

### Where the proofs stop

These are only tested:

- **That an answer comes.** The proofs don't rule out a panic, or work that never ends.
- **The page itself:** what's drawn, what a press leads to, which puzzle an address opens, saving, and keeping tabs in step (the views, game.stet, maker.stet, levels.stet, progress.stet and save_keeper.stet).
- **Which cells a drag passes,** in a puzzle or a draft (crossing.stet).
- **Undo, Redo and canceling a drag in a draft,** including Undo of a change of size or a remix (easel.stet).
- **Some short definitions that the proofs rest on:** which cells are neighbors, what a cell costs, how a street is counted, what it means to cover or open every undecided cell, and which of a draft's cells are awnings. brute_force.tests checks the first four by walking every route and trying every layout of the lessons.

## What's checked as it runs

Each district is solved by deduction as it's loaded, and the page panics if that fails. So the generator, which isn't proved, could leave a link that never loads, but can't put an unfair puzzle on the screen.

A homemade link is solved in the same way, and gets the notice if that fails. Each one that's read is also written again and compared, so no district has a second link.

## What's only tested

| What | Where, in site |
|-|-|
| A broken clue and its badge are drawn red, a met one green, and no other clue has any red. This reads the built page's pixels. | test/colors.py |
| The verdicts, badges, ranges, counts and signs' words on the screen are those of the player's marks. | src/brute_force.tests, src/map.tests |
| A link goes on giving the same district, for the lessons and for the first ten and the last in each weather. | src/pinned_districts.tests |
| The generator's districts aren't refused, and have no two signs on a street or two people of one name. | src/generator.tests |
| A nudge's words, apart from its count of wrong marks, and the shortcut that it draws. An open nudge is always the one for the current marks. | src/nudge.tests, src/nudge_card.tests, and the `tested claim` in src/game.stet |
| One press of a key gives one stage of a nudge, and other keys repeat. | src/nudge_card.tests |
| The order of the marks that clicks go through, and undoing several moves in a row. | src/round_model.tests |
| A drag paints just the cells that its path crosses, in order and at any speed, up to where it's let go. | src/crossing.tests, src/drags.tests, test/quick_drags.py |
| The dash's timing and drawing, and the train. | src/dash.tests |
| Painting by mouse, touch and keys, saving, and two tabs at once. | src/app.tests, src/progress.tests |
| A drag is over once its pointer is up, whatever interrupted it. If it's let go in another window, it isn't over or saved until the mouse is next over the map. | src/interruptions.tests, test/lost_release.py |
| A double click or tap that begins off the map changes no mark or draft, and doesn't answer Remix's question. | src/double_press.tests |
| No move slides the map under the pointer, except by a scroll bar that appears, and no tooltip takes a click. | src/steady_map.tests, src/tooltips.tests |
| A hint's gauge can be read on a small phone. | src/range_card.tests |
| Every street's letter or number shows, nothing at the map's edges overlaps, and the largest map fits a small phone. | src/map.tests |
| Every drop shows whole, and covers no number or badge. | src/trail.tests |
| Undo, Redo and Start over stay on one line. | src/toolbar.tests |
| The player is told just when their save can't be read. The notice is an alert, but no real screen reader has been tried. | src/lost_save.tests |
| An open tab loses no marks, ticks or draft to a damaged save, whether another tab opens or it's reloaded or closed. | src/save_keeper.tests |
| Marks, solved levels and the draft outlast a browser that's killed. | test/crash.py |
| Add a clue picks what judging every possible clue in full would, ties included. | src/fairness.tests |
| A draft's link opens just when the draft is fair, keeps its form, and plays like any other puzzle. | src/homemade.tests, src/link.tests |
| What a drag does to a draft, and Undo and Redo of every change to it. | src/easel.tests |
| Where a station that's cut off goes. What the page shows after a change of size, and that one Undo takes it back. | src/draft.tests, src/resizing.tests |
| Making by mouse, touch and keys, on a small phone too, and that it changes no marks. | src/draft_board.tests, src/sign_places.tests |
| The numbers, rings, verdict and link on the screen are the present draft's, and no verdict slides the map. | src/judging.tests, src/clue_search.tests, src/sharing.tests |
| The draft is kept through reloads, two tabs at once and damage. | src/saved_draft.tests |
| Remix gives a fair draft of the same district. A generated district with over 26 people would have no Remix, but none has been seen. | src/remix.tests, src/generator.tests |
| Remix asks just when there's a drawing to lose, and keeps it unless Replace it is pressed. | src/remix.tests |
| On the slowest 8 × 8 drafts that a search found, Add a clue takes under two seconds and painting doesn't hold up the page. | test/making_speed.py |

Links and saved marks name a district by its weather and number. So a change to generator.stet, or to what solver.stet can deduce, can change what they refer to, and pinned_districts.tests is there to stop that. A homemade link holds its whole district, but would stop opening if the solver could deduce less.

An open tab takes any save that it can't read for damage. So a later build that saves what this one can't read has to use another key.

## Stet's parts

The page uses the look, icons, dialog, tooltips, shortcuts and extra/undo, and widgets/list_keys for a draft's signs. It leaves out:

- **widgets/list_keys on the map,** since it moves along one axis, and the map has two.
- **extra/zoomable,** since a drag paints here, and the largest map fits a phone.
- **dialog.confirm** for Remix's question, since it has no Close button and ignores a click outside, unlike the page's other dialogs.
- **Tabs and menus,** since the puzzles fit in one dialog, where progress in every weather shows at once.
- **Toasts,** since a hint has to stay while it's being thought about, and the notice of a lost save has to stay for a whole level without covering any of it. A remark such as "No one clue helps." has to go when the draft changes, and on a phone a toast would cover the brushes.
