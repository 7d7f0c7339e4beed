# The Driest Way Home

A logic puzzle. A shower has caught everyone in a market district, and each person's number is the fewest open cells that they must enter to reach the station. From those numbers, and signs that count the awnings in some streets, work out where the awnings are. Then watch everyone dash for the train.

    stet run --watch    # serves the page
    stet test           # runs the tests
    stet prove          # proves the claims
    stet release        # writes the site to site/dist

It's written in Stet, whose pages are experimental. It has only been tried in Chromium.

## Playing

- **Click a cell** for an awning, again for open, and again to clear it. Drag to mark several. Only the awnings have to be marked.
- **Click a person** to see the best and worst soaking that your marks leave them, with a route for each.
- **Ask for a nudge** to be told where to look, and then why a cell must be as it is.
- **Puzzles** has five lessons, and generated districts from 5 × 5 to 8 × 8. Each has a link, such as `?play=downpour-7`, and your marks are kept in the browser.
- **How to play** lists the keys.

## The rules that it keeps

1. A number is the exact minimum over all routes, and covered cells cost nothing.
2. A number turns red only when it's outside the range from every undecided cell covered to every one open. It turns green when both ends of that range equal it.
3. Every puzzle has one solution, which can be found without guessing.

The brief left these open, and they were decided here:

- People step up, down, left and right, and can't enter buildings.
- The cell that someone starts on isn't counted, and nor is the station, which has a roof. That roof isn't an awning.
- Everyone stands in the open, so entering another person's cell costs 1.
- A street is a whole row or column, even where a building interrupts it. Its sign turns red at too many awnings, or too little room for them.

## What's proved

These hold for every district and every set of marks, in any call that returns. That the calls do return is only tested.

| What | Where, in site/src |
|-|-|
| The soaking that's worked out is the least over all routes, and the driest route that's found is a real route with just that soaking. | forecast.stet, routes.stet |
| A person's range is their least soaking with the undecided cells covered, and with them open. However those cells are decided, their soaking is within it. | clues.stet |
| A number is judged broken exactly when it's outside that range. No number or sign is judged broken while the marks can still lead to a solution. | clues.stet |
| A map is judged solved exactly when the marked awnings satisfy every number and sign. | clues.stet |
| Any puzzle that the page can hold has exactly one solution. Each district is solved by deduction as it's loaded, and is refused if that fails. | puzzle.stet, solver.stet |
| The mark that a nudge offers is the solution's, whatever has been marked so far. | nudge.stet |

The proofs take some short functions as definitions: what a cell costs, how a street is counted, and the two extreme layouts. brute_force.tests checks those by walking every route and trying every layout of the lessons.

## What's only tested

- That the generator's districts are never refused, and that a link goes on giving the same district.
- That there's always a nudge to give, and what it says.
- All that's drawn: the colors, the routes, the counts, the dash and the train.
- Painting by mouse, touch and keys, undo, saving, and two tabs at once.

Links and saved marks name a district by its weather and number, so a change to generator.stet changes what they refer to.

## Stet's parts

The page uses the look, icons, dialog, tooltips, shortcuts and extra/undo. It leaves out:

- **widgets/list_keys,** which moves along one axis, where the map has two.
- **extra/zoomable,** since a drag paints here, and the largest map fits a phone.
- **Tabs and menus,** since the puzzles fit in one dialog, where progress in every weather shows at once.
- **Toasts,** since a hint has to stay while it's being thought about.
