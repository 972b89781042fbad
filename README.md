# Bend the Glacier

A puzzle for the browser. A glacier begins as a straight, rigid slab, and its valley is full of bends. Cut a few crevasses, swing the sections on their hinges until no ice lies on rock, and leave the hiker a way from her tent to the flag. There are ten valleys made by hand, and then thousands that are generated.

    stet run --watch    # serves it at http://127.0.0.1:8080
    stet release        # writes the site to site/dist

It's written in Stet, whose pages are experimental, and has only been tried in Chromium.

## How to play

- **Cut** by dragging across the ice from outside it. The hinge is left at the far side.
- **Swing** by dragging the ice below a cut. A crevasse can only open, so cut from the outside of a bend.
- **Slide** a cut by its hinge, and **slant** it by its diamond. A slant aims the gap, and makes it wider.
- **Fork** a cut, where the valley allows it, to free a wedge with two hinges.

Swinging the ice below a fork opens the narrower of its hinges, or shuts the wider, a degree at a time. That's always counted from the drag's start, so a swing that ends where it began changes nothing, even if it has gone right round the hinge.

Ice that's on rock turns red, and a gap that stops the hiker turns yellow. The panel's buttons and sliders can shape the ice without a pointer, and it has undo, hints and a guide. Add cuts halfway between the last cut and the snout, or as near to there as there's room. Fork makes a 6 m wedge, or a narrower one if that's all that fits.

Escape calls off a drag, on the map or on a slider. The ice, the selected cut, Undo, Redo and the score are as they were before it, and the rest of that drag does nothing. An interrupted touch is called off too, and so is one that scrolls the page from a slider.

A change by the arrow keys is a finished move. A move in the middle of a drag, by a key or another finger, finishes what's been dragged so far, and the rest of that drag does nothing. So does choosing a cut, and another tab's move calls the drag off. A slider's drag thus only ever changes the cut that it began on. A key that makes no move, such as H or G, leaves the drag going.

Each valley's cuts, best score and remembered solution are kept in the browser, and its picture in Valleys shows the ice as it was left, with its lakes and pillars. Two tabs in one valley show the same ice. Undo starts afresh on a reload, in another valley, and when another tab moves this one's ice.

## Back to solved

Each valley remembers one solution. Whenever a finished move leaves it solved, that ice is remembered, unless the one that's already remembered has fewer cuts. Undo, Redo and Do it are moves. Ice that a drag only passes through isn't remembered, and nor is a drag that's called off. The solution outlasts Start over, another valley and a reload, and other tabs share it.

The Back to solved button, or B, puts the remembered cuts in place of the present ones, as one step for Undo, and selects cut 1. The button is only there in a valley that remembers a solution, and can't be pressed while the ice has exactly those cuts. With no button to press, B does nothing, even to a drag. Otherwise it first finishes the drag, whose ice may then be the one that's remembered.

The button may move from under the pointer when it's pressed. So for half a second a second press on that spot does nothing, unless the ice has been moved in between. The spot reaches 12 pixels each way for a mouse, and 28 for a finger. No other button does this.

A solution is remembered with the guide's mark, or without it, and comes back as it was. So a guided solution can't earn a score by way of Start over, and the player's own isn't marked for replacing guided ice.

If the save has no solution for a valley, as older ones don't, ice that was left solving it counts as remembered. A score alone doesn't.

## The guide

The Guide button, or G, turns it on and off, and a reload or another valley turns it off. It advises on the ice as the last finished move left it, and outlines the result on the map. It answers within five seconds, and play goes on meanwhile. Those seconds start once its script has arrived or failed to, so it waits for as long as that download stalls. Asking changes nothing in the ice, Undo, Redo or the save. The advice is the first of these that applies:

1. The valley is solved, so there's nothing to do.
2. One slider would solve it: the change with the fewest notches. A notch is one press of an arrow key.
3. Two sliders would solve it, by at most six notches in all: again the fewest.
4. The first hinted cut that isn't exactly the player's cut of that number takes its place, or is added. If that would break a rule, or it's the last hinted cut, every cut below is healed too. If none differs, the extra cuts are healed.

In 2 and 3 the cuts keep their order, and only the result has to keep the rules. Sliders rank by cut, from the head, and then down the panel. A tie goes to the earlier first slider, then the earlier second, then the lower first value, then the lower second.

Several notches of a slant can have one reading, so the advice says whether to raise or lower a slider, and gives a whole cut's slant in notches too. It stays at the foot of the panel however that's scrolled, so that it's in sight with the whole map. The search runs in a worker. If that can't be loaded, it runs on the page, and play waits for it.

**Do it** makes the advised move, as one step for Undo, and selects the first cut that it sets. It can't be pressed during a drag, until that's let go or called off, or once the ice differs from what the advice was for. From any ice it solves the valley in no more presses than par, and it's never refused.

Do it marks the ice as guided, which the panel shows. The mark is saved with the cuts, so it outlasts later moves and a reload, and other tabs share it. It goes when the slab is whole again, and Undo, Redo and Back to solved bring back each ice with the mark that it had. Marked ice never earns a score. If it solves the valley, Valleys says "Solved with the guide" there until there's a score, and counts it as solved in showing the next valley.

## The window

The panel is beside the map in a wide window. In a tall one it's below the map, which is turned so that the ice flows down. If that would leave the slab under 40 pixels wide, and an unturned map above the panel would be bigger, the page uses that instead. A window that's at least 1.4 times as tall as it's wide always has the turned map.

At the browser's usual size of text, the slab is at least 32 pixels wide in any window of at least 560 × 540, and 40 in any of at least 683 × 650. The whole map is in sight, and the mountains fill its frame, unless the window's long side is over 2.5 times its short one, or that's under 100 pixels.

## A damaged save

It's read in part, even if it's no longer JSON:

- A valley whose cuts can't be read opens uncut, and keeps its best score and its remembered solution, unless the damage itself reads as the start of another record. One whose score can't be read loses just that.
- A score under 1, or over the valley's allowance of cuts, counts as none, and the rest of that record is kept. A score within the allowance is believed, even under the wrong valley's number. One that isn't a whole number, or doesn't fit in 64 bits, can't be read.
- A mark that can't be read counts as set, and so does "Solved with the guide". Damage to either costs no cuts or scores. Each is only saved when it's set, and is known by its name or by its value, so it's lost only if both are.
- A remembered solution that can't be read is dropped alone. It always says whether it's marked, and can't be read without that. It too is known by its name or its value. One that breaks the rules, or doesn't solve its valley, counts as none.
- A record that can't be read at all is dropped alone.
- If two records have one valley's number, the one that solves it is kept, by its ice or its remembered solution, or else one with cuts that it allows, or else the first. So a wrong number can oust the record of a valley that remembers no solution.
- If the open valley's number can't be read, the game opens in valley 1.
- Text that's no save at all starts the game afresh.

The page then says "Some saved progress couldn't be read." over the map, until a move or a choice of valley is saved. The damaged text is first kept in the browser as "progress.unread", or as "progress.unread.2" and so on if that's taken. There's no notice for cuts that can be read but break the rules, whose valley opens uncut, for a score or a remembered solution that counts as none, or for any other field with an unknown name, which is skipped.

## What the brief left open

- The hiker can step 1 m. A gap is always narrow at its hinge, so she keeps off the 1.4 m of rubble along each side, where the hinges are, and out of the lakes.
- A ledge needs no least width. She may walk right up to the water, and gets past a lake that a crevasse just touches. In Meltwater, cuts from the left at 83.5 m and from the right at 86.0 m, both open by 35°, leave the way open, and with the first at 83.6 m they don't.
- She keeps 5 cm from the water where she steps across a crevasse. In Meltwater, a cut from the left at 59.0 m that's open by 14° is 0.997 m wide at the water, and blocks her at 1.01 m.
- A step crosses one crevasse, from lip to lip. It may be slantwise, but not past a lake.
- A hinge is a point on the slab's edge, and opens by whole degrees, up to 90.
- Ice may pass over rock while it's being swung. It just can't be left there.
- A forked cut counts as one cut, and a valley has a separate allowance of forks.
- Cuts stay 2 m apart along both sides, and 7 m from the ends.
- Par is the number of cuts in the solution that the hints show. Some valleys can be solved in fewer.
- If there's no route, the gaps that are lit are the wide ones on the route that's closest to being open, less any that she could do without. She'd get through if she could cross just those, and each of them is needed. Other gaps might do instead, as a fork's stem might for its two branches.

## The rules, and how they're kept

The rules are in site/src/rules, which has no page in it. The proofs are about those rules alone, and they all have these gaps:

- **The page is only tested.** That includes which cut a drag or a slider changes, which moves it records and in which valley, how it follows another tab, and all that it draws and says.
- **Writing and reading the save are only tested.** The proofs start from what has been read.
- They don't rule out a panic or an endless loop.

A cut runs from its *mouth*, on one side of the slab, to its hinge on the other. The pieces between the cuts are *sections*. These are **proved** of any ice, including ice from a save:

- **The cuts never exceed the allowance,** and nor do the forks. No move changes the allowance. That it's the open valley's allowance is only tested.
- **Cuts stay 2 m apart along both sides, and 7 m from the ends.** That the sections are then convex, and add up to the whole slab, is only tested.
- **Sections never stretch.** Each is only turned and shifted, and rounding changes the square of a distance by at most a square millimeter. This rests on two checks that are made each time: that the sine and cosine are sound, and that the hinge is within a kilometer.
- **Hinges stay joined.** Each section shares a corner with the one above, at exactly the same place. The head of the slab never moves.
- **The sections follow the cuts.** Each hinge is where its cut ends, and the ice below it is turned away from the mouth by that cut's opening, to a tenth of a micron. The mouth is a corner of the sections on both sides. Their other corners, such as the point of a wedge, are only tested.
- **Sections never overlap.** This is checked on every change, to a tenth of a micron. What's proved is that no ice escapes the check. That the check is right is only tested.

These are proved too:

- **Refusals.** A cut or a healing is refused just when it would break the allowance or the spacing, or fail the overlap check, and the ice then stays as it was. So is a fork, if no wedge of 3 m to 6 m fits. Add finds a place if a square cut fits anywhere. A slider changes only its own number, never goes too far, and stops short only where one more notch would be out of range or refused. How a swing is shared between a fork's hinges is only tested.
- **The route.** The hiker goes by *footholds*, which are points on the ice along each crevasse and round each lake. The way is open just when they give her a route from the tent to the flag with no step over 1 m, measured on the ice as it lies. That they're on firm ice, that a step crosses just one crevasse, that she stays dry, and that there are enough of them to find every way across, is only tested.
- **The highlight.** If she's blocked, crossing the lit gaps would get her through by the footholds, and she needs every one of them. Nothing is lit if the way is open, or if the lakes would stop her anyway. That they never do in a real valley is only tested.
- **Winning.** A valley is solved just when every section passes the check for rock, and the way is open. That the check is right is only tested.
- **Scores.** Whatever the save holds, a score is from 1 to the valley's allowance, and any saved score in that range counts. A solution with at least one cut, and without the guide's mark, sets the best score to its number of cuts, unless there's a lower one. No other move changes a score. A marked solution sets "Solved with the guide", and no move clears that. A move never touches another valley's record.
- **Saved cuts** come back just when they keep the rules, and with their mark. A whole slab is never marked. That Do it marks the ice, and that later moves keep the mark, is only tested.
- **The remembered solution.** Whatever the save holds, the ice for Back to solved keeps the rules and solves the valley. A move that solves the valley is remembered, with its mark, unless the remembered solution has fewer cuts. No other move changes it, so it's only ever replaced by one with as few cuts. That an older save's solved ice counts as remembered is only tested. So is that the button and B bring it back as one step for Undo.
- **The advice.** There's none just when the valley is solved, and Do it keeps the rules. If it moves sliders, that solves the valley. Otherwise it sets a hinted cut or heals the extra ones, and from any ice it reaches a solution or the hinted cuts in no more presses than par. That the hinted cuts solve the valley, and keep the rules one by one, is only tested, in all 9,999 valleys. It's also only tested that the guide misses no change of sliders, that it picks the right move, and that its words match what Do it does.
- **The slab's size.** The layout that's picked has room for the 32 and 40 pixels that "The window" promises. It's only changed from the usual one to make the slab wider. That the style sheet gives the map that room, and that the mountains fill it, is only tested, in some 70 windows.

The rest is **only tested**, mostly on glaciers that are drawn at random:

- The route is compared with a survey that uses no footholds, among the lakes of real valleys. The two agree on the shortest stride that would get her through, to a tenth of a micron, and on whether the lit gaps are enough and all needed. A coarse flood of the whole slab is a third opinion, except where she could be on a ledge that's too thin for it.
- She stays off rubble and water, and crosses 5 cm from the water. Gap widths match ones worked out by hand.
- Two shapes are called apart just when they share no area, and cuts are refused for overlap just when two sections would share some.
- A section is called aground just when some of its area is on a wall or a pillar. No valley's walls cross each other.
- A swing stops where the ice meets itself. It gives what one straight swing from its start would, and changes nothing if it ends there.
- A cut is made where its preview was, and on the stroke that drew it, in windows of many shapes.
- A sound save reads back as it was written. Any value in place of one of its parts costs just that part, and no stray or missing bracket, quote or comma in one record costs another valley anything.
- No slip of one character in a valley's cuts, and no loss of a run of them, changes any valley's score.
- No slip of one character in a mark, and no value in its place, clears it or costs anything else. A save that's cut short never has cuts without their mark.
- No slip of one character in a remembered solution costs anything else, or changes its mark. Nor does one in the valley's cuts or score cost the solution.
- The guide's sliders are the ones that a plain search finds, which judges every change in full. The sieve that speeds it up agrees with the full verdict.
- The slowest advice that a random search could find takes about a second in Chromium on a desktop machine, and test/slowest_advice.py holds it to five. It hasn't been timed on a phone.
- A drag that's called off leaves no trace, on the map and on each slider, by mouse and by finger. Nor does a touch that scrolls.
- Once another move has ended a slider's drag, the rest of it changes nothing.
- A double press on Back to solved does what one press does, in windows of many shapes.
- Each valley made by hand can be solved on the page, and each generated one passes the same test as it's made.
- All that the page draws and says, and its gestures, keys, undo and saving.

To check it all, run `stet prove --thorough` and `stet test --thorough --scripts`.

## The code

| In site/src | |
|-|-|
| rules/ | Cuts, sections, the glacier, valleys, the hiker's route, levels, what a drag means, the guide's advice, and reading the save |
| rules/drawn.tests, rules/survey.tests | The tests' random glaciers, their measure of shared area, and their survey of the gaps |
| game.stet | The level that's open, and the moves |
| adviser.stet | Asks for the advice, in a worker |
| map/ | The SVG map, and how it's fitted to the window |
| panel/ | The goals, the selected cut's sliders, the toolbar and the guide |

It uses Stet's look, icons, dialog, tabs, tooltips, shortcuts and undo. It leaves out extra/zoomable, because a drag there pans the picture, and here a drag has to cut. It leaves out toasts too, since a refusal has to show for as long as a drag is pushing against it, so that goes in the line over the map. So does the notice of a damaged save, which stays until the next save, and as a toast would cover the panel's buttons.
