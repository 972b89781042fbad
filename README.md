# Bend the Glacier

This is a puzzle for the browser. A glacier begins as a straight, rigid slab, and its valley is full of bends. You cut a few crevasses, swing the sections on their hinges until no ice lies on rock, and leave the hiker a way from her tent to the flag. There are 9,999 valleys, of which the first ten were made by hand.

## Solve the first valley

The game is written in Stet. Run this in the project's folder, and open http://127.0.0.1:8080.

    stet run --watch

A new game opens in First Crack. The end of the slab is red, because it lies on rock.

1. Press **Add**. That cuts the slab from the left, at 46.0 m.
2. Set **Position** to 41.5 m. Drag the slider close, and finish with the arrow keys.
3. Set **Opening** to 29°. The ice below the cut swings down the valley.

The panel says "The hiker's widest step is 0.71 m", and the map says "Solved on par, in 1 cut". Press **Next valley** to go on.

You can also play on the map, where arrows show the first two gestures:

- **Cut** by dragging across the ice from outside it. The hinge is left at the far side.
- **Swing** by dragging the ice below a cut. A crevasse can only open, so cut from the outside of a bend.
- **Slide** a cut by its hinge, and **slant** it by its diamond. A slant aims the gap, and makes it wider.

Some valleys let you **fork** a cut, which frees a wedge with two hinges. A gap that stops the hiker turns yellow. If you're stuck, **Hint** outlines a solution a cut at a time, and **Guide** advises a move from your own ice.

## The rules

### The ice

- A hinge is a point on the slab's edge, and opens by whole degrees, up to 90.
- Cuts stay 2 m apart along both sides, and 7 m from the ends. A forked cut counts as one cut, and a valley has a separate allowance of forks.
- Ice may pass over rock while it's being swung, but can't be left there.
- Add cuts halfway between the last cut and the snout, which is the slab's lower end, or as near to there as there's room. Fork makes a 6 m wedge, or a narrower one if that's all that fits.
- Swinging the ice below a fork opens the narrower of its hinges, or shuts the wider, a degree at a time. That's counted from the drag's start, so a swing that ends where it began changes nothing, even if it has gone right round the hinge.
- Par is the number of hinted cuts. Some valleys can be solved in fewer.

### The hiker

- She can step 1 m. A step crosses one crevasse, from lip to lip, and may be slantwise, but not past a lake.
- She keeps out of the lakes, and off the 1.4 m of rubble along each side, where the hinges are.
- A ledge needs no least width. She may walk right up to the water, and gets past a lake that a crevasse just touches. In Meltwater, cuts from the left at 83.5 m and from the right at 86.0 m, both open by 35°, leave the way open, and with the first at 83.6 m they don't.
- She keeps 5 cm from the water where she steps across. In Meltwater, a cut from the left at 59.0 m that's open by 14° is 0.997 m wide at the water, and blocks her at 1.01 m.
- If there's no route, the lit gaps are the wide ones on the route that's closest to being open, less any that she could do without. She'd get through if she could cross just those. Other gaps might do instead, as a fork's stem might for its two branches.

### Moves and drags

Only a finished move is saved, scored or remembered, so ice that a drag just passes through doesn't count. Undo, Redo, Do it and a change by an arrow key are all finished moves. A drag, on the map or on a slider, ends in one of three ways:

- **It's let go,** and is one step for Undo.
- **Another move finishes it,** and keeps what's been dragged so far. That move may be made by a key or another finger, and choosing a cut counts as one. A key that makes no move leaves the drag going. H and G make none, and nor does B when Back to solved can't be pressed.
- **It's called off** by Escape, by another tab's move, or by a touch that's interrupted or that scrolls the page from a slider. It then leaves no trace in the ice, the selected cut, Undo, Redo or the score.

After either of the last two, the rest of that drag does nothing. So a slider's drag only ever changes the cut that it began on.

### What's kept

A valley's score is the fewest cuts that it has been solved with. Its cuts, score and remembered solution are kept in the browser, and shared with other tabs, so two tabs in one valley show the same ice. A valley's picture in Valleys shows the ice as it was left, with its lakes and pillars. Undo starts afresh on a reload, in another valley, and when another tab moves this one's ice.

### Back to solved

Each valley remembers one solution, which outlasts Start over. Whenever a finished move leaves it solved, that ice is remembered, unless the one that's already remembered has fewer cuts. If the save has no solution for a valley, as older ones don't, ice that was left solving it counts as remembered. A score alone doesn't.

The Back to solved button, or B, puts the remembered cuts in place of the present ones, as one step for Undo, and selects cut 1. It finishes any drag first, whose ice may then be the one that's remembered. The button is only there in a valley that remembers a solution, and can't be pressed while the ice has exactly those cuts.

The button may move from under the pointer when it's pressed. So for half a second a second press on that spot does nothing, unless the ice has been moved in between. The spot reaches 12 pixels each way for a mouse, and 28 for a finger.

### The guide

The Guide button, or G, turns it on and off, and a reload or another valley turns it off. It advises on the ice as the last finished move left it, and outlines the result on the map. It answers within five seconds, and play goes on meanwhile. Asking changes nothing in the ice, Undo, Redo or the save. The advice is the first of these that applies:

1. The valley is solved, so there's nothing to do.
2. If one slider would solve it, the advice is the change with the fewest notches. A notch is one press of an arrow key.
3. If two sliders would solve it, by at most six notches in all, it's again the change with the fewest.
4. The first hinted cut that isn't exactly the player's cut of that number takes its place, or is added. If that would break a rule, or it's the last hinted cut, every cut below is healed too. If none differs, the extra cuts are healed.

In 2 and 3 the cuts keep their order, and only the result has to keep the rules. Sliders rank by cut, from the head, and then down the panel. A tie goes to the earlier first slider, then the earlier second, then the lower first value, then the lower second.

Several notches of a slant can have one reading, so the advice says whether to raise or lower a slider, and gives a whole cut's slant in notches too. It stays at the foot of the panel however that's scrolled, in sight with the whole map.

**Do it** makes the advised move, as one step for Undo, and selects the first cut that it sets. It can't be pressed during a drag, or once the ice differs from what the advice was for. From any ice it solves the valley in no more presses than par, and it's never refused.

### The mark

Do it marks the ice as guided, which the panel shows. Marked ice never earns a score. If it solves the valley, Valleys says "Solved with the guide" there until there's a score, and counts it as solved in showing the next valley.

The mark belongs to the ice, and goes when the slab is whole again. Until then it outlasts later moves and a reload, and other tabs share it. Undo, Redo and Back to solved bring back each ice with the mark that it had. So Start over and Back to solved can't turn a guided solution into a score.

### The window

The panel is beside the map in a wide window. In a tall one it's below the map, which is turned so that the ice flows down. If that would leave the slab under 40 pixels wide, and an unturned map above the panel would be bigger, the page uses that instead. A window that's at least 1.4 times as tall as it's wide always has the turned map.

At the browser's usual size of text, the slab is at least 32 pixels wide in any window of at least 560 × 540, and 40 in any of at least 683 × 650. The whole map is in sight, and the mountains fill its frame, unless the window's long side is over 2.5 times its short one, or that's under 100 pixels.

### A damaged save

The save has a record for each valley. It's read in part, even if it's no longer JSON:

- A record, a score or a remembered solution that can't be read is lost alone. A score can't be read unless it's a whole number that fits in 64 bits, and a solution can't unless it says whether it's marked.
- A valley whose cuts can't be read opens uncut, and keeps its score and its remembered solution.
- A mark that can't be read counts as set, and so does "Solved with the guide". Damage to either costs no cuts or scores. Those two and the remembered solution are only saved when they're set, and each is known by its name or its value, so it only goes unnoticed if both are damaged.
- If two records have one valley's number, the one that solves it is kept, by its ice or its remembered solution, or else one with cuts that it allows, or else the first.
- If the open valley's number can't be read, the game opens in valley 1. Text that's no save at all starts the game afresh.

The page then says "Some saved progress couldn't be read." over the map, until a move or a choice of valley is saved. The damaged text is first kept in the browser as "progress.unread", or as "progress.unread.2" and so on if that's taken.

Some things can be read, but are wrong. These get no notice, and the rest of their record is kept:

- Cuts that break the rules are dropped, so their valley opens uncut.
- A score under 1, or over the valley's allowance of cuts, counts as none.
- A remembered solution that breaks the rules, or doesn't solve its valley, counts as none.
- Any other field with an unknown name is skipped.

## Known limits

- Stet's pages are experimental, and the game has only been tried in Chromium. Touch has only been tried by emulation, and the guide hasn't been timed on a phone.
- Only Back to solved guards against a double press. Undo and Redo can also bring back the sliders, and a second press then goes to whatever has taken their place. At 820 × 1100, a double tap on Redo from a whole slab moved the cut, and ended Redo's steps.
- Damage that itself reads as the start of a record may cost a valley its score or its remembered solution.
- A record under the wrong valley's number is believed. Its score counts if it's within the allowance, and it can oust the record of a valley that remembers no solution.
- The guide's five seconds start once its worker's script has arrived or failed to, so it waits for as long as that download stalls. If the script can't be loaded, the search runs on the page, and play waits for it.

## What's proved

The proofs are about site/src/rules and the map's layout, and not about the page that uses them. They start from what has been read from the save, and don't rule out a panic or an endless loop. A cut runs from its *mouth*, on one side of the slab, to its hinge on the other, and the pieces between the cuts are *sections*.

These are proved of any ice, including ice from a save:

- **The cuts never exceed the allowance,** and nor do the forks. No move changes the allowance. That it's the open valley's allowance is only tested.
- **Cuts stay 2 m apart along both sides, and 7 m from the ends.** That the sections are then convex, and add up to the whole slab, is only tested.
- **Sections never stretch.** Each is only turned and shifted, and rounding changes the square of a distance by at most a square millimeter. This rests on checks, made each time, that the sine and cosine are sound and that the hinge is within a kilometer.
- **Hinges stay joined.** Each section shares a corner with the one above, at exactly the same place. The head of the slab never moves.
- **The sections follow the cuts.** Each hinge is where its cut ends, and the ice below it is turned away from the mouth by that cut's opening, to a tenth of a micron. The mouth is a corner of the sections on both sides. Their other corners, such as the point of a wedge, are only tested.
- **Sections never overlap.** This is checked on every change, to a tenth of a micron. It's proved that no ice escapes the check, and only tested that the check is right.

These are proved of play:

- **A refusal always has a reason.** A cut or a healing is refused just when it would break the allowance or the spacing, or fail the overlap check, and the ice then stays as it was. So is a fork, if no wedge of 3 m to 6 m fits. Add finds a place if a square cut fits anywhere. A slider changes only its own number, never goes too far, and stops short only where one more notch would be out of range or refused. How a swing is shared between a fork's hinges is only tested.
- **The way is open just when there's a route** from the tent to the flag with no step over 1 m, on the ice as it lies. The route goes by *footholds*, which are points along each crevasse and round each lake. That they're on firm ice, that a step crosses just one crevasse, that she stays dry, and that there are enough of them to find every way across, is only tested.
- **The lit gaps are enough, and all needed,** to get her through by the footholds. Nothing is lit if the way is open, or if the lakes would stop her anyway. That they never do in a real valley is only tested.
- **A valley is solved just when** every section passes the check for rock, and the way is open. That the check is right is only tested.
- **A score is from 1 to the allowance,** whatever the save holds, and any saved score in that range counts. An unmarked solution with at least one cut sets the score to its number of cuts, unless there's a lower one, and no other move changes it. A marked solution sets "Solved with the guide", and no move clears that. A move never touches another valley's record.
- **Saved cuts come back just when they keep the rules,** and with their mark. A whole slab is never marked. That Do it marks the ice, and that later moves keep the mark, is only tested.
- **The remembered solution keeps the rules and solves the valley,** whatever the save holds. Moves replace it just as "Back to solved" says, and it keeps its mark. That an older save's solved ice counts as remembered is only tested.
- **The guide has advice just when the valley is unsolved,** and Do it keeps the rules. If it moves sliders, that solves the valley. Otherwise it sets a hinted cut or heals the extra ones, and from any ice it reaches a solution or the hinted cuts in no more presses than par. That the hinted cuts solve the valley, and keep the rules one by one, is only tested, in all 9,999 valleys.
- **The layout has room for a slab of 32 or 40 pixels,** as promised above, and is only changed from the usual one to make the slab wider. That the style sheet gives the map that room, and that the mountains fill it, is only tested, in some 70 windows.

## What's only tested

- **The page is only tested,** including all that it draws and says, how each kind of drag ends, which moves it records and in which valley, Undo, Back to solved and other tabs. Each valley made by hand is solved on it, and cuts and double presses are tried in windows of many shapes.
- **Writing and reading the save are only tested.** The tests put slips of one character all through a record, put other values in place of its parts, and cut the save short at every length.
- **The route is compared with a survey** that uses no footholds, on random glaciers among real lakes. They agree on the shortest stride that would get her through, and on the lit gaps. A coarse flood of the whole slab is a third opinion, except on ledges that are too thin for it.
- **The checks for overlap and rock are compared with measured areas.** Other tests show that no valley's walls cross, that a cut is made where its preview was, and that a swing gives what one straight swing from its start would.
- **The guide's sliders are compared with a plain search,** which judges every change in full. That it picks the right move, and that its words match what Do it does, is only tested too. The slowest advice that a random search could find takes about a second on a desktop machine, and test/slowest_advice.py holds it to five.

The spec functions, the survey, the flood and the plain search are meant to be independent of the code that they check, so don't merge them with it.

## The code

    stet prove --thorough             # proves the claims
    stet test --thorough --scripts    # runs every test, which needs Chromium
    stet release                      # writes the site to site/dist

| In site/src | What it has |
|-|-|
| rules/ | The ice, the valleys, the hiker's route, what a drag on the map does, the guide's advice and the progress |
| rules/save.stet | The rules for a damaged save, whose text record.stet and fields.stet take apart |
| game.stet | The open valley, and the moves |
| drags.stet | How a drag begins and ends |
| saves.stet | The text that's stored in the browser, and other tabs' changes to it |
| adviser.stet | The worker that's asked for advice |
| map/, panel/ | The SVG map, and the controls beside it |
| player.tests | The helpers that page tests share |

The code measures in decimeters, so a position of 415 is 41.5 m. Some of its words differ from the player's:

| The code says | The player sees |
|-|-|
| level | a valley, as a whole puzzle. The code's `Valley` is only its floor and pillars. |
| uncharted | a generated valley |
| glacier | the ice. The code's `Ice` is a glacier with its mark. |
| knob | one of a cut's numbers, which a slider sets |
| spread | half of what Wedge reads |
| pool | one of the circles that make a lake |
| camp | the tent |
| attempt | a valley's record in the save |
| best | the score |
| atlas | Valleys |
| coach | the line over the map |

The page uses Stet's look, icons, dialog, tabs, tooltips, shortcuts and undo. It leaves out extra/zoomable, because a drag there pans the picture, and here a drag has to cut. It leaves out toasts too, which would cover the panel's buttons. A refusal has to show for as long as a drag pushes against it, and the notice of a damaged save until the next save, so both go over the map.
