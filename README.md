# Bend the Glacier

A puzzle for the browser. A glacier begins as a straight, rigid slab, and its valley is full of bends. Cut a few crevasses, swing the sections on their hinges until no ice lies on rock, and leave the hiker a way from her tent to the flag. There are ten valleys made by hand, and then thousands that are generated.

    stet run --watch    # serves it at http://127.0.0.1:8080
    stet release        # writes the site to site/dist

It's written in Stet, whose pages are experimental, and has only been tried in Chromium.

## How to play

- **Cut** by dragging across the ice from outside it. The hinge is left at the far side.
- **Swing** by dragging the ice below a cut. A crevasse can only open, so cut from the outside of a bend.
- **Slide** a cut by its hinge, and **slant** it by its diamond. A slant aims the gap, and makes it wider.
- **Fork** a cut, where the valley allows it, to free a wedge with two hinges.

Ice that's on rock turns red, and a gap that stops the hiker turns yellow. The panel's buttons and sliders make every move without a pointer, and it has undo and hints. Each valley's cuts and best score are kept in the browser.

## What the brief left open

- The hiker can step 1 m. A gap is always narrow at its hinge, so she keeps off the 1.4 m of rubble along each side, where the hinges are, and out of the lakes. She may walk right up to the water, but where she crosses a crevasse she keeps 5 cm from it.
- A step crosses one crevasse, from lip to lip. It may be slantwise, but not past a lake.
- A hinge is a point on the slab's edge, and opens by whole degrees, up to 90.
- Ice may pass over rock while it's being swung. It just can't be left there.
- A forked cut counts as one cut, and a valley has a separate allowance of forks.
- Cuts stay 2 m apart along both sides, and 7 m from the ends.
- Par is the number of cuts in the solution that the hints show. Some valleys can be solved in fewer.
- If there's no route, the gaps that are lit are the wide ones on the route that's closest to being open, less any that she could do without. She'd get through if she could cross just those, and each of them is needed. Other gaps might do instead, as a fork's stem might for its two branches.

## The rules, and how they're kept

The rules are in site/src/rules, which has no page in it. The page's ice is a `Glacier`, and these are **proved** of every one that can exist, including one that's read back from storage:

- **The cuts never exceed the allowance,** and nor do the forks. No change to a glacier changes its allowance. That the page starts it from the open valley's is only tested, after each event in the page's tests.
- **Cuts stay 2 m apart along both sides, and 7 m from the ends.** That the sections are then convex, and add up to the whole slab, is only tested.
- **Sections never stretch.** One turn and shift places all of a section's corners, and that keeps the square of any distance on the slab to within a square millimeter. It rests on checks, made each time, that the sine and cosine give a unit vector, and that the hinge is within a kilometer.
- **Hinges stay joined.** Each section shares a corner with the one above, and both put it at exactly the same place. The head of the slab never moves.
- **The sections follow the cuts.** Each hinge is where its cut ends, and the ice below it is turned by that cut's opening, away from the mouth. The mouth is a corner of the sections on both sides. Their other corners, such as the point of a wedge, are only tested, and so is that a positive turn is clockwise on the screen.
- **Sections never overlap.** This is checked on every change, and what's proved is that no glacier escapes the check: of any two sections, one has an edge with all of the other outside it, to a tenth of a micron. That the check is right is only tested.

These are proved too:

- **Refusals.** A list of cuts makes a glacier just when it keeps the allowance and the spacing, and passes the overlap check. A cut, a fork or a healing that's refused leaves the glacier as it was.
- **The route.** The way is open just when there's a route through the footholds, and each foothold is where its section puts it. An open route goes from the camp to the flag, and no step on it is over 1 m, measured on the ice as it lies. That the footholds are on firm ice, that a step's two are on the lips of one crevasse, that a walk is dry, and that there are enough of them to find every way across, is only tested.
- **The highlight.** If she's blocked, there's a route through the footholds once she can cross the lit crevasses, and there's none if any one of those is left out. Nothing is lit if the way is open, or if she'd have no route even with every gap crossed. That no valley's lakes bar her like that is only tested.
- **Winning.** A valley is solved just when every section passes the check for rock, and the way is open. That the check is right is only tested.
- **Scores.** Recording a solution sets the best score to its number of cuts, unless there's a lower one. Nothing else that's recorded changes a score, and no other valley's record is touched. Saved cuts come back if they keep the rules. That the page records the ice that it shows, with that ice's verdict, is only tested.

The proofs are about calls that return, so they don't rule out a panic or an endless loop.

The rest is **only tested**, mostly on glaciers that are drawn at random:

- The route is compared with a survey that uses no footholds, among the lakes of real valleys. The two agree on the shortest stride that would get her through, to a tenth of a micron, and on whether the lit gaps are enough and all needed. A coarse flood of the whole slab is a third opinion, except where she could be on a ledge that's too thin for it.
- She stays off rubble and water, and crosses 5 cm from the water. Gap widths match ones worked out by hand.
- Two shapes are called apart just when they share no area, and cuts are refused for overlap just when two sections would share some.
- A section is called aground just when some of its area is on a wall or a pillar. No valley's walls cross each other.
- A swing stops where the ice meets itself.
- Each valley made by hand can be solved on the page, and each generated one passes the same test as it's made.
- All that the page draws and says, and its gestures, keys, undo and saving.

To check it all, run `stet prove --thorough` and `stet test --thorough --scripts`.

## The code

| In site/src | |
|-|-|
| rules/ | Cuts, sections, the glacier, valleys, the hiker's route, levels, and what a drag means |
| rules/drawn.tests, rules/survey.tests | The tests' random glaciers, their measure of shared area, and their survey of the gaps |
| game.stet | The level that's open, and the moves |
| map/ | The SVG map |
| panel/ | The goals, the selected cut's sliders and the toolbar |

It uses Stet's look, icons, dialog, tabs, tooltips, shortcuts and undo. It leaves out extra/zoomable, because a drag there pans the picture, and here a drag has to cut. It leaves out toasts too, since a refusal has to show for as long as a drag is pushing against it, so that goes in the line over the map.
