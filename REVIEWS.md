# Reviews

## 2027-01-09, at 0a79f02

I played the built site in Chromium, by mouse, keyboard and emulated touch.

- About 1,900 random moves in 14 valleys, across two tabs, with reloads and drags called off. After each I checked the score and the remembered solution against a model, and measured the drawn ice for overlap, area and rock. Gap widths were worked out too, where there was no lake or fork. All agreed.
- The guide from a whole slab in those valleys, keys behind a dialog, keys in the middle of a drag, double presses, a tab that's frozen or comes back by Back, and a full store.
- Slips of one character all through two saved records, wrong and repeated numbers, and saves of up to 9,999 valleys, whole and cut short. Those loaded in about a second or less. Valleys took 5 s to show 3,000.
- In none of the generated valleys do the walls cross, or does the whole slab win.

### Bugs, worst first

**1. A slip in a valley's cuts loses its best score too.** The last session suspected this.

- Input: set "progress" in local storage to this, which lacks the `]` after the cuts, then reload and open Valleys.

      {"current":1,"attempts":[[1,{"cuts":[{"side":"left","position":415,"slant":0,"opening":10},"best":1}]]}

- Right answer: First Crack shows "1 cut, par 1". README.md says that a save is read in part even if it's no longer JSON, and that a valley whose cuts can't be read "keeps its best score".
- What it did: it gives the notice, and First Crack shows "Par 1", as if never solved. The next move saves it with no score. A stray or missing quote, bracket or brace almost anywhere in the cuts does the same, with or without a remembered solution.

**2. After B, a slider's drag goes on, and moves a different cut.**

- Input: in The Dogleg, cut from the left at 29.8 m, open by 38°, and from the right at 59.8 m, open by 37°. Drag cut 2's Position to 65.0 m. Press B with the mouse still down, move it one pixel, and let go.
- Right answer: the two solved cuts, as when B is pressed during a drag on the map. README.md says that B "first finishes the drag", and the ticket that it always leaves the valley solved. And a drag of cut 2's slider should never move cut 1.
- What it did: cut 1 jumps from 29.8 m to 57.8 m, and that unsolved ice is saved. With Backspace in place of B, cut 2 is healed and cut 1 jumps to 65.8 m. Undo takes the jump back.

**3. A double tap on Back to solved spoils the solution.**

- Input: in a 390 × 750 window with touch, solve The Dogleg as above and press Start over. Scroll just far enough to see Back to solved, and tap it twice, 150 ms apart.
- Right answer: the two solved cuts, as at 1366 × 650, where the second press does nothing. The ticket says that the button always leaves the valley solved, and that one Undo takes it back.
- What it did: a slider takes the button's place under the finger. Cut 1 goes to 39.1 m, and the ice is on rock. In First Crack the cut goes from 41.5 m to 36.1 m, which also solves it, so that replaces the remembered solution. It happened in all four phone and tablet sizes that I tried, and in some valleys with a mouse at 1280 × 600 and 1280 × 560.

### For the owner to decide

README.md allows each of these. I saw each, and each could hurt a player.

- **Should the guide's solution replace the player's own?** Solve First Crack at 33°, set 10°, press Do it, and Undo. B now gives the guide's 26°, marked, and the player's own is no longer remembered. In Nunataks a guided two-cut solution replaces her own three, and no three-cut solution of hers is remembered again. The score stays.
- **Should a misspelt name get the notice?** In a save from before solutions were remembered, "atempts" for "attempts" loses every valley with no notice, though the old text is kept as "progress.replaced". "opning" inside a remembered solution drops it with no notice.
- **Should a score be believed under the wrong number?** Change First Crack's record from 1 to 7, and The Horseshoe shows "1 cut, par 3", with no notice. No real solution can then replace that score.

## 2027-01-09, a second look, at 447f041

I tried what the review above didn't, on the built site in Chromium. Touch was emulated. I didn't try its three bugs again, and the code hasn't changed since.

- The route among lakes and forks: about 11,000 random glaciers, in Meltwater, The Long Way Down and dozens of generated valleys. Over half had a fork, and a third blocked the hiker. A model that I wrote from README.md's rules agreed each time on whether the way is open, and that the lit gaps are enough and all needed.
- 72 of the rules' tests, run as JavaScript, which is what the page runs. All passed, including the two that go through every generated valley.
- 200 random runs of up to three fingers on the map and the sliders, with keys and interrupted touches. The ice that was shown was always the ice that a reload gave.
- The guide with an arrow key held down, offline, and with its script missing or slow. A long piece of advice stayed in sight with the map in 28 windows, down to 320 × 454.
- Storage that's blocked, keys after the focused button has gone, a drag that leaves the map or outlasts a resize, and double presses on Guide and in Valleys. None did any harm.

### Bugs

**4. On a stalled connection, the guide doesn't answer.**

- Input: with an empty cache, load the page from a server that holds back its reply for `assets/worker-jobs-*.js`, as when a phone loses its signal after the page has loaded. In First Crack, cut from the left at 41.5 m, open it to 10°, and press G.
- Right answer: "Raise cut 1's Opening to 26°, 16 notches away." README.md says that the guide "answers within five seconds", and that the search runs on the page if the worker can't be loaded. That takes under a tenth of a second if the server says 404.
- What it did: it still said "Looking for a way…" after 60 s. Turning it off and on didn't help, and nor did a move. With the reply held for 6 s or 20 s, the advice took 6 s or 20 s. Play goes on, and nothing is lost.

### For the owner to decide

README.md allows both of these. I saw each, and each could hurt a player. Undo takes either back.

- **Should scrolling the panel with a finger move a cut?** In a 390 × 750 window, solve The Dogleg with cuts from the left at 29.8 m, open by 38°, and from the right at 59.8 m, open by 37°. With cut 1 selected, swipe straight up to scroll, starting near the right end of Opening's track. The page scrolls, but the cut also jumps to 80°, and that's saved. Position and Slant do the same. In First Crack, solved at 41.5 m and 29°, such a swipe slanted the cut by 14°, which still solves it, and so replaced the remembered solution. README.md says that an interrupted touch is "kept on a slider", but this finger never moved along one. On a phone the sliders lie across the strip that has to be swiped to reach Undo.
- **Should a swing that ends where it began change a fork?** Solve Nunataks in two cuts: from the right at 21.6 m, slanted 11 notches up, open by 24°, and from the left at 48.8 m, slanted 16 notches up, with a 3.8 m wedge, open by 19° and 28°. At 1366 × 768, drag the last section 4 pixels down, back to the same pixel, and let go. The fork is now at 20° and 27°, and the ice is on rock. After 30 pixels it's at 23° and 24°. README.md doesn't say how a swing is shared between the hinges, and the code evens them on purpose.
