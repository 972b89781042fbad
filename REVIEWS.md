# Reviews

## 2027-01-09, at 0a79f02

I played the built site in Chromium, by mouse, keyboard and emulated touch.

- About 1,900 random moves in 14 valleys, across two tabs, with reloads and drags called off. After each I checked the score and the remembered solution against a model, and measured the drawn ice for overlap, area and rock. Gap widths were worked out too, where there was no lake or fork. All agreed.
- The guide from a whole slab in those valleys, keys behind a dialog, keys in the middle of a drag, double presses, a tab that's frozen or comes back by Back, and a full store.
- Slips of one character all through two saved records, wrong and repeated numbers, and saves of up to 9,999 valleys, whole and cut short. Those loaded in about a second or less. Valleys took 5 s to show 3,000.
- In none of the generated valleys do the walls cross, or does the whole slab win.

### Bugs, worst first

**1. A slip in a valley's cuts loses its best score too.** The last session suspected this.

- Input: set "progress" in local storage to this, which lacks the `]` after the cuts, then reload and open Valleys.

      {"current":1,"attempts":[[1,{"cuts":[{"side":"left","position":415,"slant":0,"opening":10},"best":1}]]}

- Right answer: First Crack shows "1 cut, par 1". README.md says that a save is read in part even if it's no longer JSON, and that a valley whose cuts can't be read "keeps its best score".
- What it did: it gives the notice, and First Crack shows "Par 1", as if never solved. The next move saves it with no score. A stray or missing quote, bracket or brace almost anywhere in the cuts does the same, with or without a remembered solution.

**2. After B, a slider's drag goes on, and moves a different cut.**

- Input: in The Dogleg, cut from the left at 29.8 m, open by 38°, and from the right at 59.8 m, open by 37°. Drag cut 2's Position to 65.0 m. Press B with the mouse still down, move it one pixel, and let go.
- Right answer: the two solved cuts, as when B is pressed during a drag on the map. README.md says that B "first finishes the drag", and the ticket that it always leaves the valley solved. And a drag of cut 2's slider should never move cut 1.
- What it did: cut 1 jumps from 29.8 m to 57.8 m, and that unsolved ice is saved. With Backspace in place of B, cut 2 is healed and cut 1 jumps to 65.8 m. Undo takes the jump back.

**3. A double tap on Back to solved spoils the solution.**

- Input: in a 390 × 750 window with touch, solve The Dogleg as above and press Start over. Scroll just far enough to see Back to solved, and tap it twice, 150 ms apart.
- Right answer: the two solved cuts, as at 1366 × 650, where the second press does nothing. The ticket says that the button always leaves the valley solved, and that one Undo takes it back.
- What it did: a slider takes the button's place under the finger. Cut 1 goes to 39.1 m, and the ice is on rock. In First Crack the cut goes from 41.5 m to 36.1 m, which also solves it, so that replaces the remembered solution. It happened in all four phone and tablet sizes that I tried, and in some valleys with a mouse at 1280 × 600 and 1280 × 560.

### For the owner to decide

README.md allows each of these. I saw each, and each could hurt a player.

- **Should the guide's solution replace the player's own?** Solve First Crack at 33°, set 10°, press Do it, and Undo. B now gives the guide's 26°, marked, and the player's own is no longer remembered. In Nunataks a guided two-cut solution replaces her own three, and no three-cut solution of hers is remembered again. The score stays.
- **Should a misspelt name get the notice?** In a save from before solutions were remembered, "atempts" for "attempts" loses every valley with no notice, though the old text is kept as "progress.replaced". "opning" inside a remembered solution drops it with no notice.
- **Should a score be believed under the wrong number?** Change First Crack's record from 1 to 7, and The Horseshoe shows "1 cut, par 3", with no notice. No real solution can then replace that score.
