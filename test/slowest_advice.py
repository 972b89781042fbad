#!/usr/bin/env python3
"""Times the guide on the built site, with the slowest ice that a search could find.

A page test has a simulated clock and no real worker, so it can't show either of these things.
"""
import chromium


def cut(side, position, slant, opening, fork=None):
    wedge = {"fork": {"spread": fork[0], "opening": fork[1]}} if fork else {}
    return {"side": side, "position": position, "slant": slant, "opening": opening, **wedge}


# Both fit their valleys, and no slider or pair of them lets the hiker through. In the first, a lake
# hides a cut's narrow end, which the sieve is slowest to see. The second has 23 sliders.
SLOWEST = {
    10: [cut("right", 198, 27, 39), cut("right", 222, 90, 9), cut("left", 483, 19, 40),
         cut("left", 580, 4, 38, (17, 40)), cut("left", 633, -29, 2),
         cut("right", 877, -10, 28, (22, 33))],
    9853: [cut("left", 243, 27, 27, (32, 27)), cut("right", 412, -5, 31, (33, 28)),
           cut("left", 551, 42, 1), cut("left", 634, -3, 34, (29, 29)),
           cut("right", 840, 6, 32, (44, 46))],
}

ASK = """(async () => {
  const pause = () => new Promise(resume => setTimeout(resume, 10))
  const button = () => document.querySelector(".guide [aria-pressed]")
  const advice = () => document.querySelector(".advice")?.textContent ?? "Looking"
  while (!button()) await pause()
  let replies = 0
  window.Worker = class extends Worker {
    constructor(...how) { super(...how); this.addEventListener("message", () => replies++) }
  }
  const start = performance.now()
  button().click()
  while (advice().startsWith("Looking")) await pause()
  return [advice(), performance.now() - start, replies]
})()"""


def main():
    with chromium.start() as browser:
        for number, cuts in SLOWEST.items():
            save = {"current": number, "attempts": [[number, {"cuts": cuts}]]}
            with browser.open_with(save) as tab:
                advice, ms, replies = browser.evaluate(tab, ASK)
            print(f"Valley {number}, in {ms:.0f} ms: {advice}")
            assert advice.startswith("Set cut 1 "), "the whole search should have run"
            assert replies > 0, "a worker should have done it, so that play could go on"
            assert ms < 5000


if __name__ == "__main__":
    main()
