#!/usr/bin/env python3
"""Only the left mouse button drags the ice. A page test can't drag with any other."""
import chromium

CUT = {"side": "left", "position": 415, "slant": 0, "opening": 10}
SAVE = {"current": 1, "attempts": [[1, {"cuts": [CUT]}]]}

# Where the swing starts and ends in the window. On the map, it starts on the ice below the cut.
PATH = """(async () => {
  const board = () => document.querySelector(".board")
  while (!board()) await new Promise(resume => setTimeout(resume, 10))
  return [300, 410].map(y => new DOMPoint(845, y).matrixTransform(board().getScreenCTM()).toJSON())
})()"""

READ = """new Promise(requestAnimationFrame).then(() => [
  document.querySelector(".reading").textContent,
  !document.querySelector("[aria-label=Undo]").disabled,
])"""


def swing(browser, tab, button):
    """Returns the cut's opening afterward, and whether Undo can be pressed."""
    start, end = browser.evaluate(tab, PATH)
    for kind, at in [("mousePressed", start), ("mouseMoved", end), ("mouseReleased", end)]:
        browser.call("Input.dispatchMouseEvent", tab, type=kind, x=at["x"], y=at["y"],
                     button=button, clickCount=1)
    return browser.evaluate(tab, READ)


def main():
    with chromium.start() as browser, browser.open_with(SAVE) as tab:
        for button, expected in [("right", ["10°", False]), ("left", ["30°", True])]:
            found = swing(browser, tab, button)
            assert found == expected, f"the {button} button gave {found}"


if __name__ == "__main__":
    main()
