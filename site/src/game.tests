// Nothing that the player makes is lost.
import test_tabs { BrowserTab, css }
import ./player { make_cut, open_game }

with test_tabs

fn readings(tab: BrowserTab) -> List<Text> { tab.texts(css(".reading")) }

test "a tab that was left open doesn't wipe the cuts that are made in another" {
  (idle, busy) = (open_game(), open_game())
  make_cut(busy, Cut { side: :left, position: 300, opening: 12 })
  idle.press("control+z")
  busy.reload()
  expect readings(busy) == ["12°", "30.0 m", "square"]
}
