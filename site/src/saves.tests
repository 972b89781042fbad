// Progress outlasts a reload, and a damaged save is read in part.
import json
import test_tabs { BrowserTab, css }
import ./player {
  coaching, go_to, has_notice, is_marked, make_cut, open_game, open_with, play_solution, praise,
  readings, score, scores, valley,
}
import ./rules/cut { Cut }
import ./rules/levels { level_at, levels }

with test_tabs

// The first three valleys, solved on par, with Mind the Gap open.
const sound = `{"current":3,"attempts":[`
  + `[1,{"cuts":[{"side":"left","position":415,"slant":0,"opening":29}],"best":1}],`
  + `[2,{"cuts":[{"side":"left","position":298,"slant":0,"opening":38},`
  + `{"side":"right","position":598,"slant":0,"opening":37}],"best":2}],`
  + `[3,{"cuts":[{"side":"right","position":441,"slant":0,"opening":28},`
  + `{"side":"right","position":478,"slant":0,"opening":38}],"best":2}]]}`

// The same, as it's written now that each valley remembers a solution.
fn with_solutions() -> Text {
  var text: Text = sound
  for level in levels[..3] {
    cuts = json.encode(level.hinted_cuts)
    scored = `{"cuts":` + cuts + `,"best":` + "{level.par()}"
    text =
      text.replace(scored, scored + `,"remembered":{"is_marked":false,"solution":` + cuts + "}")
  }

  text
}

const all_scores: List<Text> = ["1 cut, par 1", "2 cuts, par 2", "2 cuts, par 2"]

fn cuts_in_each(tab: BrowserTab) -> List<Int> {
  levels[..3].map(level => {
    go_to(tab, level.name)
    tab.count(css(".section")) - 1
  })
}

test "each valley is as it was left, after a visit to another or a reload" {
  tab = open_game()
  make_cut(tab, Cut { side: :left, position: 300, opening: 12 })
  go_to(tab, "The Dogleg")
  expect tab.is_visible("The slab is whole.") and tab.is_disabled("Undo")
  make_cut(tab, Cut { side: :left, position: 250, opening: 7 })
  tab.click("Undo")
  tab.reload()
  expect tab.is_visible("The Dogleg") and readings(tab) == ["0°", "25.0 m", "square"]
  go_to(tab, "First Crack")
  expect readings(tab) == ["12°", "30.0 m", "square"]
}

test "saved cuts that break a rule are dropped" {
  tab = open_game()
  one = `{"side": "left", "position": 200}`
  tab.store(:local, "progress", `{"attempts": [[1, {"cuts": [` + one + "]}]]}")
  tab.reload()
  expect tab.count(css(".section")) == 2
  two = one + `, {"side": "left", "position": 400}`
  tab.store(:local, "progress", `{"attempts": [[1, {"cuts": [` + two + "]}]]}")
  tab.reload()
  expect tab.count(css(".section")) == 1
}

test "a first visit gives no notice, and nor does the save that it makes" {
  tab = open_game()
  expect not has_notice(tab)
  for level in levels[..3] {
    go_to(tab, level.name)
    play_solution(tab, level.hinted_cuts)
  }

  tab.reload()
  expect not has_notice(tab) and tab.stored(:local, "progress") == with_solutions()
  expect tab.stored_keys(:local) == ["progress"]
}

test "an opening of 91 degrees costs just that valley's cuts, and the text is kept aside" {
  damaged = sound.replace(`"opening":37`, `"opening":91`)
  tab = open_with(damaged)
  expect valley(tab) == "Mind the Gap" and coaching(tab).starts_with("Solved on par")
  expect has_notice(tab) and scores(tab)[..3] == all_scores
  tab.click("Other side")
  tab.reload()
  expect not has_notice(tab) and scores(tab)[..3] == all_scores
  expect tab.stored(:local, "progress.unread") == damaged
  expect cuts_in_each(tab) == [1, 0, 2]
}

test "a score that can't be read is lost alone, and a bad open valley becomes the first" {
  word = each(`"two"`, "two")
  tab = open_with(
    sound.replace(`37}],"best":2`, `37}],"best":` + word).replace(`"current":3`, `"current":0`)
  )
  expect valley(tab) == "First Crack" and coaching(tab).starts_with("Solved on par")
  expect has_notice(tab) and scores(tab)[..3] == ["1 cut, par 1", "Par 2", "2 cuts, par 2"]
  expect cuts_in_each(tab) == [1, 2, 2]
}

test "a bracket or a quote that's missing from a valley's cuts doesn't cost its score" {
  tab = open_with(
    each(
      `{"current":1,"attempts":[[1,{"cuts":[{"side":"left","position":415,"slant":0,"opening":10},"best":1}]]}`,
      `{"current":1,"attempts":[[1,{"cuts":[{"side":"left,"position":415,"slant":0,"opening":10}],"best":1}]]}`,
    )
  )
  expect has_notice(tab) and tab.is_visible("The slab is whole.")
  expect score(tab, 1) == "1 cut, par 1"
  tab.click("Add a cut")
  tab.reload()
  expect score(tab, 1) == "1 cut, par 1"
}

test "a valley whose cuts lack a bracket doesn't take the next one's score" {
  tab = open_with(
    `{"current":1,"attempts":[[1,{"cuts":[{"side":"left","position":415,"slant":0,"opening":10}}],`
      + `[2,{"cuts":[],"best":2}]]}`
  )
  expect scores(tab)[..2] == ["Par 1", "2 cuts, par 2"]
}

test "of two records with one number, the first with cuts that the valley allows is kept" {
  (position, kept) = each(("15", "40.0 m"), ("300", "30.0 m"))
  tab = open_with(
    `{"current":1,"attempts":[[1,{"cuts":[{"side":"left","position":`
      + position
      + `,"slant":0,"opening":10}]}],`
      + `[1,{"cuts":[{"side":"left","position":400,"slant":0,"opening":10}]}]]}`
  )
  expect has_notice(tab) and readings(tab)[1] == kept
}

test "a score that's a fraction or too big can't be read, and each damaged text is kept aside" {
  fraction = `{"current":1,"attempts":[[1,`
    + `{"cuts":[{"side":"left","position":415,"slant":0,"opening":10}],"best":1.5}]]}`
  too_big = fraction.replace("1.5", "99999999999999999999")
  tab = open_game()
  for damaged in [fraction, too_big] {
    tab.store(:local, "progress", damaged, is_heard: false)
    tab.reload()
    expect has_notice(tab) and readings(tab) == ["10°", "41.5 m", "square"]
    expect score(tab, 1) == "Par 1"
    tab.click("Other side")
    expect not has_notice(tab)
  }

  expect tab.stored(:local, "progress.unread") == fraction
  expect tab.stored(:local, "progress.unread.2") == too_big
}

test "slips in both the mark and the cuts cost neither the score nor the remembered solution" {
  tab = open_with(
    `{"current":1,"attempts":[[1,{"mark":"guided,`
      + `"cuts":[{"side":"left","position":415,"slant":0,"opening":10},"best":1,"remembered":`
      + `{"is_marked":false,"solution":[{"side":"left","position":415,"slant":0,"opening":29}]}}]]}`
  )
  expect has_notice(tab) and tab.is_visible("The slab is whole.")
  expect score(tab, 1) == "1 cut, par 1"
  tab.press("b")
  expect readings(tab) == ["29°", "41.5 m", "square"]
  expect praise(tab) == "Solved on par, in 1 cut" and not is_marked(tab)
}

test "a score that's impossible counts as none, with no notice, and the cuts are kept" {
  tab = open_with(
    `{"current":1,"attempts":[[1,{"cuts":[{"side":"left","position":415,"slant":0,"opening":10}],`
      + `"best":`
      + each("0", "2", "999999", "-1")
      + "}]]}"
  )
  expect not has_notice(tab) and tab.value("Opening") == "10" and score(tab, 1) == "Par 1"
  tab.type("Opening", "29")
  expect score(tab, 1) == "1 cut, par 1"
}

test "a generated valley's score is held to its allowance too, in showing the next valley" {
  (allowed, extra) = (level_at(12).slab.allowance.cuts, each(0, 1))
  tab = open_with(`{"attempts":[[12,{"cuts":[],"best":` + "{allowed + extra}}]]}")
  tab.click("Valleys")
  expect tab.count(css(".tile")) == 13 - extra and tab.count(css(".solved")) == 1 - extra
}

test "text that's no save at all starts the game afresh, and says so" {
  text = each("glacier", "", "null", "[1,2]", `{"name":"glacier"}`)
  tab = open_with(text)
  expect has_notice(tab) and valley(tab) == "First Crack"
  expect tab.is_visible("The slab is whole.")
  tab.click("Add a cut")
  expect not has_notice(tab) and tab.stored(:local, "progress.unread") == text
}

test "damage that's done while the page is open costs no more, whether or not the page hears of it" {
  is_heard = each(true, false)
  tab = open_with(each(sound, `{"current":1}`, "glacier"))
  damaged = sound.replace(`"opening":37`, `"opening":91`)
  tab.store(:local, "progress", damaged, is_heard: is_heard)
  expect not is_heard or (has_notice(tab) and scores(tab)[..3] == all_scores)
  go_to(tab, "The Dogleg")
  expect tab.is_visible("The slab is whole.")
  tab.reload()
  expect valley(tab) == "The Dogleg"
    and scores(tab)[..3] == all_scores
    and cuts_in_each(tab) == [1, 0, 2]
  expect tab.stored(:local, "progress.unread") == damaged
}

test "two tabs that open a damaged save keep each other's moves, and both drop the notice" {
  here = open_with(sound.replace(`"opening":37`, `"opening":91`))
  there = open_game()
  expect has_notice(there)
  here.click("Heal")
  expect not has_notice(there) and there.count(css(".section")) == 2
  go_to(there, "The Dogleg")
  there.click("Add a cut")
  expect scores(here)[..3] == all_scores and cuts_in_each(here) == [1, 1, 1]
}

test "a damaged save stays until there's room to keep it aside, and play goes on meanwhile" {
  damaged = sound.replace(`"opening":37`, `"opening":91`)
  tab = open_with(damaged)
  tab.set_storage_full(true)
  tab.click("Heal")
  expect tab.stored(:local, "progress") == damaged and tab.count(css(".section")) == 2
  tab.set_storage_full(false)
  go_to(tab, "First Crack")
  tab.reload()
  expect tab.stored(:local, "progress.unread") == damaged
  expect scores(tab)[..3] == all_scores and cuts_in_each(tab) == [1, 0, 1]
}
