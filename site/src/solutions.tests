// Each valley remembers a solution, and Back to solved brings it back.
import random
import test_tabs { BrowserTab, css, wait }
import ./player {
  along, do_it, go_to, has_notice, ice, is_marked, make_cut, open_first_crack, open_game, open_with,
  play_solution, praise, readings, score, scroll_just_to, selected, traces,
}
import ./rules/cut { Cut }
import ./rules/levels { levels }
import ./rules/samples { nunataks_in_three, nunataks_in_two }

with test_tabs

const back = "Back to solved"

// This is from before solutions were remembered.
const older_save = `{"current":1,"attempts":[[1,`
  + `{"cuts":[{"side":"left","position":415,"slant":0,"opening":29}],"best":1}]]}`

test "the button comes with the first solution, and brings it back as one step for Undo" {
  tab = open_game()
  tab.press("b")
  expect not tab.is_visible(back)
    and tab.is_visible("The slab is whole.")
    and tab.is_disabled("Undo")
  make_cut(tab, Cut { side: :left, position: 415, opening: 29 })
  expect tab.is_disabled(back)
  tab.type("Opening", "10")
  tab.click(back)
  expect readings(tab) == ["29°", "41.5 m", "square"] and praise(tab) == "Solved on par, in 1 cut"
  expect tab.is_disabled(back)
  tab.press("b")
  tab.click("Undo")
  expect tab.value("Opening") == "10"
  tab.click("Redo")
  expect tab.value("Opening") == "29"
}

test "the later of two solutions outlasts Start over, another valley and a reload" {
  tab = open_first_crack(29)
  for opening in ["33", "60"] { tab.type("Opening", opening) }
  tab.click("Start over")
  go_to(tab, "The Dogleg")
  expect not tab.is_visible(back)
  go_to(tab, "First Crack")
  tab.reload()
  whole = ice(tab)
  tab.click("Valleys")
  expect tab.attribute(css(".tile[aria-label='First Crack'] .ice"), "d") == whole
  tab.click("Close")
  tab.press("b")
  expect readings(tab) == ["33°", "41.5 m", "square"] and selected(tab) == "Cut 1"
  tab.click("Undo")
  expect tab.is_visible("The slab is whole.")
}

test "a solution with more cuts doesn't replace one with fewer, even by Undo" {
  tab = open_game()
  go_to(tab, "Nunataks")
  play_solution(tab, nunataks_in_two)
  two = ice(tab)
  expect praise(tab) == "Solved under par, in 2 cuts"
  tab.click("Start over")
  play_solution(tab, nunataks_in_three)
  three = ice(tab)
  expect praise(tab) == "Solved on par, in 3 cuts" and selected(tab) == "Cut 3"
  tab.click(back)
  expect ice(tab) == two and selected(tab) == "Cut 1"
  tab.click("Undo")
  expect ice(tab) == three
  tab.click(back)
  expect ice(tab) == two
  tab.click("Cut 2")
  tab.press("b")
  expect selected(tab) == "Cut 2"
}

test "Undo and Redo are moves, so a solution that they bring back is the later one" {
  tab = open_first_crack(29)
  tab.type("Opening", "33")
  tab.click("Undo")
  redoes = each(false, true)
  if redoes { tab.click("Redo") }
  tab.click("Start over")
  tab.click(back)
  expect tab.value("Opening") == if redoes { "33" } else { "29" }
}

// Solves a valley and starts over, and scrolls just far enough to see Back to solved.
fn open_started_over(number: Int, width: Int, height: Int) -> BrowserTab {
  tab = open_game(width: width, height: height, has_touch: true)
  go_to(tab, levels[number - 1].name)
  play_solution(tab, levels[number - 1].hinted_cuts)
  tab.click("Start over")
  scroll_just_to(tab, back, bottom: height)
  tab
}

fn middle_of(tab: BrowserTab, control: Str) -> (F64, F64) {
  box = tab.bounding_box(control)
  (box.x + box.width / 2.0, box.y + box.height / 2.0)
}

// Presses a spot in the window, whatever has come to lie there.
fn press_spot(tab: BrowserTab, spot: (F64, F64), is_touch: Bool, held: Duration = 0s) {
  y = spot.1 - tab.bounding_box(css("html")).y
  if is_touch {
    tab.finger_down(css("html"), spot.0, y)
  } else {
    tab.point_at(css("html"), spot.0, y)
    tab.pointer_down()
  }

  wait(held)
  if is_touch { tab.finger_up() } else { tab.pointer_up() }
}

test "a double press on Back to solved brings the solution back exactly, as one step" {
  set_time_limit(120s)
  (number, width, height, is_touch) =
    each((1, 390, 750, true), (1, 1280, 560, false), (2, 390, 664, true), (2, 820, 1100, true))
  tab = open_started_over(number, width, height)
  spot = middle_of(tab, back)
  press_spot(tab, spot, is_touch)
  wait(150ms)
  press_spot(tab, spot, is_touch)
  solved: List<Text> = if number == 1 {
    ["29°", "41.5 m", "square"]
  } else {
    ["38°", "29.8 m", "square"]
  }

  expect readings(tab) == solved and tab.is_disabled(back)
  tab.press("control+z")
  expect tab.is_visible("The slab is whole.")
  tab.press("control+shift+z")
  wait(1s)
  tab.finger_down("Opening", along(tab, "Opening", 60.0 / 90.0), 12.0)
  tab.finger_up()
  expect tab.value("Opening") == "60"
}

// The second press may be a little off, and may still be down when the half second is over.
test "whatever takes the button's place, a second press there within half a second does nothing" {
  set_time_limit(120s)
  var dice = random.new(each(0..4))
  height = 540 + dice.below(500)
  tab = open_started_over([1, 2, 5, 7][dice.below(4)], 340 + dice.below(1000), height)
  for is_touch in [true, false, true, false] {
    scroll_just_to(tab, back, bottom: height - dice.below(100))
    (x, y) = middle_of(tab, back)
    spot = (x + F64(dice.below(100) - 50), y + F64(dice.below(16) - 8))
    press_spot(tab, spot, is_touch)
    once = traces(tab)
    expect tab.is_disabled(back)
    wait(Duration.from_ms(dice.below(500)))
    near = (spot.0 + F64(dice.below(11) - 5), spot.1 + F64(dice.below(11) - 5))
    press_spot(tab, near, is_touch, held: Duration.from_ms(dice.below(500)))
    expect traces(tab) == once
    tab.press("control+z")
    expect tab.is_visible("The slab is whole.")
  }
}

test "a quick second press on Back to solved works if the ice has been moved in between" {
  tab = open_first_crack(29)
  tab.type("Opening", "10")
  spot = middle_of(tab, back)
  press_spot(tab, spot, false)
  expect tab.value("Opening") == "29"
  tab.press("control+z")
  expect tab.value("Opening") == "10"
  press_spot(tab, spot, false)
  expect tab.value("Opening") == "29"
}

test "a quick press anywhere else works, and two on Undo take back two moves" {
  set_time_limit(120s)
  is_touch = each(false, true)
  tab = open_game(has_touch: true)
  make_cut(tab, Cut { side: :left, position: 415, opening: 29 })
  for opening in ["10", "5"] { tab.type("Opening", opening) }
  press_spot(tab, middle_of(tab, back), is_touch)
  undo = middle_of(tab, "Undo")
  for expected in ["5", "10"] {
    wait(150ms)
    press_spot(tab, undo, is_touch)
    expect tab.value("Opening") == expected
  }
}

test "two tabs share the solution" {
  first = open_game()
  go_to(first, "The Dogleg")
  play_solution(first, levels[1].hinted_cuts)
  solved = ice(first)
  second = open_game()
  second.click("Start over")
  expect first.is_visible("The slab is whole.") and first.is_enabled(back)
  first.click(back)
  for tab in [first, second] {
    expect ice(tab) == solved
      and praise(tab) == "Solved on par, in 2 cuts"
      and tab.is_disabled(back)
  }
}

test "an older save's ice is remembered if it solves the valley, and its score isn't enough" {
  tab = open_with(older_save)
  expect tab.is_disabled(back)
  tab.click("Start over")
  tab.reload()
  tab.click(back)
  expect readings(tab) == ["29°", "41.5 m", "square"]
  unsolved = open_with(older_save.replace("29", "10"))
  expect not unsolved.is_visible(back) and score(unsolved, 1) == "1 cut, par 1"
}

test "a guided solution comes back with its mark, so it earns no score by way of Start over" {
  is_older = each(false, true)
  tab = if is_older {
    open_with(
      older_save
        .replace(`"cuts"`, `"mark":"guided","solved":"with_guide","cuts"`)
        .replace(`,"best":1`, "")
    )
  } else {
    open_first_crack(10)
  }

  if not is_older {
    tab.press("g")
    do_it(tab)
  }

  tab.click("Start over")
  tab.reload()
  tab.click(back)
  expect is_marked(tab) and praise(tab) == "Solved with the guide, in 1 cut"
  tab.type("Opening", "30")
  expect score(tab, 1) == "Solved with the guide"
}

test "the player's own solution comes back unmarked, and Undo gives the guided ice its mark" {
  tab = open_game()
  go_to(tab, "Nunataks")
  play_solution(tab, nunataks_in_two)
  tab.click("Start over")
  tab.press("g")
  do_it(tab)
  expect is_marked(tab)
  tab.click(back)
  expect not is_marked(tab) and praise(tab) == "Solved under par, in 2 cuts"
  tab.click("Undo")
  expect is_marked(tab)
}

test "the guide's solution replaces the player's own with as many cuts, and her score stays" {
  tab = open_first_crack(33)
  tab.type("Opening", "10")
  tab.press("g")
  do_it(tab)
  tab.click("Undo")
  expect tab.value("Opening") == "10" and not is_marked(tab)
  tab.press("b")
  expect tab.value("Opening") == "26" and is_marked(tab)
  expect praise(tab) == "Solved with the guide, in 1 cut" and score(tab, 1) == "1 cut, par 1"
}

test "a remembered solution that's wrong counts as none, and one that can't be read gets the notice" {
  sound = `{"is_marked":false,"solution":[{"side":"left","position":415,"slant":0,"opening":29}]}`
  (bad, is_unreadable) = each(
    (sound.replace("29", "60"), false),
    (sound.replace("415", "15"), false),
    (sound.replace("29", "91"), true),
    (Text(`"oops"`), true),
    (Text("oops"), true),
  )

  tab = open_first_crack(29)
  tab.type("Opening", "10")
  save = tab.stored(:local, "progress") else ""
  expect save.contains(sound)
  tab.store(:local, "progress", save.replace(sound, bad), is_heard: false)
  tab.reload()
  tab.press("b")
  expect not tab.is_visible(back) and has_notice(tab) == is_unreadable
  expect tab.value("Opening") == "10" and score(tab, 1) == "1 cut, par 1"
  tab.type("Opening", "33")
  tab.click("Start over")
  tab.click(back)
  expect tab.value("Opening") == "33"
}

test "whatever two tabs do, B solves the valley in as few cuts as ever, and one Undo takes it back" {
  set_time_limit(120s)
  var dice = random.new(each(0..3))
  tabs = [open_game(), open_game()]
  for tab in tabs { go_to(tab, "Meltwater") }
  play_solution(tabs[0], [Cut { side: :left, position: 120 }] + levels[5].hinted_cuts)
  keys = ["c", "s", "backspace", "control+z", "control+shift+z", "b"]
  var fewest = 3
  for _ in 0..15 {
    tabs[dice.below(2)].press(keys[dice.below(keys.size)])
    tab = tabs[dice.below(2)]
    is_solved = tab.count(css(".goals .met")) == 2
    if is_solved { fewest = min(fewest, tab.count(css("[role=tab]"))) }
    if tab.is_disabled(back) {
      expect is_solved
      continue
    }

    before = ice(tab)
    tab.press("b")
    expect praise(tab) != "" and tab.count(css("[role=tab]")) == fewest
    tab.press("control+z")
    expect tabs.all(it => ice(it) == before)
  }
}

test "the help lists B" {
  tab = open_game()
  tab.click("How to play")
  expect tab.is_visible(back) and tab.has_text(css("dialog kbd", text: "B"), "B")
}
