import test_tabs { css }
import ../player {
  coaching, cut_first_valley, drag, go_to, make_cut, open_game, placement, play_solution, point_at,
  readings, start_drag,
}
import ../rules/cut { Cut }
import ../rules/geometry { point }
import ../rules/glacier { Glacier }
import ../rules/levels { levels }
import ../rules/samples { nunataks_in_two }

with test_tabs

const shut = "translate(545.00,290.00) rotate(0) translate(-415.00,-80.00)"

test "a stroke cuts the ice, and a drag swings it round the hinge" {
  tab = open_game()
  expect coaching(tab).starts_with("Start outside the ice")
  start_drag(tab, (545.0, 180.0), (545.0, 230.0))
  expect tab.attribute(css(".planned path"), "d") == "M545.00,210.00 545.00,290.00"
  tab.pointer_up()
  expect placement(tab, 1) == shut and coaching(tab).starts_with("Now drag the ice")

  // From the hinge, these points are 7.6 degrees above the slab's line and 21.8 below it.
  drag(tab, (845.0, 250.0), (845.0, 410.0))
  expect placement(tab, 1) == "translate(545.00,290.00) rotate(29) translate(-415.00,-80.00)"
  expect tab.attribute(css(".scrapes"), "d") == ""
}

test "a hinge slides its cut along the slab" {
  tab = open_game()
  cut_first_valley(tab)
  drag(tab, (545.0, 290.0), (500.0, 300.0))
  expect placement(tab, 1) == "translate(500.00,290.00) rotate(0) translate(-370.00,-80.00)"
}

test "a cut beyond the allowance is refused, both before and after letting go" {
  tab = open_game()
  cut_first_valley(tab)
  start_drag(tab, (700.0, 180.0), (700.0, 260.0))
  expect tab.count(css(".planned.refused")) == 1
  expect coaching(tab).starts_with("You have no cuts left.")
  tab.pointer_up()
  expect tab.count(css(".section")) == 2 and coaching(tab).starts_with("You have no cuts left.")
}

test "a stroke that's drawn back out of the ice makes no cut" {
  tab = open_game()
  start_drag(tab, (545.0, 150.0), (545.0, 260.0))
  point_at(tab, 545.0, 190.0)
  expect coaching(tab) == "Drag across the ice, from one side toward the other."
  tab.pointer_up()
  expect tab.count(css(".section")) == 1
}

test "pushing a crevasse past shut says why it won't go" {
  tab = open_game()
  cut_first_valley(tab)
  start_drag(tab, (845.0, 250.0), (845.0, 100.0))
  expect placement(tab, 1) == shut and coaching(tab).starts_with("A crevasse can only open.")
}

test "on a phone the map is turned, and a finger cuts across it" {
  tab = open_game(width: 400, height: 800, has_touch: true)

  // The slab now runs down the screen, and its left side is on the right.
  tab.finger_down(css(".board"), 640.0, 530.0)
  tab.finger_move(css(".board"), 540.0, 530.0)
  tab.finger_up()
  expect placement(tab, 1) == "translate(530.00,290.00) rotate(0) translate(-400.00,-80.00)"
  expect not tab.overflows_horizontally(css("html"))
}

test "the hatching covers the ice as it lies, and is clipped to the rock" {
  tab = open_game()
  make_cut(tab, Cut { side: :left, position: 415, opening: 90 })
  expect tab.attribute(css(".aground"), "clip-path") == "url(#rock)"
  hatched = tab.attribute(css(".aground"), "d") else panic("there's no hatching")
  expect hatched.starts_with(
    "M545.00,210.00 545.00,290.00 130.00,290.00 130.00,210.00ZM625.00,771.00"
  )
}

test "taking hold of a section selects the cut that it swings on" {
  tab = open_game()
  go_to(tab, "The Horseshoe")
  drag(tab, (400.0, 150.0), (400.0, 230.0))
  drag(tab, (800.0, 290.0), (800.0, 230.0))
  expect readings(tab)[1] == "67.0 m"
  drag(tab, (600.0, 220.0), (600.0, 220.0))
  expect readings(tab)[1] == "27.0 m"
  tab.click("Cut 2")
  expect tab.attribute(css(".handle:has(.diamond)"), "transform")
    == "translate(800.00 276.00) rotate(0)"
}

test "ice that curls round stops against itself, and the coach says so" {
  tab = open_game()
  go_to(tab, "The Horseshoe")
  for position in [500, 600, 700] { make_cut(tab, Cut { side: :left, position, opening: 90 }) }

  // The last section's side is 316 long, its hinge is 100 from the first, and sin 18.4° is 100
  // / 316.
  expect tab.value("Opening") == "18" and coaching(tab) == "The ice would run into itself."
}

test "a fork's openings follow the swing from its start, and are as they were if it ends there" {
  tab = open_game()
  go_to(tab, "Nunataks")
  play_solution(tab, nunataks_in_two)
  tab.reload()
  glacier = Glacier(levels[7].slab, nunataks_in_two)
  pivot = glacier.pose_above(1).place(nunataks_in_two[1].tip())
  arm = glacier.pose_above(2).place(point(850.0, 40.0)) - pivot
  swings = [(0.0, 19, 28), (6.0, 25, 28), (1.0, 20, 28), (-2.0, 19, 26), (0.0, 19, 28)]
  for step, (degrees, first, second) in swings {
    angle = arm.y.atan2(arm.x) + degrees.to_radians()
    at = pivot + point(angle.cos(), angle.sin()) * arm.length()
    point_at(tab, at.x, at.y)
    if step == 0 { tab.pointer_down() }
    expect readings(tab)[..2] == ["{first}°", "{second}°"]
  }

  tab.pointer_up()
  expect coaching(tab).starts_with("Solved under par, in 2 cuts") and tab.is_disabled("Undo")
}
