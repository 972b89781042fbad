const slanted = Cut { side: :left, position: 300, slant: 40 }

expect slanted.mouth() == point(340.0, 0.0) and slanted.tip() == point(300.0, 80.0)
expect Cut { ..slanted, side: :right }.mouth() == point(340.0, 80.0)

test "a cut has to be clear of the next on both sides of the slab" {
  expect slanted.is_clear_before(Cut { side: :left, position: 360 })
  expect not slanted.is_clear_before(Cut { side: :left, position: 359 })
  expect slanted.is_clear_before(Cut { side: :right, position: 360, slant: -40 })
  expect not slanted.is_clear_before(Cut { side: :right, position: 360, slant: -41 })
}

test "a fork needs room for its wedge" {
  fork = Cut { side: :left, position: 300, fork: Fork { spread: 50 } }
  expect fork.is_clear_before(Cut { side: :left, position: 370 })
  expect not fork.is_clear_before(Cut { side: :left, position: 369 })
  expect fork.is_between(250, 350) and not fork.is_between(251, 350)
}

test "forking shares the opening between two hinges, and straightening puts it back" (cut: Cut) {
  straight = Cut { ..cut, fork: none }
  forked = straight.toggled_fork()
  expect forked.opening + forked.get(:second_opening) == cut.opening
  expect forked.toggled_fork() == straight
}

expect slanted.with_knob(:opening, -1) is none and slanted.with_knob(:spread, 30) is none
expect slanted.with_knob(:opening, 90) == Cut { ..slanted, opening: 90 }
