// How the panel names a cut's sliders, and words the guide's advice about them.
import ../rules/advice { Advice }
import ../rules/cut { Cut, Knob, slab_width }
import ../rules/sliders { Slide }
import ../units

pub table name_of(knob: Knob) -> Str {
  :opening        => "Opening"
  :second_opening => "2nd opening"
  :spread         => "Wedge"
  :position       => "Position"
  :slant          => "Slant"
}

pub fn reading(cut: Cut, knob: Knob) -> Text {
  value = cut.get(knob)
  match knob {
    :opening | :second_opening => "{value}°"
    :spread => units.meters(2 * value)
    :position => units.meters(value)
    :slant if value == 0 => "square"
    :slant => "{F64(value).atan2(slab_width).to_degrees().to_fixed(0)}°"
  }
}

// `count` is how many cuts the ice has now.
pub fn describe(advice: Advice, count: Size) -> Text {
  cuts = advice.after.cuts
  var sentences: List<Text> = match advice.move {
    :slide(slides) => slides.map(slide => describe_slide(slide, cuts[slide.cut]))
    :set_cut(index) if index < count => ["Set cut {index + 1} to {describe_cut(cuts[index])}."]
    :set_cut(index) => ["Add {describe_cut(cuts[index])}."]
    :heal_extras => []
  }

  if count > cuts.size { sentences.push("Heal {name_cuts(cuts.size + 1, count)}.") }
  sentences.join(" ")
}

// Several notches of a slant can have one reading, so this says which way to go.
fn describe_slide(slide: Slide, after: Cut) -> Text {
  verb = if slide.notches > 0 { "Raise" } else { "Lower" }
  slider = "cut {slide.cut + 1}'s {name_of(slide.knob)}"
  "{verb} {slider} to {reading(after, slide.knob)}, {count_notches(slide.notches)} away."
}

// And this counts them.
fn describe_cut(cut: Cut) -> Text {
  kind = if cut.is_forked() { "a forked cut" } else { "a cut" }
  readings = cut.knobs().map(knob => "{name_of(knob)} {reading(cut, knob)}").join(", ")
  slant = " ({count_notches(cut.slant)} {if cut.slant > 0 { "up" } else { "down" }} from square)"
  "{kind} from the {cut.side.name}: {readings}{if cut.slant == 0 { "" } else { slant }}"
}

fn count_notches(notches: Int) -> Text { notches.abs().with_noun("notch", "notches") }

fn name_cuts(first: Int, last: Int) -> Text {
  if first == last { return "cut {last}" }
  "cuts {List.filled_by(last - first, i => "{first + i}").join(", ")} and {last}"
}

test name_cuts {
  2, 2 => "cut 2"
  2, 3 => "cuts 2 and 3"
  3, 6 => "cuts 3, 4, 5 and 6"
}

expect describe_cut(Cut { side: :right, position: 300, slant: -25, opening: 7 })
  == "a cut from the right: Opening 7°, Position 30.0 m, Slant -17° (25 notches down from square)"
