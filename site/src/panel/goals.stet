// How the glacier stands against the allowance and the two things that it has to do.
import icons { Icon }
import ../game
import ../rules/cut { count_forks }
import ../rules/hike { Hike }
import ../units

pub view Goals() {
  live allowance = game.glacier.slab.allowance
  live aground = game.verdict.contact.aground.size

  <section class="goals" aria-label="Goals">
    <div class="allowance">
      <Tally used={game.glacier.cuts.size} allowed={@allowance.cuts} one="cut" many="cuts"/>
      if @allowance.forks > 0 {
        <Tally
          used={count_forks(game.glacier.cuts)}
          allowed={@allowance.forks}
          one="fork"
          many="forks"
        />
      }
      if game.settled.is_marked {
        <p class="mark"><Icon name={icons.compass}/>"Guided, so no score"</p>
      }
    </div>
    <ul>
      <li class="rock" class.met={@aground == 0}>
        <Icon name={if @aground == 0 { icons.circle_check } else { icons.mountain }}/>
        <span>{describe_fit(@aground)}</span>
      </li>
      <li class="route" class.met={game.verdict.hike.is_open}>
        <Icon name={if game.verdict.hike.is_open { icons.circle_check } else { icons.footprints }}/>
        <span>{describe_hike(game.verdict.hike)}</span>
      </li>
    </ul>
  </section>
}

view Tally(used: Int, allowed: Int, one: Str, many: Str) {
  <p class="tally">
    <span class="pips">
      for i in 0..allowed { <i class.used={i < used}></i> }
    </span>
    "{used} of {allowed.with_noun(one, many)}"
  </p>
}

fn describe_fit(aground: Int) -> Text {
  if aground == 0 { return "The ice fits between the walls" }
  "{aground.with_noun("section is", "sections are")} on rock"
}

fn describe_hike(hike: Hike) -> Text {
  if not hike.is_open {
    return "{hike.blocking.size.with_noun("gap is", "gaps are")} too wide to step across"
  }

  widest = hike.steps().map(step => step.leap.length()).max() else 0.0
  if widest < 1e-6 { return "The hiker can walk to the flag" }
  "The hiker's widest step is {units.gap_width(widest)}"
}
