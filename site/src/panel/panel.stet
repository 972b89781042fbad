// The panel beside the map.
import icons { Icon }
import ../atlas { Atlas }
import ../game
import ../help { Help }
import ./editor { CutEditor }
import ./goals { Goals }
import ./guide { Guide }
import ./toolbar { Toolbar }

pub view Panel() {
  var shows_atlas = false
  var shows_help = false

  <aside>
    <header>
      <h1>"Bend the Glacier"</h1>
      <button class="ghost small" on.click={@shows_atlas = true}>
        <Icon name={icons.map}/>"Valleys"
      </button>
      <button
        class="ghost icon small"
        aria-label="How to play"
        data-tip="How to play"
        on.click={@shows_help = true}
      >
        <Icon name={icons.circle_question_mark}/>
      </button>
    </header>
    <section class="level">
      <small>"Valley {game.number} · Par {game.level.par()}"</small>
      <h2>{game.level.name}</h2>
      <p>{game.level.blurb}</p>
    </section>
    <Goals/>
    <CutEditor/>
    <Toolbar/>
    <Guide/>
  </aside>
  if @shows_atlas { <Atlas on.close={@shows_atlas = false}/> }
  if @shows_help { <Help on.close={@shows_help = false}/> }
}
