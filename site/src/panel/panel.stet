// The panel beside the map.
import ../game
import ./editor { CutEditor }
import ./goals { Goals }
import ./toolbar { Toolbar }

pub view Panel() {
  <aside>
    <h1>"Bend the Glacier"</h1>
    <section class="level">
      <h2>{game.level.name}</h2>
      <p>{game.level.advice}</p>
    </section>
    <Goals/>
    <CutEditor/>
    <Toolbar/>
  </aside>
}
