// The panel beside the map.
import ../game
import ./goals { Goals }

pub view Panel() {
  <aside>
    <h1>"Bend the Glacier"</h1>
    <section class="level">
      <h2>{game.level.name}</h2>
      <p>{game.level.advice}</p>
    </section>
    <Goals/>
  </aside>
}
