// Bend the Glacier: cut a slab of ice so that it hinges open and follows a winding valley.
import ./game
import ./map/map { ValleyMap }

view Page() {
  <main class="game dark">
    <div class="stage"><ValleyMap/></div>
    <aside>
      <h1>"Bend the Glacier"</h1>
      <h2>{game.level.name}</h2>
      <p>{game.level.advice}</p>
    </aside>
  </main>
}
