// Bend the Glacier: cut a slab of ice so that it hinges open and follows a winding valley.
import ./coach { Coach }
import ./game
import ./map/map { ValleyMap }
import ./map/screen

view Page() {
  <main
    class="game dark"
    class.tall={screen.camera == :tall}
    on.keydown.escape={game.cancel_drag()}
  >
    <div class="stage">
      <ValleyMap/>
      <div class="overlay"><Coach/></div>
    </div>
    <aside>
      <h1>"Bend the Glacier"</h1>
      <h2>{game.level.name}</h2>
      <p>{game.level.advice}</p>
    </aside>
  </main>
}
