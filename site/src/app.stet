// Bend the Glacier: cut a slab of ice so that it hinges open and follows a winding valley.
import ./coach { Coach }
import ./game
import ./map/map { ValleyMap }
import ./map/screen
import ./panel/panel { Panel }

view Page() {
  <main
    class="game dark"
    class.tall={screen.camera == :tall}
    on.keydown.escape={game.cancel_drag()}
  >
    <div class="stage">
      <ValleyMap/>
      <div class="overlay"><Coach/></div>
    </div>
    <Panel/>
  </main>
}
