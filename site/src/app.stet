// Bend the Glacier: cut a slab of ice so that it hinges open and follows a winding valley.
import widgets/tooltips
import ./coach { Coach }
import ./game
import ./keys
import ./map/map { ValleyMap }
import ./map/screen
import ./panel/panel { Panel }

view Page() {
  <main class="game dark" class.stacked={screen.layout.is_stacked} on.keydown={keys.press(event)}>
    <div class="stage">
      <ValleyMap/>
      <div class="overlay"><Coach/></div>
    </div>
    <Panel/>
    <tooltips.Tooltips/>
  </main>
}
