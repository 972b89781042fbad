// The map that the game is played on.
import ../game
import ./ice { Grounding, Ice }
import ./screen
import ./terrain { Pillars, Terrain }

pub view ValleyMap() {
  <Terrain valley={game.valley}/>
  <svg class="board" viewBox={screen.camera.view_box()} role="img" aria-label="Map of the valley">
    <g transform={screen.camera.transform()}>
      <Ice glacier={game.glacier} pools={game.level.pools}/>
      <Grounding
        glacier={game.glacier}
        valley={game.valley}
        scrapes={game.verdict.contact.scrapes}
      />
      <Pillars valley={game.valley}/>
    </g>
  </svg>
}
