// The dialog that shows every valley, and how the player has done in it.
import icons { Icon }
import widgets/dialog
import ./game
import ./map/paths
import ./rules/footing { Pool }
import ./rules/glacier { Glacier }
import ./rules/level { Level, map_height, map_width }
import ./rules/levels { levels }
import ./rules/progress { Number }
import ./rules/section { Section }

// The uncharted valleys have no end, so two show at first, and one more when the last is solved.
pub view Atlas(on.close) {
  <dialog.Dialog class="atlas" aria-label="Valleys" on.close={on.close()}>
    <header>
      <h2>"Valleys"</h2>
      <button class="ghost icon" aria-label="Close" on.click={on.close()}>
        <Icon name={icons.x}/>
      </button>
    </header>
    <ol>
      for (number, level) in game.saved.progress.levels_until_unsolved(levels.size + 2) key number {
        <li>
          <Tile
            number={number}
            level={level}
            on.click={
              game.open_level(number)
              on.close()
            }
          />
        </li>
      }
    </ol>
  </dialog.Dialog>
}

view Tile(number: Number, level: Level, ...button) {
  live best = game.saved.progress.best(number, level)

  <button class="plain tile" aria-label={level.name} aria-current={number == game.number} ...>
    <Thumbnail
      number={number}
      level={level}
      glacier={game.saved.progress.resume(number, level).glacier}
    />
    <strong>"{number}. {level.name}"</strong>
    if @best is some(cuts) {
      <small class="score solved" class.par={cuts <= level.par()}>
        <Icon name={if cuts <= level.par() { icons.star } else { icons.check }}/>
        "{cuts.with_noun("cut", "cuts")}, par {level.par()}"
      </small>
    } else if game.saved.progress.was_solved_with_guide(number) {
      <small class="score solved"><Icon name={icons.check}/>"Solved with the guide"</small>
    } else {
      <small class="score">"Par {level.par()}"</small>
    }
  </button>
}

view Thumbnail(number: Number, level: Level, glacier: Glacier) {
  live valley = level.valley()

  <svg class="thumbnail" viewBox="0 0 {map_width} {map_height}" aria-hidden="true">
    <path class="floor" d={paths.polygon(@valley.floor)}/>
    <path class="ice" d={paths.silhouette(glacier)}/>
    if not level.pools.is_empty() {
      for index, section in glacier.sections key index {
        <Lakes number={number} index={index} section={section} pools={level.pools}/>
      }
    }
    for i, pillar in @valley.pillars key i {
      <polygon class="pillar" points={paths.points(pillar)}/>
    }
  </svg>
}

// The lakes ride on the ice, so each section shows its own part of them.
view Lakes(number: Number, index: Size, section: Section, pools: [Pool]) {
  <g transform={paths.placement(section.pose)}>
    <clipPath id="tile-{number}-{index}">
      <polygon points={paths.points(section.outline)}/>
    </clipPath>
    <g class="lakes" clip-path="url(#tile-{number}-{index})">
      for i, pool in pools key i {
        <circle cx={pool.center.x} cy={pool.center.y} r={pool.radius}/>
      }
    </g>
  </g>
}
