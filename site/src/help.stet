// The dialog that explains the game.
import icons { Icon }
import widgets/dialog
import widgets/shortcuts
import ./keys
import ./map/paths
import ./rules/cut { Cut }
import ./rules/drag { handles }
import ./rules/glacier { Allowance, Glacier }
import ./rules/level { slab_at }

const square = Cut { side: :left, position: 140, opening: 28 }

pub view Help(on.close) {
  <dialog.Dialog class="help" aria-label="How to play" on.close={on.close()}>
    <header>
      <h2>"How to play"</h2>
      <button class="ghost icon" aria-label="Close" on.click={on.close()}>
        <Icon name={icons.x}/>
      </button>
    </header>
    <p>
      "Bend the slab until none of it lies on rock, and leave the hiker a way from her tent to the flag."
    </p>
    <div class="lessons">
      <Lesson title="Cut and swing" cut={square}>
        "Drag across the ice from outside it. A hinge is left at the far side, and you can then drag the ice below to swing it open."
      </Lesson>
      <Lesson title="Slide and slant" cut={Cut { ..square, slant: 60 }}>
        "Drag a hinge to slide its cut, or the diamond to slant it. A slant aims the gap, but makes it wider."
      </Lesson>
      <Lesson title="Fork" cut={Cut { ..square, opening: 56 }.toggled_fork()}>
        "Some valleys let you fork a cut. That frees a wedge, and splits one wide gap into two."
      </Lesson>
    </div>
    <p>
      "The hiker can step 1 m. She keeps out of the lakes and off the gray rubble, so she can't cross at a hinge. "
      "She takes that step at least 5 cm from any water. Gaps that stop her turn yellow."
    </p>
    <p>
      "Stuck? The guide advises a move from your own ice. Reading its advice is free, but once you press Do it, that ice earns no score until the slab is whole again."
    </p>
    <div class="wide-only"><shortcuts.Sheet commands={keys.commands}/></div>
  </dialog.Dialog>
}

view Lesson(title: Str, cut: Cut, children: view()) {
  live sample = sample_with(cut)

  <figure>
    <svg viewBox="0 0 360 240" aria-hidden="true">
      <path d={paths.silhouette(@sample)}/>
      for i, hinge in handles(@sample, none) key i {
        <circle cx={hinge.position.x} cy={hinge.position.y} r="8"/>
      }
    </svg>
    <figcaption><strong>{title}</strong> children()</figcaption>
  </figure>
}

fn sample_with(cut: Cut) -> Glacier {
  slab = slab_at(24.0, 76.0, 0, 280, Allowance { cuts: 1, forks: 1 })
  Glacier(slab, [cut]) catch _ { panic("the samples keep the rules") }
}
