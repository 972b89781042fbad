// The level that's being played, and the player's moves.
import ./rules/glacier { Glacier }
import ./rules/level { judge }
import ./rules/levels { levels }

pub var level = levels[0]
pub var glacier = Glacier.uncut(levels[0].slab)

pub live valley = @level.valley()
pub live verdict = judge(@glacier, @valley, @level.pools)
