// Works out the guide's advice while it's on. Only `do_it` changes the game.
import worker
import ./drags
import ./game
import ./rules/advice { Advice, advise }
import ./rules/glacier { Glacier }
import ./rules/level { Level }

// There's no advice if the glacier solves the valley.
pub data Answer { glacier: Glacier, advice: Advice? }

// This is none while the guide is off, and until it has an answer for the last finished move.
pub var answer: Answer? = none

pub live can_do_it = @answer is some(found)
  and found.advice is not none
  and found.glacier == game.glacier
  and not drags.is_any_under_way

pub fn do_it() {
  if @can_do_it and @answer?.advice is some(advice) { game.follow_advice(advice) }
}

task think {
  restart on game.is_guide_on, game.settled.glacier

  @answer = none
  if not game.is_guide_on { return }
  (level, glacier) = (copy game.level, copy game.settled.glacier)

  // A worker leaves the page free for play, but its script may not load if the player is offline.
  @answer = await worker.run(() => answer_for(level, glacier)) else answer_for(level, glacier)
}

fn answer_for(level: Level, glacier: Glacier) -> Answer {
  Answer { glacier, advice: advise(level, glacier) }
}
