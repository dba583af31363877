// One step of the world, as an onlooker sees it.
import ../raven { Raven }
import ../world { World }

// The birds act from where they were in `before`, at the hour and in the fog of `after`.
pub data Step { before: read World, after: read World }

// Each raven as it was, and as it is now.
pub fn Step.ravens(self) -> List<(read Raven, read Raven)> {
  var pairs = List<(read Raven, read Raven)>()
  for id, was in @before.ravens { pairs.push((was, @after.ravens[id])) }

  pairs
}

// An audit of a world in which nothing happened would pass, so it counts what it has checked.
pub data Tally {
  seen: Int = 0,
  hidden_by_fog: Int = 0,
  followed: Int = 0,
  lost_in_fog: Int = 0,
  turned_aside: Int = 0,
  kept_in_the_dark: Int = 0,
  recruited: Int = 0,
  won_over: Int = 0,
  hopeful: Int = 0,
  slipped_away: Int = 0,
  secrets_ended: Int = 0,
  past_guards: Int = 0,
  buried: Int = 0,
  dug_up: Int = 0,
  let_go: Int = 0,
  called_when_urged: Int = 0,
}
