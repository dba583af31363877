// What the birds' doings have to do with the books. World claims this of every bird at all times,
// and none of it is ever run.
import ../rules/census { RavenId, raven_count, resident_count }
import ../rules/feast { Feast, Reception }
import ./day { Day, homing_time }
import ./journal { Journal }
import ./raven { Errand, Glimpse, Raven }
import ./shore { Shore }

pub spec fn keeps_the_rules(raven: Raven, shore: Shore) -> Bool {
  may_do(raven.id, raven.errand, shore) and may_plan(raven, shore)
}

pub spec fn may_plan(raven: Raven, shore: Shore) -> Bool {
  if raven.plan is :promised(id) | :lead(id) | :slip_away(id) | :revisit(id) {
    knows(raven.id, id, shore)
  }
}

// A bird only makes for a carcass that it knows, and only calls for one that it's recruiting to.
// Feast claims that such a bird was kept off at its latest try, whether or not it's urged to call.
pub spec fn may_do(raven: RavenId, errand: Errand, shore: Shore) -> Bool {
  match errand {
    :approaching(id) | :attending(id) => knows(raven, id, shore)
    :displaying(id) => recruits_to(raven, id, shore)
    else => true
  }
}

// A bird may still have in mind a carcass that has gone, but never one that's yet to come.
spec fn knows(raven: RavenId, id: Int, shore: Shore) -> Bool {
  id < shore.next_id
    and (if shore.carcasses.get(id) is some(carcass) { carcass.feast.knowledge.has(raven) })
}

spec fn recruits_to(raven: RavenId, id: Int, shore: Shore) -> Bool {
  id < shore.next_id
    and (if shore.carcasses.get(id) is some(carcass) { carcass.feast.is_recruiting(raven) })
}

pub spec fn is_hushed(raven: RavenId, id: Int, shore: Shore) -> Bool {
  shore.carcasses.get(id) is some(carcass) and carcass.feast.urges[raven] == :keep_quiet
}

pub spec fn has_meat(id: Int, shore: Shore) -> Bool {
  shore.carcasses.get(id) is some(carcass) and carcass.feast.food.remaining > 0
}

// From dusk until first light, no bird is left waiting to be led to a carcass that's picked clean.
pub spec fn none_waits_for_bones(ravens: [Raven], now: Day, shore: Shore) -> Bool {
  now.hour < homing_time or every raven in ravens {
    if raven.plan is :follow(_, id) { has_meat(id, shore) }
  }
}

// No portion has moved, and no choice has changed but this bird's about this carcass.
pub spec fn differs_only_by_urge(raven: RavenId, id: Int, was: Shore, now: Shore) -> Bool {
  (every other, _ in was.carcasses { now.carcasses.has(other) })
    and every other, carcass in now.carcasses {
      was.carcasses.get(other) is some(earlier)
        and identical(carcass.feast.food, earlier.feast.food)
        and identical(carcass.feast.takings, earlier.feast.takings)
        and every bird in 0..raven_count {
          (bird == raven and other == id)
            or (carcass.feast.urges[bird] == earlier.feast.urges[bird]
              and says_the_same(bird, earlier.feast, carcass.feast))
        }
    }
}

// How a bird's latest try at a carcass went, as long as that's still on the books.
pub spec fn fared_as(raven: RavenId, id: Int, reception: Reception, shore: Shore) -> Bool {
  if shore.carcasses.get(id) is some(carcass) { carcass.feast.receptions[raven] == reception }
}

// The bird's latest try there was a quiet meal, no youngster has fed there in a crowd, and fewer
// than 20 know of it.
pub spec fn is_a_secret(raven: RavenId, id: Int, shore: Shore) -> Bool {
  shore.carcasses.get(id) is some(carcass)
    and carcass.feast.receptions[raven] is :fed_quietly
    and not carcass.feast.has_fed_a_crowd
    and carcass.feast.knowledge.count_youngsters() < 20
}

// Each carcass is a new one, or else word of it is still out if it was before.
pub spec fn keeps_word_out(was: Shore, now: Shore) -> Bool {
  now.next_id >= was.next_id and every id, carcass in now.carcasses {
    id >= was.next_id
      or (was.carcasses.get(id) is some(earlier)
        and (if earlier.feast.is_word_out() { carcass.feast.is_word_out() }))
  }
}

// Each carcass's head count is of just the birds that are attending it.
pub spec fn counts_heads(ravens: [Raven], shore: Shore) -> Bool {
  every id, carcass in shore.carcasses {
    carcass.guards.size
        == ravens.count(raven => raven.errand == :attending(id) and raven.id < resident_count)
      and carcass.intruders.size
        == ravens.count(raven => raven.errand == :attending(id) and raven.id >= resident_count)
  }
}

// A bird only looks bound for a carcass if it's making for that one, or is at it.
pub spec fn shows(glimpse: Glimpse, raven: Raven) -> Bool {
  identical(glimpse.at, raven.body.at)
    and glimpse.has_arrived == (raven.errand is :attending(_))
    and match raven.errand {
      :approaching(id) | :attending(id) => glimpse.bound_for == id
      else => glimpse.bound_for is none
    }
}

// No id is used twice, and what a carcass's portions add up to is the whole animal.
pub spec fn is_in_order(shore: Shore) -> Bool {
  every id, carcass in shore.carcasses {
    id < shore.next_id and carcass.id == id and carcass.feast.food.whole == carcass.species.portions
  }
}

// The same carcasses are there, and their books say the same of every bird but this one.
pub spec fn differs_only_for(raven: RavenId, was: Shore, now: Shore) -> Bool {
  now.next_id == was.next_id
    and (every id, _ in was.carcasses { now.carcasses.has(id) })
    and every id, carcass in now.carcasses {
      was.carcasses.get(id) is some(earlier) and every other in 0..raven_count {
        other == raven or says_the_same(other, earlier.feast, carcass.feast)
      }
    }
}

spec fn says_the_same(raven: RavenId, was: Feast, now: Feast) -> Bool {
  now.knowledge.has(raven) == was.knowledge.has(raven)
    and now.receptions[raven] == was.receptions[raven]
    and now.is_recruiting(raven) == was.is_recruiting(raven)
}

// Meat only leaves the carcass that the bird is attending, and only there can it be kept off or
// fed.
pub spec fn tries_only_where_it_is(raven: Raven, was: Shore, now: Shore) -> Bool {
  every id, carcass in now.carcasses {
    was.carcasses.get(id) is some(earlier)
      and (raven.errand == :attending(id)
        or (carcass.feast.food.remaining == earlier.feast.food.remaining
          and carcass.feast.receptions == earlier.feast.receptions))
  }
}

// No portion is lost with its carcass, which only leaves the books once all of it has been eaten.
pub spec fn loses_no_meat(was: Shore, now: Shore) -> Bool {
  every id, carcass in was.carcasses {
    now.carcasses.has(id) or carcass.feast.food.eaten == carcass.feast.food.whole
  }
}

// Time and tide write nothing in a carcass's books, and a new one is known to no bird.
pub spec fn has_the_same_books(was: Shore, now: Shore) -> Bool {
  now.next_id >= was.next_id and every id, carcass in now.carcasses {
    (was.carcasses.get(id) is some(earlier) and identical(carcass.feast, earlier.feast))
      or (id >= was.next_id
        and every raven in 0..raven_count { not carcass.feast.knowledge.has(raven) })
  }
}

// Every carcass on the books has a story that agrees with them.
pub spec fn is_up_to_date(journal: Journal, shore: Shore) -> Bool {
  every id, carcass in shore.carcasses {
    journal.stories.get(id) is some(story) and story.agrees_with(carcass)
  }
}
