// Follows which threads hold down which others, to find what can be lifted off a weave.
import ./weave { Crossing, Thread, Weave }

pub type Group = Set<Thread>

// Whether the group lies on top at every crossing with the remaining threads.
pub spec fn lies_on_top(weave: Weave, group: Group) -> Bool {
  every crossing: Crossing {
    if weave.has_crossing(crossing) and group.has(weave.bottom(crossing)) {
      group.has(weave.top(crossing))
    }
  }
}

// A loose group has some of the threads but not all, and can be lifted clean off the rest.
pub spec fn is_loose(weave: Weave, group: Group) -> Bool {
  lies_on_top(weave, group)
    and (any thread: Thread { weave.has_thread(thread) and group.has(thread) })
    and (any thread: Thread { weave.has_thread(thread) and not group.has(thread) })
}

pub spec fn holds_together(weave: Weave) -> Bool {
  every group: Group { not is_loose(weave, group) }
}

// Returns all that comes up when one thread is lifted: that thread, the threads that hold it down,
// the threads that hold those down, and so on.
fn lifted_with(weave: Weave, start: Thread) -> Group {
  claim result.has(start) and lies_on_top(weave, result)
  claim every group: Group {
    if group.has(start) and lies_on_top(weave, group) {
      every thread in result { group.has(thread) }
    }
  }

  crossings = weave.crossings()
  var lifted = Set.of([start])
  loop {
    holders = crossings.filter(
      crossing => lifted.has(weave.bottom(crossing)) and not lifted.has(weave.top(crossing))
    )
    if holders.is_empty() { return lifted }
    for crossing in holders { lifted.add(weave.top(crossing)) }
  }
}

// A weave is sound if lifting any one thread brings all the others with it.
pub fn is_sound(weave: Weave) -> Bool {
  claim result == holds_together(weave)

  threads = weave.threads()
  for start in threads {
    lifted = lifted_with(weave, start)
    if not threads.all(thread => lifted.has(thread)) { return false }
  }

  true
}
