// Follows which threads hold down which others, to find what can be lifted off a weave.
import ./weave { Crossing, Thread, Weave }

pub type Group = Set<Thread>

// Whether the group lies on top at every crossing with the remaining threads.
pub spec fn lies_on_top(weave: Weave, group: Group) -> Bool {
  every crossing: Crossing {
    if weave.has_crossing(crossing) and group.has(weave.bottom(crossing)) {
      group.has(weave.top(crossing))
    }
  }
}

// A loose group has some of the threads but not all, and can be lifted clean off the rest.
pub spec fn is_loose(weave: Weave, group: Group) -> Bool {
  lies_on_top(weave, group)
    and (any thread: Thread { weave.has_thread(thread) and group.has(thread) })
    and (any thread: Thread { weave.has_thread(thread) and not group.has(thread) })
}

pub spec fn holds_together(weave: Weave) -> Bool {
  every group: Group { not is_loose(weave, group) }
}

// Returns all that comes up when one thread is lifted: that thread, the threads that hold it down,
// the threads that hold those down, and so on.
fn lifted_with(weave: Weave, start: Thread) -> Group {
  claim result.has(start) and lies_on_top(weave, result)
  claim every thread in result { thread == start or weave.has_thread(thread) }
  claim every group: Group {
    if group.has(start) and lies_on_top(weave, group) {
      every thread in result { group.has(thread) }
    }
  }

  claim terminates

  crossings = weave.crossings()
  var lifted = Set.of([start])
  loop {
    decreases count_outside(weave.threads(), lifted)

    holders = crossings.filter(
      crossing => lifted.has(weave.bottom(crossing)) and not lifted.has(weave.top(crossing))
    )
    if holders.is_empty() { return lifted }
    spec before = lifted
    for crossing in holders { lifted.add(weave.top(crossing)) }
    prove lifted.has(weave.top(holders[0]))
    proof fewer_outside(weave.threads(), before, lifted)
  }
}

// Returns the threads that would each bring `target` up. They're the ones that come with it when
// it's pulled from below.
fn lifters_of(weave: Weave, target: Thread) -> Group {
  proved require weave.has_thread(target)

  claim every thread: Thread {
    if weave.has_thread(thread) { result.has(thread) == brings_up(weave, thread, target) }
  }

  back = weave.turned_over()
  pulled = lifted_with(back, target)

  // A group lies on top just when the rest of the threads do once the weave is turned over.
  prove lies_on_top(weave, rest_of(weave, pulled))
  prove every group: Group {
    if lies_on_top(weave, group) and not group.has(target) {
      every thread in pulled { not group.has(thread) }
    }
  } by {
    prove if lies_on_top(weave, group) { lies_on_top(back, rest_of(weave, group)) }
  }

  pulled
}

// Only proofs use this. It isn't a spec function, since those can't tell that a Set has room.
fn rest_of(weave: Weave, group: Group) -> Group {
  claim every thread: Thread {
    result.has(thread) == (weave.has_thread(thread) and not group.has(thread))
  }

  claim never panics
  claim terminates

  Set.of(weave.threads().filter(thread => not group.has(thread)))
}

// A weave is sound if one thread brings up all the others, and each of them brings it up.
pub fn is_sound(weave: Weave) -> Bool {
  claim result == holds_together(weave)
  claim never panics
  claim terminates

  threads = weave.threads()
  lifted = lifted_with(weave, :warp(0))
  if not threads.all(thread => lifted.has(thread)) { return false }

  lifters = lifters_of(weave, :warp(0))
  threads.all(thread => lifters.has(thread))
}

// Whether `listed` has just the crossings where swapping over and under makes the weave hold.
pub spec fn are_all_repairs(weave: Weave, listed: [Crossing]) -> Bool {
  every crossing: Crossing {
    listed.has(crossing)
      == (weave.has_crossing(crossing) and holds_together(weave.flipped(crossing)))
  }
}

pub fn repairs(weave: Weave) -> List<Crossing> {
  claim are_all_repairs(weave, result) and result.all_distinct(crossing => crossing)
  claim never panics
  claim terminates

  weave.crossings().filter(crossing => is_sound(weave.flipped(crossing)))
}

// Whether lifting any thread of the layer brings up all of it.
pub spec fn is_one_piece(weave: Weave, layer: Group) -> Bool {
  every group: Group {
    if lies_on_top(weave, group) and (any thread in layer { group.has(thread) }) {
      every thread in layer { group.has(thread) }
    }
  }
}

// Whether each thread is in a layer, and no layer is empty, is held down by one below it, or could
// be pulled apart any further.
pub spec fn are_layers(weave: Weave, layers: [Group]) -> Bool {
  (every thread: Thread {
    weave.has_thread(thread) == any layer in layers { layer.has(thread) }
  })
    and (every layer in layers { not layer.is_empty() and is_one_piece(weave, layer) })
    and are_stacked(weave, layers)
}

spec fn are_stacked(weave: Weave, layers: [Group]) -> Bool {
  every lower in 0..layers.size {
    every upper in 0..lower {
      (every thread in layers[upper] { not layers[lower].has(thread) })
        and every crossing: Crossing {
          if weave.has_crossing(crossing) and layers[upper].has(weave.bottom(crossing)) {
            not layers[lower].has(weave.top(crossing))
          }
        }
    }
  }
}

// Pulls a weave apart as far as it will go, and returns its layers from the top down.
pub fn layers(weave: Weave) -> List<Group> {
  claim are_layers(weave, result)
  claim never panics
  claim terminates

  var found = List<Group>(), removed = Group()
  while not weave.threads().all(thread => removed.has(thread)) {
    decreases count_outside(weave.threads(), removed)
    invariant lies_on_top(weave, removed)
    invariant every thread: Thread {
      removed.has(thread) == any layer in found { layer.has(thread) }
    }

    invariant every thread in removed { weave.has_thread(thread) }
    invariant every layer in found { not layer.is_empty() and is_one_piece(weave, layer) }
    invariant are_stacked(weave, found)

    layer = top_layer(weave, removed)
    spec before = removed
    removed.add_all(layer)
    prove removed.has(layer.key_at(0))
    proof fewer_outside(weave.threads(), before, removed)
    found.push(layer)
  }

  found
}

pub proof fn top_layer_is_loose(weave: Weave, stack: [Group]) {
  require are_layers(weave, stack), stack.size >= 2

  claim is_loose(weave, stack[0]) and not holds_together(weave)
}

// Whether every loose group has the same threads as `answer`.
pub spec fn is_only_loose_group(weave: Weave, answer: Group) -> Bool {
  every group: Group {
    if is_loose(weave, group) {
      every thread: Thread {
        if weave.has_thread(thread) { group.has(thread) == answer.has(thread) }
      }
    }
  }
}

pub proof fn two_layers_part_one_way(weave: Weave, stack: [Group]) {
  require are_layers(weave, stack), stack.size == 2

  claim is_only_loose_group(weave, stack[0])

  // The bottom layer can't come up alone, since the top one crosses it: at A1, or else where one of
  // the two layers first meets A or 1.
  upper = stack[0].key_at(0)
  lower = stack[1].key_at(0)
  prove holds_down(weave, stack[0], stack[1], Crossing { column: 0, row: 0 })
    or holds_down(weave, stack[0], stack[1], upper.crossing_at(0))
    or holds_down(weave, stack[0], stack[1], lower.crossing_at(0))
}

spec fn holds_down(weave: Weave, upper: Group, lower: Group, crossing: Crossing) -> Bool {
  weave.has_crossing(crossing)
    and upper.has(weave.top(crossing))
    and lower.has(weave.bottom(crossing))
}

// Whether every loose group has all the threads of `core`.
pub spec fn is_in_every_loose_group(weave: Weave, core: Group) -> Bool {
  every group: Group {
    if is_loose(weave, group) {
      every thread in core { group.has(thread) }
    }
  }
}

pub proof fn repairable_has_one_top(weave: Weave, stack: [Group], repair: Crossing) {
  require are_layers(weave, stack), stack.size >= 2
  require weave.has_crossing(repair), holds_together(weave.flipped(repair))

  claim is_in_every_loose_group(weave, stack[0])

  // A loose group without the thread that's on top at the repair would still be loose after it.
  top_layer_is_loose(weave, stack)
  prove every group: Group {
    if is_loose(weave, group) { group.has(weave.top(repair)) }
  } by {
    prove not is_loose(weave.flipped(repair), group)
  }
}

// Returns a layer that nothing holds down once `removed` has been lifted off.
fn top_layer(weave: Weave, removed: Group) -> Group {
  proved require any thread: Thread { weave.has_thread(thread) and not removed.has(thread) }

  claim never panics
  claim not result.is_empty() and is_one_piece(weave, result)
  claim every thread in result { weave.has_thread(thread) and not removed.has(thread) }
  claim every crossing: Crossing {
    if weave.has_crossing(crossing) and result.has(weave.bottom(crossing)) {
      result.has(weave.top(crossing)) or removed.has(weave.top(crossing))
    }
  }

  threads = weave.threads()
  spec found = topmost(weave, threads.filter(thread => not removed.has(thread)))
  for at, start in threads {
    invariant not threads[..at].has(found)

    if removed.has(start) { continue }
    layer = lifted_with(weave, start).difference(removed)
    prove every thread in layer { brings_up(weave, start, thread) }
    prove if start == found {
      every thread in layer { brings_up(weave, thread, start) }
    }

    lifters = lifters_of(weave, start)
    if layer.all(thread => lifters.has(thread)) { return layer }
  }

  panic("whatever is left of a weave has a top layer")
}

// Counts the threads that aren't in the group.
spec fn count_outside(threads: [Thread], group: Group) -> Int {
  threads.count(thread => not group.has(thread))
}

// A group that has grown leaves fewer threads outside it, so it can't grow forever.
proof fn fewer_outside(threads: [Thread], smaller: Group, larger: Group) {
  require every thread in smaller { larger.has(thread) }

  claim count_outside(threads, larger) <= count_outside(threads, smaller)
  claim if any thread in threads { larger.has(thread) and not smaller.has(thread) } {
    count_outside(threads, larger) < count_outside(threads, smaller)
  }
}

// Whether lifting `start` always brings `other` up with it.
spec fn brings_up(weave: Weave, start: Thread, other: Thread) -> Bool {
  every group: Group {
    if group.has(start) and lies_on_top(weave, group) { group.has(other) }
  }
}

// Returns one of these threads that's in a top layer: any of them that it brings up would bring it
// up too. That's why the search for a top layer can't come up empty.
spec fn topmost(weave: Weave, threads: [Thread]) -> Thread {
  require threads.size > 0

  claim threads.has(result)
  claim every other in threads {
    if brings_up(weave, result, other) { brings_up(weave, other, result) }
  }

  last = threads[threads.size - 1]
  if threads.size == 1 { return last }
  best = topmost(weave, threads[..threads.size - 1])
  if brings_up(weave, best, last) { last } else { best }
}
