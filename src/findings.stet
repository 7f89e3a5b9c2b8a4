// What a check finds out about a weave. Only this module can make it, so its claims hold for the
// report and the page alike.
import ./lifting { Group }
import ./weave { Crossing, Thread, Weave }

pub data Separation { layers: List<Group>, repairs: List<Crossing> }

pub type Findings { pub readonly weave: Weave, pub readonly separation: Separation? }
  claim (@separation is none) == lifting.holds_together(@weave)
  claim if @separation is some(parts) {
    lifting.are_layers(@weave, parts.layers)
      and lifting.are_all_repairs(@weave, parts.repairs)
      and parts.repairs.all_distinct(crossing => crossing)
  }

pub fn Findings.new(weave: Weave) -> Findings {
  claim identical(result.weave, weave)
  claim never panics
  claim terminates

  if lifting.is_sound(weave) { return Findings { weave, separation: none } }
  separation = Separation { layers: lifting.layers(weave), repairs: lifting.repairs(weave) }
  Findings { weave, separation }
}

// Returns each thread that is a layer by itself, in the order of their labels.
pub fn Findings.stray_threads(self) -> List<Thread> {
  claim every thread: Thread {
    result.has(thread) == (@separation is some(parts) and parts.layers.has(Set.of([thread])))
  }

  // A thread that can be lifted off alone is never missed, however many others there are.
  claim every thread: Thread {
    if lifting.is_loose(@weave, Set.of([thread])) { result.has(thread) }
  }

  parts = @separation else return []
  @weave.threads()
    .filter(thread => parts.layers.any(layer => layer.size == 1 and layer.has(thread)))
}

pub fn Findings.verdict(self) -> Text {
  size = @weave.size
  outcome = if @separation is none { "holds together" } else { "lifts apart" }
  "{size.warps} warps, {size.wefts} wefts: {outcome}"
}
