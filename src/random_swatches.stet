// Weaves random swatches that are meant for puzzles. It only proposes them, and puzzle.stet checks
// each one.
import random { Rng }
import ./lifting
import ./weave { Crossing, Weave }

// The number of threads each way. Three layers of two threads each need six, and more than twelve
// would be too fine to color.
pub type PuzzleSize = Int where 6 <= it <= 12

// How the threads are shared among the layers.
pub table Structure | layer_count: Int {
  free_thread       | 2  // One thread lies on top of the cloth.
  small_frame       | 2  // Two warps and two wefts are woven only with each other.
  double_cloth      | 2  // Two interleaved layers have half of the threads each.
  triple_cloth      | 3
}

// The layer of each thread, where 0 is the top.
data Plan { warps: List<Int>, wefts: List<Int> }

fn Plan.layer_count(self) -> Int { Set.of(@warps + @wefts).size }

// A float is a stretch where a thread stays over or stays under. A longer one catches the eye.
// With a limit of 3, few twins are as quiet as their originals, which gives the sound one away.
const longest_quiet_float = 4

const cloths_to_compare = 8
const twins_to_compare = 60

// A random search gives up after this many tries. In the worst case that was measured, a small
// swatch with a free thread, one try in 20 gave a twin, so 60 of them took about 1,200.
const max_tries = 10_000

// Returns a weave that lifts apart into the layers of this structure.
pub fn separable(edit rng: Rng, size: PuzzleSize, structure: Structure) -> Weave {
  claim result.size == weave.square(size)

  // Interleaved layers are meant to be hard to spot, so those get the quietest of several tries.
  tries = if structure is :double_cloth | :triple_cloth { cloths_to_compare } else { 1 }
  var cloths = List<Weave>()
  for _ in 0..tries {
    plan = make_plan(edit rng, size, structure)
    cloths.push(scrambled(edit rng, plain_layers(edit rng, size, plan)))
  }

  cloths.min_by(float_excess) else panic("cloths were just made")
}

fn make_plan(edit rng: Rng, size: PuzzleSize, structure: Structure) -> Plan {
  match structure {
    :free_thread => {
      with_one = with_some_on_top(edit rng, size, 1)
      without = List.filled(size, 1)
      if rng.below(2) == 0 {
        Plan { warps: with_one, wefts: without }
      } else {
        Plan { warps: without, wefts: with_one }
      }
    }
    :small_frame => Plan {
      warps: with_some_on_top(edit rng, size, 2),
      wefts: with_some_on_top(edit rng, size, 2),
    }
    :double_cloth | :triple_cloth => Plan {
      warps: interleaved(edit rng, size, structure.layer_count),
      wefts: interleaved(edit rng, size, structure.layer_count),
    }
  }
}

fn with_some_on_top(edit rng: Rng, size: PuzzleSize, count: Int) -> List<Int> {
  var layers = List.filled_by(size, at => if at < count { 0 } else { 1 })
  rng.shuffle(edit layers)
  layers
}

// Shares the threads evenly, with at most two of a layer side by side.
fn interleaved(edit rng: Rng, size: PuzzleSize, layer_count: Int) -> List<Int> {
  var layers = List.filled_by(size, at => at % layer_count)
  for _ in 0..max_tries {
    rng.shuffle(edit layers)
    if layers.chunks_by(layer => layer).all(run => run.size <= 2) { return layers }
  }

  panic("no shuffle interleaved the layers")
}

// Stacks the layers, and makes each a plain weave, which holds with two threads or more each way.
fn plain_layers(edit rng: Rng, size: PuzzleSize, plan: Plan) -> Weave {
  claim result.size == weave.square(size)

  // Scrambling can't change a layer of two threads each way, so each starts over or under by
  // chance.
  phases = List.filled_by(plan.layer_count(), _ => rng.below(2))
  Weave.new(weave.square(size), crossing => {
    warp_layer = plan.warps[crossing.column]
    weft_layer = plan.wefts[crossing.row]
    if warp_layer != weft_layer { return warp_layer < weft_layer }

    warps_before = plan.warps[..crossing.column].count(layer => layer == warp_layer)
    wefts_before = plan.wefts[..crossing.row].count(layer => layer == weft_layer)
    (phases[warp_layer] + warps_before + wefts_before) % 2 == 0
  })
}

// Flips random crossings, wherever that leaves the layers as they are and the floats no longer.
fn scrambled(edit rng: Rng, take start: Weave) -> Weave {
  claim result.size == (old start).size

  layers = lifting.layers(start)
  crossings = start.crossings()
  var current = start
  for _ in 0..crossings.size {
    next = current.flipped(crossings[rng.below(crossings.size)])
    if float_excess(next) <= float_excess(current) and lifting.layers(next) == layers {
      current = next
    }
  }

  current
}

fn float_lengths(swatch: Weave) -> List<Int> {
  var lengths = List<Int>()
  for thread in swatch.threads() {
    for float in swatch.overs(thread).chunks_by(is_over => is_over) { lengths.push(float.size) }
  }

  lengths
}

fn longest_float(swatch: Weave) -> Int {
  float_lengths(swatch).max() else panic("a swatch has threads")
}

// Adds up how far the floats run past a quiet length.
fn float_excess(swatch: Weave) -> Int {
  float_lengths(swatch).sum(length => max(length - longest_quiet_float, 0))
}

// Returns a sound look-alike of `original`, or none if it finds none. The twin differs at one of
// the repairs and at three decoys, so that spotting the differences doesn't solve the puzzle, and
// it shows just as much warp. One search picks the closest of several twins. If that one's longest
// float would give it away, a second search looks for any twin whose longest float is the same.
pub fn sound_twin(edit rng: Rng, original: Weave, repairs: [Crossing]) -> Weave? {
  decoys = original.crossings().filter(crossing => not repairs.has(crossing))
  search = TwinSearch { original, repairs, decoys, longest: longest_float(original) }
  closest = try search.closest_of_several(edit rng)
  if longest_float(closest) == search.longest { return closest }

  // A float from edge to edge is a free thread, which no sound twin can match.
  if search.longest == original.size.longer_side() { return closest }

  // The second search has a copy of the generator. If it drew from the real one, it would change
  // the sides and the later puzzles of seeds whose keys have been printed.
  var spare_rng = copy rng
  search.first_with_same_float(edit spare_rng) else closest
}

// The swatch that needs a twin, the crossings that a twin may flip, and the swatch's longest float.
data TwinSearch { original: read Weave, repairs: [Crossing], decoys: [Crossing], longest: Int }

// Finds several twins, and returns the one whose floats are most like the original's.
fn TwinSearch.closest_of_several(self, edit rng: Rng) -> Weave? {
  var twins = List<Weave>()
  for _ in 0..max_tries {
    if twins.size == twins_to_compare { break }
    twin = @random_variant(edit rng) else continue
    if lifting.is_sound(twin) { twins.push(twin) }
  }

  excess = float_excess(@original)
  twins.min_by(
    twin => ((longest_float(twin) - @longest).abs(), (float_excess(twin) - excess).abs())
  )
}

// In a large double cloth nearly every twin has a longer float, so this may take many tries.
fn TwinSearch.first_with_same_float(self, edit rng: Rng) -> Weave? {
  for _ in 0..max_tries {
    twin = @random_variant(edit rng) else continue
    if longest_float(twin) == @longest and lifting.is_sound(twin) { return twin }
  }

  none
}

// Flips one repair and three decoys, or returns none if those would change how much warp shows.
fn TwinSearch.random_variant(self, edit rng: Rng) -> Weave? {
  changes = rng.sample(@repairs, 1) + rng.sample(@decoys, 3)
  if changes.count(crossing => @original.is_warp_on_top(crossing)) != 2 { return none }

  var variant = copy @original
  for crossing in changes { variant = variant.flipped(crossing) }
  variant
}
