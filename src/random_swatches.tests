import random
import ./grids { grid }

fn layer_sizes(swatch: Weave) -> List<Int> { lifting.layers(swatch).map(layer => layer.size) }

test "each structure has its own layers" {
  var rng = random.new(each(0..5))
  expect layer_sizes(separable(edit rng, 6, :free_thread)) == [1, 11]
  expect layer_sizes(separable(edit rng, 7, :small_frame)) == [4, 10]
  expect layer_sizes(separable(edit rng, 8, :double_cloth)) == [8, 8]
  expect layer_sizes(separable(edit rng, 6, :triple_cloth)) == [4, 4, 4]
  expect layer_sizes(separable(edit rng, 8, :triple_cloth)) == [6, 6, 4]
}

test "a twin shows as much warp, and just one of its four differences is a repair" {
  var rng = random.new(each(0..3))
  original = separable(edit rng, each(6, 9), each(Structure.all))
  repairs = lifting.repairs(original)
  twin = sound_twin(edit rng, original, repairs) else panic("no twin")

  changes = original.crossings().filter(crossing => twin.top(crossing) != original.top(crossing))
  expect lifting.is_sound(twin)
  expect changes.size == 4
  expect changes.count(crossing => twin.is_warp_on_top(crossing)) == 2
  expect changes.count(crossing => repairs.has(crossing)) == 1
}

test "the search gives up on a swatch with no twin" {
  var rng = random.new(1)

  // The first has too few crossings for the decoys. In the second, no weft is on top to swap.
  original = grid(each("xx .x", "xxxxxx xxxxxx xxxxxx xxxxxx xxxxxx xxxxxx"))
  expect sound_twin(edit rng, original, lifting.repairs(original)) is none
}

test "different seeds give different swatches" {
  structure = each(Structure.all)
  var seen = List<Weave>()
  for seed in 0..10 {
    var rng = random.new(seed)
    seen.push_unique(separable(edit rng, 6, structure))
  }

  expect seen.size == 10
}

// Weaves a pair, and returns how much longer the sound swatch's longest float is than the other's.
fn float_difference(edit rng: Rng, size: PuzzleSize, structure: Structure) -> Int {
  original = separable(edit rng, size, structure)
  twin = sound_twin(edit rng, original, lifting.repairs(original)) else panic("no twin")
  longest_float(twin) - longest_float(original)
}

test "the longest float seldom tells a hard pair apart" {
  structure = each(Structure.double_cloth, Structure.triple_cloth)
  var rng = random.new(1), told_apart = 0
  for _ in 0..20 {
    if float_difference(edit rng, 8, structure) != 0 { told_apart += 1 }
  }

  expect told_apart <= 3
}

test "the sound swatch of a large double cloth doesn't stand out by a longer float" {
  var rng = random.new(1)
  expect float_difference(edit rng, 12, :double_cloth) == 0
}

// A rare swatch gets no such twin, so this can't be asked of all seeds.
test "a hard pair has the same longest float, at every size" {
  set_time_limit(120s)
  size = each(6..=12)
  structure = each(Structure.double_cloth, Structure.triple_cloth)
  var rng = random.new(size)
  for _ in 0..5 { expect float_difference(edit rng, size, structure) == 0 }
}
