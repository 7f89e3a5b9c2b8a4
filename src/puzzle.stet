// A look-alike pair with its answers. Only this module can make one, so its claims hold for all
// that a sheet or a key shows.
import random { Rng }
import ./lifting { Group, are_layers, holds_together, is_loose }
import ./random_swatches { PuzzleSize, Structure }
import ./weave { Crossing, Thread, Weave }

pub table Level | default_size: PuzzleSize {
  easy          | 6
  medium        | 7
  hard          | 8
}

pub type Task = color | mend
pub type Side = left | right

pub type Puzzle {
  pub readonly level: Level,
  pub readonly task: Task,
  pub readonly sound: Weave,
  pub readonly separable: Weave,
  pub readonly separable_side: Side,
  pub readonly layers: List<Group>,
  pub readonly repairs: List<Crossing>,
}
  claim holds_together(@sound) and not holds_together(@separable)
  claim are_look_alikes(@sound, @separable, @repairs)
  claim are_layers(@separable, @layers)
  claim @layers.size >= 2 and is_loose(@separable, @layers[0])
  claim lifting.is_in_every_loose_group(@separable, @layers[0])
  claim if @layers.size == 2 { lifting.is_only_loose_group(@separable, @layers[0]) }
  claim not @repairs.is_empty() and lifting.are_all_repairs(@separable, @repairs)
  claim @repairs.all_distinct(crossing => crossing)
  claim if @level == :hard {
    has_no_obvious_thread(@sound) and has_no_obvious_thread(@separable)
  }

// Whether the swatches are of one size and differ at just four crossings: two that show more warp,
// and two that show less. One of the four is a repair.
spec fn are_look_alikes(sound: Weave, separable: Weave, repairs: [Crossing]) -> Bool {
  differences = separable.crossings().filter(at => sound.top(at) != separable.top(at))
  sound.size == separable.size
    and differences.size == 4
    and differences.count(at => sound.top(at) is :warp(_)) == 2
    and differences.count(at => repairs.has(at)) == 1
}

fn look_alike(sound: Weave, separable: Weave, repairs: [Crossing]) -> Bool {
  claim result == are_look_alikes(sound, separable, repairs)

  if sound.size != separable.size { return false }
  changes =
    separable.crossings().filter(at => sound.is_warp_on_top(at) != separable.is_warp_on_top(at))
  changes.size == 4
    and changes.count(at => sound.is_warp_on_top(at)) == 2
    and changes.count(at => repairs.has(at)) == 1
}

// Whether each thread goes over somewhere and under somewhere.
spec fn has_no_obvious_thread(swatch: Weave) -> Bool {
  every thread: Thread {
    if swatch.has_thread(thread) {
      (any at: Crossing { swatch.has_crossing(at) and swatch.top(at) == thread })
        and (any at: Crossing { swatch.has_crossing(at) and swatch.bottom(at) == thread })
    }
  }
}

fn goes_over_and_under(swatch: Weave) -> Bool {
  claim result == has_no_obvious_thread(swatch)

  crossings = swatch.crossings()
  swatch.threads().all(thread => {
    crossings.any(at => swatch.top(at) == thread)
      and crossings.any(at => swatch.bottom(at) == thread)
  })
}

// In two layers, any crossing between them is a repair. In three, only the top and the bottom will
// do.
table structure_for(level: Level, task: Task) -> Structure {
  :easy   | _      => :free_thread
  :medium | _      => :small_frame
  :hard   | :color => :double_cloth
  :hard   | :mend  => :triple_cloth
}

pub fn Puzzle.new(edit rng: Rng, level: Level, task: Task, size: PuzzleSize) -> Puzzle {
  claim result.level == level
    and result.task == task
    and result.separable.size == weave.square(size)
  claim not result.asks_for_top_layer()

  separable = random_swatches.separable(edit rng, size, structure_for(level, task))
  sound = random_swatches.sound_twin(edit rng, separable, lifting.repairs(separable))
    else panic("a random swatch has no twin")
  side: Side = if rng.below(2) == 0 { :left } else { :right }
  checked(level, task, sound, separable, side) else panic("a random pair is an unfair puzzle")
}

// Works out the answers, or returns none if this pair wouldn't be a fair puzzle.
fn checked(level: Level, task: Task, sound: Weave, separable: Weave, side: Side) -> Puzzle? {
  claim if result is some(puzzle) {
    puzzle.level == level and puzzle.task == task and puzzle.separable.size == separable.size
  }

  layers = lifting.layers(separable)
  repairs = lifting.repairs(separable)
  if not lifting.is_sound(sound) or layers.size < 2 or repairs.is_empty() { return none }
  if not look_alike(sound, separable, repairs) { return none }
  if task == :color and layers.size > 2 { return none }
  if level == :hard and not (goes_over_and_under(sound) and goes_over_and_under(separable)) {
    return none
  }

  proof lifting.top_layer_is_loose(separable, layers)
  proof lifting.repairable_has_one_top(separable, layers, repairs[0])
  if layers.size == 2 {
    proof lifting.two_layers_part_one_way(separable, layers)
  }

  Puzzle { level, task, sound, separable, separable_side: side, layers, repairs }
}

// Sets a task for a pair that may have been woven for the other one.
fn Puzzle.with_task(self, task: Task) -> Puzzle { Puzzle { ..self, task } }

// In three layers, the top one is loose and so are the top two together. So a student who colors
// them is asked for the smallest loose group, which in any puzzle is the top layer.
pub fn Puzzle.asks_for_top_layer(self) -> Bool {
  claim if @task == :color and not result { lifting.is_only_loose_group(@separable, @layers[0]) }

  @task == :color and @layers.size > 2
}

pub fn Puzzle.swatch(self, side: Side) -> read Weave {
  claim holds_together(result) == (side != @separable_side)
  claim identical(result, @sound) or identical(result, @separable)

  if side == @separable_side { @separable } else { @sound }
}

// What a teacher chooses. The same choices always give the same puzzles. A task is for all of them.
pub data Lesson { level: Level, size: PuzzleSize, seed: u64, task: Task? = none }

// Returns the puzzles of one page.
pub fn Lesson.puzzles(self) -> List<Puzzle> {
  claim result.map(puzzle => puzzle.task) == match @task {
    none => [:color, :color, :mend]
    some(task) => [task, task, task]
  }

  claim every puzzle in result {
    puzzle.level == @level
      and puzzle.sound.size == weave.square(@size)
      and puzzle.separable.size == weave.square(@size)
  }

  claim if @task is none {
    every puzzle in result { not puzzle.asks_for_top_layer() }
  }

  claim terminates

  usual = usual_puzzles(@level, @size, @seed)
  task = @task else return usual
  usual.map(puzzle => puzzle.with_task(task))
}

pub proof fn task_changes_no_swatch(lesson: Lesson) {
  claim are_same_pairs(lesson.puzzles(), Lesson { ..lesson, task: none }.puzzles())
}

// Whether two pages have the same swatches, in the same order and on the same sides.
spec fn are_same_pairs(these: [Puzzle], those: [Puzzle]) -> Bool {
  these.size == those.size and every at in 0..these.size {
    identical(these[at].sound, those[at].sound)
      and identical(these[at].separable, those[at].separable)
      and these[at].separable_side == those[at].separable_side
  }
}

// The pairs are always woven for these tasks, so that a lesson's own task can't change them.
fn usual_puzzles(level: Level, size: PuzzleSize, seed: u64) -> List<Puzzle> {
  var rng = random.new(seed), puzzles = List<Puzzle>()
  for task in [Task.color, Task.color, Task.mend] {
    puzzles.push(Puzzle(edit rng, level, task, size))
  }

  puzzles
}
