import codec
import sha256
import ./grids { double_cloth, grid, twill }
import ./slow_model { loose_groups }

fn is_fair(level: Level, task: Task, sound: Str, separable: Str) -> Bool {
  checked(level, task, grid(sound), grid(separable), :left) is not none
}

const double_cloth_twin = ".x.. x.xx ..x. x.xx"

test "an unfair pair is refused" {
  free_thread = "xx.. x.x. x..x xx.x"
  free_thread_twin = "..xx x.x. x..x xx.x"
  three_layers = "xx.x x.xx .... xx.."
  three_layers_twin = "..xx x.xx .x.. xx.."
  two_free_threads = "xxx. xx.x xxx. xx.x"

  expect is_fair(:hard, :color, double_cloth_twin, double_cloth)
  expect not is_fair(:easy, :color, twill, twill)
  expect not is_fair(:easy, :color, double_cloth, double_cloth)
  expect not is_fair(:easy, :color, ".xx. x.x. ..x. x.xx", double_cloth)  // Alike, but not sound.
  expect is_fair(:easy, :color, free_thread_twin, free_thread)
  expect not is_fair(:hard, :color, free_thread_twin, free_thread)
  expect is_fair(:easy, :mend, three_layers_twin, three_layers)
  expect not is_fair(:easy, :color, three_layers_twin, three_layers)
  expect not is_fair(:easy, :mend, twill, two_free_threads)
}

test "a sound swatch that isn't a look-alike is refused" {
  (sound, separable) = each(
    (twill, double_cloth),
    (".x..x x.xx. ..x.x x.xx. x.x.x", double_cloth),  // Its twin, with two more threads.
    (".x.. x.x. ..x. x.xx", double_cloth),            // Three differences.
    (".xx. xxx. x... x.xx", double_cloth),            // Five.
    (".xx. xx.. ..x. x.xx", double_cloth),            // Two of the four are repairs.
    ("..xx x.xx x... xx..", "xx.x x.xx .... xx.."),   // None is.
    ("..x. x... x..x xx.x", "xx.. x.x. x..x xx.x"),   // It shows less warp.
  )
  expect lifting.is_sound(grid(sound))
  expect not is_fair(:easy, :mend, sound, separable)
}

test "a page's answers agree with trying every group" {
  lesson = Lesson { level: each(Level.all), size: 6, seed: u64(each(0..3)) }
  for puzzle in lesson.puzzles() {
    loose = loose_groups(puzzle.separable)
    expect loose_groups(puzzle.sound).is_empty()
    expect loose.has(puzzle.layers[0])
    if puzzle.task == :color { expect loose.size == 1 }
    expect puzzle.repairs == puzzle.separable.crossings()
      .filter(crossing => { loose_groups(puzzle.separable.flipped(crossing)).is_empty() })
  }
}

test "every level and size makes a page, where hard threads go both over and under" {
  lesson = Lesson { level: each(Level.all), size: each(6..=12), seed: 1 }
  puzzles = lesson.puzzles()
  expect puzzles.map(puzzle => puzzle.task) == [:color, :color, :mend]
  for puzzle in puzzles {
    for swatch in [puzzle.sound, puzzle.separable] {
      expect swatch.size == weave.square(lesson.size)
      if lesson.level != :hard { continue }
      for thread in swatch.threads() {
        expect swatch.overs(thread).has(true) and swatch.overs(thread).has(false)
      }
    }
  }
}

test "a task is set in all three rows, and changes nothing else" {
  usual = Lesson { level: each(Level.all), size: each(6, 9), seed: 3 }
  task = each(Task.all)
  expected = usual.puzzles().map(puzzle => Puzzle { ..puzzle, task })
  expect Lesson { ..usual, task }.puzzles() == expected
}

test "every row to color has one right answer, even where two groups are loose" {
  lesson = Lesson { level: each(Level.all), size: 6, seed: u64(each(0..3)), task: :color }
  for index, puzzle in lesson.puzzles() {
    var right_answers = loose_groups(puzzle.separable)
    expect puzzle.asks_for_top_layer() == (lesson.level == :hard and index == 2)
    if puzzle.asks_for_top_layer() {
      expect right_answers.size == 2
      smallest = right_answers.map(group => group.size).min()
      right_answers.retain(group => group.size == smallest)
    }

    expect right_answers == [puzzle.layers[0]]
  }
}

test "any seed makes a puzzle" (seed: u64, level: Level, task: Task) {
  var rng = random.new(seed)
  expect Puzzle(edit rng, level, task, 6).separable.size == weave.square(6)
}

test "the separable swatch is on the left about half of the time" {
  var rng = random.new(1), on_left = 0
  for _ in 0..100 {
    if Puzzle(edit rng, :easy, :color, 6).separable_side == :left { on_left += 1 }
  }

  expect 35 <= on_left <= 65
}

// Returns a short hash of what's on top at each crossing of these swatches.
fn fingerprint(swatches: [Weave]) -> Text {
  tops = swatches.flat_map(swatch => swatch.crossings().map(at => swatch.top(at).label()))
  codec.hex(sha256.sha256(tops.join(" "))[..4])
}

// A teacher may print a key long after its sheet, so every version has to give these. The separable
// swatches are hashed apart from the sound ones, since a key shows only them and their sides.
test "a seed still gives the puzzles that it gave in earlier versions" {
  (level, size, seed, expected) = each(
    (Level.easy, 6, 7, "left left right, separable 9d30a394, sound 449f7694"),
    (Level.medium, 6, 7, "left right right, separable 572228da, sound e0b9e357"),
    (Level.hard, 6, 7, "left left right, separable 30f84089, sound 0fb06406"),
    (Level.easy, 6, 1, "right right left, separable 8b0a460c, sound e2dc5b8e"),
    (Level.medium, 7, 1, "right left left, separable 51ee962b, sound 07245199"),
    (Level.hard, 8, 1, "left right left, separable 0c6426f2, sound 6aae52a6"),
    (Level.hard, 12, 1, "left right right, separable d0396226, sound 410bef82"),
  )
  puzzles = Lesson { level, size, seed: u64(seed) }.puzzles()
  sides = puzzles.map(puzzle => puzzle.separable_side.name).join(" ")
  separable = fingerprint(puzzles.map(puzzle => puzzle.separable))
  sound = fingerprint(puzzles.map(puzzle => puzzle.sound))
  expect "{sides}, separable {separable}, sound {sound}" == expected
}
