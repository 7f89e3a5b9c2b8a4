import ./grids { double_cloth, grid, numbered, twill }
import ./slow_model { loose_groups }

test "plain weave and twill hold, and double cloth and a floating thread don't" {
  expect is_sound(grid("x. .x"))
  expect is_sound(grid(twill))
  expect not is_sound(grid(double_cloth))
  expect not is_sound(grid("x.x xx. x.x"))
  expect not is_sound(grid("x"))
}

test "every 3 by 3 weave is sound just when no group is loose" {
  weave = numbered(3, 3, u64(each(0..512)))
  expect is_sound(weave) == loose_groups(weave).is_empty()
}

fn labels(weave: Weave, group: Group) -> Text {
  weave.threads().filter(thread => group.has(thread)).map(thread => thread.label()).join("")
}

fn layer_labels(text: Str) -> Text {
  weave = grid(text)
  layers(weave).map(layer => labels(weave, layer)).join(" ")
}

fn repair_labels(text: Str) -> Text {
  repairs(grid(text)).map(crossing => crossing.label()).join(" ")
}

test "layers come from the top down" {
  expect layer_labels("x. .x") == "AB12"
  expect layer_labels(double_cloth) == "AC13 BD24"
  expect layer_labels("x.x xx. x.x") == "A BC123"
  expect layer_labels("xx xx") == "A B 1 2"
  expect layer_labels("x.xx xxx.") == "A C BD12"
  expect layer_labels("x. .. .x ..") == "2 4 AB13"
}

test "double cloth is mended wherever its layers cross, and two free threads can't be mended" {
  expect repair_labels(double_cloth) == "A2 A4 B1 B3 C2 C4 D1 D3"
  expect repair_labels("x.x xx. x.x") == "A1 A2 A3"
  expect repair_labels("xxx. xx.x xxx. xx.x") == ""
}

// The slow model's work doubles with each thread.
type ModelSize = Int where 1 <= it <= 4

test "layers and repairs agree with trying every group" (
  warps: ModelSize,
  wefts: ModelSize,
  number: u16,
) {
  weave = numbered(warps, wefts, number)
  loose = loose_groups(weave)
  found = layers(weave)

  var lifted = Group()
  for layer in found[..found.size - 1] {
    lifted.add_all(layer)
    expect loose.has(lifted)
  }

  expect found.sum(layer => layer.size) == warps + wefts
  expect found.all(layer => loose.all(group => group.has_all(layer) or not group.has_any(layer)))
  expect repairs(weave)
    == weave.crossings().filter(crossing => loose_groups(weave.flipped(crossing)).is_empty())
}
