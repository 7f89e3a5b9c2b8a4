import ./grids { grid, numbered }

fn attribute(element: Str, name: Str) -> Str {
  (_, some(rest)) = element.cut_text(" {name}='") else panic("no {name} in {element}")
  rest.cut('\'').0
}

fn number(element: Str, name: Str) -> Int {
  attribute(element, name).to_int() else panic("{name} isn't a number")
}

data Area { x: Int, y: Int, width: Int, height: Int }
data Patch { class: Text, fill: Text, area: Area }

// Returns a picture's rectangles in the order that they're painted.
fn patches(picture: Html) -> List<Patch> {
  picture.text().lines().map(line => Patch {
    class: attribute(line, "class"),
    fill: attribute(line, "fill"),
    area: Area {
      x: number(line, "x"),
      y: number(line, "y"),
      width: number(line, "width"),
      height: number(line, "height"),
    },
  })
}

// Returns the fill of each ribbon that covers the unit square whose corner is at x, y.
fn fills_at(picture: [Patch], x: Int, y: Int) -> List<Text> {
  picture
    .filter(patch => {
      area = patch.area
      patch.class == "ribbon" and 0 <= x - area.x < area.width and 0 <= y - area.y < area.height
    })
    .map(patch => patch.fill)
}

// Draws each thread with its label for a color.
fn labeled(swatch: Weave, shown: [Thread]) -> List<Patch> {
  patches(draw(swatch, shown, thread => thread.label()))
}

// Returns the threads whose bits aren't set.
fn all_but(swatch: Weave, removed: u16) -> List<Thread> {
  var shown = List<Thread>()
  for at, thread in swatch.threads() {
    if ((removed >> at) & 1) == 0 { shown.push(thread) }
  }

  shown
}

// Returns a point on a thread's center line.
fn point_on(thread: Thread, along: Int) -> (Int, Int) {
  match thread {
    :warp(column) => (20 * column + 10, along)
    :weft(row) => (along, 20 * row + 10)
  }
}

// A u32 has a bit for each crossing of a swatch of this size.
type PictureSize = Int where 1 <= it <= 5

test "each crossing shows its top thread and no other" (
  warps: PictureSize,
  wefts: PictureSize,
  bits: u32,
) {
  swatch = numbered(warps, wefts, bits)
  picture = labeled(swatch, swatch.threads())
  for crossing in swatch.crossings() {
    expect fills_at(picture, 20 * crossing.column + 10, 20 * crossing.row + 10)
      == [swatch.top(crossing).label()]
  }
}

test "a thread is unbroken where the one above it has been taken away" {
  picture = labeled(grid("x. .x"), [:warp(0), :weft(0)])
  expect fills_at(picture, 10, 10) == ["A"]
  expect fills_at(picture, 10, 30) == ["A"]
  expect fills_at(picture, 30, 10) == ["1"]
  expect fills_at(picture, 30, 30) == []
}

test "a ribbon has shadows only where it goes under" {
  picture = draw(grid("x"), [:warp(0), :weft(0)], thread => thread.label()).into_text()
  expect picture.count("weft-diving") == 1 and picture.count("weft-rising") == 1
  expect picture.count("warp-diving") == 0 and picture.count("warp-rising") == 0
}

test "a thread shows from end to end, except under another" (
  warps: PictureSize,
  wefts: PictureSize,
  bits: u32,
  removed: u16,
) {
  swatch = numbered(warps, wefts, bits)
  shown = all_but(swatch, removed)
  picture = labeled(swatch, shown)
  for thread in shown {
    length = 20 * if thread is :warp(_) { wefts } else { warps }
    for along in -7..length + 7 {
      var visible = thread
      if 0 <= along < length and 2 <= along % 20 < 18 {
        top = swatch.top(thread.crossing_at(along / 20))
        if shown.has(top) { visible = top }
      }

      (x, y) = point_on(thread, along)
      expect fills_at(picture, x, y) == [visible.label()]
    }
  }
}

// A gradient runs from x1, y1 to x2, y2, where 1 is the whole width or height of what it fills.
data Gradient { x1: Int, y1: Int, x2: Int, y2: Int, opacities: List<F64> }

// Looks up a fill such as url(#warp-sheen) in gradients.svg.
fn gradient_of(fill: Str) -> Gradient {
  id = fill.trim_prefix("url(#").trim_suffix(")")
  source = gradients.text().replace("\"", "'")
  (_, some(rest)) = source.cut_text(" id='{id}'") else panic("no gradient is named {id}")
  stops = rest.cut_text("</linearGradient>").0.split_text("<stop").list()[1..]
  Gradient {
    x1: number(rest, "x1"),
    y1: number(rest, "y1"),
    x2: number(rest, "x2"),
    y2: number(rest, "y2"),
    opacities: stops.map(stop => attribute(stop, "stop-opacity").to_float() else panic("{stop}")),
  }
}

test "each ribbon has a sheen across it, painted over its color" (
  warps: PictureSize,
  wefts: PictureSize,
  bits: u32,
) {
  swatch = numbered(warps, wefts, bits)
  picture = labeled(swatch, swatch.threads())
  for at, patch in picture {
    if patch.class != "ribbon" { continue }
    sheen = gradient_of(picture[at + 1].fill)
    is_warp = patch.fill[0].is_letter()
    expect picture[at + 1].area == patch.area
    expect (sheen.x1 != sheen.x2) == is_warp and (sheen.y1 != sheen.y2) != is_warp
    expect sheen.opacities.any(opacity => opacity > 0.0)
    expect sheen.opacities.all(opacity => opacity <= 0.5)
  }
}

// Returns the middle of the edge where a shadow is darkest. It has to fade out from there.
fn darkest_point(shadow: Patch) -> (Int, Int) {
  Gradient { x1, y1, x2, y2, opacities } = gradient_of(shadow.fill)
  expect opacities[0] > 0.0 and opacities.last() == 0.0
  expect every at in 1..opacities.size { opacities[at] < opacities[at - 1] }

  Area { x, y, width, height } = shadow.area
  (x + (1 + x1 - x2) * width / 2, y + (1 + y1 - y2) * height / 2)
}

test "a shadow falls on the lower thread, at each edge of the upper" (
  warps: PictureSize,
  wefts: PictureSize,
  bits: u32,
  removed: u16,
) {
  swatch = numbered(warps, wefts, bits)
  shown = all_but(swatch, removed)
  var edges = List<(Int, Int)>()
  for crossing in swatch.crossings() {
    lower = swatch.bottom(crossing)
    if not shown.has(lower) or not shown.has(swatch.top(crossing)) { continue }
    along = 20 * if lower is :warp(_) { crossing.row } else { crossing.column }
    edges.extend([point_on(lower, along + 2), point_on(lower, along + 18)])
  }

  shadows = labeled(swatch, shown)
    .filter(patch => { patch.class != "ribbon" and not patch.fill.contains("sheen") })
  expect shadows.map(darkest_point).sorted() == edges.sorted()
}
