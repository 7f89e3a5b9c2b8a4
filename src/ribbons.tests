import ./drafts { draft, numbered }

fn attribute(element: Str, name: Str) -> Str {
  (_, some(rest)) = element.cut_text(" {name}='") else panic("no {name} in {element}")
  rest.cut('\'').0
}

fn number(element: Str, name: Str) -> Int {
  attribute(element, name).to_int() else panic("{name} isn't a number")
}

// Returns the fill of each ribbon that covers a point.
fn fills_at(picture: Html, x: Int, y: Int) -> List<Text> {
  var fills = List<Text>()
  for line in picture.text().lines() {
    if attribute(line, "class") == "ribbon"
        and 0 < x - number(line, "x") < number(line, "width")
        and 0 < y - number(line, "y") < number(line, "height") {
      fills.push(attribute(line, "fill"))
    }
  }

  fills
}

type SmallSize = Int where 1 <= it <= 5

test "each crossing shows its top thread and no other" (size: SmallSize, bits: u32) {
  swatch = numbered(size, bits)
  picture = draw(swatch, swatch.threads(), thread => thread.label())
  for crossing in swatch.crossings() {
    expect fills_at(picture, 20 * crossing.column + 10, 20 * crossing.row + 10)
      == [swatch.top(crossing).label()]
  }
}

test "a thread is unbroken where the one above it has been taken away" {
  picture = draw(draft("|- -|"), [:warp(0), :weft(0)], thread => thread.label())
  expect fills_at(picture, 10, 10) == ["A"]
  expect fills_at(picture, 10, 30) == ["A"]
  expect fills_at(picture, 30, 10) == ["1"]
  expect fills_at(picture, 30, 30) == []
}

test "a ribbon has shadows only where it goes under" {
  picture = draw(draft("|"), [:warp(0), :weft(0)], thread => thread.label()).into_text()
  expect picture.count("weft-diving") == 1 and picture.count("weft-rising") == 1
  expect picture.count("warp-diving") == 0 and picture.count("warp-rising") == 0
}
