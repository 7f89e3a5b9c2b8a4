"""The checks of a page that sheets.py and checks.py share."""
import itertools

from layout import Box, downward, own
from pictures import Picture, read_listing


def check_legible(page):
    """Everything is on the paper, and every line and label can be read."""
    paper = Box(*map(float, page.get("viewBox").split()))
    assert paper.contains(page.box), "something is off the page"
    check_lines_fit(page, paper)
    check_labels(page)


def check_lines_fit(page, paper):
    """Each line of text stays on the page, and clear of the other lines and the pictures."""
    surfaces = [surface for tray in page.find("g", "layer") for surface in own(tray, "rect")]
    pictures = [mark.box for mark in page.find("g", "swatch") + surfaces]
    lines = [mark for mark in page.find("text") if mark.text and mark.get("class") != "label"]
    boxes = [line.letters_box() for line in lines]
    for at, (line, box) in enumerate(zip(lines, boxes)):
        assert paper.contains(box), f"{line.text!r} runs off the page"
        assert not any(map(box.overlaps, pictures + boxes[:at])), f"{line.text!r} runs into a mark"


def check_labels(page):
    """Each label is upright, large enough to read, and clear of the others and of the ribbons."""
    labels = page.find("text", "label")
    for label in labels:
        across, tilt, slant, down, _, _ = label.matrix
        assert across == down and tilt == slant == 0, f"{label.text} is squashed or slanted"
        assert down * float(label.get("font-size")) >= 9.5, f"{label.text} is too small"
    for first, second in itertools.combinations([label.letters_box() for label in labels], 2):
        assert not first.overlaps(second), "two labels overlap"

    for tray in page.find("g", "layer"):
        [surface], [cloth] = own(tray, "rect"), own(tray, "g")
        edges = Box.around(surface.corners())
        ribbons = [Box.around(ribbon.corners()) for ribbon in cloth.find("rect", "ribbon")]
        for label in tray.find("text", "label"):
            left, top, right, bottom = label.letters_box()
            corners = list(itertools.product([left, right], [top, bottom]))
            assert edges.contains(Box.around([surface.from_page(*at) for at in corners]))
            in_grid = Box.around([cloth.from_page(*at) for at in corners])
            assert not any(map(in_grid.overlaps, ribbons)), f"{label.text} is on a ribbon"


def check_answers(parent, solved, layers, repairs, strays=()):
    """Checks the lists, trays, colors and dots that explain a picture which lifts apart."""
    *listings, repair_listing = downward(parent.find("g", "listing"))
    if strays:
        assert read_listing(listings.pop()) == ("Stray threads", strays)

    trays = [Picture(tray) for tray in downward(parent.find("g", "layer"))]
    check_layers(solved, layers, trays, listings)
    check_colors(solved, trays, downward(own(parent, "rect")))
    check_repairs(solved, repairs, repair_listing)


def check_layers(solved, layers, trays, listings):
    """Checks the trays and the lists from the top down. The third holds any further layers."""
    titles = ["Loose layer", "Middle layer"][: len(layers) - 1] + ["Bottom layer"]
    captions = [[] for _ in titles]
    if len(layers) > 3:
        titles[2] = f"All the rest: layers 3 to {len(layers)}"
        captions[2] = [titles[2]]
        layers = [*layers[:2], sum(layers[2:], [])]

    shown = zip(layers, titles, captions, listings, trays, strict=True)
    for layer, title, caption, listing, tray in shown:
        heading, names = read_listing(listing)
        assert heading == title and sorted(names) == sorted(layer) == sorted(tray.threads)
        assert tray.top.items() <= solved.top.items()
        assert [text.text for text in own(tray.figure, "text") if not text.get("class")] == caption


def check_repairs(solved, repairs, listing):
    count = len(repairs)
    heading = {0: "No repairs", 1: "The only repair"}.get(count, f"All {count} repairs")
    assert read_listing(listing) == (heading, repairs)

    dots = solved.figure.find("circle")
    assert [solved.crossing_under(dot) for dot in dots] == repairs
    order = solved.figure.children.index
    last_ribbon = max(map(order, solved.ribbons))
    assert all(order(dot) > last_ribbon for dot in dots), "a ribbon hides a dot"


def check_colors(solved, trays, legends):
    """Each layer has colors of its own, on its tray, in the swatch and beside its list."""
    palettes = [{ribbon.get("fill") for ribbon in tray.ribbons} for tray in trays]
    for tray, palette, legend in zip(trays, palettes, legends, strict=True):
        assert all((fill in palette) == (name in tray.threads) for name, fill in solved.colors())
        assert all(is_red(fill) == (tray is trays[0]) for fill in palette)
        assert is_red(legend.get("fill")) == (tray is trays[0])
        # A legend has the color of the warps, which a lone weft's layer doesn't show.
        assert legend.get("fill") in palette or not tray.columns


def is_red(color):
    red, green, blue = bytes.fromhex(color[1:])
    return red > 1.5 * max(green, blue)
