"""What has to hold of a sheet, a key and a check's page alike."""
import itertools

from layout import Box, own


def check_lines_fit(page):
    """Each line of text stays on the page, and clear of the other lines and the pictures."""
    paper = Box(*map(float, page.get("viewBox").split()))
    surfaces = [surface for tray in page.find("g", "layer") for surface in own(tray, "rect")]
    pictures = [mark.box for mark in page.find("g", "swatch") + surfaces]
    lines = [mark for mark in page.find("text") if mark.text and mark.get("class") != "label"]
    boxes = [line.letters_box() for line in lines]
    for at, (line, box) in enumerate(zip(lines, boxes)):
        assert paper.contains(box), f"{line.text!r} runs off the page"
        assert not any(map(box.overlaps, pictures + boxes[:at])), f"{line.text!r} runs into a mark"


def check_labels(page):
    """Each label is upright, large enough to read, and clear of the others and of the ribbons."""
    labels = page.find("text", "label")
    for label in labels:
        across, tilt, slant, down, _, _ = label.matrix
        assert across == down and tilt == slant == 0, f"{label.text} is squashed or slanted"
        assert down * float(label.get("font-size")) >= 9.5, f"{label.text} is too small"
    for first, second in itertools.combinations([label.letters_box() for label in labels], 2):
        assert not first.overlaps(second), "two labels overlap"

    for tray in page.find("g", "layer"):
        [surface], [cloth] = own(tray, "rect"), own(tray, "g")
        edges = Box.around(surface.corners())
        ribbons = [Box.around(ribbon.corners()) for ribbon in cloth.find("rect", "ribbon")]
        for label in tray.find("text", "label"):
            left, top, right, bottom = label.letters_box()
            corners = list(itertools.product([left, right], [top, bottom]))
            assert edges.contains(Box.around([surface.from_page(*at) for at in corners]))
            in_grid = Box.around([cloth.from_page(*at) for at in corners])
            assert not any(map(in_grid.overlaps, ribbons)), f"{label.text} is on a ribbon"


def check_colors(solved, layers, legends):
    """Each layer has colors of its own, on its tray, in the swatch and beside its list."""
    palettes = [{ribbon.get("fill") for ribbon in layer.ribbons} for layer in layers]
    for layer, palette, legend in zip(layers, palettes, legends, strict=True):
        assert all((fill in palette) == (name in layer.threads) for name, fill in solved.colors())
        assert all(is_red(fill) == (layer is layers[0]) for fill in palette)
        assert is_red(legend.get("fill")) == (layer is layers[0])
        # A legend has the color of the warps, which a lone weft's layer doesn't show.
        assert legend.get("fill") in palette or not layer.columns


def is_red(color):
    red, green, blue = bytes.fromhex(color[1:])
    return red > 1.5 * max(green, blue)
