"""Reads weaves and lists off a page, from where their ribbons and words are drawn."""
import itertools

from layout import texts


class Picture:
    """The threads that a picture labels, and the one on top at each of their crossings."""

    def __init__(self, figure):
        self.figure = figure
        # A tray's ribbons are tilted and its labels aren't, so they're read in the ribbons' grid.
        [cloth] = figure.find("g", "cloth") or [figure]
        labels = figure.find("text", "label")
        places = {label.text: cloth.from_page(*label.letters_middle()) for label in labels}
        self.columns = {name: x for name, (x, _) in places.items() if name.isalpha()}
        self.rows = {name: y for name, (_, y) in places.items() if name.isdigit()}
        self.threads = set(self.columns) | set(self.rows)
        assert len(self.threads) == len(labels)
        self.ribbons = figure.find("rect", "ribbon")
        self.top, self.fill = {}, {}
        for warp, weft in itertools.product(self.columns, self.rows):
            [ribbon] = [r for r in self.ribbons if self.covers(r, warp, weft)]
            width, height = ribbon.numbers("width", "height")
            self.top[warp, weft] = warp if height > width else weft
            self.fill[warp, weft] = ribbon.get("fill")

        # The marks can be compared as they're written, since all are moved to the page alike.
        assert all(mark.matrix == cloth.matrix for mark in cloth.descendants())
        across, tilt, _, down, _, _ = cloth.matrix
        assert across > 0 and down > 0 and tilt == 0, "a picture is mirrored or turned"
        assert sorted(self.columns, key=self.columns.get) == sorted(self.columns)
        assert sorted(self.rows, key=self.rows.get) == sorted(self.rows, key=int)

    def covers(self, ribbon, warp, weft):
        x, y, width, height = ribbon.numbers("x", "y", "width", "height")
        return x < self.columns[warp] < x + width and y < self.rows[weft] < y + height

    def crossing_under(self, dot):
        x, y, radius = dot.numbers("cx", "cy", "r")
        [warp] = [name for name, at in self.columns.items() if abs(at - x) <= radius]
        [weft] = [name for name, at in self.rows.items() if abs(at - y) <= radius]
        return warp + weft

    def colors(self):
        """Returns the thread and the color that show at each crossing."""
        return [(self.top[at], fill) for at, fill in self.fill.items()]


def read_listing(listing):
    heading, *lines = texts(listing)
    return heading, " ".join(lines).split()
