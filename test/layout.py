"""Reads an SVG file, and works out where on the page each of its marks lands."""
import re
import xml.etree.ElementTree as xml
from typing import NamedTuple

# The widths of Helvetica's and Arial's characters from space to tilde, in thousandths of an em.
WIDTHS = """
    278 278 355 556 556 889 667 191 333 333 389 584 278 333 278 278 556 556 556 556 556 556 556 556
    556 556 278 278 584 584 584 556 1015 667 667 722 722 667 611 778 722 278 500 667 556 833 722 778
    667 778 722 667 611 722 667 944 667 667 611 278 278 278 469 556 333 556 556 500 556 556 278 556
    556 222 222 500 222 833 556 556 556 556 333 500 278 556 500 722 500 500 500 334 260 334 584"""
EMS = {chr(code): int(width) / 1000 for code, width in enumerate(WIDTHS.split(), 32)}
EMS["×"] = 0.584

# Headings are wider than plain text, by less than this.
BOLD = 1.2


class Box(NamedTuple):
    left: float
    top: float
    right: float
    bottom: float

    @staticmethod
    def around(points):
        xs, ys = zip(*points)
        return Box(min(xs), min(ys), max(xs), max(ys))

    def contains(self, other):
        return Box.around([self[:2], self[2:], other[:2], other[2:]]) == self

    def overlaps(self, other):
        across = self.left < other.right and other.left < self.right
        return across and self.top < other.bottom and other.top < self.bottom


def then(outer, inner):
    """Returns the matrix that applies `inner`, and then `outer`."""
    a, b, c, d, e, f = outer
    g, h, i, j, x, y = inner
    linear = a * g + c * h, b * g + d * h, a * i + c * j, b * i + d * j
    return *linear, a * x + c * y + e, b * x + d * y + f


def matrices(transform):
    for name, arguments in re.findall(r"(\w+)\(([^)]*)\)", transform):
        match name, [float(word) for word in arguments.split()]:
            case "translate", [x, y]:
                yield 1, 0, 0, 1, x, y
            case "scale", [factor]:
                yield factor, 0, 0, factor, 0, 0
            case "matrix", [*matrix]:
                yield matrix
            case _:
                raise ValueError(f"can't follow {transform}")


class Mark:
    """An element, with the box that it fills on the page. A text's box is just its anchor."""

    def __init__(self, element, matrix=(1, 0, 0, 1, 0, 0), word_spacing=0):
        for step in matrices(element.get("transform", "")):
            matrix = then(matrix, step)
        self.matrix = matrix
        self.tag = element.tag.rpartition("}")[2]
        self.text = element.text or ""
        self.get = element.get
        self.word_spacing = float(element.get("word-spacing", word_spacing))
        self.children = [Mark(child, matrix, self.word_spacing) for child in element]
        points = [self.on_page(x, y) for x, y in self.corners()]
        for child in self.children:
            points += [child.box[:2], child.box[2:]] if child.box else []
        self.box = Box.around(points) if points else None

    def numbers(self, *names):
        return [float(self.get(name, 0)) for name in names]

    def on_page(self, x, y):
        return then(self.matrix, (1, 0, 0, 1, x, y))[4:]

    def from_page(self, x, y):
        """Returns the point in this mark's own units that lands at x, y."""
        a, b, c, d, e, f = self.matrix
        scale = a * d - b * c
        return (d * (x - e) - c * (y - f)) / scale, (a * (y - f) - b * (x - e)) / scale

    def corners(self):
        match self.tag:
            case "rect":
                x, y, width, height = self.numbers("x", "y", "width", "height")
                return [(x, y), (x + width, y), (x, y + height), (x + width, y + height)]
            case "circle":
                x, y, radius = self.numbers("cx", "cy", "r")
                return [(x - radius, y - radius), (x + radius, y + radius)]
            case "line":
                return [self.numbers("x1", "y1"), self.numbers("x2", "y2")]
            case "path":
                post = re.fullmatch(r"M(\S+) (\S+) v(\S+)", self.get("d"))
                x, y, drop = map(float, post.groups())
                return [(x, y), (x, y + drop)]
            case "text":
                return [self.numbers("x", "y")]
        return []

    def letters_box(self):
        """Returns the box that a text's letters fill on the page."""
        x, y, size = self.numbers("x", "y", "font-size")
        assert size > 0
        width = size * sum(EMS[letter] for letter in self.text)
        width *= BOLD if self.get("font-weight") == "bold" else 1
        width += self.word_spacing * self.text.count(" ")
        left = x - width * {"start": 0, "middle": 0.5, "end": 1}[self.get("text-anchor", "start")]
        ascent, descent = 0.75 * size, 0.25 * size
        return Box.around([self.on_page(left, y - ascent), self.on_page(left + width, y + descent)])

    def letters_middle(self):
        """Returns where the middle of a text's capitals or digits lands on the page."""
        box = self.letters_box()
        return (box.left + box.right) / 2, box.top + 0.4 * (box.bottom - box.top)

    def descendants(self):
        """Yields the marks inside this one, in the order that they're painted."""
        for child in self.children:
            yield child
            yield from child.descendants()

    def find(self, tag, kind=None):
        return [m for m in self.descendants() if m.tag == tag and kind in (None, m.get("class"))]


def downward(marks):
    return sorted(marks, key=lambda mark: (mark.box.top, mark.box.left))


def rightward(marks):
    return sorted(marks, key=lambda mark: mark.box.left)


def own(parent, tag):
    return [mark for mark in parent.children if mark.tag == tag]


def texts(parent):
    """Returns the lines of text in reading order, apart from those in nested groups."""
    return [text.text for text in downward(own(parent, "text"))]


def read(path):
    return Mark(xml.parse(path).getroot())
