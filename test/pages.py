#!/usr/bin/env python3
"""Runs the built program, solves each sheet from its pictures alone, and checks the key.

It shares nothing with the program: a weave is read from where the ribbons are drawn. Left, right
and top mean where a mark lands on the page, and never where it comes in the file.
"""
import itertools
import os
import subprocess

import layout
from layout import Box, downward, rightward


def own(parent, tag):
    return [mark for mark in parent.children if mark.tag == tag]


def texts(parent):
    """Returns the lines of text in reading order, apart from those in nested groups."""
    return [text.text for text in downward(own(parent, "text"))]


class Picture:
    """The threads that a picture labels, and the one on top at each of their crossings."""

    def __init__(self, figure):
        self.figure = figure
        labels = figure.find("text", "label")
        self.columns = {t.text: float(t.get("x")) for t in labels if t.text.isalpha()}
        self.rows = {t.text: float(t.get("y")) for t in labels if t.text.isdigit()}
        self.threads = set(self.columns) | set(self.rows)
        self.ribbons = figure.find("rect", "ribbon")
        self.top, self.fill = {}, {}
        for warp, weft in itertools.product(self.columns, self.rows):
            [ribbon] = [r for r in self.ribbons if self.covers(r, warp, weft)]
            width, height = ribbon.numbers("width", "height")
            self.top[warp, weft] = warp if height > width else weft
            self.fill[warp, weft] = ribbon.get("fill")

        # The marks can be compared as they're written, since all are moved to the page alike.
        assert all(mark.matrix == figure.matrix for mark in figure.descendants())
        across, tilt, _, down, _, _ = figure.matrix
        assert across > 0 and down > 0 and tilt == 0, "a picture is mirrored or turned"
        assert sorted(self.columns, key=self.columns.get) == sorted(self.columns)
        assert sorted(self.rows, key=self.rows.get) == sorted(self.rows, key=int)

    def covers(self, ribbon, warp, weft):
        x, y, width, height = ribbon.numbers("x", "y", "width", "height")
        return x < self.columns[warp] < x + width and y < self.rows[weft] < y + height

    def nearest(self, x, y):
        warp = min(self.columns, key=lambda name: abs(self.columns[name] - x))
        return warp + min(self.rows, key=lambda name: abs(self.rows[name] - y))


def other(crossing, thread):
    return crossing[1] if thread == crossing[0] else crossing[0]


def loose_groups(top):
    """Returns the smallest loose group around each thread that is in one."""
    threads = {thread for crossing in top for thread in crossing}
    above = {thread: {thread} for thread in threads}
    for crossing, thread in top.items():
        above[other(crossing, thread)].add(thread)
    for via, thread in itertools.product(threads, threads):
        if via in above[thread]:
            above[thread] |= above[via]
    return {frozenset(group) for group in above.values() if group != threads}


def read_pair(question):
    """Returns the two swatches by their sides. Each has a box to check below it."""
    left, right = figures = rightward(question.find("g", "swatch"))
    assert left.box.right < right.box.left
    boxes = rightward(own(question, "rect"))
    for figure, box in zip(figures, boxes, strict=True):
        assert figure.box.left < box.box.left < box.box.right < figure.box.right
        assert figure.box.bottom < box.box.top
    return {"left": Picture(left), "right": Picture(right)}


def check_puzzle(question, answer, level, size):
    pair = read_pair(question)
    [(side, swatch)] = [(side, each) for side, each in pair.items() if loose_groups(each.top)]
    assert f"The {side} one lifts apart" in texts(answer)
    assert sum(pair["left"].top[at] != pair["right"].top[at] for at in swatch.top) == 4
    for each in pair.values():
        assert len(each.top) == size * size
        assert len(set(each.fill.values())) == 2, "the sheet's colors give the answer away"
        if level == "hard":
            assert set(each.top.values()) == each.threads
            assert {other(at, thread) for at, thread in each.top.items()} == each.threads

    [figure] = answer.find("g", "swatch")
    solved = Picture(figure)
    assert solved.top == swatch.top
    listings = downward(answer.find("g", "listing"))
    *layer_lists, repair_list = [" ".join(texts(listing)[1:]).split() for listing in listings]

    repairs = sorted(
        "".join(at)
        for at, thread in swatch.top.items()
        if not loose_groups({**swatch.top, at: other(at, thread)})
    )
    dots = [solved.nearest(*dot.numbers("cx", "cy")) for dot in figure.find("circle")]
    assert repairs and sorted(repair_list) == sorted(dots) == repairs

    layers = [Picture(layer) for layer in downward(answer.find("g", "layer"))]
    assert [layer.threads for layer in layers] == [set(names) for names in layer_lists]
    lifted = list(itertools.accumulate((frozenset(l.threads) for l in layers), frozenset.union))
    assert lifted[-1] == swatch.threads and set(lifted[:-1]) == loose_groups(swatch.top)
    assert len(layers) == (3 if level == "hard" and "Mend it" in texts(question) else 2)
    for layer in layers:
        assert layer.top.items() <= swatch.top.items()

    red = {ribbon.get("fill") for ribbon in layers[0].ribbons}
    assert {solved.top[at] for at, fill in solved.fill.items() if fill in red} == layers[0].threads


def read_rows(page):
    """Returns a page's puzzles from the top down, once it's clear that none of them is hidden."""
    paper = Box(*map(float, page.get("viewBox").split()))
    assert paper.contains(page.box), "something is off the page"
    rows = downward(page.find("g", "puzzle"))
    for upper, lower in itertools.pairwise(rows):
        assert upper.box.bottom < lower.box.top
    for mark in page.children:
        if mark.box and mark not in rows:
            is_behind = mark.tag == "rect" and page.children.index(mark) < page.children.index(rows[0])
            assert is_behind or mark.box.bottom < rows[0].box.top

    for number, row in enumerate(rows, 1):
        assert texts(row)[0] == str(number)
        # Only the dashed posts between the trays may cross a picture or a list.
        marks = [mark for mark in row.children if mark.tag != "path"]
        for first, second in itertools.combinations(marks, 2):
            if "g" in (first.tag, second.tag) and not is_legend(first, second):
                assert not first.box.overlaps(second.box), f"marks overlap in row {number}"
    return rows


def is_legend(mark, group):
    """Whether this is the small symbol beside a list's heading."""
    return group.get("class") == "listing" and mark.box.top < group.box.top < mark.box.bottom


def check_run(level, size, seed):
    command = [os.environ["PROGRAM"], "--level", level, "--size", str(size), "--seed", str(seed)]
    print(*command[1:])
    names = subprocess.run(command, check=True, capture_output=True, text=True).stdout.split()
    key, sheet = [read_rows(layout.read(name)) for name in names]
    assert len(key) == len(sheet) == 3
    for question, answer in zip(sheet, key):
        check_puzzle(question, answer, level, size)


for level in ["easy", "medium", "hard"]:
    for size in range(6, 13):
        check_run(level, size, seed=size)
check_run("hard", 12, seed=2**64 - 1)
