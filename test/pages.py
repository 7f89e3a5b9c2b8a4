#!/usr/bin/env python3
"""Runs the built program, solves each sheet from its pictures alone, and checks the key.

It shares nothing with the program: a weave is read from where the ribbons are drawn.
"""
import itertools
import os
import subprocess
import xml.etree.ElementTree as xml


def groups(parent, kind):
    return parent.findall(f".//{{*}}g[@class='{kind}']")


def texts(parent):
    return [text.text or "" for text in parent.findall(".//{*}text")]


def numbers(element, *names):
    return [float(element.get(name)) for name in names]


class Picture:
    """The threads that a picture labels, and the one on top at each of their crossings."""

    def __init__(self, figure):
        labels = figure.findall("{*}text[@class='label']")
        self.columns = {t.text: float(t.get("x")) for t in labels if t.text.isalpha()}
        self.rows = {t.text: float(t.get("y")) for t in labels if t.text.isdigit()}
        self.threads = set(self.columns) | set(self.rows)
        self.ribbons = figure.findall("{*}rect[@class='ribbon']")
        self.top, self.fill = {}, {}
        for warp, weft in itertools.product(self.columns, self.rows):
            [ribbon] = [r for r in self.ribbons if self.covers(r, warp, weft)]
            width, height = numbers(ribbon, "width", "height")
            self.top[warp, weft] = warp if height > width else weft
            self.fill[warp, weft] = ribbon.get("fill")

    def covers(self, ribbon, warp, weft):
        x, y, width, height = numbers(ribbon, "x", "y", "width", "height")
        return x < self.columns[warp] < x + width and y < self.rows[weft] < y + height

    def nearest(self, x, y):
        warp = min(self.columns, key=lambda name: abs(self.columns[name] - x))
        return warp + min(self.rows, key=lambda name: abs(self.rows[name] - y))


def other(crossing, thread):
    return crossing[1] if thread == crossing[0] else crossing[0]


def loose_groups(top):
    """Returns the smallest loose group around each thread that is in one."""
    threads = {thread for crossing in top for thread in crossing}
    above = {thread: {thread} for thread in threads}
    for crossing, thread in top.items():
        above[other(crossing, thread)].add(thread)
    for via, thread in itertools.product(threads, threads):
        if via in above[thread]:
            above[thread] |= above[via]
    return {frozenset(group) for group in above.values() if group != threads}


def check_puzzle(question, answer, level, size):
    pair = dict(zip(["left", "right"], map(Picture, groups(question, "swatch"))))
    [(side, swatch)] = [(side, each) for side, each in pair.items() if loose_groups(each.top)]
    assert f"The {side} one lifts apart" in texts(answer)
    assert sum(pair["left"].top[at] != pair["right"].top[at] for at in swatch.top) == 4
    for each in pair.values():
        assert len(each.top) == size * size
        assert len(set(each.fill.values())) == 2, "the sheet's colors give the answer away"
        if level == "hard":
            assert set(each.top.values()) == each.threads
            assert {other(at, thread) for at, thread in each.top.items()} == each.threads

    [figure] = groups(answer, "swatch")
    solved = Picture(figure)
    assert solved.top == swatch.top
    *layer_lists, repair_list = [" ".join(texts(g)[1:]).split() for g in groups(answer, "listing")]

    repairs = sorted(
        "".join(at)
        for at, thread in swatch.top.items()
        if not loose_groups({**swatch.top, at: other(at, thread)})
    )
    dots = [solved.nearest(*numbers(dot, "cx", "cy")) for dot in figure.findall("{*}circle")]
    assert repairs and sorted(repair_list) == sorted(dots) == repairs

    layers = [Picture(layer) for layer in groups(answer, "layer")]
    assert [layer.threads for layer in layers] == [set(names) for names in layer_lists]
    lifted = list(itertools.accumulate((frozenset(l.threads) for l in layers), frozenset.union))
    assert lifted[-1] == swatch.threads and set(lifted[:-1]) == loose_groups(swatch.top)
    assert len(layers) == (3 if level == "hard" and "Mend it" in texts(question) else 2)
    for layer in layers:
        assert layer.top.items() <= swatch.top.items()

    red = {ribbon.get("fill") for ribbon in layers[0].ribbons}
    assert {solved.top[at] for at, fill in solved.fill.items() if fill in red} == layers[0].threads


def check_run(level, size, seed):
    command = [os.environ["PROGRAM"], "--level", level, "--size", str(size), "--seed", str(seed)]
    print(*command[1:])
    names = subprocess.run(command, check=True, capture_output=True, text=True).stdout.split()
    key, sheet = [groups(xml.parse(name).getroot(), "puzzle") for name in names]
    assert len(key) == len(sheet) == 3
    for question, answer in zip(sheet, key):
        check_puzzle(question, answer, level, size)


for level in ["easy", "medium", "hard"]:
    for size in range(6, 13):
        check_run(level, size, seed=size)
check_run("hard", 12, seed=2**64 - 1)
