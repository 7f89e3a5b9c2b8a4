#!/usr/bin/env python3
"""Gives weaves to --check, and compares each report and page with answers worked out here.

The weaves include the largest, the thinnest, the slowest, and those that fill the page most.
"""
import itertools
import os
import random
import resource
import string
import subprocess

import layout
from layout import own, texts
from page_checks import check_answers, check_legible
from pictures import Picture
from solver import layers_of, repairs_of, threads_of


def weave(warps, wefts, is_warp_on_top):
    """Returns the thread on top at each crossing, in the order of their names."""
    return {
        (warp, str(row + 1)): warp if is_warp_on_top(column, row) else str(row + 1)
        for column, warp in enumerate(string.ascii_uppercase[:warps])
        for row in range(wefts)
    }


def numbered(patterns):
    distinct = list(dict.fromkeys(patterns))
    return [str(distinct.index(pattern) + 1) for pattern in patterns]


def draft_of(top):
    warps, wefts = threads_of(top)
    shafts = numbered([tuple(top[warp, weft] == warp for weft in wefts) for warp in warps])
    lifts = []
    for weft in wefts:
        raised = {shaft for warp, shaft in zip(warps, shafts) if top[warp, weft] == warp}
        lifts.append("+".join(sorted(raised, key=int)) or "-")
    return [
        "threading: " + " ".join(shafts),
        "tie-up: " + " ".join(dict.fromkeys(lifts)),
        "treadling: " + " ".join(numbered(lifts)),
    ]


def run(name, lines):
    with open(f"{name}.txt", "w") as file:
        print(*lines, sep="\n", file=file)
    command = [os.environ["PROGRAM"], "--check", f"{name}.txt"]

    # This counts processor time, which the other scripts that are running don't add to.
    before = resource.getrusage(resource.RUSAGE_CHILDREN)
    output = subprocess.run(command, check=True, capture_output=True, text=True).stdout
    after = resource.getrusage(resource.RUSAGE_CHILDREN)
    assert after.ru_utime + after.ru_stime - before.ru_utime - before.ru_stime < 2
    return output.splitlines()


def check_page(path, name, verdict, top, layers, repairs):
    page = layout.read(path)
    check_legible(page)
    [heading], [findings] = page.find("g", "name"), page.find("g", "findings")
    assert "".join(texts(heading)) == name and texts(findings)[0] == verdict
    for first, second in itertools.combinations(own(findings, "g"), 2):
        assert not first.box.overlaps(second.box)

    [solved] = map(Picture, findings.find("g", "swatch"))
    assert solved.top == top
    if len(layers) > 1:
        warps, wefts = threads_of(top)
        strays = [thread for thread in warps + wefts if [thread] in layers]
        check_answers(findings, solved, layers, repairs, strays)
    else:
        assert own(findings, "g") == [solved.figure] and not page.find("circle")


def check(name, top):
    print(name[:40])
    warps, wefts = threads_of(top)
    layers, repairs, details = layers_of(top), [], []
    if len(layers) > 1:
        repairs = repairs_of(top)
        details = [f"layer {at}: {' '.join(layer)}" for at, layer in enumerate(layers, 1)]
        details.append(f"repairs: {' '.join(repairs) or 'none'}")

    outcome = "lifts apart" if details else "holds together"
    verdict = f"{len(warps)} warps, {len(wefts)} wefts: {outcome}"
    path = f"./carpet-check-{name}.svg"
    grid = ["".join(".x"[top[warp, weft] == warp] for warp in warps) for weft in wefts]
    for lines in grid, draft_of(top):
        assert run(name, lines) == [verdict, *details, *draft_of(top), path]
    check_page(path, name, verdict, top, layers, repairs)


def check_long_folder():
    """The folder has to be cut short for a real disk to take the page's name."""
    folder = "f" * 255
    os.mkdir(folder)
    assert run(f"{folder}/weave", ["x.", ".x"])[-1] == f"./carpet-check-{folder[:232]}-weave.svg"


def chain(column, row):
    """A sound weave where lifting passes from each thread to just one more, which is slowest."""
    return column == row or column > row + 1


def stacked(across, down):
    """Takes the level of each warp and weft, as digits, and makes each level a plain weave."""

    def is_warp_on_top(column, row):
        return (column + row) % 2 if across[column] == down[row] else across[column] < down[row]

    return weave(len(across), len(down), is_warp_on_top)


check("chain", weave(24, 24, chain))
check("two chains", weave(24, 24, lambda c, r: chain(c, r) if (c < 12) == (r < 12) else c >= 12))
check("buried chain", weave(24, 24, lambda c, r: chain(c, r) if max(c, r) < 16 else c > r))
check("48 layers", weave(24, 24, lambda c, r: c > r))
check("triple", weave(24, 24, lambda c, r: (c + r) // 3 % 2 if c % 3 == r % 3 else c % 3 < r % 3))
check("@" * 238, weave(24, 24, lambda c, r: (c + r) % 2 if (c < 2) == (r < 22) else c < 2))
check("@" * 40, weave(24, 2, lambda c, r: c < 3 or (c + r) % 2))
check("<tall> & 'thin'", weave(2, 24, lambda c, r: r > 1 and (c + r) % 2))

# These leave the least room for the strays: with the most repairs, and with the longest lists above.
check("1" + "@" * 237, stacked("001" + "2" * 21, "0" * 22 + "22"))
check("2" + "@" * 237, stacked("001" + "3" * 21, "0" * 21 + "233"))
check("3" + "@" * 237, stacked("00112" + "4" * 19, "0" * 19 + "11344"))

for bits in range(16):
    check(f"smallest {bits}", weave(2, 2, lambda c, r: bits >> (2 * c + r) & 1))

# Threads are dealt into levels, and woven at random with the others of their level.
rng = random.Random(1)
for side in range(3, 25):
    count = rng.randint(1, 5)
    sizes = rng.sample([side, rng.randint(2, side)], 2)
    across, down = [rng.choices(range(count), k=size) for size in sizes]
    check(f"random {side}", weave(*sizes, lambda c, r: across[c] < down[r] + rng.randrange(2)))

check_long_folder()
