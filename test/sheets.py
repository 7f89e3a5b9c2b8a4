#!/usr/bin/env python3
"""Runs the built program, solves each sheet from its pictures alone, and checks the key.

It shares nothing with the program: a weave is read from where the ribbons are drawn. Left, right
and top mean where a mark lands on the page, and never where it comes in the file.
"""
import itertools
import os
import subprocess

import layout
from layout import downward, own, rightward, texts
from page_checks import check_answers, check_legible
from pictures import Picture
from solver import layers_of, other, repairs_of, smallest_loose_groups

TOP_LAYER = "Color every thread of its top layer only: the smallest group that lifts off."
DIRECTIONS = {
    "Color every thread of its loose layer.": "Color it",
    TOP_LAYER: "Color it",
    "Circle one crossing where swapping over and under would make it all hold.": "Mend it",
}


def read_pair(question):
    """Returns the two swatches by their sides. Each has a box to check below it."""
    left, right = figures = rightward(question.find("g", "swatch"))
    assert left.box.right < right.box.left
    boxes = rightward(own(question, "rect"))
    for figure, box in zip(figures, boxes, strict=True):
        assert figure.box.left < box.box.left < box.box.right < figure.box.right
        assert figure.box.bottom < box.box.top
    return {"left": Picture(left), "right": Picture(right)}


def read_task(question):
    """Returns what the directions tell a student to do, which the heading has to match."""
    _, heading, *lines = texts(question)
    directions = " ".join(lines)
    [task] = [task for sentence, task in DIRECTIONS.items() if sentence in directions]
    assert heading == task and "Check the box under the swatch that lifts apart." in directions
    return task


def check_pair(pair, level, size):
    left, right = pair.values()
    assert sum(left.top[at] != right.top[at] for at in left.top) == 4
    for each in pair.values():
        assert len(each.columns) == len(each.rows) == size
        if level == "hard":
            assert set(each.top.values()) == each.threads
            assert {other(at, thread) for at, thread in each.top.items()} == each.threads

    # One color for the warps and one for the wefts, and no other mark, or it could be a hint.
    dyes = {(name.isalpha(), fill) for each in pair.values() for name, fill in each.colors()}
    assert len(dyes) == len(dict(dyes)) == len({fill for _, fill in dyes}) == 2
    kinds = {mark.get("class") for each in pair.values() for mark in each.figure.children}
    assert kinds == {"ribbon", "shading", "label"}


def check_puzzle(question, answer, level, size, layer_count):
    pair = read_pair(question)
    check_pair(pair, level, size)
    [side] = [side for side, each in pair.items() if smallest_loose_groups(each.top)]
    swatch = pair[side]
    task = read_task(question)
    directions = " ".join(texts(question))
    asks_for_top = TOP_LAYER in directions
    assert asks_for_top == ((task, layer_count) == ("Color it", 3))
    asked = "color its top layer" if asks_for_top else task.lower()
    assert texts(answer)[1:] == [f"The {side} one lifts apart", f"The task was to {asked}"]

    warns = "it may have more than two layers" in directions
    assert warns == (asks_for_top or (level, task) == ("hard", "Mend it"))
    if task == "Color it":
        right = smallest_loose_groups(swatch.top)
        if asks_for_top:
            right = [group for group in right if len(group) == min(map(len, right))]
        assert len(right) == 1, "there's more than one right answer"

    [solved] = map(Picture, answer.find("g", "swatch"))
    assert solved.top == swatch.top
    layers, repairs = layers_of(swatch.top), repairs_of(swatch.top)
    check_answers(answer, solved, layers, repairs)

    # A puzzle has several repairs, and its layers can be lifted off in just one order.
    assert len(repairs) > 1
    lifted = itertools.accumulate(map(frozenset, layers[:-1]), frozenset.union)
    assert set(lifted) == smallest_loose_groups(swatch.top)

    # What README.md says is loose at each level.
    assert len(layers) == layer_count
    shapes = [(sum(map(str.isalpha, layer)), sum(map(str.isdigit, layer))) for layer in layers]
    match level:
        case "easy":
            assert shapes[0] in [(1, 0), (0, 1)]
        case "medium":
            assert shapes[0] == (2, 2)
        case "hard":
            assert min(map(min, shapes)) == size // len(layers)


def read_rows(page):
    """Returns a page's puzzles from the top down, once it's clear that none of them is hidden."""
    rows = downward(page.find("g", "puzzle"))
    for upper, lower in itertools.pairwise(rows):
        assert upper.box.bottom < lower.box.top
    for at, mark in enumerate(page.children):
        if mark.box and mark not in rows:
            is_behind = mark.tag == "rect" and at < page.children.index(rows[0])
            assert is_behind or mark.box.bottom < rows[0].box.top

    for number, row in enumerate(rows, 1):
        assert texts(row)[0] == str(number)
        # Only the dashed posts between the trays may cross a picture or a list.
        marks = [mark for mark in row.children if mark.tag != "path"]
        for first, second in itertools.combinations(marks, 2):
            if "g" in (first.tag, second.tag) and not is_legend(first, second):
                assert not first.box.overlaps(second.box), f"marks overlap in row {number}"
    return rows


def is_legend(mark, group):
    """Whether this is the small symbol beside a list's heading."""
    return group.get("class") == "listing" and mark.box.top < group.box.top < mark.box.bottom


def check_gradients(page):
    """A browser draws nothing, and says nothing, for a fill that the page doesn't define."""
    used = {mark.get("fill") for mark in page.find("rect", "shading")}
    defined = [f"url(#{gradient.get('id')})" for gradient in page.find("linearGradient")]
    assert sorted(used) == sorted(defined)


def check_run(level, size, seed, task=None):
    """Checks a sheet and its key, and returns the weaves of each pair from left to right."""
    command = [os.environ["PROGRAM"], "--level", level, "--size", str(size), "--seed", str(seed)]
    command += ["--task", task] if task else []
    print(*command[1:])
    names = subprocess.run(command, check=True, capture_output=True, text=True).stdout.split()
    key, sheet = map(layout.read, names)
    assert "Answer key" in texts(key) and "Answer key" not in texts(sheet)
    assert any("The loose layer is red." in line for line in texts(key))
    corner = f"{level}, {size} × {size}, seed {seed}" + (f", all to {task}" if task else "")
    for page in key, sheet:
        check_gradients(page)
        check_legible(page)
        assert corner in texts(page)

    questions = read_rows(sheet)
    headings = [f"{task.title()} it"] * 3 if task else ["Color it", "Color it", "Mend it"]
    assert list(map(read_task, questions)) == headings
    layer_counts = [2, 2, 3 if level == "hard" else 2]
    for question, answer, count in zip(questions, read_rows(key), layer_counts, strict=True):
        check_puzzle(question, answer, level, size, count)
    return [[each.top for each in read_pair(question).values()] for question in questions]


def check_tasks(level, size, seed):
    usual = check_run(level, size, seed)
    for task in "color", "mend":
        assert check_run(level, size, seed, task) == usual, "a task changed the swatches"


for level in ["easy", "medium", "hard"]:
    for size in range(6, 13):
        check_tasks(level, size, seed=size)
check_tasks("hard", 12, seed=2**64 - 1)
check_tasks("medium", 12, seed=2**64 - 1)  # This has the longest line in the corner.
