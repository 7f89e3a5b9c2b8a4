"""Works out a weave's answers, sharing nothing with the program.

A weave is a dict called `top`, from each crossing to the thread on top there: {("A", "1"): "A"}.
"""
import itertools


def threads_of(top):
    """Returns the warps and the wefts, each in the order of their names."""
    warps, wefts = map(set, zip(*top))
    return sorted(warps), sorted(wefts, key=int)


def other(crossing, thread):
    return crossing[1] if thread == crossing[0] else crossing[0]


def smallest_loose_groups(top):
    """Returns the smallest loose group around each thread that is in one."""
    threads = {thread for crossing in top for thread in crossing}
    above = {thread: {thread} for thread in threads}
    for crossing, thread in top.items():
        above[other(crossing, thread)].add(thread)
    for via, thread in itertools.product(threads, threads):
        if via in above[thread]:
            above[thread] |= above[via]
    return {frozenset(group) for group in above.values() if group != threads}


def layers_of(top):
    """Keeps taking off the smallest group that nothing holds down, and of those the earliest."""
    warps, wefts = threads_of(top)
    left, groups, layers = warps + wefts, smallest_loose_groups(top), []
    while left:
        choices = [[name for name in left if name in group] for group in groups] + [left]
        layer = min(filter(None, choices), key=lambda names: (len(names), left.index(names[0])))
        layers.append(layer)
        left = [name for name in left if name not in layer]
    return layers


def repairs_of(top):
    """Returns the names of the crossings where one swap makes the weave hold, in order."""
    return [
        "".join(at)
        for at in itertools.product(*threads_of(top))
        if not smallest_loose_groups({**top, at: other(at, top[at])})
    ]
