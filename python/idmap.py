"""Loads the ID maps of user namespaces, and translates IDs through them.

A map file has one range on each line, as three numbers. Blank lines, and anything after a #, are
ignored. A folder has one user map for each namespace, named NAMESPACE.map or NAMESPACE.uid_map, and
may have a group map, NAMESPACE.gid_map. A .map has lines of INSIDE OUTSIDE COUNT, and the other
two have the kernel's CONTAINER HOST COUNT.
"""

import bisect
import collections
import os
import re
import stat

UNSET_ID = 4294967295
OVERFLOW_ID = 65534

# `count` IDs from `recorded` on, as a record has them, which are shown as the IDs from `shown` on.
Range = collections.namedtuple("Range", "recorded shown count")

# `range` is the range that covers the ID that was asked about, or None if there's none.
Translation = collections.namedtuple("Translation", "id range")

# A namespace's IdMaps. `groups` is None if it has no group map.
Maps = collections.namedtuple("Maps", "users groups")

_NUMBER = re.compile(rb"0*([0-9]{1,10})")


class MapError(Exception):
    """A map can't be read, or isn't valid."""


class Layout(collections.namedtuple("Layout", "recorded shown is_swapped")):
    """What a kind of file calls the two sides of a range, and whether the shown side comes first."""

    def reorder(self, first, second, count):
        """Turns a line's columns into a Range's fields, or the other way round."""
        return (second, first, count) if self.is_swapped else (first, second, count)

    def heading(self):
        return " ".join(self.reorder(self.recorded, self.shown, "count")).upper()

    def quote(self, range):
        return "%d %d %d" % self.reorder(*range)


PLAIN = Layout(recorded="inside", shown="outside", is_swapped=False)

# Records hold the host's IDs, so those are the ones to look up.
KERNEL = Layout(recorded="host", shown="container", is_swapped=True)

LAYOUTS = {".map": PLAIN, ".uid_map": KERNEL, ".gid_map": KERNEL}


class IdMap:
    """One map's ranges. It never changes, so threads can share it."""

    def __init__(self, ranges, layout=PLAIN):
        """`layout` only affects how a refusal is worded."""
        self.ranges = tuple(sorted(ranges))
        for each in self.ranges:
            _check_bounds(each, layout)
        _check_no_overlap(self.ranges, "recorded", layout)
        _check_no_overlap(self.ranges, "shown", layout)
        self._starts = [each.recorded for each in self.ranges]

    def translate(self, id):
        if id == UNSET_ID:
            return Translation(UNSET_ID, None)
        position = bisect.bisect_right(self._starts, id)
        if position > 0:
            nearest = self.ranges[position - 1]
            offset = id - nearest.recorded
            if offset < nearest.count:
                return Translation(nearest.shown + offset, nearest)
        return Translation(OVERFLOW_ID, None)


def parse_map(contents, layout=PLAIN):
    """Returns the IdMap that the bytes of a map file describe."""
    ranges = []
    for line_number, line in enumerate(contents.splitlines(), 1):
        numbers = [_NUMBER.fullmatch(word) for word in line.partition(b"#")[0].split()]
        if not numbers:
            continue
        if len(numbers) != 3 or not all(numbers):
            raise MapError("line %d: expected three 32-bit numbers, %s" % (line_number, layout.heading()))
        ranges.append(Range(*layout.reorder(*(int(number.group(1)) for number in numbers))))
    return IdMap(ranges, layout)


def load_map(path, layout):
    name = _printable(os.path.basename(path))
    try:
        # Opening a pipe, or reading a device, may never end.
        if not stat.S_ISREG(os.stat(path).st_mode):
            raise MapError("it isn't a regular file")
        with open(path, "rb") as file:
            return parse_map(file.read(), layout)
    except OSError as error:
        raise MapError("%s: %s" % (name, error.strerror)) from error
    except MapError as error:
        raise MapError("%s: %s" % (name, error)) from error


def load_folder(folder):
    """Returns each namespace's Maps by name, in order of the user maps' file names. One bad map fails them all."""
    try:
        file_names = sorted(os.listdir(folder))
    except OSError as error:
        raise MapError(error.strerror) from error

    names = [(namespace, suffix) for namespace, suffix in map(os.path.splitext, file_names) if suffix in LAYOUTS]
    _check_one_user_map(names)

    users, groups = {}, {}
    for namespace, suffix in names:
        file_name = namespace + suffix
        if _printable(file_name) != file_name:
            raise MapError("%s: the file's name isn't UTF-8" % _printable(file_name))
        maps = groups if suffix == ".gid_map" else users
        maps[namespace] = load_map(os.path.join(folder, file_name), LAYOUTS[suffix])
    return {namespace: Maps(id_map, groups.get(namespace)) for namespace, id_map in users.items()}


def _check_one_user_map(names):
    suffixes = collections.defaultdict(set)
    for namespace, suffix in names:
        suffixes[namespace].add(suffix)

    faults = []
    for namespace, found in suffixes.items():
        if found >= {".map", ".uid_map"}:
            faults.append("{0}.map and {0}.uid_map: a viewer can only have one user map".format(namespace))
        elif found == {".gid_map"}:
            faults.append("{0}.gid_map: there's no {0}.uid_map or {0}.map beside it".format(namespace))
    if faults:
        raise MapError(_printable("; ".join(faults)))


def _check_bounds(range, layout):
    if range.count < 1:
        raise MapError("the range %s is empty" % layout.quote(range))
    # No range may include the unset ID, or a real user could be shown as nobody having logged in.
    for start in (range.recorded, range.shown):
        if start < 0 or start + range.count > UNSET_ID:
            raise MapError("the range %s isn't within 0 to %d" % (layout.quote(range), UNSET_ID - 1))


def _check_no_overlap(ranges, side, layout):
    in_order = sorted(ranges, key=lambda each: getattr(each, side))
    for first, second in zip(in_order, in_order[1:]):
        if getattr(first, side) + first.count > getattr(second, side):
            both = "%s and %s" % (layout.quote(first), layout.quote(second))
            raise MapError("the ranges %s overlap in their %s IDs" % (both, getattr(layout, side)))


def _printable(file_name):
    return os.fsencode(file_name).decode("utf-8", "backslashreplace")
