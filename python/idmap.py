"""Loads the ID maps of user namespaces, and translates IDs through them.

A map file has one range on each line, as three numbers: INSIDE OUTSIDE COUNT. Blank lines, and
anything after a #, are ignored. A folder has one file for each namespace, named NAMESPACE.map.
"""

import bisect
import collections
import os
import re
import stat

UNSET_ID = 4294967295
OVERFLOW_ID = 65534
MAP_SUFFIX = ".map"

Range = collections.namedtuple("Range", "inside outside count")

# `range` is the range that covers the ID that was asked about, or None if there's none.
Translation = collections.namedtuple("Translation", "id range")

_NUMBER = re.compile(rb"0*([0-9]{1,10})")


class MapError(Exception):
    """A map can't be read, or isn't valid."""


class IdMap:
    """One namespace's ranges. It never changes, so threads can share it."""

    def __init__(self, ranges):
        self.ranges = tuple(sorted(ranges))
        for each in self.ranges:
            _check_bounds(each)
        _check_no_overlap(self.ranges, "inside")
        _check_no_overlap(self.ranges, "outside")
        self._starts = [each.inside for each in self.ranges]

    def translate(self, id):
        if id == UNSET_ID:
            return Translation(UNSET_ID, None)
        position = bisect.bisect_right(self._starts, id)
        if position > 0:
            nearest = self.ranges[position - 1]
            offset = id - nearest.inside
            if offset < nearest.count:
                return Translation(nearest.outside + offset, nearest)
        return Translation(OVERFLOW_ID, None)


def parse_map(contents):
    """Returns the IdMap that the bytes of a map file describe."""
    ranges = []
    for line_number, line in enumerate(contents.splitlines(), 1):
        numbers = [_NUMBER.fullmatch(word) for word in line.partition(b"#")[0].split()]
        if not numbers:
            continue
        if len(numbers) != 3 or not all(numbers):
            raise MapError("line %d: expected three 32-bit numbers, INSIDE OUTSIDE COUNT" % line_number)
        ranges.append(Range(*(int(number.group(1)) for number in numbers)))
    return IdMap(ranges)


def load_map(path):
    name = _printable(os.path.basename(path))
    try:
        # Opening a pipe, or reading a device, may never end.
        if not stat.S_ISREG(os.stat(path).st_mode):
            raise MapError("it isn't a regular file")
        with open(path, "rb") as file:
            return parse_map(file.read())
    except OSError as error:
        raise MapError("%s: %s" % (name, error.strerror)) from error
    except MapError as error:
        raise MapError("%s: %s" % (name, error)) from error


def load_folder(folder):
    """Returns each namespace's IdMap, by name and in order of name. One bad map fails them all."""
    try:
        file_names = sorted(os.listdir(folder))
    except OSError as error:
        raise MapError(error.strerror) from error

    maps = {}
    for file_name in file_names:
        namespace, suffix = os.path.splitext(file_name)
        if suffix != MAP_SUFFIX:
            continue
        if _printable(file_name) != file_name:
            raise MapError("%s: the file's name isn't UTF-8" % _printable(file_name))
        maps[namespace] = load_map(os.path.join(folder, file_name))
    return maps


def _check_bounds(range):
    if range.count < 1:
        raise MapError("the range %d %d %d is empty" % range)
    # No range may include the unset ID, or a real user could be shown as nobody having logged in.
    for start in (range.inside, range.outside):
        if start < 0 or start + range.count > UNSET_ID:
            raise MapError("the range %d %d %d isn't within 0 to %d" % (*range, UNSET_ID - 1))


def _check_no_overlap(ranges, side):
    in_order = sorted(ranges, key=lambda each: getattr(each, side))
    for first, second in zip(in_order, in_order[1:]):
        if getattr(first, side) + first.count > getattr(second, side):
            raise MapError("the ranges %d %d %d and %d %d %d overlap in their %s IDs" % (*first, *second, side))


def _printable(file_name):
    return os.fsencode(file_name).decode("utf-8", "backslashreplace")
