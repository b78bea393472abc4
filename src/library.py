"""The Python side of library.stet, which converts between Stet's types and those of idmap."""
from __future__ import annotations

import idmap
from stet import BadMap, IdKind, Namespace, Range, View


def read_maps(folder: str) -> list[Namespace]:
    try:
        loaded = idmap.load_folder(folder)
    except idmap.MapError as error:
        raise BadMap(str(error)) from error
    return [Namespace(name, to_ranges(maps.users), to_ranges(maps.groups)) for name, maps in loaded.items()]


class Namespaces:
    def __init__(self, maps: dict[str, idmap.Maps]):
        self._maps = maps

    @staticmethod
    def load(maps: list[Namespace]) -> Namespaces:
        return Namespaces({each.name: idmap.Maps(to_id_map(each.users), to_id_map(each.groups)) for each in maps})

    def translate(self, namespace: str, kind: IdKind, ids: list[int]) -> list[View]:
        maps = self._maps[namespace]
        id_map = maps.users if kind == IdKind.user else maps.groups
        return [to_view(id_map.translate(id)) for id in ids]


def to_ranges(id_map: idmap.IdMap | None) -> list[Range] | None:
    return None if id_map is None else [Range(*each) for each in id_map.ranges]


def to_id_map(ranges: list[Range] | None) -> idmap.IdMap | None:
    if ranges is None:
        return None
    return idmap.IdMap(idmap.Range(each.recorded, each.shown, each.count) for each in ranges)


def to_view(translation: idmap.Translation) -> View:
    if translation.range is not None:
        return View.mapped(translation.id, Range(*translation.range))
    return View.unset if translation.id == idmap.UNSET_ID else View.overflow
