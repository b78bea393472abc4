"""The Python side of library.stet, which converts between Stet's types and those of idmap."""
from __future__ import annotations

import idmap
from stet import BadMap, MapFile, Range, View


def read_maps(folder: str) -> list[MapFile]:
    try:
        maps = idmap.load_folder(folder)
    except idmap.MapError as error:
        raise BadMap(str(error)) from error
    return [MapFile(name, [Range(*each) for each in id_map.ranges]) for name, id_map in maps.items()]


class Namespaces:
    def __init__(self, maps: dict[str, idmap.IdMap]):
        self._maps = maps

    @staticmethod
    def load(maps: list[MapFile]) -> Namespaces:
        return Namespaces({file.namespace: to_id_map(file) for file in maps})

    def translate(self, namespace: str, ids: list[int]) -> list[View]:
        id_map = self._maps[namespace]
        return [to_view(id_map.translate(id)) for id in ids]


def to_id_map(file: MapFile) -> idmap.IdMap:
    return idmap.IdMap(idmap.Range(each.inside, each.outside, each.count) for each in file.ranges)


def to_view(translation: idmap.Translation) -> View:
    if translation.range is not None:
        return View.mapped(translation.id, Range(*translation.range))
    return View.unset if translation.id == idmap.UNSET_ID else View.overflow
