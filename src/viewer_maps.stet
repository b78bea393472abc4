// What one viewer has for each kind of ID: its maps, and the answers that they give.
import ./ids { Id, IdMap, View }

// One viewer's maps. `users` has the ranges in its file, and one more for each user that it keeps.
// `groups` has just the ranges in its file, and is none if it has no group map.
pub data Maps { users: IdMap, groups: IdMap? }

// How one viewer sees some IDs. `groups` is none if it has no group map.
pub data Views { users: Map<Id, View>, groups: Map<Id, View>? }
