// The table of which tags have a lock on which points. The register decides what may change in it.

pub data Lock is Ordered { point: Text, tag: Text }

// A point stays in the table once its last lock is off, with no tags.
pub type Locks { pub readonly by_point: Map<Text, Set<Text>> }

pub fn Locks.new(take by_point: Map<Text, Set<Text>> = Map()) -> Locks { Locks { by_point } }

pub fn Locks.is_locked_by(self, point: Str, tag: Str) -> Bool {
  @by_point.get(point) is some(tags) and tags.has(tag)
}

pub fn Locks.has_lock(self, point: Str) -> Bool {
  claim result == any tag: Text { @is_locked_by(point, tag) }

  // A set that isn't empty has a first tag.
  prove if @by_point.get(point) is some(tags) and not tags.is_empty() {
    @is_locked_by(point, tags.keys()[0])
  }

  @by_point.get(point) is some(tags) and not tags.is_empty()
}

pub fn Locks.tags_on(self, point: Str) -> List<Text> {
  if @by_point.get(point) is some(tags) { tags.keys() } else { [] }
}

pub fn Locks.points_of(self, tag: Str) -> List<Text> {
  claim @are_points_of(result, tag)

  points = @by_point.keys().filter(point => @is_locked_by(point, tag))
  prove points.all_distinct(point => point)
  points.sorted()
}

// They're just the points that have a lock with this tag, once each and sorted by name.
pub spec fn Locks.are_points_of(self, points: [Text], tag: Str) -> Bool {
  (every point: Text { points.has(point) == @is_locked_by(point, tag) })
    and every i in 1..points.size { points[i - 1] < points[i] }
}

pub fn Locks.list(self) -> List<Lock> {
  claim every lock: Lock { result.has(lock) == @is_locked_by(lock.point, lock.tag) }

  var list = List<Lock>()
  for point, tags in @by_point {
    invariant every lock: Lock {
      list.has(lock) == (@is_locked_by(lock.point, lock.tag) and not _rest.has(lock.point))
    }

    list.append(tags.keys().map(tag => Lock { point, tag }))
  }

  list
}

pub fn Locks.add(edit self, point: Str, tag: Str) { @by_point.get_or_insert(point, Set()).add(tag) }

pub fn Locks.remove(edit self, point: Str, tag: Str) {
  proved require @is_locked_by(point, tag)

  _ = @by_point[point].swap_remove(tag)
}

// On each of the points, takes the outgoing tag off and puts the incoming one on.
pub fn Locks.retag(edit self, points: [Text], outgoing: Str, incoming: Str) {
  proved require every point in points { @by_point.has(point) }
  claim @is_retagged(old self, points, outgoing, incoming)

  for at, point in points {
    invariant every other in points { @by_point.has(other) }
    invariant @is_retagged(old self, points[..at], outgoing, incoming)

    edit tags = @by_point[point]
    _ = tags.swap_remove(outgoing)
    tags.add(incoming)
  }
}

pub spec fn Locks.is_retagged(
  self,
  before: Locks,
  points: [Text],
  outgoing: Str,
  incoming: Str,
) -> Bool {
  every point: Text, tag: Text {
    @is_locked_by(point, tag)
      == if points.has(point) and (tag == incoming or tag == outgoing) {
        tag == incoming
      } else {
        before.is_locked_by(point, tag)
      }
  }
}
