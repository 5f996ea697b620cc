import ./plant { chain, dead }
import ./reports { Link, Report }

// The grid feeds a pump by two routes, and the pump drains through an outlet.
fn ring() -> Plant {
  points = ["main", "east", "west", "outlet"].map(name => dead(name, :breaker))
  Plant.of([
    Report {
      parts: points + [dead("grid", :source), dead("pump", :equipment)],
      links: chain(["grid", "main", "east", "pump", "outlet"]) + chain(["main", "west", "pump"]),
    },
  ])
}

fn names(list: [Str]) -> Set<Text> { Set.of(list.map(name => Text(name))) }

test "a route that's left open is named, from the source on" {
  expect examine(ring(), names(["east"]), "pump") == :open(["grid", "main", "west", "pump"])
}

test "a cut has the nearest isolation in each direction" {
  expect examine(ring(), names(["main", "east", "west"]), "pump")
    == :cut(names(["east", "west"]), names(["east", "west", "pump", "outlet"]))
  expect examine(ring(), names(["main", "outlet"]), "pump")
    == :cut(names(["main", "outlet"]), names(["main", "east", "west", "pump", "outlet"]))
}

// A graph of numbered parts, for the plain enumeration. It shares no code with the search.
type Role = source | isolated | other
data Graph { roles: List<Role>, edges: List<(Int, Int)> }

// Every path that begins with `start`, ends at part 0 and visits no part twice.
fn Graph.paths(self, start: [Int]) -> List<List<Int>> {
  last = start[start.size - 1]
  if last == 0 { return [copy start] }

  var paths = List<List<Int>>()
  for next in 0..@roles.size {
    if not start.has(next) and (@edges.has((last, next)) or @edges.has((next, last))) {
      paths.append(@paths(start + [next]))
    }
  }

  paths
}

fn Graph.where_role(self, role: Role) -> List<Int> {
  List.filled_by(@roles.size, i => i).filter(i => @roles[i] == role)
}

fn expect_agreement(graph: Graph) {
  paths = graph.where_role(:source)
    .flat_map(source => graph.paths([source]))
    .map(path => path.map(i => "{i}"))
  isolations = Set.of(graph.where_role(:isolated).map(i => "{i}"))
  open_paths = paths.filter(path => not path.any(name => isolations.has(name)))

  plant = Plant.of([
    Report {
      parts: List.filled_by(
        graph.roles.size,
        i => dead("{i}", if graph.roles[i] == :source { :source } else { :valve }),
      ),
      links: graph.edges.map(((from, to)) => Link { from: "{from}", to: "{to}" }),
    },
  ])

  match examine(plant, isolations, "0") {
    :open(path) => expect open_paths.has(path)
    :cut(nearest, _) => {
      expect open_paths.is_empty() and isolations.has_all(nearest)
      expect paths.all(path => path.any(name => nearest.has(name)))
    }
  }
}

test "it agrees with an enumeration of the paths on every graph of four parts" {
  pairs = [(0, 1), (0, 2), (0, 3), (1, 2), (1, 3), (2, 3)]
  for edge_bits in 0..64 {
    edges = List.filled_by(6, i => i).filter(i => (edge_bits >> i) & 1 == 1).map(i => pairs[i])
    for role_digits in 0..81 {
      roles = [1, 3, 9, 27].map(place => Role.all[role_digits / place % 3])
      expect_agreement(Graph { roles, edges })
    }
  }
}

type Node = Int where 0 <= it < 7

test "it agrees with an enumeration on larger graphs, with loops and repeated links" (
  roles: [Role; 6],
  edges: List<(Node, Node)>,
) {
  expect_agreement(Graph {
    roles: [Role.other] + roles,
    edges: edges.map(((a, b)) => (Int(a), Int(b))),
  })
}
