import ./layouts
import ./samples

type Small = u32 where it < 6
data Node { left: Small?, right: Small?, owner: Small?, value: u32 }

fn heap_of(nodes: [Node]) -> Heap {
  node_layout = layouts.parse("record Node\nleft: own Node\nright: link Node\nvalue: int").types[0]
  var heap = Heap {}
  for node in nodes {
    id = heap.add(0, node_layout, 0)
    heap.objects[id].owner = node.owner
    heap.refs_of(id)[0] = node.left
    heap.refs_of(id)[1] = node.right
    heap.values_of(id)[0] = node.value
  }

  heap
}

test "tracing marks just what a plain search reaches" (nodes: [Node; 6], starts: List<Small>) {
  var reached = Set.of(starts.map(id => Int(id)))
  for _ in nodes {
    for id, node in nodes {
      if not reached.has(id) { continue }
      if node.left is some(left) { reached.add(left) }
      if node.right is some(right) { reached.add(right) }
    }
  }

  expect heap_of(nodes).trace(starts.map(id => Id(id))) == List.filled_by(6, id => reached.has(id))
}

test "compacting closes the gaps, and clears an owner link to garbage" {
  heap = heap_of([
    Node { left: 2, right: 3, owner: none, value: 10 },
    Node { left: 3, right: 0, owner: none, value: 11 },
    Node { left: none, right: 2, owner: 0, value: 12 },
    Node { left: none, right: 0, owner: 1, value: 13 },
  ])

  expect heap.compact(heap.trace([root])).objects == heap_of([
    Node { left: 1, right: 2, owner: none, value: 10 },
    Node { left: none, right: 1, owner: 0, value: 12 },
    Node { left: none, right: 0, owner: none, value: 13 },
  ])
}

test "arranging copies objects in any order" {
  heap = heap_of([
    Node { left: 1, right: 3, owner: none, value: 10 },
    Node { left: none, right: 0, owner: 0, value: 11 },
    Node { left: 3, right: none, owner: none, value: 12 },
    Node { left: none, right: 1, owner: 2, value: 13 },
  ])

  expect heap.arrange([0, 3, 1]).new_ids == [0, 2, none, 1]
  expect heap.arrange([0, 3, 1]).objects == heap_of([
    Node { left: 2, right: 1, owner: none, value: 10 },
    Node { left: none, right: 2, owner: none, value: 13 },
    Node { left: none, right: 0, owner: 0, value: 11 },
  ])
}

test "a list is lengthened without disturbing the objects after it" {
  var heap = samples.objects(samples.small_game)
  heap.lengthen(Map.of_pairs([(4, 2)]))
  expect heap == samples.objects(samples.small_game.replace("none @5", "none @5 none none"))
}
