import ./samples { types }

// The Hero's Bag holds the Gem twice, and two Swords that can't be reached hold it too.
const game = "@0 Hero\n@1 Bag @4 @4\n@2 Sword gem=@4\n@3 Sword gem=@4\n@4 Gem"

fn objects_with(gem_owner: Id?, has_bag: Bool) -> Heap {
  var objects = samples.objects(game)
  objects.objects[4].owner = gem_owner
  if has_bag { objects.refs_of(0)[2] = 1 }
  objects.objects[1].owner = 0
  objects
}

fn Mended.outline(self) -> Text {
  "{@disputes.map(each => (each.hold.holder, each.hold.position, each.standing))}"
}

test "a reachable holder overrules an owner link, and its second hold is cleared" {
  var objects = objects_with(gem_owner: 2, has_bag: true)
  mended = mend(edit objects, types(), _ => false)
  expect objects.objects[4].owner == 1 and objects.refs_of(1) == [4, none]
  expect mended.corrected == [4] and mended.cleared == [Hold { holder: 1, position: 1, target: 4 }]
  expect mended.outline()
    == "[(1, 0, settled), (1, 1, settled), (3, 0, contradicted), (2, 0, overruled)]"
}

test "a stand-in gets its reachable holder as its owner, and that's no correction" {
  var objects = objects_with(gem_owner: none, has_bag: true)
  mended = mend(edit objects, types(), id => id == 4)
  expect objects.objects[4].owner == 1 and mended.corrected.is_empty()
  expect mended.outline()
    == "[(1, 0, settled), (1, 1, settled), (2, 0, contradicted), (3, 0, contradicted)]"
}

test "holders that can't be reached change nothing, and leave a stand-in ownerless" {
  before = objects_with(gem_owner: none, has_bag: false)
  var objects = copy before
  mended = mend(edit objects, types(), id => id == 4)
  expect objects == before
  expect mended.disputes.map(each => each.standing) == List.filled(4, Standing.ownerless)
}
