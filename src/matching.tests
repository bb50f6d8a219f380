fn key(owner: Id, kind: Kind) -> Key { Key { owner, kind } }

test "each verdict" {
  fields = [key(1, 1), key(1, 2), key(1, 2), key(2, 1), key(3, 3)]
  orphans = [key(2, 1), key(1, 2), key(1, 1), key(2, 1), key(1, 3)]
  expect judge(fields, orphans)
    == [:has_rivals, :fits_several_fields, :reattach(0), :has_rivals, :fits_nothing]
}

test "the order of the orphans doesn't matter" (
  fields: List<(Bool, Bool)>,
  orphans: List<(Bool, Bool)>,
) {
  field_keys = fields.map(((owner, kind)) => key(u32(Int(owner)), u32(Int(kind))))
  orphan_keys = orphans.map(((owner, kind)) => key(u32(Int(owner)), u32(Int(kind))))
  expect judge(field_keys, orphan_keys.reversed()) == judge(field_keys, orphan_keys).reversed()
}
