import ./samples

test "a save's words, worked by hand" {
  types = samples.types()
  file = encode(samples.objects("@0 Hero name=@1 gold=-1\n@1 Name \"Hello\""), types)
  image = sectors.Image.open(file) else panic("it should open")
  hero_seal = xxh.xxh32([15, 0, 0, 0, 0, 0, 0, 0, 0, 0, 0, 0, 0, 0, 0, 0], types.fingerprint)
  name_seal = xxh.xxh32([26, 0, 0, 0, 5, 0, 0, 0, 5, 0, 0, 0, 15, 0, 0, 0], types.fingerprint)
  hero: List<u32> = [0, 0, 0, hero_seal, 26, 0, 0, 0, 0, 0xffff_ffff, 100]
  name: List<u32> = [5, 5, 15, name_seal, 0x6c6c_6548, 0x6f]

  expect file.size == 3 * 64 and image.heap_end() == 32
  for index, word in hero + name { expect image.word(15 + index) == word }
}

test "objects that are too large for the addresses are refused" {
  var objects = samples.objects("@0 Hero\n@1 Bag")
  objects.objects[1].length = 0xffff_fff0
  expect encode(objects, samples.types()) fails TooLarge {}
}
