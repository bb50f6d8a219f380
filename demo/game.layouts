# The types of a small role-playing game. The first is the root's.
record World
  hero: own Hero
  village: own Village
  day: int = 1

record Hero
  name: own Name
  weapon: own Sword
  bag: own Bag
  companion: link Pet
  gold: int
  health: int = 100

record Village
  name: own Name
  stable: own Stable

record Sword
  name: own Name
  gem: own Gem
  damage: int = 1

record Pet
  name: own Name
  age: int

record Gem
  worth: int

list Bag of own Gem
list Stable of own Pet
text Name
