// What objects are called in listings, reports and decisions.
import ./boundaries { Site }
import ./heap { Id }
import ./layouts

// Returns why this word can't be a label, if it can't.
pub fn objection_to(word: Str) -> Str? {
  if word.strip_prefix("@") is some(name) and layouts.is_name(name) { return none }
  "a label is an @ and then letters, digits or underscores"
}

// The labels that one run gives its objects, from where they were and where they end up.
pub data Labels { sites: [Site], new_ids: [Id?] }

// An object in the new save has the label that `show` gives it. Any other is named by its old
// address.
pub fn Labels.of(self, id: Id) -> Text {
  if @new_ids[id] is some(new_id) { "@{new_id}" } else { "@old{@sites[id].address}" }
}

// The labels of the owners that the damaged save gave these objects, by those owners' addresses.
pub fn Labels.of_old_owners(self, ids: [Id]) -> Map<u32, Text> {
  var owners = Map.of(ids, id => (@sites[id].header.owner, "@old{@sites[id].header.owner}"))
  for id, site in @sites {
    if edit owners.get(site.address) is some(label) { label = @of(Id(id)) }
  }

  owners
}
