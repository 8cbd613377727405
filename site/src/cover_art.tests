import ./catalog

test "every series has a cover" {
  for one in catalog.all() { expect art_for(one.listing.id) is not none }
}
