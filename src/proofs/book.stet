// Why the book's homes line up with its households.
part of book

pub proof fn homes_have_the_households(buildings: [Building]) {
  claim homes_in(buildings).map(home => home.household)
    == buildings.flat_map(building => building.households)

  if buildings.last() is some(last) { homes_have_the_households(buildings[..buildings.size - 1]) }
}
