// Why the statements keep the rules in rules/statements.stet.
part of statements

spec fn Splits.is_like(self, other: Splits) -> Bool {
  identical(@book, other.book) and identical(@building, other.building)
}

pub proof fn have_distinct_households(
  statements: [Statement],
  book: Book,
  buildings: [Building],
  payments: [Payment],
  day: Date,
) {
  require are_statements_for(statements, book, homes_in(buildings), payments, day)

  spec listed = buildings.flat_map(building => building.households)

  require listed.all_distinct(household => household.name)

  claim statements.all_distinct(statement => statement.household)

  homes_have_the_households(buildings)
}
