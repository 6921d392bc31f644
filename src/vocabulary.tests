import /tests/english { Relation }

test "the tests' own list has every phrase that states a bound" {
  expect stated(prefixes, "* _") == Set.of(Relation.all.flat_map(relation => relation.prefixes()))
  expect stated(suffixes, "_ *") == Set.of(Relation.all.flat_map(relation => relation.suffixes()))
}

fn stated(known: [Phrase], pattern: Str) -> Set<Text> {
  outright = known.filter(phrase => phrase.comparison.wording.is_stated)
  Set.of(outright.map(phrase => pattern.replace("*", phrase.words.join(" "))))
}
