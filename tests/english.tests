// What each phrase means in English. It's written out apart from the package's vocabulary, so that
// a slip there shows up here. An underscore stands for the number.

pub type Relation = less | at_most | more | at_least

const smaller = "less|fewer|lower|younger|smaller|shorter|lighter|earlier"
const larger = "more|greater|higher|older|larger|bigger|longer|taller|heavier|later"

pub fn Relation.is_upper_bound(self) -> Bool { self is :less | :at_most }

pub fn Relation.holds(self, value: i128, bound: i128) -> Bool {
  match self {
    :less => value < bound
    :at_most => value <= bound
    :more => value > bound
    :at_least => value >= bound
  }
}

pub fn Relation.prefixes(self) -> List<Text> {
  match self {
    :less => fill("* _", "<|under|below|before")
      + fill("up to but * _|to but * _", "not including|excluding")
      + fill("* than _", smaller)
    :at_most => fill(
      "* _",
      "<=|at most|at or below|at or under|max|maximum|maximum of|through|thru",
    )
      + fill("* and including _", "up to|to")
      + fill("* than or equal to _|equal to or * than _", smaller)
    :more =>
      fill("* _", ">|over|above|after|beyond|exceeding|in excess of") + fill("* than _", larger)
    :at_least => fill(
      "* _",
      ">=|at least|at or above|at or over|min|minimum|minimum of|from and including",
    ) + fill("* than or equal to _|equal to or * than _", larger)
  }
}

pub fn Relation.suffixes(self) -> List<Text> {
  match self {
    :less | :more => []
    :at_most => fill("_ *", "max|maximum|at most|or before")
      + fill("_ or *|_ and *", smaller + "|under|below")
    :at_least => fill("_ *", "+|plus|- plus|onward|onwards|upward|upwards|minimum|at least")
      + fill("_ or *|_ and *", larger + "|over|above|after|beyond|up|upward|upwards")
  }
}

// Returns every way to state the relation.
pub fn Relation.phrases(self) -> List<Text> {
  (denial, symbols): (Relation, Str) = match self {
    :less => (:at_least, "<_|x < _|_ > x")
    :at_most => (:more, "≤_|≦ _|⩽ _|=< _|x ≤ _|_ ≥ x|_ & under|up to _ inclusive")
    :more => (:at_most, ">_|x > _|_ < x|from _ (exclusive)")
    :at_least => (:less, "≥_|≧ _|⩾ _|=> _|x ≥ _|_ ≤ x|_+|from _ (incl.)")
  }

  negations = fill("not *|no *", denial.prefixes().join("|"))
  @prefixes() + @suffixes() + fill("*", symbols) + negations
}

// Puts each of the words in the place of each pattern's star.
fn fill(patterns: Str, words: Str) -> List<Text> {
  patterns.split('|')
    .list()
    .flat_map(pattern => words.split('|').map(word => pattern.replace("*", word)))
}
