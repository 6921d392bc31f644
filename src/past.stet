// Units that count back in time, in which an earlier time is a larger number.

import ./problem { Problem }
import ./syntax { Label }
import ./tokens { Token }
import ./vocabulary { says_ago }

pub type Past = ago | bc

// Returns how a set counts back, if any of its labels or the caller's unit says that it does.
pub fn of_set(labels: [Label], unit: [Token]) -> Past? {
  if says_bc(unit) or labels.any(label => says_bc(label.words())) { return :bc }
  if says_ago(unit) or labels.any(label => says_ago(label.words())) { :ago } else { none }
}

// "B.C." and "B.C.E." have a word for each letter.
fn says_bc(words: [Token]) -> Bool {
  any at, word in words {
    word.key is "bc" | "bce" or (word.key == "b" and words.get(at + 1)?.key == "c")
  }
}

// Fails if the label has a word about time that was parsed as if its unit counted forward.
pub fn Past.check(self, label: Label) fails Problem {
  is_turned = self == :ago and says_ago(label.words())
  for word in label.time_words {
    if not (is_turned and vocabulary.tells_order(word.key)) { fail :backward_time(word.text) }
  }
}
