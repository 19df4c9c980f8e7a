// How far a fit can be trusted.
import ./overlap { Tally }

// The best grade comes first.
pub table Grade | label: Str {
  sure          | "sure"
  likely        | "likely"
  ungraded      | ""
}

const agreements_per_disagreement = 30
const agreements_if_likely = 10
const agreements_if_sure = 40

// Returns how many agreeing cells an overlap has to spare. It's clean if that's 0 or more. An
// overlap's margin is the sum of its cells' margins, so a search can add it up as it does a score.
pub fn margin(tally: Tally) -> Int {
  tally.agreements - agreements_per_disagreement * (tally.conflicts + tally.differences)
}

// `rival_score` is that of the best other clean fit between the same two groups, if there is one.
pub fn Grade.of(tally: Tally, rival_score: Int?) -> Grade {
  spec is_likely = tally.agreements >= 30 * (tally.conflicts + tally.differences)
    and tally.agreements >= 10
    and if rival_score is some(rival) { tally.score > 2 * rival }

  claim (result is :sure) == (is_likely and tally.agreements >= 40)
  claim (result is :likely) == (is_likely and tally.agreements < 40)

  if margin(tally) < 0 or tally.agreements < agreements_if_likely { return :ungraded }
  if rival_score is some(rival) and tally.score <= 2 * rival { return :ungraded }
  if tally.agreements < agreements_if_sure { :likely } else { :sure }
}

// A fit that has a grade is clean, and has enough agreeing cells for that grade.
pub spec fn is_earned(grade: Grade, tally: Tally) -> Bool {
  is_clean = tally.agreements >= 30 * (tally.conflicts + tally.differences)
  match grade {
    :sure => is_clean and tally.agreements >= 40
    :likely => is_clean and tally.agreements >= 10
    :ungraded => true
  }
}
