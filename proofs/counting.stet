// Lemmas that carry a headcount from one part of the day to another.

part of rules

// If each person passes `now` afterward exactly if they passed `was` before, the counts agree.
pub proof fn same_count(
  before: [Recruit],
  was: fn(Recruit) -> Bool,
  after: [Recruit],
  now: fn(Recruit) -> Bool,
) {
  require before.size == after.size, every at, recruit in after { now(recruit) == was(before[at]) }
  claim after.count(now) == before.count(was)

  if after.size > 0 {
    last = after.size - 1
    same_count(before[..last], was, after[..last], now)
  }
}
