// Counts each mentor's trainees, and finds a mentor who can take another.
//
// A mentor has as many places as the skill's `trainee_limit`. Each unfinished trainee fills one,
// and the rest are free. A finished trainee fills none, but is with the mentor until the next
// morning.

import ./plan { CheckedPlan, Skill }
import ./recruit { Mentor, Recruit }
import ./rules { has_suitable_mentor, places_filled, trainee_count }

// How many trainees each mentor has, of those who have been added. Mentors with none are left out.
pub type Workloads { unfinished: Map<Mentor, Int>, finished: Map<Mentor, Int> }
  claim every _, count in @unfinished { count > 0 }

pub fn Workloads.new() -> Workloads { Workloads { unfinished: Map(), finished: Map() } }

// Counts a recruit towards their mentor, if they have one.
pub fn Workloads.add(edit self, recruit: Recruit, skill: Skill) {
  :supervised(mentor) = recruit.stage else return
  if recruit.is_finished_trainee(skill) {
    @finished.increment(mentor)
  } else {
    @unfinished.increment(mentor)
  }
}

pub inline fn Workloads.places_filled(self, mentor: Mentor) -> Int {
  @unfinished.get(mentor) else 0
}

// Counts the finished ones too, as the roster does.
pub fn Workloads.trainees(self, mentor: Mentor) -> i128 {
  @places_filled(mentor) + (@finished.get(mentor) else 0)
}

// Returns the crew's first mentor who has a free place, starting at the one numbered `from`. It and
// `places_filled` are inline because the calls showed up in a day's cost.
pub inline fn Workloads.first_with_free_place(
  self,
  plan: CheckedPlan,
  crew: Size,
  from: Size = 0,
) -> Mentor? {
  proved require crew < plan.crews.size
  claim if result is some(mentor) {
    mentor.crew == crew
      and from <= mentor.number < plan.crews[crew].mentors
      and @places_filled(mentor) < plan.skill_of(crew).trainee_limit
  }

  claim every passed: Mentor {
    if passed.crew == crew
        and from <= passed.number < (result?.number else plan.crews[crew].mentors) {
      @places_filled(passed) >= plan.skill_of(crew).trainee_limit
    }
  }

  limit = plan.skill_of(crew).trainee_limit

  // The search would go through all the crew's mentors, and find that each is full.
  if limit == 0 { return none }

  for number in from..plan.crews[crew].mentors {
    mentor = Mentor { crew, number }
    if @places_filled(mentor) < limit { return mentor }
  }

  none
}

pub fn count_trainees(recruits: [Recruit], plan: CheckedPlan) -> Workloads {
  proved require every recruit in recruits { has_suitable_mentor(recruit, plan) }
  claim every mentor: Mentor { result.is_right_about(mentor, recruits, plan) }

  var workloads = Workloads()
  for at, recruit in recruits {
    invariant every mentor: Mentor { workloads.is_right_about(mentor, recruits[..at], plan) }

    if recruit.stage is :supervised(_) { workloads.add(recruit, plan.skill_of(recruit.crew)) }
  }

  workloads
}

pub spec fn Workloads.is_right_about(
  self,
  mentor: Mentor,
  recruits: [Recruit],
  plan: CheckedPlan,
) -> Bool {
  @places_filled(mentor) == places_filled(mentor, recruits, plan)
    and @trainees(mentor) == trainee_count(recruits, mentor)
}
