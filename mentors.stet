// Counts each mentor's trainees, and finds a mentor who can take another.
//
// A mentor has as many places as the skill's `trainee_limit`. Each unfinished trainee fills one,
// and the rest are free. A finished trainee fills none, but is with the mentor until the next
// morning.

import ./plan { CheckedPlan, Skill }
import ./recruit { Mentor, Recruit }
import ./rules { has_suitable_mentor, places_filled, trainee_count }

// How many trainees one mentor has.
pub data Trainees { unfinished: Size = 0, finished: Size = 0 }

pub fn Trainees.total(self) -> Int { @unfinished + @finished }

// Each mentor's trainees, of those who have been added.
pub type Workloads { by_mentor: Map<Mentor, Trainees> }

pub fn Workloads.new() -> Workloads { Workloads { by_mentor: Map() } }

pub fn Workloads.of(self, mentor: Mentor) -> Trainees { @by_mentor.get(mentor) else Trainees {} }

// Counts a recruit towards their mentor, if they have one.
pub fn Workloads.add(edit self, recruit: Recruit, skill: Skill) {
  :supervised(mentor) = recruit.stage else return
  edit trainees = @by_mentor.get_or_insert(mentor, Trainees {})
  if recruit.is_finished_trainee(skill) { trainees.finished += 1 } else { trainees.unfinished += 1 }
}

// Returns the crew's first mentor who has a free place, starting at the one numbered `from`.
pub fn Workloads.first_with_free_place(
  self,
  plan: CheckedPlan,
  crew: Size,
  from: Size = 0,
) -> Mentor? {
  proved require crew < plan.crews.size
  claim if result is some(mentor) {
    mentor.crew == crew
      and from <= mentor.number < plan.crews[crew].mentors
      and @of(mentor).unfinished < plan.skill_of(crew).trainee_limit
  }

  claim every passed: Mentor {
    if passed.crew == crew
        and from <= passed.number < (result?.number else plan.crews[crew].mentors) {
      @of(passed).unfinished >= plan.skill_of(crew).trainee_limit
    }
  }

  limit = plan.skill_of(crew).trainee_limit

  // The search would go through all the crew's mentors, and find that each is full.
  if limit == 0 { return none }

  for number in from..plan.crews[crew].mentors {
    mentor = Mentor { crew, number }
    if @of(mentor).unfinished < limit { return mentor }
  }

  none
}

pub fn count_trainees(recruits: [Recruit], plan: CheckedPlan) -> Workloads {
  proved require every recruit in recruits { has_suitable_mentor(recruit, plan) }
  claim every mentor: Mentor { result.is_right_about(mentor, recruits, plan) }

  var workloads = Workloads()
  for at, recruit in recruits {
    invariant every mentor: Mentor { workloads.is_right_about(mentor, recruits[..at], plan) }

    if recruit.stage is :supervised(_) { workloads.add(recruit, plan.skill_of(recruit.crew)) }
  }

  workloads
}

pub spec fn Workloads.is_right_about(
  self,
  mentor: Mentor,
  recruits: [Recruit],
  plan: CheckedPlan,
) -> Bool {
  @of(mentor).unfinished == places_filled(mentor, recruits, plan)
    and @of(mentor).total() == trainee_count(recruits, mentor)
}
