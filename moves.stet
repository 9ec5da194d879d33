// Moves a recruit to another crew, between days.

import ./mentors { Workloads }
import ./plan { CheckedPlan, Skill }
import ./recruit { Day, Mentor, Recruit }
import ./rules { free_places, full_mentors_leave_no_place, has_suitable_mentor, waiting_in }

// Why a move can't be made. Each case has the position of the recruit or the crew that was asked
// for, and if several apply, the first is given.
pub type BadMove =
  | unknown_recruit(recruit: Size)
  | unknown_crew(crew: Size)
  | has_left(recruit: Size)
  | another_skill(crew: Size)
  // The recruit has supervised shifts still to work, and the crew has no more free places than it
  // has earlier applicants waiting for a mentor.
  | no_mentor_with_room(crew: Size)

BadMove is Shown {
  fn text(self) -> Text {
    match self {
      :unknown_recruit(recruit) => "the roster has no recruit {recruit}"
      :unknown_crew(crew) => "the plan has no crew {crew}"
      :has_left(recruit) => "recruit {recruit} has left"
      :another_skill(crew) => "crew {crew} is in another skill"
      :no_mentor_with_room(crew) => "crew {crew} has no mentor with room for another trainee"
    }
  }
}

// Moves the recruit at position `who` to `crew`. If it fails, nothing has changed.
pub fn move_to_crew(
  edit recruits: [Recruit],
  plan: CheckedPlan,
  who: Size,
  crew: Size,
  tomorrow: Day,
) fails BadMove {
  proved require every recruit in recruits {
    recruit.crew < plan.crews.size and has_suitable_mentor(recruit, plan)
  }

  claim never panics

  recruit = recruits.get(who) else fail :unknown_recruit(who)
  if crew >= plan.crews.size { fail :unknown_crew(crew) }
  if recruit.stage is :left(_) { fail :has_left(who) }
  if plan.crews[crew].skill != plan.crews[recruit.crew].skill { fail :another_skill(crew) }
  if crew == recruit.crew { return }

  // A trainee can't keep a mentor who isn't from their own crew.
  skill = plan.skill_of(crew)
  if recruit.is_finished_trainee(skill) {
    recruits[who].enter(:working_alone, tomorrow)
  } else if recruit.stage is :supervised(_) {
    places = count_places(recruits, plan, who, crew)
    if not places.has_room() { fail :no_mentor_with_room(crew) }

    mentor = places.workloads.first_with_free_place(plan, crew) else {
      proof full_mentors_leave_no_place(plan.crews[crew].mentors, crew, recruits, plan)
      panic("a crew that has room has a mentor with a free place")
    }

    // The roster mustn't show a mentor over the limit, even with trainees who have finished.
    if places.workloads.trainees(mentor) >= skill.trainee_limit {
      make_way(edit recruits, mentor, skill, tomorrow)
    }

    recruits[who].stage = :supervised(mentor)
  }

  recruits[who].crew = crew
}

// The places with one crew's mentors, as a trainee who is to be moved there finds them.
type Places {
  workloads: Workloads,
  free: i128,
  // Those who applied before the trainee, and are in the crew's line for a mentor.
  waiting_ahead: Size = 0,
}

// A crew has room if a place would still be free once the earlier applicants had theirs.
fn Places.has_room(self) -> Bool { @free > @waiting_ahead }

// Counts a crew's places for the trainee at position `who`. It takes one pass, since a move's time
// goes on reading the records.
fn count_places(recruits: [Recruit], plan: CheckedPlan, who: Size, crew: Size) -> Places {
  proved require who < recruits.size, crew < plan.crews.size
  proved require every recruit in recruits { has_suitable_mentor(recruit, plan) }
  claim result.free == free_places(crew, recruits, plan)
  claim result.waiting_ahead == waiting_in(crew, recruits[..who])
  claim every mentor: Mentor {
    if mentor.crew == crew { result.workloads.is_right_about(mentor, recruits, plan) }
  }

  skill = plan.skill_of(crew)
  var places = Places {
    workloads: Workloads(),
    free: i128(plan.crews[crew].mentors) * skill.trainee_limit,
  }

  for at, recruit in recruits {
    invariant places.free == free_places(crew, recruits[..at], plan)
    invariant places.waiting_ahead == waiting_in(crew, recruits[..min(at, who)])
    invariant every mentor: Mentor {
      if mentor.crew == crew {
        places.workloads.is_right_about(mentor, recruits[..at], plan)
      }
    }

    if recruit.crew != crew { continue }
    if recruit.stage is :supervised(_) {
      places.workloads.add(recruit, skill)
      if not recruit.is_finished_trainee(skill) { places.free -= 1 }
    } else if recruit.stage is :waiting(:mentoring) and at < who {
      places.waiting_ahead += 1
    }
  }

  places
}

// Has the first of the mentor's finished trainees move on now, and not in the morning.
fn make_way(edit recruits: [Recruit], mentor: Mentor, skill: Skill, tomorrow: Day) {
  edit finished = recruits.first_where(
    each => each.stage == :supervised(mentor) and each.is_finished_trainee(skill)
  ) else panic("a mentor who is at the limit and has a free place has a finished trainee")
  finished.enter(:working_alone, tomorrow)
}
