// Moves a recruit to another crew, between days.

import ./plan { CheckedPlan, Skill }
import ./recruit { Day, Mentor, Recruit }
import ./rules {
  free_places, full_mentors_leave_no_place, has_suitable_mentor, places_filled, waiting_in,
}

// Why a move can't be made. Each case has the position of the recruit or the crew that was asked
// for, and if several apply, the first is given.
pub type BadMove =
  | unknown_recruit(recruit: Size)
  | unknown_crew(crew: Size)
  | has_left(recruit: Size)
  | another_skill(crew: Size)
  // The recruit has supervised shifts still to work, and the crew has no more free places than it
  // has earlier applicants waiting for a mentor.
  | no_mentor_with_room(crew: Size)

BadMove is Shown {
  fn text(self) -> Text {
    match self {
      :unknown_recruit(recruit) => "the roster has no recruit {recruit}"
      :unknown_crew(crew) => "the plan has no crew {crew}"
      :has_left(recruit) => "recruit {recruit} has left"
      :another_skill(crew) => "crew {crew} is in another skill"
      :no_mentor_with_room(crew) => "crew {crew} has no mentor with room for another trainee"
    }
  }
}

// Moves the recruit at position `who` to `crew`. If it fails, nothing has changed.
pub fn move_to_crew(
  edit recruits: [Recruit],
  plan: CheckedPlan,
  who: Size,
  crew: Size,
  tomorrow: Day,
) fails BadMove {
  proved require every recruit in recruits {
    recruit.crew < plan.crews.size and has_suitable_mentor(recruit, plan)
  }

  recruit = recruits.get(who) else fail :unknown_recruit(who)
  if crew >= plan.crews.size { fail :unknown_crew(crew) }
  if recruit.stage is :left(_) { fail :has_left(who) }
  if plan.crews[crew].skill != plan.crews[recruit.crew].skill { fail :another_skill(crew) }
  if crew == recruit.crew { return }

  // A trainee can't keep a mentor who isn't from their own crew.
  if recruit.stage is :supervised(_) {
    skill = plan.skill_of(crew)
    if recruit.may_work_alone(skill) {
      recruits[who].enter(:working_alone, tomorrow)
    } else {
      mentor = find_mentor(recruits, plan, who, crew) else fail :no_mentor_with_room(crew)
      make_room(edit recruits, mentor, skill, tomorrow)
      recruits[who].stage = :supervised(mentor)
    }
  }

  recruits[who].crew = crew
}

// Returns the crew's first mentor who has a free place, if the crew has one to spare for the
// trainee at position `who`. Earlier applicants in its line come first, and finished trainees fill
// no place.
fn find_mentor(recruits: [Recruit], plan: CheckedPlan, who: Size, crew: Size) -> Mentor? {
  proved require who < recruits.size, crew < plan.crews.size
  proved require every recruit in recruits { has_suitable_mentor(recruit, plan) }
  claim (result is none) == (free_places(crew, recruits, plan) <= waiting_in(crew, recruits[..who]))
  claim if result is some(mentor) {
    mentor.crew == crew
      and mentor.number < plan.crews[crew].mentors
      and places_filled(mentor, recruits, plan) < plan.skill_of(crew).trainee_limit
  }

  skill = plan.skill_of(crew)
  mentors = plan.crews[crew].mentors
  var filled = Map<Mentor, Int>()
  var spare = i128(mentors) * skill.trainee_limit
  for at, recruit in recruits {
    invariant every mentor: Mentor {
      if mentor.crew == crew {
        (filled.get(mentor) else 0) == places_filled(mentor, recruits[..at], plan)
      }
    }

    invariant spare
      == free_places(crew, recruits[..at], plan) - waiting_in(crew, recruits[..min(at, who)])

    if recruit.crew != crew { continue }
    if recruit.stage is :supervised(mentor) and not recruit.may_work_alone(skill) {
      filled.increment(mentor)
      spare -= 1
    } else if recruit.stage is :waiting(:mentoring) and at < who {
      spare -= 1
    }
  }

  if spare <= 0 { return none }
  for number in 0..mentors {
    mentor = Mentor { crew, number }
    if (filled.get(mentor) else 0) < skill.trainee_limit { return mentor }
  }

  proof full_mentors_leave_no_place(mentors, crew, recruits, plan)
  none
}

// The roster shows finished trainees with their mentor until the morning. If one more trainee would
// put `mentor` over the limit there, the first of those moves on now.
fn make_room(edit recruits: [Recruit], mentor: Mentor, skill: Skill, tomorrow: Day) {
  proved require recruits.count(
    each => each.stage == :supervised(mentor) and not each.may_work_alone(skill)
  ) < skill.trainee_limit
  claim never panics

  if recruits.count(each => each.stage == :supervised(mentor)) < skill.trainee_limit { return }

  edit finished = recruits.first_where(
    each => each.stage == :supervised(mentor) and each.may_work_alone(skill)
  ) else panic("a mentor who is at the limit and has a free place has a finished trainee")
  finished.enter(:working_alone, tomorrow)
}
