// Each step has only so many places, and nobody goes without while one is free.

part of rules

pub spec fn screening_count(recruits: [Recruit]) -> Int {
  recruits.count(recruit => recruit.stage is :in_screening)
}

// Nobody has given up today so far, as is the case until the day's places have been given out.
pub spec fn nobody_gave_up_yet(recruits: [Recruit], today: Int) -> Bool {
  every recruit in recruits {
    if recruit.stage is :left(:gave_up(_)) { recruit.since < today }
  }
}

pub spec fn screenings_on(day: Int, plan: CheckedPlan) -> Int {
  if is_open(plan.screening_days, day) { plan.screenings_per_day } else { 0 }
}

// No more are screened than the plan allows that day, and no fewer if anyone went without.
pub spec fn fills_screenings(recruits: [Recruit], plan: CheckedPlan, today: Int) -> Bool {
  screening_count(recruits) <= screenings_on(today, plan) and every recruit in recruits {
    if went_without(recruit, :screening, today) {
      screening_count(recruits) == screenings_on(today, plan)
    }
  }
}

// On a working day, someone goes without a mentor only if all those in their crew are at the limit.
pub spec fn fills_mentors(recruits: [Recruit], plan: CheckedPlan, today: Int) -> Bool {
  every recruit in recruits {
    if went_without(recruit, :mentoring, today) and their_crew_works(recruit, plan, today) {
      every mentor: Mentor {
        if could_mentor(mentor, recruit, plan) {
          trainee_count(recruits, mentor) >= skill_for(recruit, plan).trainee_limit
        }
      }
    }
  }
}

pub spec fn student_count(recruits: [Recruit], trainer: Size) -> Int {
  recruits.count(recruit => recruit.stage == :in_class(trainer))
}

// Each class has one of the plan's trainers, and a seat for each student. A trainer's students all
// have one skill, and started on the same day.
pub spec fn keeps_class_limits(recruits: [Recruit], plan: CheckedPlan) -> Bool {
  every recruit in recruits {
    if recruit.stage is :in_class(trainer) {
      trainer < plan.trainers
        and recruit.crew < plan.crews.size
        and student_count(recruits, trainer) <= skill_for(recruit, plan).class_size
        and every other in recruits {
          if other.stage == recruit.stage {
            skill_number(other, plan) == skill_number(recruit, plan)
              and other.since == recruit.since
          }
        }
    }
  }
}

// On a teaching day, someone goes without a class only if every trainer is teaching, and each class
// in their skill that started today is full.
pub spec fn fills_classes(recruits: [Recruit], plan: CheckedPlan, today: Int) -> Bool {
  every recruit in recruits {
    if went_without(recruit, :class, today) and is_open(plan.teaching_days, today) {
      recruit.crew < plan.crews.size
        and (every trainer: Size {
          if trainer < plan.trainers { student_count(recruits, trainer) > 0 }
        })
        and every other in recruits {
          if other.stage is :in_class(trainer)
              and other.since == today
              and skill_number(other, plan) == skill_number(recruit, plan) {
            student_count(recruits, trainer) >= skill_for(recruit, plan).class_size
          }
        }
    }
  }
}

// No trainer is tied up with people who had seats in another class: of the classes that start
// today in one skill, at most one has a free seat.
pub spec fn packs_classes(recruits: [Recruit], plan: CheckedPlan, today: Int) -> Bool {
  every one in recruits {
    every other in recruits {
      if starts_with_free_seats(one, recruits, plan, today)
          and starts_with_free_seats(other, recruits, plan, today)
          and skill_number(one, plan) == skill_number(other, plan) {
        one.stage == other.stage
      }
    }
  }
}

spec fn starts_with_free_seats(
  recruit: Recruit,
  recruits: [Recruit],
  plan: CheckedPlan,
  today: Int,
) -> Bool {
  recruit.stage is :in_class(trainer)
    and recruit.since == today
    and recruit.crew < plan.crews.size
    and student_count(recruits, trainer) < skill_for(recruit, plan).class_size
}

// No skill is passed over: whoever goes without a class applied later than someone in each of the
// classes that start today.
pub spec fn opens_classes_in_order(recruits: [Recruit], today: Int) -> Bool {
  every at, recruit in recruits {
    every student in recruits {
      if went_without(recruit, :class, today) and starts_today(student, :class, today) {
        any ahead in 0..at { recruits[ahead].stage == student.stage }
      }
    }
  }
}

pub spec fn starts_today(recruit: Recruit, step: Step, today: Int) -> Bool {
  is_in_step = match step {
    :screening => recruit.stage is :in_screening
    :class => recruit.stage is :in_class(_)
    :mentoring => recruit.stage is :supervised(_)
  }

  is_in_step and recruit.since == today
}

// Nobody gets a place while someone who applied before them goes without one that would have
// done: any screening, a seat in their skill, or a mentor in their crew.
pub spec fn serves_in_order(
  step: Step,
  recruits: [Recruit],
  plan: CheckedPlan,
  today: Int,
) -> Bool {
  every at, later in recruits {
    every ahead in 0..at {
      earlier = recruits[ahead]
      if starts_today(later, step, today) and went_without(earlier, step, today) {
        match step {
          :screening => false
          :class => skill_number(earlier, plan) != skill_number(later, plan)
          :mentoring => earlier.crew != later.crew
        }
      }
    }
  }
}

pub spec fn nobody_started_yet(step: Step, recruits: [Recruit], today: Int) -> Bool {
  every recruit in recruits { not starts_today(recruit, step, today) }
}
