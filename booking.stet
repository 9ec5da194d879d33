// Gives out a day's places. Whoever applied first is served first.

import ./mentors { count_trainees }
import ./plan { CheckedPlan }
import ./recruit { Day, Mentor, Recruit, Step }
import ./rules {
  classes_stay_filled, fills_classes, fills_mentors, fills_places, fills_screenings,
  has_shifts_left_if_mentored, has_suitable_mentor, is_ready_for_booking, keeps_class_limits,
  keeps_limits, keeps_trainee_limits, nobody_gave_up_yet, nobody_started_yet,
  opens_classes_in_order, packs_classes, screening_count, screenings_stay_filled, serves_in_order,
  skill_for, skill_number, started_while_open, starts_today, student_count, trainee_count,
  trainee_limits_survive,
}

// A booking changes nothing but the stage of someone who was waiting for that step.
pub spec fn is_booked_or_same(before: Recruit, after: Recruit, step: Step, today: Day) -> Bool {
  has_place = match step {
    :screening => after.stage is :in_screening
    :class => after.stage is :in_class(_)
    :mentoring => after.stage is :supervised(mentor) and mentor.crew == after.crew
  }

  after == before
    or (before.stage == :waiting(step)
      and has_place
      and after == Recruit { ..before, stage: after.stage, since: today })
}

// Whoever was waiting may have been booked into that step, and everyone else is as they were.
pub spec fn is_offered_a_place(before: Recruit, after: Recruit, today: Day) -> Bool {
  if before.stage is :waiting(step) {
    is_booked_or_same(before, after, step, today)
  } else {
    after == before
  }
}

pub fn book_places(edit recruits: [Recruit], plan: CheckedPlan, today: Day) {
  proved require is_ready_for_booking(recruits, plan, today)
  claim every step: Step { serves_in_order(step, recruits, plan, today) }
  claim keeps_limits(recruits, plan) and fills_places(recruits, plan, today)
  claim every at, before in old recruits { is_offered_a_place(before, recruits[at], today) }
  claim every recruit in recruits { has_suitable_mentor(recruit, plan) }
  claim every at, before in old recruits {
    if started_while_open(before, plan) { started_while_open(recruits[at], plan) }
  }

  book_screenings(edit recruits, plan, today)
  spec screened = recruits
  book_classes(edit recruits, plan, today)
  spec seated = recruits
  proof trainee_limits_survive(old recruits, recruits, plan)
  book_mentors(edit recruits, plan, today)
  proof classes_stay_filled(seated, recruits, plan, today)
  proof screenings_stay_filled(screened, recruits, plan, today)
}

fn book_screenings(edit recruits: [Recruit], plan: CheckedPlan, today: Day) {
  proved require nobody_gave_up_yet(recruits, today)
  proved require every recruit in recruits { recruit.stage is not :in_screening }
  claim fills_screenings(recruits, plan, today)
    and serves_in_order(:screening, recruits, plan, today)
  claim every at, before in old recruits {
    is_booked_or_same(before, recruits[at], :screening, today)
  }

  claim every at, before in old recruits {
    if started_while_open(before, plan) { started_while_open(recruits[at], plan) }
  }

  if not plan.is_open(:screening, today) { return }

  var places = plan.screenings_per_day
  for edit recruit in recruits {
    invariant screening_count(recruits) + places == plan.screenings_per_day

    if places == 0 { return }
    if recruit.stage is :waiting(:screening) {
      recruit.enter(:in_screening, today)
      places -= 1
    }
  }
}

// A class that starts today.
type NewClass { trainer: Size, free_seats: u32 }

// A free trainer starts a class for whoever is first in line, however few will join them, and
// nobody joins after its first day.
fn book_classes(edit recruits: [Recruit], plan: CheckedPlan, today: Day) {
  proved require every recruit in recruits { recruit.crew < plan.crews.size }
  proved require nobody_gave_up_yet(recruits, today)
  proved require keeps_class_limits(recruits, plan), nobody_started_yet(:class, recruits, today)
  claim keeps_class_limits(recruits, plan) and fills_classes(recruits, plan, today)
  claim packs_classes(recruits, plan, today) and opens_classes_in_order(recruits, today)
  claim serves_in_order(:class, recruits, plan, today)
  claim every at, before in old recruits { is_booked_or_same(before, recruits[at], :class, today) }
  claim every at, before in old recruits {
    if started_while_open(before, plan) { started_while_open(recruits[at], plan) }
  }

  if not plan.is_open(:class, today) { return }

  var busy = Set<Size>()
  for at, recruit in recruits {
    invariant every each: Size { busy.has(each) == (student_count(recruits[..at], each) > 0) }

    if recruit.stage is :in_class(trainer) { busy.add(trainer) }
  }

  var newest_by_skill = List.filled(plan.skills.size, NewClass { trainer: 0, free_seats: 0 })
  var trainer: Size = 0
  for at, edit recruit in recruits {
    invariant every each: Size { busy.has(each) == (student_count(recruits, each) > 0) }
    invariant every each: Size {
      if each < trainer { busy.has(each) }
    }

    invariant every other in recruits {
      if other.stage is :in_class(each) { busy.has(each) }
    }

    // A class with a free seat started today, and its trainer has no other students.
    invariant every number, newest in newest_by_skill {
      if newest.free_seats > 0 {
        newest.trainer < plan.trainers
          and busy.has(newest.trainer)
          and student_count(recruits, newest.trainer) + newest.free_seats
            == plan.skills[number].class_size
          and (every other in recruits {
            if other.stage == :in_class(newest.trainer) {
              skill_number(other, plan) == number and other.since == today
            }
          })
          and every other_number, other in newest_by_skill {
            if other.free_seats > 0 and other.trainer == newest.trainer { other_number == number }
          }
      }
    }

    invariant keeps_class_limits(recruits, plan)
    invariant serves_in_order(:class, recruits, plan, today)

    // Of today's classes in a skill, only the newest can have a free seat.
    invariant every other in recruits {
      if other.stage is :in_class(each) and other.since == today {
        newest = newest_by_skill[skill_number(other, plan)]
        student_count(recruits, each) >= skill_for(other, plan).class_size
          or (newest.trainer == each and newest.free_seats > 0)
      }
    }

    // Today's classes hold only people whose turn has come.
    invariant opens_classes_in_order(recruits[..at], today)
    invariant every later in at..recruits.size { not starts_today(recruits[later], :class, today) }

    // Someone is passed over only once the trainers and their skill's seats have run out.
    invariant every done in 0..at {
      if recruits[done].stage is :waiting(:class) {
        recruits[done].crew < plan.crews.size
          and trainer >= plan.trainers
          and newest_by_skill[skill_number(recruits[done], plan)].free_seats == 0
      }
    }

    if recruit.stage is not :waiting(:class) { continue }

    skill = plan.crews[recruit.crew].skill
    edit class = newest_by_skill[skill]
    if class.free_seats == 0 {
      while trainer < plan.trainers and busy.has(trainer) { trainer += 1 }
      if trainer >= plan.trainers { continue }
      busy.add(trainer)
      class = NewClass { trainer, free_seats: plan.skills[skill].class_size }
    }

    class.free_seats -= 1
    recruit.enter(:in_class(class.trainer), today)
  }
}

// A recruit goes to the first mentor in their crew who has a free place, and stays with them over
// days off.
fn book_mentors(edit recruits: [Recruit], plan: CheckedPlan, today: Day) {
  proved require every recruit in recruits { recruit.crew < plan.crews.size }
  proved require nobody_gave_up_yet(recruits, today)
  proved require nobody_started_yet(:mentoring, recruits, today)
  proved require every recruit in recruits { has_suitable_mentor(recruit, plan) }
  proved require every recruit in recruits { has_shifts_left_if_mentored(recruit, plan) }
  claim fills_mentors(recruits, plan, today) and serves_in_order(:mentoring, recruits, plan, today)
  claim every at, before in old recruits {
    is_booked_or_same(before, recruits[at], :mentoring, today)
  }

  claim every recruit in recruits { has_suitable_mentor(recruit, plan) }
  claim every at, before in old recruits {
    if started_while_open(before, plan) { started_while_open(recruits[at], plan) }
  }

  claim if keeps_trainee_limits(old recruits, plan) { keeps_trainee_limits(recruits, plan) }

  var workloads = count_trainees(recruits, plan)

  // In each crew, the mentors before this number are known to be full.
  var first_open = List<Size>.filled(plan.crews.size, 0)
  for at, edit recruit in recruits {
    invariant every mentor: Mentor {
      workloads.places_filled(mentor) == trainee_count(recruits, mentor)
    }

    invariant every mentor: Mentor {
      if mentor.crew < plan.crews.size and mentor.number < first_open[mentor.crew] {
        workloads.places_filled(mentor) >= plan.skill_of(mentor.crew).trainee_limit
      }
    }

    invariant every done in 0..at {
      crew = recruits[done].crew
      if recruits[done].stage is :waiting(:mentoring) {
        crew < plan.crews.size
          and (first_open[crew] >= plan.crews[crew].mentors
            or not plan.is_open(:mentoring(crew), today))
      }
    }

    if recruit.stage is not :waiting(:mentoring) { continue }
    if not plan.is_open(:mentoring(recruit.crew), today) { continue }

    edit first = first_open[recruit.crew]
    mentor = workloads.first_with_free_place(plan, recruit.crew, from: first) else {
      first = plan.crews[recruit.crew].mentors
      continue
    }

    first = mentor.number
    recruit.enter(:supervised(mentor), today)
    workloads.add(recruit, plan.skill_of(recruit.crew))
  }
}
