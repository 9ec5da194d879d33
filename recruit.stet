// One invented person's way from applying to working alone.

import ./plan { CheckedPlan, Line, Skill }
import ./rules {
  class_limits_survive, classes_stay_filled, fills_places, has_suitable_mentor, is_a_day_later,
  is_ready_for_booking, is_trained_if_alone, keeps_limits, keeps_time, mentors_stay_filled,
  nobody_gave_up_yet, screenings_stay_filled, trainee_limits_survive, went_without,
}
import ./week { falls_on }

// The first day is day 1, which is a Monday.
pub type Day = Int where it >= 0

// What a recruit has to be given a place in, in order.
pub type Step = screening | class | mentoring

pub type Reason =
  | failed_screening
  // They waited for this step for longer than their patience.
  | gave_up(Step)

// One of a crew's mentors.
pub data Mentor {
  // A position in the plan's `crews`.
  crew: Size,
  // Each crew's mentors are numbered from 0.
  number: Size,
}

pub type Stage =
  | waiting(Step)
  | in_screening
  // The plan's trainers are numbered from 0.
  | in_class(trainer: Size)
  | supervised(Mentor)
  | working_alone
  | left(Reason)

pub data Recruit {
  // The crew that they applied to or were last moved to, as a position in the plan's `crews`.
  crew: Size,
  // The day that they applied. The first is day 1.
  applied_on: Day,
  // How many days they'll wait for any one step.
  patience: u32,
  // How their screening goes, if they get one.
  passes_screening: Bool,
  // How far they've come, or why they left.
  stage: Stage,
  // The day that the stage began, or that they left. If a move has just ended their mentoring, it's
  // the next day to be run.
  since: Day,
  // The days on which their class has been taught.
  days_taught: Size = 0,
  // The shifts that they've worked with a mentor, in any crew.
  supervised_shifts: Size = 0,
  // The shifts that they've worked alone, in any crew.
  solo_shifts: Size = 0,
}

pub fn Recruit.enter(edit self, stage: Stage, today: Day) {
  @stage = stage
  @since = today
}

pub fn Recruit.line_for(self, step: Step) -> Line {
  match step {
    :screening => :screening
    :class => :class
    :mentoring => :mentoring(@crew)
  }
}

fn Recruit.may_work_alone(self, skill: Skill) -> Bool {
  @supervised_shifts >= skill.supervised_shifts
}

// They've worked their last supervised shift, and will work alone from the next day.
pub fn Recruit.is_finished_trainee(self, skill: Skill) -> Bool {
  @stage is :supervised(_) and @may_work_alone(skill)
}

// Starts the day, by moving on everyone who finished a stage yesterday.
pub fn start_day(edit recruits: [Recruit], plan: CheckedPlan, today: Day) {
  proved require every recruit in recruits {
    recruit.crew < plan.crews.size
      and has_suitable_mentor(recruit, plan)
      and keeps_time(recruit, plan, today - 1)
  }

  proved require keeps_limits(recruits, plan)
  claim is_ready_for_booking(recruits, plan, today)
  claim every at, before in old recruits {
    after = recruits[at]
    after == before
      or (before.stage is not :left(_)
        and after.stage is not :supervised(_)
        and after == Recruit { ..before, stage: after.stage, since: today })
  }

  claim every at, before in old recruits {
    if is_trained_if_alone(before, plan) { is_trained_if_alone(recruits[at], plan) }
  }

  claim every at, before in old recruits {
    recruits[at] == moved_on(before, plan.skill_of(before.crew), today)
  }

  for edit recruit in recruits { recruit.move_on(plan.skill_of(recruit.crew), today) }
  proof trainee_limits_survive(old recruits, recruits, plan)
  proof class_limits_survive(old recruits, recruits, plan)
}

// Shows `run_day`'s proof what `move_on` does. The rule that it's held to is `follows_in_order`.
pub spec fn moved_on(recruit: Recruit, skill: Skill, today: Day) -> Recruit {
  var after = recruit
  after.move_on(skill, today)
  after
}

fn Recruit.move_on(edit self, skill: Skill, today: Day) {
  match @stage {
    :in_screening => {
      @enter(if @passes_screening { :waiting(:class) } else { :left(:failed_screening) }, today)
    }
    :in_class(_) => if @days_taught >= skill.class_days {
      @enter(if @may_work_alone(skill) { :working_alone } else { :waiting(:mentoring) }, today)
    }
    :supervised(_) => if @is_finished_trainee(skill) { @enter(:working_alone, today) }
    :waiting(_) | :working_alone | :left(_) => {}
  }
}

// Spending the day changes nobody's stage, unless their patience runs out.
pub spec fn spends_the_day(before: Recruit, after: Recruit, plan: CheckedPlan, today: Day) -> Bool {
  is_a_day_later(before, after, plan, today)
    and if before.stage is :waiting(step) and today >= before.since + before.patience {
      after.stage == :left(:gave_up(step)) and after.since == today
    } else {
      after.stage == before.stage and after.since == before.since
    }
}

// Has everyone spend the day in the stage that the bookings left them in.
pub fn finish_day(edit recruits: [Recruit], plan: CheckedPlan, today: Day) {
  proved require every recruit in recruits { recruit.crew < plan.crews.size }
  proved require nobody_gave_up_yet(recruits, today)
  proved require keeps_limits(recruits, plan), fills_places(recruits, plan, today)
  claim keeps_limits(recruits, plan) and fills_places(recruits, plan, today)
  claim every at, before in old recruits { spends_the_day(before, recruits[at], plan, today) }
  claim every step: Step {
    recruits.count(each => went_without(each, step, today))
      == (old recruits).count(each => went_without(each, step, today))
  }

  for edit recruit in recruits { recruit.spend_day(plan, today) }
  proof screenings_stay_filled(old recruits, recruits, plan, today)
  proof classes_stay_filled(old recruits, recruits, plan, today)
  proof mentors_stay_filled(old recruits, recruits, plan, today)
}

fn Recruit.spend_day(edit self, plan: CheckedPlan, today: Day) {
  proved require @crew < plan.crews.size

  match @stage {
    :waiting(step) => if today - @since >= @patience { @enter(:left(:gave_up(step)), today) }
    :in_class(_) => if falls_on(today, plan.teaching_days) { @days_taught += 1 }
    :supervised(_) => if plan.crews[@crew].works_on(today) { @supervised_shifts += 1 }
    :working_alone => if plan.crews[@crew].works_on(today) { @solo_shifts += 1 }
    :in_screening | :left(_) => {}
  }
}
