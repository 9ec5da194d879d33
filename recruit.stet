// One invented person's way from applying to working alone.

import ./plan { Skill }

// A working day. The first is day 1.
pub type Day = Int where it >= 0

// What a recruit has to be given a place in, in order.
pub type Step = screening | class | mentoring

pub type Reason =
  | failed_screening
  // They waited for this step for longer than their patience.
  | gave_up(Step)

pub type Stage =
  | waiting(Step)
  | in_screening
  // The plan's trainers are numbered from 0.
  | in_class(trainer: Size)
  | left(Reason)

pub data Recruit {
  // The crew that they applied to, as a position in the plan's `crews`.
  crew: Size,
  applied_on: Day,
  // How many days they'll wait for any one step.
  patience: u32,
  // How their screening goes, if they get one.
  passes_screening: Bool,
  stage: Stage,
  // The day that the stage began, or that they left.
  since: Day,
}

pub fn Recruit.enter(edit self, stage: Stage, today: Day) {
  @stage = stage
  @since = today
}

// Starts the day, by leaving a stage that was finished yesterday.
pub fn Recruit.move_on(edit self, skill: Skill, today: Day) {
  match @stage {
    :in_screening => {
      @enter(if @passes_screening { :waiting(:class) } else { :left(:failed_screening) }, today)
    }
    :in_class(_) => if today - @since >= skill.class_days { @enter(:waiting(:mentoring), today) }
    :waiting(_) | :left(_) => {}
  }
}

// Spends the day in the stage that the bookings left them in.
pub fn Recruit.spend_day(edit self, today: Day) {
  match @stage {
    :waiting(step) => if today - @since >= @patience { @enter(:left(:gave_up(step)), today) }
    :in_screening | :in_class(_) | :left(_) => {}
  }
}
