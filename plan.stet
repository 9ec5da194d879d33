// What the planner tells the library about a warehouse. It has no room for anything about a real
// person: staff are headcounts, and applicants are invented from the seed.

import ./recruit { Day }
import ./rules { has_fault, is_sound }
import ./week { Weekdays, every_day, falls_on }

// Whole units of work, such as parcels, that one person gets through in one shift.
pub type Units = u32

pub type Positive = u32 where it >= 1
pub type Percent = u8 where it <= 100

pub type LearningCurve = List<Units> where not it.is_empty(), "a learning curve can't be empty"

// A kind of work, and how it's taught.
pub data Skill {
  // A label for the caller's use, which changes no figure.
  name: Text,
  // The most recruits in one class.
  class_size: Positive,
  // How many days a class has to be taught on.
  class_days: Positive,
  // How many shifts a recruit has to work with a mentor before working alone.
  supervised_shifts: u32,
  // The most trainees that one mentor may have at once.
  trainee_limit: u32,
  // What each trainee takes off their mentor's output.
  mentoring_cost: Units,
  // What an experienced worker makes with no trainees.
  experienced_rate: Units,
  // What a recruit who works alone has to make to count as capable.
  capable_rate: Units,
  // What a recruit makes on each shift that they work. The first value is for the first shift on
  // the floor, and supervised shifts count as well as solo ones. The last value holds from then on.
  learning_curve: LearningCurve,
}

// The people who do one kind of work on one shift, on the same days.
pub data Crew {
  // A position in the plan's `shifts`.
  shift: Size,
  // A position in the plan's `skills`.
  skill: Size,
  // How many experienced workers it has, including its mentors.
  experienced: u32,
  // How many of the experienced workers may take trainees.
  mentors: u32,
  // The weekdays on which they work, from Monday to Sunday.
  working_days: Weekdays = every_day,
}

pub fn Crew.works_on(self, day: Day) -> Bool { falls_on(day, @working_days) }

// How many capable people one shift should have at work in one skill.
pub data Need {
  // A position in the plan's `shifts`.
  shift: Size,
  // A position in the plan's `skills`.
  skill: Size,
  // For each day from Monday to Sunday.
  wanted: [u32; 7],
}

// How many days applicants will wait for any one step. Each gets a number from this range, which
// includes both ends.
pub data Patience {
  // The least that anyone will wait. With 0, they give up on their first day without a place.
  min_days: u32,
  // The most that anyone will wait.
  max_days: u32,
} where min_days <= max_days, "the least patience can't be more than the most"

pub data Plan {
  // The shifts' names.
  shifts: List<Text>,
  // The kinds of work, which crews and needs name by position.
  skills: List<Skill>,
  // The crews, which applicants and moves name by position. No two may have the same shift, skill
  // and working days.
  crews: List<Crew>,
  // The staffing that each day's report is compared with. No two may have the same shift and skill.
  needs: List<Need> = [],
  // The most applicants who can be screened on a screening day, for all the crews together.
  screenings_per_day: u32,
  // The weekdays on which screenings are held, from Monday to Sunday.
  screening_days: Weekdays = every_day,
  // Each applicant's chance of passing the screening.
  pass_percent: Percent,
  // Each trainer teaches one class at a time, in any skill.
  trainers: u32,
  // The weekdays on which classes start and are taught, from Monday to Sunday.
  teaching_days: Weekdays = every_day,
  // The range that each applicant's patience is drawn from. It starts again at each step.
  patience: Patience,
  // The same seed invents the same applicants.
  seed: u64,
}

// What's wrong with a plan. Each case has the position of the crew, skill or need that's at fault.
pub type BadPlan =
  | unknown_shift(crew: Size)
  | unknown_skill(crew: Size)
  | duplicate_crew(crew: Size)
  | more_mentors_than_workers(crew: Size)
  | mentoring_exceeds_shift(skill: Size)
  | no_working_day(crew: Size)
  | need_has_unknown_shift(need: Size)
  | need_has_unknown_skill(need: Size)
  | duplicate_need(need: Size)

BadPlan is Shown {
  fn text(self) -> Text {
    match self {
      :unknown_shift(crew) => "crew {crew} has a shift that isn't in the plan"
      :unknown_skill(crew) => "crew {crew} has a skill that isn't in the plan"
      :duplicate_crew(crew) =>
        "crew {crew} has the same shift, skill and working days as an earlier crew"
      :more_mentors_than_workers(crew) => "crew {crew} has more mentors than experienced workers"
      :mentoring_exceeds_shift(skill) =>
        "in skill {skill}, a full set of trainees would cost more than their mentor makes"
      :no_working_day(crew) => "crew {crew} has no working day"
      :need_has_unknown_shift(need) => "need {need} has a shift that isn't in the plan"
      :need_has_unknown_skill(need) => "need {need} has a skill that isn't in the plan"
      :duplicate_need(need) => "need {need} has the same shift and skill as an earlier need"
    }
  }
}

pub type CheckedPlan = Plan
  where every crew in it.crews {
    crew.shift < it.shifts.size and crew.skill < it.skills.size and crew.mentors <= crew.experienced
  }

pub fn check(plan: Plan) -> CheckedPlan fails BadPlan {
  claim succeeds == is_sound(plan)
  claim if fails BadPlan(fault) { has_fault(plan, fault) }
  claim if succeeds { result == plan }

  for at, skill in plan.skills {
    if u64(skill.trainee_limit) * u64(skill.mentoring_cost) > skill.experienced_rate {
      fail :mentoring_exceeds_shift(at)
    }
  }

  var seen = Set<(Size, Size, Weekdays)>()
  for at, crew in plan.crews {
    invariant every key in seen {
      any earlier in 0..at {
        other = plan.crews[earlier]
        key == (other.shift, other.skill, other.working_days)
      }
    }

    if crew.shift >= plan.shifts.size { fail :unknown_shift(at) }
    if crew.skill >= plan.skills.size { fail :unknown_skill(at) }
    if crew.mentors > crew.experienced { fail :more_mentors_than_workers(at) }
    if not crew.working_days.has(true) { fail :no_working_day(at) }

    // A trainee could wait in one such crew while the other had a suitable mentor free.
    if seen.has((crew.shift, crew.skill, crew.working_days)) { fail :duplicate_crew(at) }
    seen.add((crew.shift, crew.skill, crew.working_days))
  }

  var needed = Set<(Size, Size)>()
  for at, need in plan.needs {
    invariant every pair in needed {
      any earlier in 0..at {
        pair == (plan.needs[earlier].shift, plan.needs[earlier].skill)
      }
    }

    if need.shift >= plan.shifts.size { fail :need_has_unknown_shift(at) }
    if need.skill >= plan.skills.size { fail :need_has_unknown_skill(at) }
    if needed.has((need.shift, need.skill)) { fail :duplicate_need(at) }
    needed.add((need.shift, need.skill))
  }

  plan
}

pub fn Plan.skill_of(self, crew: Size) -> read Skill {
  proved require crew < @crews.size and @crews[crew].skill < @skills.size

  @skills[@crews[crew].skill]
}

// What people wait in for a step. Each crew has its own line for its mentors.
pub type Line = screening | class | mentoring(crew: Size)

// Whether places are given out in a line on `day`. It may be open and have none to give.
pub fn Plan.is_open(self, line: Line, day: Day) -> Bool {
  proved require if line is :mentoring(crew) { crew < @crews.size }

  match line {
    :screening => falls_on(day, @screening_days)
    :class => falls_on(day, @teaching_days)
    :mentoring(crew) => @crews[crew].works_on(day)
  }
}
