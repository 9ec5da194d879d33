// Moves invented warehouse recruits through screening, classes and mentoring, a day at a time.

// A panic would close the caller's warehouse, so each index and sum has to be proved.
must only panic explicitly

part proofs/one_day

import ./applicants { Applicants, admit }
import ./booking { book_places, is_offered_a_place }
import ./delay { Delay, add_delay }
import ./moves { BadMove, move_to_crew }
import ./plan { BadPlan, CheckedPlan, Plan, check }
import ./recruit { Day, Recruit, Step, finish_day, moved_on, spends_the_day, start_day }
import ./report { DayReport, report_day }
import ./rules {
  adds_todays_closed_delay, adds_todays_delay, all_go_on_a_day, are_the_newcomers, carries_on_in,
  delay_at, describes_the_day, fills_classes, fills_mentors, fills_screenings, fits_the_odds,
  follows_in_order, free_places, has_fault, has_suitable_mentor, is_sound, is_trained_if_alone,
  keeps_class_limits, keeps_time, keeps_trainee_limits, keeps_training, makes_way, needs_new_mentor,
  opens_classes_in_order, packs_classes, reason_to_refuse, respects_screening, serves_in_order,
  skill_for, started_while_open, waiting_in,
}

// Some applicants named a crew that isn't in the plan.
pub data UnknownCrew {
  // The position that they gave, which is past the end of the plan's `crews`.
  crew: Size,
}

UnknownCrew is Shown {
  fn text(self) -> Text { "the plan has no crew {@crew}" }
}

// A warehouse partway through its hiring.
pub type Warehouse {
  plan: CheckedPlan,
  day: Size = 0,
  recruits: List<Recruit> = [],
  delay: Delay = Delay {},
  closed_delay: Delay = Delay {},
}
  // The plan is one that had to be accepted, and never changes.
  claim is_sound(@plan)
  claim every method { @plan == old @plan }

  // Nobody works alone too soon, and each trainee has a mentor who may take them.
  claim every recruit in @recruits { is_trained_if_alone(recruit, @plan) }
  claim every recruit in @recruits { has_suitable_mentor(recruit, @plan) }
  claim keeps_trainee_limits(@recruits, @plan)

  // Each record is one that the plan's odds and the days so far could have led to.
  claim every recruit in @recruits {
    fits_the_odds(recruit, @plan) and respects_screening(recruit)
  }
  claim every recruit in @recruits {
    recruit.crew < @plan.crews.size and keeps_time(recruit, @plan, @day)
  }

  // The latest day's screenings and classes kept their limits, were filled, and went in order of
  // applying. A move changes the lines for mentors, so it's `run_day` that says this of those.
  claim fills_screenings(@recruits, @plan, @day)
  claim keeps_class_limits(@recruits, @plan) and fills_classes(@recruits, @plan, @day)
  claim packs_classes(@recruits, @plan, @day) and opens_classes_in_order(@recruits, @day)
  claim serves_in_order(:screening, @recruits, @plan, @day)
  claim serves_in_order(:class, @recruits, @plan, @day)

  // Nobody is given a place while its step is closed to them. A trainee's record shows that only on
  // the day itself, since a move may then put them in a crew that had that day off.
  claim every recruit in @recruits {
    if recruit.stage is not :supervised(_) { started_while_open(recruit, @plan) }
  }
  claim every method {
    every recruit in @recruits {
      if @day != old @day and recruit.since == @day { started_while_open(recruit, @plan) }
    }
  }

  // The delay on closed days is part of the whole.
  claim every step: Step { delay_at(step, @closed_delay) <= delay_at(step, @delay) }

// Returns a warehouse that has its experienced workers, and no applicants yet.
export fn Warehouse.new(plan: Plan) -> Warehouse fails BadPlan {
  claim succeeds == is_sound(plan)
  claim if fails BadPlan(fault) { has_fault(plan, fault) }
  claim if succeeds {
    result.plan == plan
      and result.day == 0
      and result.recruits.is_empty()
      and result.delay == Delay { screening: 0, class: 0, mentoring: 0 }
      and result.closed_delay == result.delay
  }

  Warehouse { plan: check(plan) }
}

// Runs the next day, on which `arrivals` apply. Only each crew's total matters, and not the order
// of the list. If it fails with `UnknownCrew`, the day hasn't been run.
//
// A memory limit can also end the call. With `AnswerLost`, the limit was too small for the report:
// the day has been run, and the warehouse stays open. Don't try that day again, or its applicants
// are added twice. With `TooLarge`, a day that had begun is cut short, and the warehouse is closed.
export fn Warehouse.run_day(edit self, arrivals: [Applicants]) -> DayReport fails UnknownCrew {
  // A day is refused just for an unknown crew, and then nothing changes.
  claim fails == arrivals.any(applicants => applicants.crew >= @plan.crews.size)
  claim if fails UnknownCrew { crew } {
    crew >= @plan.crews.size and arrivals.any(applicants => applicants.crew == crew)
  }

  claim if fails { identical(self, old self) } else { @day == old @day + 1 }

  // Every applicant gets a record, keeps it, and goes through the stages in order.
  claim if succeeds {
    all_go_on_a_day(old @recruits, @recruits, @plan, @day)
      and are_the_newcomers(@recruits[(old @recruits).size..], arrivals, @day)
  }

  // The mentors were filled, in order of applying, in the crews that people spent the day in.
  claim if succeeds {
    fills_mentors(@recruits, @plan, @day) and serves_in_order(:mentoring, @recruits, @plan, @day)
  }

  // Only a move dates a record from the next day.
  claim if succeeds {
    every recruit in @recruits { recruit.since <= @day }
  }

  // The report tells the truth about the day.
  claim if succeeds {
    adds_todays_delay(old @delay, @delay, @recruits, @day)
      and adds_todays_closed_delay(old @closed_delay, @closed_delay, @recruits, @plan, @day)
      and describes_the_day(result, @recruits, @plan, @day, @delay, @closed_delay)
  }

  if arrivals.first_where(applicants => applicants.crew >= @plan.crews.size) is some(lost) {
    fail UnknownCrew { crew: lost.crew }
  }

  @day += 1
  start_day(edit @recruits, @plan, @day)
  admit(edit @recruits, @plan, arrivals, @day)
  book_places(edit @recruits, @plan, @day)
  add_delay(edit @delay, edit @closed_delay, @recruits, @plan, @day)
  finish_day(edit @recruits, @plan, @day)

  proof the_parts_keep_stages_in_order(@plan, @day)
  report_day(@recruits, @plan, @day, @delay, @closed_delay)
}

// Moves a recruit to another crew in their skill, from the next day on. `recruit` is a position in
// the roster, and `crew` is one in the plan's `crews`. If it fails, nothing has changed.
//
// They carry on in the same stage, so a trainee needs a free place with one of that crew's mentors,
// besides one for each earlier applicant who is waiting there. But a finished trainee, who has
// worked their last supervised shift, needs no mentor and fills no place.
export fn Warehouse.move_recruit(edit self, recruit: Size, crew: Size) fails BadMove {
  spec refusal = reason_to_refuse(old @recruits, old @plan, recruit, crew)

  // A move is refused for just these reasons, and then nothing changes.
  claim if fails BadMove(reason) { refusal == reason } else { refusal is none }
  claim if fails { identical(self, old self) }

  // It changes that recruit's record, and no other but that of a trainee who makes way.
  claim @day == old @day and @delay == old @delay and @closed_delay == old @closed_delay
  claim @recruits.size == (old @recruits).size
  claim if succeeds {
    every at, before in old @recruits {
      if at == recruit {
        carries_on_in(crew, before, @recruits[at], @plan, @day)
      } else {
        @recruits[at] == before or makes_way(at, recruit, old @recruits, @recruits, @plan, @day)
      }
    }
  }

  // A move never costs anyone any training or practice.
  claim every at, before in old @recruits { keeps_training(before, @recruits[at], @plan) }

  // A moved trainee leaves a free place for each earlier applicant who is waiting in that crew.
  claim if succeeds and needs_new_mentor((old @recruits)[recruit], crew, @plan) {
    free_places(crew, @recruits, @plan) >= waiting_in(crew, @recruits[..recruit])
  }

  move_to_crew(edit @recruits, @plan, recruit, crew, tomorrow: @day + 1)
}

// Returns everyone who has applied, in that order, with the stage that they spent the latest day in
// and the crew that they're in now. A finished trainee who has been moved, or has made way for a
// moved one, is already shown as working alone.
export fn Warehouse.roster(self) -> List<Recruit> {
  claim result == @recruits

  @recruits
}
