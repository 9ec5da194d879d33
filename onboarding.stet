// Moves invented warehouse recruits through screening, classes and mentoring, a day at a time.

// A panic would close the caller's warehouse, so each index and sum has to be proved.
must only panic explicitly

part proofs/one_day

import ./applicants { Applicants, admit }
import ./booking { book_places, is_offered_a_place }
import ./delay { Delay, add_delay }
import ./moves { BadMove, move_to_crew }
import ./plan { BadPlan, CheckedPlan, Plan, check }
import ./recruit { Day, Recruit, Step, finish_day, moved_on, spends_the_day, start_day }
import ./report { DayReport, report_day }
import ./rules {
  adds_todays_closed_delay, adds_todays_delay, carries_on_in, delay_at, describes_the_day,
  fills_classes, fills_mentors, fills_screenings, fits_the_odds, follows_in_order, free_places,
  has_fault, has_suitable_mentor, is_a_day_later, is_new, is_placed_or_held, is_sound,
  is_trained_if_alone, join_their_crews, keeps_class_limits, keeps_time, keeps_trainee_limits,
  keeps_training, makes_way, needs_new_mentor, opens_classes_in_order, packs_classes,
  reason_to_refuse, respects_screening, serves_in_order, skill_for, started_while_open, waiting_in,
}

// Some applicants named a crew that isn't in the plan.
pub data UnknownCrew {
  // The position that they gave, which is past the end of the plan's `crews`.
  crew: Size,
}

UnknownCrew is Shown {
  fn text(self) -> Text { "the plan has no crew {@crew}" }
}

// A warehouse partway through its hiring.
pub type Warehouse {
  plan: CheckedPlan,
  day: Size = 0,
  recruits: List<Recruit> = [],
  delay: Delay = Delay {},
  closed_delay: Delay = Delay {},
}
  claim is_sound(@plan)
  claim every recruit in @recruits { is_trained_if_alone(recruit, @plan) }
  claim every recruit in @recruits { has_suitable_mentor(recruit, @plan) }
  claim every recruit in @recruits { fits_the_odds(recruit, @plan) }
  claim every recruit in @recruits { respects_screening(recruit) }
  claim every recruit in @recruits {
    if recruit.stage is not :supervised(_) { started_while_open(recruit, @plan) }
  }
  claim every recruit in @recruits {
    recruit.crew < @plan.crews.size and keeps_time(recruit, @plan, @day)
  }
  claim keeps_trainee_limits(@recruits, @plan)
  claim fills_screenings(@recruits, @plan, @day)
  claim keeps_class_limits(@recruits, @plan)
  claim fills_classes(@recruits, @plan, @day)
  claim packs_classes(@recruits, @plan, @day)
  claim opens_classes_in_order(@recruits, @day)
  claim serves_in_order(:screening, @recruits, @plan, @day)
  claim serves_in_order(:class, @recruits, @plan, @day)
  claim every step: Step { delay_at(step, @closed_delay) <= delay_at(step, @delay) }
  claim every method { @plan == old @plan }

// Returns a warehouse that has its experienced workers, and no applicants yet.
export fn Warehouse.new(plan: Plan) -> Warehouse fails BadPlan {
  claim succeeds == is_sound(plan)
  claim if fails BadPlan(fault) { has_fault(plan, fault) }
  claim if succeeds {
    result.plan == plan
      and result.day == 0
      and result.recruits.is_empty()
      and result.delay == Delay { screening: 0, class: 0, mentoring: 0 }
      and result.closed_delay == result.delay
  }

  Warehouse { plan: check(plan) }
}

// Runs the next day, on which `arrivals` apply. Only each crew's total matters, and not the order
// of the list. If it fails with `UnknownCrew`, the day hasn't been run.
//
// A memory limit can also end the call. With `AnswerLost`, the limit was too small for the report:
// the day has been run, and the warehouse stays open. Don't try that day again, or its applicants
// are added twice. With `TooLarge`, a day that had begun is cut short, and the warehouse is closed.
export fn Warehouse.run_day(edit self, arrivals: [Applicants]) -> DayReport fails UnknownCrew {
  claim fails == arrivals.any(applicants => applicants.crew >= @plan.crews.size)
  claim if fails UnknownCrew { crew } {
    crew >= @plan.crews.size and arrivals.any(applicants => applicants.crew == crew)
  }

  claim if fails { identical(self, old self) } else { @day == old @day + 1 }

  // Every applicant gets a record, and keeps it.
  claim if succeeds {
    @recruits.size == (old @recruits).size + arrivals.sum(applicants => applicants.count)
      and (every at, before in old @recruits { is_a_day_later(before, @recruits[at], @plan, @day) })
      and every at in (old @recruits).size..@recruits.size { is_new(@recruits[at], @day) }
  }

  claim if succeeds {
    join_their_crews(@recruits[(old @recruits).size..], arrivals)
  }

  // Everyone goes through the stages in order, and leaves only for the reason that's recorded.
  claim if succeeds {
    every at, before in old @recruits {
      follows_in_order(before, @recruits[at], skill_for(before, @plan), @day)
    }
  }

  claim if succeeds {
    every at in (old @recruits).size..@recruits.size {
      is_placed_or_held(@recruits[at], :screening, @day, @day)
    }
  }

  // These are about the crews that people spent the day in, which a move may then change.
  claim if succeeds {
    fills_mentors(@recruits, @plan, @day) and serves_in_order(:mentoring, @recruits, @plan, @day)
  }

  // Only a move dates a record from the next day.
  claim if succeeds {
    every recruit in @recruits { recruit.since <= @day }
  }

  claim if succeeds {
    every recruit in @recruits {
      if recruit.since == @day { started_while_open(recruit, @plan) }
    }
  }

  // The report tells the truth about the day.
  claim if succeeds {
    adds_todays_delay(old @delay, @delay, @recruits, @day)
      and adds_todays_closed_delay(old @closed_delay, @closed_delay, @recruits, @plan, @day)
      and describes_the_day(result, @recruits, @plan, @day, @delay, @closed_delay)
  }

  if arrivals.first_where(applicants => applicants.crew >= @plan.crews.size) is some(lost) {
    fail UnknownCrew { crew: lost.crew }
  }

  @day += 1
  start_day(edit @recruits, @plan, @day)
  admit(edit @recruits, @plan, arrivals, @day)
  book_places(edit @recruits, @plan, @day)
  add_delay(edit @delay, edit @closed_delay, @recruits, @plan, @day)
  finish_day(edit @recruits, @plan, @day)
  proof the_parts_keep_stages_in_order(@plan, @day)
  report_day(@recruits, @plan, @day, @delay, @closed_delay)
}

// Moves a recruit to another crew in their skill, from the next day on. `recruit` is a position in
// the roster, and `crew` is one in the plan's `crews`. If it fails, nothing has changed.
//
// They carry on in the same stage, so a trainee needs a free place with one of that crew's mentors,
// besides one for each earlier applicant who is waiting there. But a finished trainee, who has
// worked their last supervised shift, needs no mentor and fills no place.
export fn Warehouse.move_recruit(edit self, recruit: Size, crew: Size) fails BadMove {
  spec refusal = reason_to_refuse(old @recruits, old @plan, recruit, crew)

  claim if fails BadMove(reason) { refusal == reason } else { refusal is none }
  claim if fails { identical(self, old self) }
  claim @day == old @day and @delay == old @delay and @closed_delay == old @closed_delay
  claim @recruits.size == (old @recruits).size
  claim if succeeds {
    every at, before in old @recruits {
      if at == recruit {
        carries_on_in(crew, before, @recruits[at], @plan, @day)
      } else {
        @recruits[at] == before or makes_way(at, recruit, old @recruits, @recruits, @plan, @day)
      }
    }
  }

  // A move never costs anyone any training or practice.
  claim every at, before in old @recruits { keeps_training(before, @recruits[at], @plan) }

  // A moved trainee leaves a free place for each earlier applicant who is waiting in that crew.
  claim if succeeds and needs_new_mentor((old @recruits)[recruit], crew, @plan) {
    free_places(crew, @recruits, @plan) >= waiting_in(crew, @recruits[..recruit])
  }

  move_to_crew(edit @recruits, @plan, recruit, crew, tomorrow: @day + 1)
}

// Returns everyone who has applied, in that order, with the stage that they spent the latest day in
// and the crew that they're in now. A finished trainee who has been moved, or has made way for a
// moved one, is already shown as working alone.
export fn Warehouse.roster(self) -> List<Recruit> {
  claim result == @recruits

  @recruits
}
