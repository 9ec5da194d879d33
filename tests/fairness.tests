// Runs random seasons twice, with a difference that mustn't cost anyone anything.

import random
import /applicants { Applicants }
import /onboarding { Warehouse }
import /plan { Plan }
import ./random_seasons { add_rotas, cramped, random_arrivals, random_plan }

// Runs on to the end of the crew's next working day, and returns those of the first `people` in the
// roster who are given one of its mentors on that day.
fn next_to_be_mentored(take warehouse: Warehouse, crew: Size, people: Size) -> List<Size> {
  var report = warehouse.run_day([])
  while not report.crews[crew].worked { report = warehouse.run_day([]) }

  var mentored = List<Size>()
  for who, recruit in warehouse.roster()[..people] {
    if recruit.crew == crew and recruit.stage is :supervised(_) and recruit.since == report.day {
      mentored.push(who)
    }
  }

  mentored
}

// Tries each trainee in each crew, and keeps some of the moves.
fn move_trainees(edit warehouse: Warehouse, plan: Plan, edit rng: random.Rng) {
  for who, recruit in warehouse.roster() {
    if recruit.stage is not :supervised(_) { continue }
    for crew in 0..plan.crews.size {
      var moved = warehouse
      moved.move_recruit(who, crew) catch _ { continue }
      expect next_to_be_mentored(moved, crew, who) == next_to_be_mentored(warehouse, crew, who)
      if rng.below(4) == 0 { warehouse = moved }
    }
  }
}

test "a moved trainee never takes the place that an earlier applicant would have had" (seed: u64) {
  set_time_limit(120s)
  var rng = random.new(seed)
  for _ in 0..5 {
    var plan = random_plan(edit rng, cramped)
    add_rotas(edit plan, edit rng, cramped)
    var warehouse = Warehouse.new(plan)
    for _ in 0..cramped.days {
      _ = warehouse.run_day(random_arrivals(edit rng, plan, cramped))
      move_trainees(edit warehouse, plan, edit rng)
    }
  }
}

// Returns a list with the same total for each crew, in parts of any size and in any order.
fn relisted(arrivals: [Applicants], edit rng: random.Rng) -> List<Applicants> {
  var parts = List<Applicants>()
  for applicants in arrivals {
    count = u32(rng.between(0, applicants.count))
    parts.push(Applicants { ..applicants, count })
    parts.push(Applicants { ..applicants, count: applicants.count - count })
  }

  rng.shuffle(edit parts)
  parts
}

test "the order of a day's list never changes a report or the roster" (seed: u64) {
  var rng = random.new(seed)
  var plan = random_plan(edit rng, cramped)
  add_rotas(edit plan, edit rng, cramped)
  var one = Warehouse.new(plan), other = Warehouse.new(plan)
  for _ in 0..cramped.days {
    arrivals = random_arrivals(edit rng, plan, cramped)
    expect one.run_day(arrivals) == other.run_day(relisted(arrivals, edit rng))
    expect one.roster() == other.roster()
  }
}
