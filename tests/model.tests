// Compares the library with a plain model that has real queues, classrooms and mentors, and counts
// days down. The model shares the library's types, and is told who applied, but calls none of its
// code.

import random
import /applicants { Applicants }
import /crews { CrewReport }
import /floor { ShiftReport }
import /moves { BadMove }
import /needs { NeedReport }
import /onboarding { Warehouse }
import /plan { Crew, Need, Patience, Plan, Skill }
import /recruit { Mentor, Recruit, Stage, Step }
import /report { DayReport, Pipeline }
import /samples { picking, small_plan }
import ./random_seasons {
  Scale, add_rotas, cramped, drawn_out, full_size, random_arrivals, random_plan,
}

type Person { facts: Recruit, days_waited: Int = 0, shifts_worked: Int = 0, last_made: u32 = 0 }
type Classroom { skill: Size = 0, days_left: Int = 0, students: List<Size> = [] }
type Coach { id: Mentor, trainees: List<Size> = [] }

fn Person.next_output(self, skill: Skill) -> u32 {
  curve = skill.learning_curve
  curve.get(@shifts_worked) else curve[curve.size - 1]
}

// People are named by their position in `people`.
type Model {
  plan: Plan,
  rooms: List<Classroom>,
  coaches: List<Coach>,
  day: Size = 0,
  // Monday is 0, and the day before day 1 is a Sunday.
  weekday: Size = 6,
  people: List<Person> = [],
  queues: Map<Step, List<Size>> = Map.of(Step.all, step => (step, List<Size>())),
  being_screened: List<Size> = [],
  days_lost: Map<Step, Int> = Map(),
  closed_days_lost: Map<Step, Int> = Map(),
}

fn Model.new(plan: Plan) -> Model {
  var coaches = List<Coach>()
  for at, crew in plan.crews {
    for number in 0..crew.mentors { coaches.push(Coach { id: Mentor { crew: at, number } }) }
  }

  Model { plan, rooms: List.filled(plan.trainers, Classroom {}), coaches }
}

fn Model.crew(self, who: Size) -> Crew { @plan.crews[@people[who].facts.crew] }
fn Model.skill(self, who: Size) -> Skill { @plan.skills[@crew(who).skill] }

fn Model.is_done(self, trainee: Size) -> Bool {
  @people[trainee].shifts_worked == @skill(trainee).supervised_shifts
}

fn Model.put(edit self, who: Size, stage: Stage) {
  if @people[who].facts.stage is :waiting(step) { @queues[step].retain(other => other != who) }
  if stage is :waiting(step) { @queues[step].push(who) }
  @people[who].facts.stage = stage
  @people[who].facts.since = @day
  @people[who].days_waited = 0
}

fn Model.finish_yesterday(edit self) {
  for who in replace(edit @being_screened, []) {
    has_passed = @people[who].facts.passes_screening
    @put(who, if has_passed { :waiting(:class) } else { :left(:failed_screening) })
  }

  for at in 0..@rooms.size {
    if @rooms[at].days_left > 0 { continue }
    for who in replace(edit @rooms[at].students, []) {
      needs_mentor = @skill(who).supervised_shifts > 0
      @put(who, if needs_mentor { :waiting(:mentoring) } else { :working_alone })
    }
  }

  for at in 0..@coaches.size {
    for who in replace(edit @coaches[at].trainees, []) {
      if @is_done(who) { @put(who, :working_alone) } else { @coaches[at].trainees.push(who) }
    }
  }
}

fn Model.book(edit self) {
  screenings = if @plan.screening_days[@weekday] { @plan.screenings_per_day } else { 0 }
  @being_screened = copy @queues[:screening].first_items(screenings)
  for who in copy @being_screened { @put(who, :in_screening) }

  for at in 0..@rooms.size {
    if not @plan.teaching_days[@weekday] { break }
    if not @rooms[at].students.is_empty() or @queues[:class].is_empty() { continue }
    skill = @crew(@queues[:class][0]).skill
    var students = @queues[:class].filter(who => @crew(who).skill == skill)
    students.truncate(@plan.skills[skill].class_size)
    for who in students { @put(who, :in_class(at)) }
    @rooms[at] = Classroom { skill, days_left: @plan.skills[skill].class_days, students }
  }

  for at in 0..@coaches.size {
    own = @coaches[at].id.crew
    if not @plan.crews[own].working_days[@weekday] { continue }
    for who in copy @queues[:mentoring] {
      is_match = @people[who].facts.crew == own
      if is_match and @coaches[at].trainees.size < @skill(who).trainee_limit {
        @coaches[at].trainees.push(who)
        @put(who, :supervised(@coaches[at].id))
      }
    }
  }
}

fn Model.teach(edit self) {
  if not @plan.teaching_days[@weekday] { return }
  for edit room in @rooms {
    room.days_left -= 1
    for who in room.students { @people[who].facts.days_taught += 1 }
  }
}

fn Model.wait(edit self) {
  for step in Step.all {
    for who in copy @queues[step] {
      @days_lost.increment(step)
      open_days = match step {
        :screening => @plan.screening_days
        :class => @plan.teaching_days
        :mentoring => @crew(who).working_days
      }

      if not open_days[@weekday] { @closed_days_lost.increment(step) }
      @people[who].days_waited += 1
      if @people[who].days_waited > @people[who].facts.patience { @put(who, :left(:gave_up(step))) }
    }
  }
}

// Goes through a shift's workers one by one.
fn Model.work(edit self, shift: Size) -> ShiftReport {
  var report = ShiftReport {}
  for at, crew in @plan.crews {
    if crew.shift != shift or not crew.working_days[@weekday] { continue }
    skill = @plan.skills[crew.skill]
    for number in 0..crew.experienced {
      coach = @coaches.first_where(each => each.id == Mentor { crew: at, number })
      trainees = coach?.trainees.size else 0
      report.capable += 1
      report.busy_mentors += Int(trainees > 0)
      report.baseline_output += skill.experienced_rate
      report.lost_to_mentoring += trainees * skill.mentoring_cost
      report.net_output += skill.experienced_rate - trainees * skill.mentoring_cost
    }
  }

  for who in 0..@people.size {
    if @crew(who).shift != shift or not @crew(who).working_days[@weekday] { continue }
    skill = @skill(who)
    edit person = @people[who]
    if person.facts.stage is not :supervised(_) | :working_alone { continue }

    made = person.next_output(skill)
    person.last_made = made
    person.shifts_worked += 1
    report.recruit_output += made
    report.net_output += made
    if person.facts.stage is :working_alone {
      person.facts.solo_shifts += 1
      if made < skill.capable_rate { report.learning += 1 } else { report.capable += 1 }
    } else {
      person.facts.supervised_shifts += 1
      report.trainees += 1
    }
  }

  report
}

fn Model.run_day(edit self, newcomers: [Recruit]) -> List<ShiftReport> {
  @day += 1
  @weekday = if @weekday == 6 { 0 } else { @weekday + 1 }
  @finish_yesterday()
  for newcomer in newcomers {
    facts = Recruit {
      ..newcomer,
      applied_on: @day,
      days_taught: 0,
      supervised_shifts: 0,
      solo_shifts: 0,
    }

    @people.push(Person { facts })
    @put(@people.size - 1, :waiting(:screening))
  }

  @book()
  @teach()
  @wait()
  List.filled_by(@plan.shifts.size, shift => @work(shift))
}

// Returns why the move can't be made, or makes it. Each step has one queue for all the crews, so
// someone who is waiting stays where they are in it.
fn Model.move(edit self, who: Size, crew: Size) -> BadMove? {
  if who >= @people.size { return :unknown_recruit(who) }
  if crew >= @plan.crews.size { return :unknown_crew(crew) }
  if @people[who].facts.stage is :left(_) { return :has_left(who) }
  if @crew(who).skill != @plan.crews[crew].skill { return :another_skill(crew) }

  if @people[who].facts.crew != crew and @people[who].facts.stage is :supervised(_) {
    if @is_done(who) {
      @sign_off(who)
    } else {
      to = @coach_for(who, crew) else return :no_mentor_with_room(crew)
      @hand_over(who, to)
    }
  }

  @people[who].facts.crew = crew
  none
}

fn Model.free_places(self, coach: Coach) -> Int {
  limit = @plan.skills[@plan.crews[coach.id.crew].skill].trainee_limit
  limit - coach.trainees.count(trainee => not @is_done(trainee))
}

// Lists the crew's free places, by position in `coaches`. The trainee gets the first, if there's
// one to spare once the earlier applicants in the queue have theirs.
fn Model.coach_for(self, who: Size, crew: Size) -> Size? {
  var places = List<Size>()
  for at, coach in @coaches {
    if coach.id.crew == crew { places.grow_by(@free_places(coach), at) }
  }

  ahead = @queues[:mentoring].count(other => other < who and @people[other].facts.crew == crew)
  if places.size > ahead { places[0] } else { none }
}

fn Model.hand_over(edit self, who: Size, to: Size) {
  @leave_coach(who)
  @coaches[to].trainees.push(who)
  @people[who].facts.stage = :supervised(@coaches[to].id)
  if @coaches[to].trainees.size > @skill(who).trainee_limit {
    @sign_off(@coaches[to].trainees.filter(trainee => @is_done(trainee)).sorted()[0])
  }
}

// Has a finished trainee work alone from tomorrow.
fn Model.sign_off(edit self, who: Size) {
  @leave_coach(who)
  @people[who].facts.stage = :working_alone
  @people[who].facts.since = @day + 1
}

fn Model.leave_coach(edit self, who: Size) {
  for edit coach in @coaches { coach.trainees.retain(other => other != who) }
}

// Goes through a crew's recruits after the day's work.
fn Model.roll_call(self, crew: Size) -> CrewReport {
  worked = @plan.crews[crew].working_days[@weekday]
  skill = @plan.skills[@plan.crews[crew].skill]
  var pipeline = Pipeline {}, capable_recruits = 0
  for person in @people {
    if person.facts.crew != crew { continue }
    match person.facts.stage {
      :waiting(:screening) => pipeline.waiting_for_screening += 1
      :waiting(:class) => pipeline.waiting_for_class += 1
      :waiting(:mentoring) => pipeline.waiting_for_mentor += 1
      :in_screening => pipeline.in_screening += 1
      :in_class(_) => pipeline.in_class += 1
      :supervised(_) => pipeline.supervised += 1
      :left(:failed_screening) => pipeline.failed_screening += 1
      :left(:gave_up(_)) => pipeline.gave_up += 1
      :working_alone => {
        pipeline.working_alone += 1
        rate = if worked { person.last_made } else { person.next_output(skill) }
        if rate >= skill.capable_rate { capable_recruits += 1 }
      }
    }
  }

  CrewReport { worked, pipeline, capable_recruits }
}

// Counts the capable people who worked in a need's shift and skill today.
fn Model.fill(self, need: Need) -> NeedReport {
  var capable = 0
  for at, crew in @plan.crews {
    if crew.shift != need.shift or crew.skill != need.skill or not crew.working_days[@weekday] {
      continue
    }

    capable += crew.experienced
    capable += @people.count(
      person => person.facts.crew == at
        and person.facts.stage is :working_alone
        and person.last_made >= @plan.skills[crew.skill].capable_rate
    )
  }

  NeedReport { capable, shortfall: u32(max(need.wanted[@weekday] - capable, 0)) }
}

fn Model.delay(self, step: Step) -> Int { @days_lost.get(step) else 0 }

// Runs a day on both, and returns the library's report.
fn compare_a_day(
  edit warehouse: Warehouse,
  edit model: Model,
  arrivals: [Applicants],
) -> DayReport {
  report = warehouse.run_day(arrivals)
  roster = warehouse.roster()
  newcomers = roster[model.people.size..]
  expect newcomers.map(newcomer => newcomer.crew).sorted()
    == arrivals.flat_map(group => List.filled(group.count, group.crew)).sorted()

  shifts = model.run_day(newcomers)
  expect roster == model.people.map(person => person.facts)
  expect report.day == model.day and report.shifts == shifts
  expect report.net_output == shifts.sum(shift => shift.net_output)
  expect report.crews == List.filled_by(model.plan.crews.size, crew => model.roll_call(crew))
  expect report.needs == model.plan.needs.map(need => model.fill(need))
  delay = report.delay
  expect [delay.screening, delay.class, delay.mentoring] == Step.all.map(step => model.delay(step))
  closed = report.closed_delay
  expect [closed.screening, closed.class, closed.mentoring]
    == Step.all.map(step => model.closed_days_lost.get(step) else 0)

  worst = Step.all.sorted_by(step => -model.delay(step))[0]
  expect report.bottleneck == if model.delay(worst) == 0 { none } else { some(worst) }
  report
}

// Asks both for a move, which may name a recruit or a crew that's just out of range.
fn compare_a_move(edit warehouse: Warehouse, edit model: Model, edit rng: random.Rng) {
  // Trainees are few, and have the most that can go wrong, so they're picked more often.
  trainees = model.coaches.flat_map(coach => coach.trainees)
  anyone = rng.below(model.people.size + 1)
  who: Size = if rng.below(3) == 0 { rng.choice(trainees) else anyone } else { anyone }
  crew = rng.below(model.plan.crews.size + 1)

  var refusal: BadMove? = none
  warehouse.move_recruit(who, crew) catch reason { refusal = reason }
  expect refusal == model.move(who, crew)
  expect warehouse.roster() == model.people.map(person => person.facts)
}

// Tries a random plan with all seven days open and worked, then with rotas, and then with moves
// too.
fn compare_a_season(edit rng: random.Rng, scale: Scale) {
  var plan = random_plan(edit rng, scale)
  compare_each_day(plan, edit rng, scale)
  add_rotas(edit plan, edit rng, scale)
  compare_each_day(plan, edit rng, scale)
  compare_each_day(plan, edit rng, scale, moves_per_day: 4)
}

fn compare_each_day(plan: Plan, edit rng: random.Rng, scale: Scale, moves_per_day: Int = 0) {
  var warehouse = Warehouse.new(plan), model = Model.new(plan)
  for _ in 0..scale.days {
    _ = compare_a_day(edit warehouse, edit model, random_arrivals(edit rng, plan, scale))
    for _ in 0..moves_per_day { compare_a_move(edit warehouse, edit model, edit rng) }
  }
}

test "each day of a random season agrees with the model" (seed: u64) {
  var rng = random.new(seed)
  for _ in 0..5 { compare_a_season(edit rng, cramped) }
}

test "so does each day of a full-size season" (seed: u64) {
  set_time_limit(120s)
  var rng = random.new(seed)
  compare_a_season(edit rng, full_size)
}

test "so does each day of a long, slow one" (seed: u64) {
  set_time_limit(120s)
  var rng = random.new(seed)
  compare_a_season(edit rng, drawn_out)
}

test "so does a surge that swamps every step" {
  set_time_limit(120s)
  skill = Skill {
    ..picking(),
    class_size: 20,
    class_days: 5,
    supervised_shifts: 8,
    learning_curve: List.filled_by(45, at => u32(2 * at)),
  }

  plan = Plan {
    ..small_plan(),
    skills: [skill, Skill { ..skill, class_days: 7, supervised_shifts: 12 }],
    crews: List.filled_by(4, at => Crew {
      shift: at / 2,
      skill: at % 2,
      experienced: 60,
      mentors: 12,
    }),
    screenings_per_day: 60,
    pass_percent: 80,
    trainers: 6,
    patience: Patience { min_days: 10, max_days: 40 },
  }

  var warehouse = Warehouse.new(plan), model = Model.new(plan)
  surge = List.filled_by(4, crew => Applicants { crew, count: 400 })
  var report = compare_a_day(edit warehouse, edit model, surge)
  while report.day < 90 { report = compare_a_day(edit warehouse, edit model, []) }

  // The season has to get this far, or it wouldn't try long queues and the end of the curve.
  roster = warehouse.roster()
  for step in Step.all {
    expect model.delay(step) > 6000 and roster.any(each => each.stage == :left(:gave_up(step)))
  }

  expect roster.any(each => each.solo_shifts > skill.learning_curve.size)
}
