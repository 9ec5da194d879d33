// Why a crew that has a free place has a mentor who has one.

part of rules

// This is about the first `mentors` of the crew's mentors.
pub proof fn full_mentors_leave_no_place(
  mentors: Size,
  crew: Size,
  recruits: [Recruit],
  plan: CheckedPlan,
) {
  require crew < plan.crews.size

  spec limit = plan.skills[plan.crews[crew].skill].trainee_limit

  require every mentor: Mentor {
    if mentor.crew == crew and mentor.number < mentors {
      places_filled(mentor, recruits, plan) >= limit
    }
  }

  claim recruits.count(
    each => is_with_first_mentors(mentors, crew, each) and fills_a_place(each, plan)
  ) >= mentors * limit

  if mentors > 0 {
    number = mentors - 1
    full_mentors_leave_no_place(number, crew, recruits, plan)
    prove recruits.count(
      each => is_with_first_mentors(mentors, crew, each) and fills_a_place(each, plan)
    )
      == recruits.count(
        each => is_with_first_mentors(number, crew, each) and fills_a_place(each, plan)
      ) + places_filled(Mentor { crew, number }, recruits, plan)
  }
}
