// Moves a recruit to another crew, between days.

import ./booking { first_mentor_with_room }
import ./plan { CheckedPlan }
import ./recruit { Recruit }

// Why a move can't be made. Each case has the position of the recruit or the crew that was asked
// for, and if several apply, the first is given.
pub type BadMove =
  | unknown_recruit(recruit: Size)
  | unknown_crew(crew: Size)
  | has_left(recruit: Size)
  | another_skill(crew: Size)
  // The recruit is a trainee, and none of the crew's mentors can take one more.
  | no_mentor_with_room(crew: Size)

BadMove is Shown {
  fn text(self) -> Text {
    match self {
      :unknown_recruit(recruit) => "the roster has no recruit {recruit}"
      :unknown_crew(crew) => "the plan has no crew {crew}"
      :has_left(recruit) => "recruit {recruit} has left"
      :another_skill(crew) => "crew {crew} is in another skill"
      :no_mentor_with_room(crew) => "crew {crew} has no mentor with room for another trainee"
    }
  }
}

// Returns the record that the recruit at position `who` has once they're in `crew`.
pub fn moved_record(recruits: [Recruit], plan: CheckedPlan, who: Size, crew: Size) -> Recruit
    fails BadMove {
  proved require every recruit in recruits { recruit.crew < plan.crews.size }

  recruit = recruits.get(who) else fail :unknown_recruit(who)
  if crew >= plan.crews.size { fail :unknown_crew(crew) }
  if recruit.stage is :left(_) { fail :has_left(who) }
  if plan.crews[crew].skill != plan.crews[recruit.crew].skill { fail :another_skill(crew) }
  if crew == recruit.crew { return recruit }
  if recruit.stage is not :supervised(_) { return Recruit { ..recruit, crew } }

  // A trainee stays supervised, and their mentor has to be from their own crew.
  mentor = first_mentor_with_room(recruits, plan, crew) else fail :no_mentor_with_room(crew)
  Recruit { ..recruit, crew, stage: :supervised(mentor) }
}
