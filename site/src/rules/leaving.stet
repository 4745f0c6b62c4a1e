// What each term gives someone on their last day of work.
import ./plan { Plan }
import ./terms { LeavingTerm, ShareCount }

// What a term owes beyond the installments that have fallen due, or none if it releases nothing.
pub fn owed_ahead(plan: Plan, term: LeavingTerm, clock: Int) -> ShareCount? {
  owed = match term {
    :forfeit => return none
    :everything => plan.terms.shares
  }

  owed - plan.total_by(clock)
}
