// Updating gives the same rows and faults as rebuilding.
//
// A new state follows any log, and a run only publishes one that follows it and is up to date. So
// by this lemma, it makes no difference how many runs it took to reach a place in the feed.
import ./feed
import ./folder { State }
import ./ledger
import ./rating { Rating }
import ./rating_server
import ./screening { Fault }

pub spec fn were_served(log: [feed.Entry], ratings: Map<Text, Rating>) -> Bool {
  feed.was_served(log) and rating_server.was_served(ratings)
}

pub spec fn is_up_to_date(state: State, log: [feed.Entry], ratings: Map<Text, Rating>) -> Bool {
  state.follows(log) and state.ledger.is_settled(ratings)
}

pub proof fn updating_matches_rebuilding(
  updated: State,
  rebuilt: State,
  log: [feed.Entry],
  ratings: Map<Text, Rating>,
) {
  require is_up_to_date(updated, log, ratings), is_up_to_date(rebuilt, log, ratings)
  require updated.position.sequence == rebuilt.position.sequence
  claim updated.ledger.rows() == rebuilt.ledger.rows()
  claim if updated.run_date == rebuilt.run_date {
    updated.published_rows() == rebuilt.published_rows()
  }

  claim every id: Text, fault: Fault {
    updated.ledger.has_fault(id, fault) == rebuilt.ledger.has_fault(id, fault)
  }

  feed.same_log_gives_same_readings(updated.ledger, rebuilt.ledger, log, updated.position.sequence)
  ledger.same_readings_give_same_rows(updated.ledger, rebuilt.ledger, ratings)
}
