// Who may see and do what. Queries and mutations get their rows from these functions, and don't
// test the user themselves.
import server/backend { User }
import ./state { Round, State }

pub fn is_host_of(user: User, round: Round) -> Bool { round.host_id == user.id }

fn may_see(user: User, round: Round) -> Bool {
  claim result == (round.stage != :draft or round.host_id == user.id)

  round.stage is :open | :closed or is_host_of(user, round)
}

// Every round that the user may see, with its id.
pub fn rounds(db: State, user: User) -> List<(Text, Round)> {
  db.rounds.all().to_list().filter(((_, round)) => may_see(user, round))
}
