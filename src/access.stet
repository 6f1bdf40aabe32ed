// Who may see and do what. Queries and mutations get their rows from these functions, and don't
// test the user themselves.
import server/backend { User }
import server/private_rows { Private }
import ../share/languages { Ranking }
import ./state { State }

// ## Rankings
// The languages that someone speaks say a lot about who they are, so those rows are private.

pub fn own_ranking(db: State, user: User) -> Ranking {
  stored = db.rankings.get(user.id) else return []
  own(user, stored)?.ranking else []
}

// Returns none if the row is someone else's.
pub fn own<T>(user: User, stored: Private<T>) -> read T? {
  from stored

  claim if result is not none { stored.owner == user.id }

  stored.read(private_rows.read_as(user.id))
}
