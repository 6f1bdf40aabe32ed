// Who may see and do what. Queries and mutations get their rows from these functions, and don't
// test the user themselves.
import server/backend { User }
import server/private_rows { Private }
import ../share/languages { Ranking }
import ./roles { Role }
import ./state { State }

// ## Roles

pub type Action = translate | write_notices | manage_people

table lowest_role(action: Action) -> Role {
  :translate     => :translator
  :write_notices => :editor
  :manage_people => :admin
}

fn may(rank: Int, action: Action) -> Bool { rank >= lowest_role(action).rank() }

// The page draws its links from this, so that it offers only what the server would allow.
pub fn allowed(user: User) -> List<Action> { Action.all.filter(action => may(user.role, action)) }

// ## Rankings
// The languages that someone speaks say a lot about who they are, so those rows are private.

pub fn own_ranking(db: State, user: User) -> Ranking {
  stored = db.rankings.get(user.id) else return []
  own(user, stored)?.ranking else []
}

// Returns none if the row is someone else's.
pub fn own<T>(user: User, stored: Private<T>) -> read T? {
  from stored

  claim if result is not none { stored.owner == user.id }

  stored.read(private_rows.read_as(user.id))
}
