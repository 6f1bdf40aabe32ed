// Joining, signing in, and a user's own account.
import calls
import server/backend { Password, Session, User }
import server/private_rows { Private }
import ../share/joining { anyone_may_join }
import ../share/languages { Ranking }
import ./access
import ./account_mail
import ./roles { Role }
import ./state { database, Preference, State }

pub type UserName = state.UserName
pub type Action = access.Action

pub fn name_of(db: State, user_id: Str) -> Text { db.names.get(user_id) else "" }

// Who is looking at the page.
pub data Viewer { name: Text, role: Role, allowed: List<Action> }

// A visitor gets none.
export query viewer(user: User?, db: State) -> Viewer? by anyone {
  member = try user
  role = roles.with_rank(member.role)
  Viewer { name: name_of(db, member.id), role, allowed: access.allowed(member) }
}

// The page calls this twice: the first call mails a code, and the second brings it. Without that, a
// stranger could take someone's address, and be given their records by staff who go by it.
// `ranking` is what they chose as a visitor.
export mutation join(
  edit session: Session,
  name: UserName,
  email: Text,
  password: Password,
  code: Text?,
  ranking: Ranking = [],
) by anyone {
  safe to repeat

  if not anyone_may_join { fail calls.forbidden("You need an invitation to join.") }
  account_mail.check_can_send()
  backend.sign_up_with_code(edit session, email, password, code, database, (draft, user) => {
    draft.state.names.insert(user.id, name)
    draft.state.rankings.put(user.id, Private(user.id, Preference { ranking }))
  })
}

export mutation sign_in(edit session: Session, email: Text, password: Password) by anyone {
  safe to repeat

  backend.sign_in(edit session, email, password, database)
}

export mutation change_password(
  edit session: Session,
  user: User,
  old_password: Password,
  new_password: Password,
) {
  backend.change_password(edit session, user, old_password, new_password, database, (_, _) => {})
}
