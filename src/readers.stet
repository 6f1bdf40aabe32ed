// The languages that a reader keeps on their account.
import server/backend { Tx, User }
import server/private_rows { Private }
import ../share/languages { Ranking }
import ./access
import ./state { Preference, State }

// A visitor gets none, since their ranking is on their device.
export query my_ranking(user: User?, db: State) -> Ranking? by anyone {
  claim succeeds and (result is none) == (user is none)
  claim if succeeds
      and user is some(reader)
      and result is some(ranking)
      and not ranking.is_empty() {
    db.rankings.row(reader.id) is some(stored) and access.own(reader, stored)?.ranking == ranking
  }

  access.own_ranking(db, try user)
}

export mutation rank(edit db: State, edit tx: Tx, ranking: Ranking) {
  db.rankings.put(tx.user_id, Private(tx.user_id, Preference { ranking }))
}
