// The times at which a notice goes up and comes down: setting them, and acting on them.
import calls { Edit, Seen }
import server/backend { Tx }
import server/jobs
import server/rules
import server/saved_state { Operator }
import ../share/south_african_time { ClockTime, from_moment, to_moment }
import ./access
import ./desk { Outline }
import ./drafts
import ./state { database, Notice, State, the_server }

pub data Times { goes_up: ClockTime?, comes_down: ClockTime? }

pub fn Times.new(notice: Notice) -> Times {
  Times {
    goes_up: notice.goes_up_at.map(from_moment),
    comes_down: notice.comes_down_at.map(from_moment),
  }
}

// Both times are saved together, so that an editor can move them past each other in one go.
export mutation set_times(
  edit db: State,
  edit tx: Tx,
  seen: Seen<Outline>,
  times: Edit<Times>,
) -> Times {
  notice = access.notice(db, tx.role, seen.value.id, :write_notices)
  typed = times.over(Times(notice))
  (goes_up_at, comes_down_at) = (typed.goes_up.map(to_moment), typed.comes_down.map(to_moment))

  if goes_up_at is some(up) and goes_up_at != notice.goes_up_at {
    desk.check_is_off_the_board(desk.as_seen(db, tx, seen))
    if up <= tx.now {
      fail calls.invalid("The time to go up has to be in the future.", field: "goes_up")
    }
  }

  if comes_down_at is some(down) {
    if comes_down_at != notice.comes_down_at and down <= tx.now {
      fail calls.invalid("The time to come down has to be in the future.", field: "comes_down")
    }

    if goes_up_at is some(up) and down <= up {
      fail calls.invalid(
        "The time to come down has to be after the time to go up.",
        field: "comes_down",
      )
    }
  }

  db.notices.put(seen.value.id, Notice { ..notice, goes_up_at, comes_down_at })
  typed
}

// ## When a time comes

// Runs before the server takes requests, for the times that passed while it was stopped.
pub fn catch_up(operator: Operator) {
  for id in database.state().notices.all_by(it => it.next_time.index).through(Clock.now()).keys() {
    database.change(rules.no_caller(), (db, tx) => act_on_times(edit db, edit tx, operator, id))
  }
}

// Runs until the server stops.
pub fn keep_times(operator: Operator) {
  jobs.when_due(
    database,
    db => db.notices.times(it => it.next_time),
    (db, tx, id) => { act_on_times(edit db, edit tx, operator, id) },
  )
}

fn act_on_times(edit db: State, edit tx: Tx, operator: Operator, id: Str) {
  tx.act_for(operator, the_server)
  tx.allow_when_full()  // It adds no text, and a warning that's over has to come down.
  notice = db.notices.get(id) else panic("a notice that's due is saved")
  drafts.save_notice(edit db, id, as_of(notice, tx.now))
}

// What a notice has become by `now`, however late that's worked out.
fn as_of(take notice: Notice, now: Moment) -> Notice {
  if notice.goes_up_at is some(up) and up <= now { notice = notice.published(up) }
  if notice.comes_down_at is some(down) and down <= now {
    if notice.stage is :published { return notice.taken_down(down) }
    notice.comes_down_at = none
  }

  notice
}
