// The times at which a notice goes up and comes down: setting them, and acting on them.
import calls { Edit, Seen }
import server/backend { Tx }
import server/jobs
import server/rules
import server/saved_state { Operator }
import ../share/south_african_time { ClockTime, Times, to_moment }
import ./access
import ./desk { Outline }
import ./drafts
import ./roles { Role }
import ./state { database, Notice, State, the_server }

// Both times are saved together, so that an editor can move them past each other in one go.
export mutation set_times(
  edit db: State,
  edit tx: Tx,
  seen: Seen<Outline>,
  times: Edit<Times>,
) -> Times {
  spec was = (old db).notices.row(seen.value.id)

  claim succeeds
    == (tx.role >= Role.editor.rank()
      and was is some(earlier)
      and times.over(earlier.times()) returns wanted
      and are_in_order(earlier, wanted, tx.now)
      and (not is_new(wanted.goes_up, earlier.goes_up_at)
        or desk.as_seen(old db, tx, seen) returns _))

  // Nothing else changes, so a time doesn't open a notice.
  claim if succeeds {
    was is some(earlier)
      and times.over(earlier.times()) == result
      and db.notices.row(seen.value.id) == Notice {
        ..earlier,
        goes_up_at: result.goes_up.map(to_moment),
        comes_down_at: result.comes_down.map(to_moment),
      }
  }

  notice = access.notice(db, tx.role, seen.value.id, :write_notices)
  typed = times.over(notice.times())
  (goes_up_at, comes_down_at) = (typed.goes_up.map(to_moment), typed.comes_down.map(to_moment))

  if goes_up_at is some(up) and goes_up_at != notice.goes_up_at {
    desk.check_is_off_the_board(desk.as_seen(db, tx, seen))
    if up <= tx.now {
      fail calls.invalid("The time to go up has to be in the future.", field: "goes_up")
    }
  }

  if comes_down_at is some(down) {
    if comes_down_at != notice.comes_down_at and down <= tx.now {
      fail calls.invalid("The time to come down has to be in the future.", field: "comes_down")
    }

    if goes_up_at is some(up) and down <= up {
      fail calls.invalid(
        "The time to come down has to be after the time to go up.",
        field: "comes_down",
      )
    }
  }

  db.notices.put(seen.value.id, Notice { ..notice, goes_up_at, comes_down_at })
  typed
}

spec fn are_in_order(notice: Notice, wanted: Times, now: Moment) -> Bool {
  (wanted.goes_up is not some(up)
      or not is_new(up, notice.goes_up_at)
      or (to_moment(up) > now and notice.stage is not :published))
    and (wanted.comes_down is not some(down)
      or not is_new(down, notice.comes_down_at)
      or to_moment(down) > now)
    and ((wanted.goes_up, wanted.comes_down) is not (some(first), some(last))
      or to_moment(first) < to_moment(last))
}

spec fn is_new(wanted: ClockTime?, saved: Moment?) -> Bool {
  wanted is some(shown) and saved != to_moment(shown)
}

// ## When a time comes

// Runs before the server takes requests, for the times that passed while it was stopped.
pub fn act_on_missed_times(operator: Operator) {
  for id in database.state().notices.all_by(it => it.next_time.index).through(Clock.now()).keys() {
    database.change(rules.no_caller(), (db, tx) => act_on_times(edit db, edit tx, operator, id))
  }
}

// Runs until the server stops.
pub fn keep_times(operator: Operator) {
  jobs.when_due(
    database,
    db => db.notices.times(it => it.next_time),
    (db, tx, id) => { act_on_times(edit db, edit tx, operator, id) },
  )
}

fn act_on_times(edit db: State, edit tx: Tx, operator: Operator, id: Str) {
  claim if succeeds {
    (old db).notices.row(id) is some(was)
      and db.notices.row(id) is some(saved)
      and is_on_time(was, saved, tx.now)
  }

  claim if succeeds and db.notices.row(id)?.stage == :published {
    drafts.notice_was_shared(old db, db, id)
  }

  tx.act_for(operator, the_server)
  tx.allow_when_full()  // It adds no text, and a warning that's over has to come down.
  notice = db.notices.get(id) else panic("a notice that's due is saved")
  drafts.save_notice(edit db, id, as_of(notice, tx.now))
}

// No time is left that has come, and the notice is where the latest of them put it.
spec fn is_on_time(was: Notice, saved: Notice, now: Moment) -> Bool {
  went_up = was.goes_up_at is some(up) and up <= now
  was_up = went_up or was.stage is :published
  came_down = was.comes_down_at is some(down)
    and down <= now
    and was_up
    and not (went_up and was.goes_up_at is some(rose) and down <= rose)
  [saved.goes_up_at, saved.comes_down_at].all(it => it is not some(at) or at > now)
    and if came_down {
      saved.stage is :taken_down
        and saved.stage_began == was.comes_down_at
        and saved.opened_at is none
    } else if went_up {
      saved.stage is :published and saved.stage_began == was.goes_up_at
    } else {
      saved == Notice { ..was, comes_down_at: saved.comes_down_at }
    }
}

// What a notice has become by `now`, however late that's worked out.
fn as_of(take notice: Notice, now: Moment) -> Notice {
  if notice.goes_up_at is some(up) and up <= now { notice = notice.published(up) }
  if notice.comes_down_at is some(down) and down <= now {
    if notice.stage is :published { return notice.taken_down(down) }
    notice.comes_down_at = none
  }

  notice
}
