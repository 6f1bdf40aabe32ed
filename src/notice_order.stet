// The order in which notices are listed: on the board and the desk, and for translators.
import ./state { Notice }

// Urgent notices come first, and then the newest.
pub spec fn may_precede(first: Notice, second: Notice) -> Bool {
  if first.is_urgent == second.is_urgent {
    first.stage_began.ms() >= second.stage_began.ms()
  } else {
    first.is_urgent
  }
}

// `rows` come in the order of their ids, which is the order in which they were drafted.
pub fn sort_for_board(edit rows: List<(Text, Notice)>) {
  // The sort is stable, so of those that went up together, this puts the last drafted first.
  rows.reverse()
  rows.sort_by(row => (not row.1.is_urgent, -row.1.stage_began.ms()))
}

// Turns are compared field by field, with false first. So published notices come first, and tie,
// which leaves them in the board's order. Open ones follow: those due soonest, and then those with
// no time. Of those that still tie, the last opened is first.
pub data Turn { is_open: Bool, has_no_time: Bool = false, due: Int = 0, staleness: Int = 0 }

Turn is Ordered

pub fn turn_to_translate(notice: Notice) -> Turn {
  opened_at = notice.opened_at else return Turn { is_open: false }
  Turn {
    is_open: true,
    has_no_time: notice.goes_up_at is none,
    due: notice.goes_up_at?.ms() else 0,
    staleness: -opened_at.ms(),
  }
}
