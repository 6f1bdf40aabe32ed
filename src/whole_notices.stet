// Loads notices along with their paragraphs. access.stet says which the caller may have.
import ./access { Action, may_see }
import ./notice_order { may_precede }
import ./paragraphs { Paragraph }
import ./roles { Role }
import ./state { Notice, State }

// A notice with its paragraphs and their ids, in order. The heading is the first.
pub type WholeNotice {
  pub readonly id: Text,
  pub readonly notice: Notice,
  pub readonly paragraphs: List<(Text, Paragraph)>,
  pub readonly phones_agree: Bool,
}
  claim if @phones_agree {
    every entry in @paragraphs { entry.1.phones_agree() }
  }

// It's the saved notice, with each of its saved paragraphs in its place.
pub spec fn WholeNotice.is_saved_in(self, db: State) -> Bool {
  db.notices.row(@id) == @notice
    and @paragraphs.size == @notice.body_ids.size + 1
    and every number, entry in @paragraphs {
      entry.0 == @notice.id_at(number)
        and db.paragraphs.row((@id, entry.0)) is some(row)
        and identical(row, entry.1)
    }
}

pub fn WholeNotice.heading(self) -> read Paragraph { @paragraphs[0].1 }

pub fn one(db: State, rank: Int, id: Str, action: Action) -> WholeNotice {
  with_paragraphs(db, id, access.notice(db, rank, id, action))
}

pub fn all(db: State, rank: Int, action: Action) -> List<WholeNotice> {
  access.permit(rank, action)
  visible_to(db, rank)
}

pub fn one_published(db: State, id: Str) -> WholeNotice {
  claim succeeds == (db.notices.row(id)?.stage == :published)
  claim if succeeds { result.notice.stage is :published }
  claim if succeeds { result.id == id and result.is_saved_in(db) }

  with_paragraphs(db, id, access.published_notice(db, id))
}

pub fn all_published(db: State) -> List<WholeNotice> {
  claim every whole in result { whole.notice.stage is :published and whole.is_saved_in(db) }
  claim lists_each_published_once(db, result.map(it => it.id))
  claim every at in 1..result.size { may_precede(result[at - 1].notice, result[at].notice) }

  visible_to(db, Role.reader.rank())
}

pub spec fn lists_each_published_once(db: State, ids: [Text]) -> Bool {
  (every id: Text { ids.has(id) == (db.notices.row(id)?.stage == :published) })
    and every i in 0..ids.size {
      every j in 0..i { ids[i] != ids[j] }
    }
}

// The board, and then the open notices.
pub fn all_to_translate(db: State) -> List<WholeNotice> {
  claim every whole in result { whole.notice.is_with_translators() and whole.is_saved_in(db) }
  claim lists_each_to_translate_once(db, result.map(it => it.id))

  var wholes = visible_to(db, Role.translator.rank())
  wholes.sort_by(whole => notice_order.turn_to_translate(whole.notice))
  wholes
}

pub spec fn lists_each_to_translate_once(db: State, ids: [Text]) -> Bool {
  (every id: Text {
    ids.has(id) == (db.notices.row(id)?.is_with_translators() == true)
  })
    and every i in 0..ids.size {
      every j in 0..i { ids[i] != ids[j] }
    }
}

fn visible_to(db: State, rank: Int) -> List<WholeNotice> {
  rows = visible_rows(db, rank)
  var found = List<WholeNotice>()
  for at, (id, saved) in rows {
    invariant found.size == at and every i in 0..at {
      found[i].id == rows[i].0 and found[i].notice == rows[i].1 and found[i].is_saved_in(db)
    }

    found.push(with_paragraphs(db, id, saved))
  }

  found
}

fn visible_rows(db: State, rank: Int) -> List<(Text, Notice)> {
  claim every row in result { db.notices.row(row.0) == row.1 and may_see(rank, row.1) }
  claim every id: Text {
    if db.notices.row(id) is some(saved) and may_see(rank, saved) {
      any row in result { row.0 == id }
    }
  }

  claim every i in 0..result.size {
    every j in 0..i { result[i].0 != result[j].0 }
  }

  claim every at in 1..result.size { may_precede(result[at - 1].1, result[at].1) }

  var rows = access.visible_notices(db, rank)
  notice_order.sort_for_board(edit rows)
  rows
}

fn with_paragraphs(db: State, notice_id: Str, found: Notice) -> WholeNotice {
  claim result.id == notice_id and result.notice == found
  claim if db.notices.row(notice_id) == found { result.is_saved_in(db) }

  var in_order = List<(Text, Paragraph)>()
  for number, id in found.paragraph_ids() {
    invariant in_order.size == number and every at, entry in in_order { entry.0 == found.id_at(at) }
    invariant every entry in in_order {
      db.paragraphs.row((notice_id, entry.0)) is some(row) and identical(row, entry.1)
    }

    saved = db.paragraphs.get((notice_id, id)) else panic("a notice's paragraphs are saved with it")
    in_order.push((id, saved))
  }

  phones_agree = db.phones_agree_in(notice_id)
  WholeNotice { id: notice_id, notice: found, paragraphs: in_order, phones_agree }
}
