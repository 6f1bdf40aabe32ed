// Who may see and do what. Queries and mutations get their rows from these functions, and don't
// test the user themselves.
import calls
import server/backend { User }
import server/private_rows { Private }
import ../share/languages { Language, Ranking }
import ./demand { Group }
import ./paragraphs { Paragraph, Version }
import ./roles { Role }
import ./state { Notice, Preference, State }

// ## Roles

pub type Action = translate | write_notices | manage_people

table lowest_role(action: Action) -> Role {
  :translate     => :translator
  :write_notices => :editor
  :manage_people => :admin
}

fn may(rank: Int, action: Action) -> Bool { rank >= lowest_role(action).rank() }

// The page draws its links from this, so that it offers only what the server would allow.
pub fn allowed(user: User) -> List<Action> { Action.all.filter(action => may(user.role, action)) }

// A query passes `user.role` as the rank. A mutation passes `tx.role`, which is the one that the
// store's rules are proved by.
pub fn permit(rank: Int, action: Action) {
  if not may(rank, action) { fail calls.forbidden(refusal(action)) }
}

table refusal(action: Action) -> Str {
  :translate     => "Only translators and editors can do that. An admin can make you one."
  :write_notices => "Only editors can do that. An admin can make you one."
  :manage_people => "Only admins can do that."
}

// ## Notices

fn may_see(rank: Int, found: Notice) -> Bool {
  found.stage is :published
    or (found.opened_at is not none and may(rank, :translate))
    or may(rank, :write_notices)
}

// The same rule as the table in NOTES.md gives it, for claims.
pub spec fn may_translate(rank: Int, found: Notice?) -> Bool {
  found is some(it)
    and (rank >= Role.editor.rank()
      or (rank >= Role.translator.rank() and it.is_with_translators()))
}

const no_such_notice = "That notice isn't on the board. It may have been taken down."

pub fn notice(db: State, rank: Int, id: Str, action: Action) -> Notice {
  permit(rank, action)
  if db.notices.get(id) is some(found) and may_see(rank, found) { return found }
  fail calls.not_found(no_such_notice)
}

pub fn paragraph(db: State, rank: Int, notice_id: Str, id: Str, action: Action) -> Paragraph {
  claim if succeeds {
    db.paragraphs.row((notice_id, id)) is some(row) and identical(row, result)
  }

  claim if succeeds {
    rank >= Role.editor.rank() or db.notices.row(notice_id)?.is_with_translators() == true
  }

  _ = notice(db, rank, notice_id, action)
  db.paragraphs.get((notice_id, id))
    else fail calls.not_found("An editor has removed that paragraph.")
}

// The keys of the paragraphs whose latest text is this, in the notices that they may see.
pub fn paragraphs_saying(db: State, rank: Int, text: Str) -> List<(Text, Text)> {
  claim every key: (Text, Text) {
    result.has(key)
      == (db.paragraphs.row(key) is some(saved)
        and saved.original() == text
        and db.notices.row(key.0) is some(found)
        and may_see(rank, found))
  }

  db.paragraphs
    .all_with_key(it => it.original, text)
    .keys()
    .filter(key => db.notices.get(key.0) is some(found) and may_see(rank, found))
}

// Whether someone who may see a paragraph may also read this version of it.
pub fn may_read(rank: Int, found: Paragraph, version: Version) -> Bool {
  claim result == (rank >= Role.editor.rank() or not found.for_editors.has(version))

  may(rank, :write_notices) or not found.for_editors.has(version)
}

// A notice with its paragraphs and their ids, in order. The heading is the first.
pub type WholeNotice {
  pub readonly id: Text,
  pub readonly notice: Notice,
  pub readonly paragraphs: List<(Text, Paragraph)>,
  pub readonly phones_agree: Bool,
}
  claim if @phones_agree {
    every entry in @paragraphs { entry.1.phones_agree() }
  }

// It's the saved notice, with each of its saved paragraphs in its place.
pub spec fn WholeNotice.is_saved_in(self, db: State) -> Bool {
  db.notices.row(@id) == @notice
    and @paragraphs.size == @notice.body_ids.size + 1
    and every number, entry in @paragraphs {
      entry.0 == @notice.id_at(number)
        and db.paragraphs.row((@id, entry.0)) is some(row)
        and identical(row, entry.1)
    }
}

pub fn WholeNotice.heading(self) -> read Paragraph { @paragraphs[0].1 }

pub fn whole_notice(db: State, rank: Int, id: Str, action: Action) -> WholeNotice {
  with_paragraphs(db, id, notice(db, rank, id, action))
}

pub fn whole_notices(db: State, rank: Int, action: Action) -> List<WholeNotice> {
  permit(rank, action)
  visible_notices(db, rank)
}

pub fn published_notice(db: State, id: Str) -> WholeNotice {
  claim succeeds == (db.notices.row(id)?.stage == :published)
  claim if succeeds { result.notice.stage is :published }
  claim if succeeds { result.id == id and result.is_saved_in(db) }

  if db.notices.get(id) is some(found) and found.stage is :published {
    return with_paragraphs(db, id, found)
  }

  fail calls.not_found(no_such_notice)
}

pub fn published_notices(db: State) -> List<WholeNotice> {
  claim every whole in result { whole.notice.stage is :published and whole.is_saved_in(db) }
  claim lists_each_published_once(db, result.map(it => it.id))
  claim every at in 1..result.size { may_precede(result[at - 1].notice, result[at].notice) }

  visible_notices(db, Role.reader.rank())
}

pub spec fn lists_each_published_once(db: State, ids: [Text]) -> Bool {
  (every id: Text { ids.has(id) == (db.notices.row(id)?.stage == :published) })
    and every i in 0..ids.size {
      every j in 0..i { ids[i] != ids[j] }
    }
}

// The board, and then the open notices: those due soonest, and otherwise the last opened.
pub fn notices_to_translate(db: State) -> List<WholeNotice> {
  claim every whole in result { whole.notice.is_with_translators() and whole.is_saved_in(db) }
  claim lists_each_to_translate_once(db, result.map(it => it.id))

  var wholes = visible_notices(db, Role.translator.rank())
  wholes.sort_by(whole => place_in_line(whole.notice))
  wholes
}

fn place_in_line(found: Notice) -> (Int, Int, Int) {
  opened_at = found.opened_at else return (0, 0, 0)
  if found.goes_up_at is some(up) { (1, up.ms(), -opened_at.ms()) } else { (2, 0, -opened_at.ms()) }
}

pub spec fn lists_each_to_translate_once(db: State, ids: [Text]) -> Bool {
  (every id: Text {
    ids.has(id) == (db.notices.row(id)?.is_with_translators() == true)
  })
    and every i in 0..ids.size {
      every j in 0..i { ids[i] != ids[j] }
    }
}

// Urgent notices come first, and then the newest.
pub spec fn may_precede(first: Notice, second: Notice) -> Bool {
  if first.is_urgent == second.is_urgent {
    first.stage_began.ms() >= second.stage_began.ms()
  } else {
    first.is_urgent
  }
}

fn visible_notices(db: State, rank: Int) -> List<WholeNotice> {
  rows = visible_rows(db, rank)
  var found = List<WholeNotice>()
  for at, (id, saved) in rows {
    invariant found.size == at and every i in 0..at {
      found[i].id == rows[i].0 and found[i].notice == rows[i].1 and found[i].is_saved_in(db)
    }

    found.push(with_paragraphs(db, id, saved))
  }

  found
}

fn visible_rows(db: State, rank: Int) -> List<(Text, Notice)> {
  claim every row in result { db.notices.row(row.0) == row.1 and may_see(rank, row.1) }
  claim every id: Text {
    if db.notices.row(id) is some(saved) and may_see(rank, saved) {
      any row in result { row.0 == id }
    }
  }

  claim every i in 0..result.size {
    every j in 0..i { result[i].0 != result[j].0 }
  }

  claim every at in 1..result.size { may_precede(result[at - 1].1, result[at].1) }

  var rows = db.notices.all().to_list().filter(row => may_see(rank, row.1))
  rows.reverse()
  rows.sort_by(row => (not row.1.is_urgent, -row.1.stage_began.ms()))
  rows
}

fn with_paragraphs(db: State, notice_id: Str, found: Notice) -> WholeNotice {
  claim result.id == notice_id and result.notice == found
  claim if db.notices.row(notice_id) == found { result.is_saved_in(db) }

  var in_order = List<(Text, Paragraph)>()
  for number, id in found.paragraph_ids() {
    invariant in_order.size == number and every at, entry in in_order { entry.0 == found.id_at(at) }
    invariant every entry in in_order {
      db.paragraphs.row((notice_id, entry.0)) is some(row) and identical(row, entry.1)
    }

    saved = db.paragraphs.get((notice_id, id)) else panic("a notice's paragraphs are saved with it")
    in_order.push((id, saved))
  }

  phones_agree = db.phones_agree_in(notice_id)
  WholeNotice { id: notice_id, notice: found, paragraphs: in_order, phones_agree }
}

// ## Rankings
// The languages that someone speaks say a lot about who they are, so those rows are private.

pub fn own_ranking(db: State, user: User) -> Ranking {
  stored = db.rankings.get(user.id) else return []
  own(user, stored)?.ranking else []
}

// How many readers have each ranking. This is the only way to anyone else's, and it gives no ids.
pub fn audience(db: State, user: User) -> List<Group> {
  claim succeeds == (user.role >= Role.translator.rank())
  claim if succeeds { demand.stands_for(result, saved_rankings(db)) }
  claim if succeeds { demand.reaches_as_many(result, saved_rankings(db)) }

  permit(user.role, :translate)
  var rankings = List<List<Language>>()
  rows = db.rankings.all().to_list()
  for at, (_, stored) in rows {
    invariant rankings == rankings_of(rows[..at])

    preference = stored.read(private_rows.read_as(stored.owner)) else panic("that's its owner")
    if not preference.ranking.is_empty() { rankings.push(preference.ranking) }
  }

  demand.grouped(rankings)
}

// One for each account that has ranked a language.
pub spec fn saved_rankings(db: State) -> [List<Language>] { rankings_of(db.rankings.entries()) }

spec fn rankings_of(rows: [(Text, Private<Preference>)]) -> [List<Language>] {
  rows
    .map(row => row.1.read(private_rows.read_as(row.1.owner))?.ranking else [])
    .filter(it => not it.is_empty())
}

// Returns none if the row is someone else's.
pub fn own<T>(user: User, stored: Private<T>) -> read T? {
  from stored

  claim if result is not none { stored.owner == user.id }

  stored.read(private_rows.read_as(user.id))
}
