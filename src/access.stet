// Who may see and do what. Queries and mutations get their rows from these functions, and don't
// test the user themselves.
import calls
import server/backend { User }
import server/private_rows { Private }
import ../share/languages { Language, Ranking }
import ./demand { Group }
import ./paragraphs { Paragraph, Version }
import ./roles { Role }
import ./state { Notice, Preference, State }

// ## Roles

pub type Action = translate | write_notices | manage_people

table lowest_role(action: Action) -> Role {
  :translate     => :translator
  :write_notices => :editor
  :manage_people => :admin
}

fn may(rank: Int, action: Action) -> Bool { rank >= lowest_role(action).rank() }

// The page draws its links from this, so that it offers only what the server would allow.
pub fn allowed(user: User) -> List<Action> { Action.all.filter(action => may(user.role, action)) }

// A query passes `user.role` as the rank. A mutation passes `tx.role`, which is the one that the
// store's rules are proved by.
pub fn permit(rank: Int, action: Action) {
  if not may(rank, action) { fail calls.forbidden(refusal(action)) }
}

table refusal(action: Action) -> Str {
  :translate     => "Only translators and editors can do that. An admin can make you one."
  :write_notices => "Only editors can do that. An admin can make you one."
  :manage_people => "Only admins can do that."
}

// ## Notices

pub fn may_see(rank: Int, found: Notice) -> Bool {
  found.stage is :published
    or (found.is_open() and may(rank, :translate))
    or may(rank, :write_notices)
}

// The same rule as the table in NOTES.md gives it, for claims.
pub spec fn may_translate(rank: Int, found: Notice?) -> Bool {
  found is some(it)
    and (rank >= Role.editor.rank()
      or (rank >= Role.translator.rank() and it.is_with_translators()))
}

const no_such_notice = "That notice isn't on the board. It may have been taken down."

pub fn notice(db: State, rank: Int, id: Str, action: Action) -> Notice {
  permit(rank, action)
  if db.notices.get(id) is some(found) and may_see(rank, found) { return found }
  fail calls.not_found(no_such_notice)
}

// This is what anyone may see, even a visitor.
pub fn published_notice(db: State, id: Str) -> Notice {
  if db.notices.get(id) is some(found) and found.stage is :published { return found }
  fail calls.not_found(no_such_notice)
}

// Each with its id, in the order of those.
pub fn visible_notices(db: State, rank: Int) -> List<(Text, Notice)> {
  db.notices.all().to_list().filter(row => may_see(rank, row.1))
}

pub fn paragraph(db: State, rank: Int, notice_id: Str, id: Str, action: Action) -> Paragraph {
  claim if succeeds {
    db.paragraphs.row((notice_id, id)) is some(row) and identical(row, result)
  }

  claim if succeeds {
    rank >= Role.editor.rank() or db.notices.row(notice_id)?.is_with_translators() == true
  }

  _ = notice(db, rank, notice_id, action)
  db.paragraphs.get((notice_id, id))
    else fail calls.not_found("An editor has removed that paragraph.")
}

// The keys of the paragraphs whose latest text is this, in the notices that they may see.
pub fn paragraphs_saying(db: State, rank: Int, text: Str) -> List<(Text, Text)> {
  claim every key: (Text, Text) {
    result.has(key)
      == (db.paragraphs.row(key) is some(saved)
        and saved.original() == text
        and db.notices.row(key.0) is some(found)
        and may_see(rank, found))
  }

  db.paragraphs
    .all_with_key(it => it.original, text)
    .keys()
    .filter(key => db.notices.get(key.0) is some(found) and may_see(rank, found))
}

// Whether someone who may see a paragraph may also read this version of it.
pub fn may_read(rank: Int, found: Paragraph, version: Version) -> Bool {
  claim result == (rank >= Role.editor.rank() or not found.for_editors.has(version))

  may(rank, :write_notices) or not found.for_editors.has(version)
}

// ## Rankings
// The languages that someone speaks say a lot about who they are, so those rows are private.

pub fn own_ranking(db: State, user: User) -> Ranking {
  stored = db.rankings.get(user.id) else return []
  own(user, stored)?.ranking else []
}

// How many readers have each ranking. This is the only way to anyone else's, and it gives no ids.
pub fn audience(db: State, user: User) -> List<Group> {
  claim succeeds == (user.role >= Role.translator.rank())
  claim if succeeds { demand.stands_for(result, saved_rankings(db)) }
  claim if succeeds { demand.reaches_as_many(result, saved_rankings(db)) }

  permit(user.role, :translate)
  var rankings = List<List<Language>>()
  rows = db.rankings.all().to_list()
  for at, (_, stored) in rows {
    invariant rankings == rankings_of(rows[..at])

    preference = stored.read(private_rows.read_as(stored.owner)) else panic("that's its owner")
    if not preference.ranking.is_empty() { rankings.push(preference.ranking) }
  }

  demand.grouped(rankings)
}

// One for each account that has ranked a language.
pub spec fn saved_rankings(db: State) -> [List<Language>] { rankings_of(db.rankings.entries()) }

spec fn rankings_of(rows: [(Text, Private<Preference>)]) -> [List<Language>] {
  rows
    .map(row => row.1.read(private_rows.read_as(row.1.owner))?.ranking else [])
    .filter(it => not it.is_empty())
}

// Returns none if the row is someone else's.
pub fn own<T>(user: User, stored: Private<T>) -> read T? {
  from stored

  claim if result is not none { stored.owner == user.id }

  stored.read(private_rows.read_as(user.id))
}
