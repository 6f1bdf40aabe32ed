// The editors' desk, where notices are drafted, opened to translators, published and taken down.
import calls { Seen }
import fields
import unicode
import server/backend { Tx, User }
import ../share/languages { Language }
import ../share/south_african_time { Times }
import ./access
import ./choosing
import ./demand
import ./drafts
import ./paragraphs { Paragraph, Wording }
import ./roles { Role }
import ./state { max_paragraphs, Notice, stamp_of, State }
import ./whole_notices { WholeNotice }

pub type Stage = state.Stage

pub data Summary {
  key id: Text,
  title: Text,
  language: Language,
  stage: Stage,
  is_urgent: Bool,
  is_open: Bool,
  times: Times,
  complete_in: List<Language>,
  held_back: Int,  // How many translations are outdated or withdrawn, and haven't been redone.
}

pub Summary is fields.Fields

export query list(user: User, db: State) -> List<Summary> {
  claim succeeds == (user.role >= Role.editor.rank())

  whole_notices.all(db, user.role, :write_notices).map(summarize)
}

fn summarize(whole: WholeNotice) -> Summary {
  var complete_in = List<Language>(), held_back = 0
  for language in Language.all {
    statuses = whole.paragraphs.map(
      ((_, paragraph)) => choosing.status_in(paragraph, language, whole.phones_agree)
    )
    if statuses.all(status => status is :original | :current) { complete_in.push(language) }
    held_back += statuses.count(status => status is :outdated | :withdrawn)
  }

  Summary {
    id: whole.id,
    title: whole.heading().original(),
    language: whole.heading().language,
    stage: whole.notice.stage,
    is_urgent: whole.notice.is_urgent,
    is_open: whole.notice.is_open(),
    times: whole.notice.times(),
    complete_in,
    held_back,
  }
}

pub data Reach { readers: Int, can_read_all: Int }

export query reach(user: User, db: State, id: Text) -> Reach {
  claim succeeds == (user.role >= Role.editor.rank() and db.notices.has(id))
  claim if succeeds { result.readers == access.saved_rankings(db).size }
  claim if succeeds {
    db.notices.row(id) is some(saved)
      and result.can_read_all
        == access.saved_rankings(db).count(it => can_read_all(db, id, saved, it))
  }

  whole = whole_notices.one(db, user.role, id, :write_notices)
  audience = access.audience(db, user)
  available = whole.paragraphs.map(
    ((_, paragraph)) => choosing.current_languages(paragraph, whole.phones_agree)
  )
  proof counts_the_same(db, whole, available, access.saved_rankings(db))
  Reach {
    readers: audience.sum(group => group.readers),
    can_read_all: demand.count_reached(audience, available),
  }
}

// For the heading and each paragraph, they rank some language in which it's current.
spec fn can_read_all(db: State, id: Text, notice: Notice, ranking: [Language]) -> Bool {
  every number in 0..=notice.body_ids.size {
    notice.id_at(number) is some(paragraph_id)
      and db.paragraphs.row((id, paragraph_id)) is some(paragraph)
      and any language in ranking { choosing.has_current(paragraph, language) }
  }
}

proof fn counts_the_same(
  db: State,
  whole: WholeNotice,
  available: List<List<Language>>,
  rankings: [List<Language>],
) {
  require whole.is_saved_in(db) and available.size == whole.paragraphs.size
  require every at, entry in whole.paragraphs { choosing.is_readable_in(entry.1, available[at]) }
  claim rankings.count(it => demand.reads_all(it, available))
    == rankings.count(it => can_read_all(db, whole.id, whole.notice, it))

  prove every ranking in rankings {
    demand.reads_all(ranking, available) == can_read_all(db, whole.id, whole.notice, ranking)
  }

  proof count_same(
    rankings,
    it => demand.reads_all(it, available),
    it => can_read_all(db, whole.id, whole.notice, it),
  )
}

// The language to offer for a new notice, which is the editor's own best.
export query usual_language(user: User, db: State) -> Language {
  access.permit(user.role, :write_notices)
  access.own_ranking(db, user).first() else :english
}

// Starts a draft, with a paragraph for each line of `body`, and returns its id.
export mutation create(
  edit db: State,
  edit tx: Tx,
  language: Language,
  heading: Wording,
  body: Text,
) -> Text {
  access.permit(tx.role, :write_notices)
  (id, stamp) = (tx.new_id(), stamp_of(tx))
  var notice = Notice { heading_id: tx.new_id(), stage_began: tx.now }
  db.paragraphs.insert((id, notice.heading_id), Paragraph(language, heading, stamp))
  for at, text in split_into_paragraphs(body) {
    invariant notice.body_ids.size == at
    invariant every key: (Text, Text) {
      identical(db.paragraphs.row(key), (old db).paragraphs.row(key))
        or ((old db).paragraphs.row(key) is none
          and db.paragraphs.row(key) is some(added)
          and added.is_just_written(language, stamp))
    }

    paragraph_id = tx.new_id()
    db.paragraphs.insert((id, paragraph_id), Paragraph(language, text, stamp))
    notice.body_ids.push(paragraph_id)
  }

  db.notices.insert(id, notice)
  id
}

fn split_into_paragraphs(body: Str) -> List<Wording> {
  claim if succeeds { result.size <= max_paragraphs }

  lines = body.lines().map(line => unicode.trim(line)).filter(line => not line.is_empty())
  if lines.size > max_paragraphs {
    fail calls.invalid("A notice can have up to {max_paragraphs} paragraphs.", field: "body")
  }

  lines.map(line => {
    Wording.of(Text(line))
      else fail calls.invalid("Keep each paragraph to 2,000 characters.", field: "body")
  })
}

// What an editor goes by when they open a notice, publish it, take it down or delete it.
pub data Outline { id: Text, stage: Stage, stage_began: Moment, texts: List<Text> }

fn Outline.new(whole: WholeNotice) -> Outline {
  Outline {
    id: whole.id,
    stage: whole.notice.stage,
    stage_began: whole.notice.stage_began,
    texts: whole.paragraphs.map(((_, paragraph)) => Text(paragraph.original())),
  }
}

export query outline(user: User, db: State, id: Text) -> Outline {
  claim succeeds == (user.role >= Role.editor.rank() and db.notices.has(id))

  Outline(whole_notices.one(db, user.role, id, :write_notices))
}

// Refuses if another editor has changed the notice, so that nobody publishes what they haven't
// read.
pub fn as_seen(db: State, tx: Tx, seen: Seen<Outline>) -> Notice {
  whole = whole_notices.one(db, tx.role, seen.value.id, :write_notices)
  seen.check_unchanged(Outline(whole))
  whole.notice
}

export mutation open(edit db: State, edit tx: Tx, seen: Seen<Outline>) {
  claim if succeeds { drafts.notice_was_shared(old db, db, seen.value.id) }

  notice = as_seen(db, tx, seen)
  check_is_off_the_board(notice)
  drafts.save_notice(edit db, seen.value.id, Notice {
    ..notice,
    opened_at: notice.opened_at else tx.now,
  })
}

// This takes no Seen, so that an editor who has to close a notice at once can.
export mutation close(edit db: State, edit tx: Tx, id: Text) {
  claim if succeeds {
    not access.may_translate(Role.translator.rank(), db.notices.row(id))
  }

  notice = access.notice(db, tx.role, id, :write_notices)
  check_is_off_the_board(notice)
  drafts.save_notice(edit db, id, Notice { ..notice, opened_at: none })
}

pub fn check_is_off_the_board(notice: Notice) {
  if notice.stage is :published { fail calls.invalid("This notice is already on the board.") }
}

export mutation publish(edit db: State, edit tx: Tx, seen: Seen<Outline>) {
  claim if succeeds { drafts.notice_was_shared(old db, db, seen.value.id) }

  // It won't go up a second time, or come straight down for a time that had already passed.
  claim if succeeds {
    db.notices.row(seen.value.id) is some(saved)
      and saved.goes_up_at is none
      and every down: Moment {
        (saved.comes_down_at == down)
          == ((old db).notices.row(seen.value.id)?.comes_down_at == down and down > tx.now)
      }
  }

  notice = as_seen(db, tx, seen)
  drafts.save_notice(edit db, seen.value.id, notice.published(tx.now))
}

export mutation take_down(edit db: State, edit tx: Tx, seen: Seen<Outline>) {
  claim if succeeds {
    db.notices.row(seen.value.id) is some(saved)
      and saved.comes_down_at is none
      and not access.may_translate(Role.translator.rank(), saved)
  }

  notice = as_seen(db, tx, seen)
  drafts.save_notice(edit db, seen.value.id, notice.taken_down(tx.now))
}

export mutation delete(edit db: State, edit tx: Tx, seen: Seen<Outline>) {
  notice = as_seen(db, tx, seen)
  if notice.stage is :published {
    fail calls.invalid("Take the notice down before you delete it.")
  }

  for id in notice.paragraph_ids() { db.paragraphs.remove((seen.value.id, id)) }
  db.notices.remove(seen.value.id)
}

export mutation set_urgent(edit db: State, edit tx: Tx, id: Text, is_urgent: Bool) {
  db.notices.put(id, Notice { ..access.notice(db, tx.role, id, :write_notices), is_urgent })
}
