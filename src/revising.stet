// An editor's changes to the paragraphs of one notice.
import calls { Edit, Seen }
import server/backend { Tx, User }
import ../share/languages { Language }
import ../share/ordering
import ./access
import ./choosing
import ./paragraphs { Paragraph, Revision, Wording }
import ./state { max_paragraphs, stamp_of, State }

pub type Status = choosing.Status

// `statuses` has each language that the paragraph has ever been translated into.
pub data Original {
  key id: Text,
  text: Wording,
  revision: Size,
  statuses: List<(Language, Status)>,
}

pub data Manuscript { language: Language, is_urgent: Bool, heading: Original, body: List<Original> }

export query manuscript(user: User, db: State, id: Text) -> Manuscript {
  whole = access.whole_notice(db, user.role, id, :write_notices)
  originals = whole.paragraphs.map(((paragraph_id, paragraph)) => Original(paragraph_id, paragraph))
  Manuscript {
    language: whole.heading().language,
    is_urgent: whole.notice.is_urgent,
    heading: originals[0],
    body: originals[1..],
  }
}

fn Original.new(id: Str, paragraph: Paragraph) -> Original {
  statuses = Language.all.map(language => (language, choosing.status_in(paragraph, language)))
  Original {
    id,
    text: paragraph.revisions[paragraph.latest()].text,
    revision: paragraph.latest(),
    statuses: statuses.filter(((_, status)) => status is :current | :outdated | :withdrawn),
  }
}

// The editor has to choose, since either default would sometimes do harm.
pub type Change = wording | meaning

export mutation revise(
  edit db: State,
  edit tx: Tx,
  id: Text,
  paragraph_id: Text,
  text: Edit<Wording>,
  change: Change,
) -> Wording {
  var paragraph = access.paragraph(db, tx.role, id, paragraph_id, :write_notices)
  revised = text.over(paragraph.revisions[paragraph.latest()].text)
  if revised == paragraph.original() and change is :wording { return revised }

  revision = Revision { text: revised, changes_meaning: change is :meaning, saved: stamp_of(tx) }
  paragraph.revise(revision) catch _ { fail calls.invalid(phones_change_meaning, field: "change") }
  db.paragraphs.put((id, paragraph_id), paragraph)
  revised
}

const phones_change_meaning = "You've changed the phone numbers, and that changes the meaning. Otherwise the translations would go on giving the old ones."

export mutation add(edit db: State, edit tx: Tx, id: Text, text: Wording) {
  var notice = access.notice(db, tx.role, id, :write_notices)
  if notice.body_ids.size >= max_paragraphs {
    fail calls.invalid("A notice can have up to {max_paragraphs} paragraphs.")
  }

  language = access.paragraph(db, tx.role, id, notice.heading_id, :write_notices).language
  paragraph_id = tx.new_id()
  db.paragraphs.insert((id, paragraph_id), Paragraph(language, text, stamp_of(tx)))
  notice.body_ids.push(paragraph_id)
  db.notices.put(id, notice)
}

export mutation remove(edit db: State, edit tx: Tx, id: Text, seen: Seen<Original>) {
  var notice = access.notice(db, tx.role, id, :write_notices)
  paragraph_id = seen.value.id
  if paragraph_id == notice.heading_id { fail calls.invalid("A notice has to keep its heading.") }

  paragraph = access.paragraph(db, tx.role, id, paragraph_id, :write_notices)
  seen.check_unchanged(Original(paragraph_id, paragraph))
  db.paragraphs.remove((id, paragraph_id))
  notice.body_ids.retain(other => other != paragraph_id)
  db.notices.put(id, notice)
}

// Puts a paragraph before another, or last if `before` is none.
export mutation move(edit db: State, edit tx: Tx, id: Text, paragraph_id: Text, before: Text?) {
  var notice = access.notice(db, tx.role, id, :write_notices)
  notice.body_ids = ordering.moved(notice.body_ids, paragraph_id, before)
    else fail calls.invalid("The paragraphs have changed since you saw them. Try again.")
  db.notices.put(id, notice)
}
