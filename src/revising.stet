// An editor's changes to the paragraphs of one notice.
import calls { Edit, Seen }
import server/backend { Tx, User }
import ../share/languages { Language }
import ../share/ordering
import ../share/phones
import ../share/south_african_time { Times }
import ./access
import ./choosing
import ./drafts
import ./paragraphs { Paragraph, Revision, Version, Wording }
import ./roles { Role }
import ./state { max_paragraphs, stamp_of, State }
import ./whole_notices

pub type Status = choosing.Status

// `statuses` has each language that the paragraph has ever been translated into.
pub data Original {
  key id: Text,
  text: Wording,
  revision: Size,
  statuses: List<(Language, Status)>,
}

pub data Manuscript {
  language: Language,
  is_urgent: Bool,
  is_open: Bool,
  times: Times,
  heading: Original,
  body: List<Original>,
}

export query manuscript(user: User, db: State, id: Text) -> Manuscript {
  claim succeeds == (user.role >= Role.editor.rank() and db.notices.has(id))

  whole = whole_notices.one(db, user.role, id, :write_notices)
  originals = whole.paragraphs.map(((paragraph_id, paragraph)) => Original(paragraph_id, paragraph))
  Manuscript {
    language: whole.heading().language,
    is_urgent: whole.notice.is_urgent,
    is_open: whole.notice.is_open(),
    times: whole.notice.times(),
    heading: originals[0],
    body: originals[1..],
  }
}

fn Original.new(id: Str, paragraph: Paragraph) -> Original {
  statuses = Language.all.map(language => (language, choosing.status_in(paragraph, language)))
  Original {
    id,
    text: paragraph.revisions[paragraph.latest()].text,
    revision: paragraph.latest(),
    statuses: statuses.filter(((_, status)) => status is :current | :outdated | :withdrawn),
  }
}

// The editor has to choose, since either default would sometimes do harm.
pub type Change = wording | meaning

export mutation revise(
  edit db: State,
  edit tx: Tx,
  id: Text,
  paragraph_id: Text,
  text: Edit<Wording>,
  change: Change,
) -> Wording {
  spec was = (old db).paragraphs.row((id, paragraph_id))

  // It's accepted from an editor who saw the latest text, unless they call a new number, or a new
  // order of the numbers, "wording".
  claim succeeds
    == (tx.role >= Role.editor.rank()
      and db.notices.has(id)
      and was is some(earlier)
      and text.over(earlier.revisions[earlier.latest()].text) returns typed
      and (change is :meaning
        or typed == earlier.original()
        or phones.are_in_same_order(earlier.original(), typed)))

  claim if succeeds {
    was is some(earlier)
      and db.paragraphs.row((id, paragraph_id)) is some(later)
      and text.over(earlier.revisions[earlier.latest()].text) == result
      and is_saved_with_answer(earlier, later, result, change)
      and (change is :wording or outdates_every_screen(earlier, later))
  }

  claim db.paragraphs.differs_only_at((old db).paragraphs, (id, paragraph_id))

  var paragraph = access.paragraph(db, tx.role, id, paragraph_id, :write_notices)
  revised = text.over(paragraph.revisions[paragraph.latest()].text)
  if revised == paragraph.original() and change is :wording { return revised }

  revision = Revision { text: revised, changes_meaning: change is :meaning, saved: stamp_of(tx) }
  paragraph.revise(revision) catch _ {
    is_reordered = phones.are_same(paragraph.original(), revised)
    reason = if is_reordered { order_changes_meaning } else { phones_change_meaning }
    fail calls.invalid(reason, field: "change")
  }

  db.paragraphs.put((id, paragraph_id), paragraph)
  revised
}

// The same text, called "only wording", adds nothing to the history.
spec fn is_saved_with_answer(
  earlier: Paragraph,
  later: Paragraph,
  text: Str,
  change: Change,
) -> Bool {
  later.translations == earlier.translations
    and if change is :wording and text == earlier.original() {
      later.revisions == earlier.revisions
    } else {
      later.revisions.last() is some(added)
        and later.revisions == earlier.revisions + [added]
        and added.text == text
        and added.changes_meaning == (change is :meaning)
    }
}

// No version is still in force that a reader or a translator could have been shown.
spec fn outdates_every_screen(earlier: Paragraph, later: Paragraph) -> Bool {
  every version: Version {
    earlier.language_of(version) is none or not later.is_in_force(version)
  }
}

const phones_change_meaning = "You've changed the phone numbers, and that changes the meaning. Otherwise the translations would go on giving the old ones."

const order_changes_meaning = "You've put the phone numbers in another order, and that changes the meaning. Otherwise the translations could go on giving each for the wrong thing."

export mutation add(edit db: State, edit tx: Tx, id: Text, text: Wording) {
  var notice = access.notice(db, tx.role, id, :write_notices)
  if notice.body_ids.size >= max_paragraphs {
    fail calls.invalid("A notice can have up to {max_paragraphs} paragraphs.")
  }

  language = access.paragraph(db, tx.role, id, notice.heading_id, :write_notices).language
  paragraph_id = tx.new_id()
  var paragraph = Paragraph(language, text, stamp_of(tx))
  if notice.is_with_translators() { drafts.share(edit paragraph) }
  db.paragraphs.insert((id, paragraph_id), paragraph)
  notice.body_ids.push(paragraph_id)
  db.notices.put(id, notice)
}

export mutation remove(edit db: State, edit tx: Tx, id: Text, seen: Seen<Original>) {
  var notice = access.notice(db, tx.role, id, :write_notices)
  paragraph_id = seen.value.id
  if paragraph_id == notice.heading_id { fail calls.invalid("A notice has to keep its heading.") }

  paragraph = access.paragraph(db, tx.role, id, paragraph_id, :write_notices)
  seen.check_unchanged(Original(paragraph_id, paragraph))
  db.paragraphs.remove((id, paragraph_id))
  notice.body_ids.retain(other => other != paragraph_id)
  notice.last_removal = tx.now
  db.notices.put(id, notice)
}

// Puts a paragraph before another, or last if `before` is none.
export mutation move(edit db: State, edit tx: Tx, id: Text, paragraph_id: Text, before: Text?) {
  var notice = access.notice(db, tx.role, id, :write_notices)
  notice.body_ids = ordering.moved(notice.body_ids, paragraph_id, before)
    else fail calls.invalid("The paragraphs have changed since you saw them. Try again.")
  db.notices.put(id, notice)
}
