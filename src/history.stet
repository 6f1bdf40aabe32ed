// A paragraph's family tree: its revisions, and what was translated from each.
import server/backend { User }
import ../share/languages { Language }
import ./access
import ./account
import ./choosing
import ./paragraphs { Paragraph, Stamp }
import ./state { State }

pub type Version = paragraphs.Version
pub type Fate = in_use | reworded | outdated | withdrawn

pub data Signature { name: Text, at: Moment }

pub data Entry {
  version: Version,
  source: Version? = none,  // A revision has none.
  language: Language,
  text: Text,
  changes_meaning: Bool = false,
  fate: Fate,
  saved: Signature,
  withdrawn: Signature? = none,
}

// Both lists have the oldest first.
pub data History { revisions: List<Entry>, translations: List<Entry> }

export query of_paragraph(user: User, db: State, id: Text, paragraph_id: Text) -> History {
  claim succeeds
    == (access.may_translate(user.role, db.notices.row(id))
      and db.paragraphs.has((id, paragraph_id)))

  paragraph = access.paragraph(db, user.role, id, paragraph_id, :translate)
  History {
    revisions: List.filled_by(paragraph.revisions.size, at => revision_entry(db, paragraph, at)),
    translations: List.filled_by(
      paragraph.translations.size,
      at => translation_entry(db, paragraph, at),
    ),
  }
}

fn revision_entry(db: State, paragraph: Paragraph, at: Size) -> Entry {
  revision = paragraph.revisions[at]
  Entry {
    version: :revision(at),
    language: paragraph.language,
    text: revision.text,
    changes_meaning: revision.changes_meaning,
    fate: fate_of(paragraph, :revision(at), paragraph.language),
    saved: Signature(db, revision.saved),
  }
}

fn translation_entry(db: State, paragraph: Paragraph, at: Size) -> Entry {
  translation = paragraph.translations[at]
  Entry {
    version: :translation(at),
    source: translation.source,
    language: translation.language,
    text: translation.text,
    fate: fate_of(paragraph, :translation(at), translation.language),
    saved: Signature(db, translation.saved),
    withdrawn: translation.withdrawn.map(stamp => Signature(db, stamp)),
  }
}

fn fate_of(paragraph: Paragraph, version: Version, language: Language) -> Fate {
  if choosing.current_in(paragraph, language) == version { return :in_use }
  if paragraph.is_current(version) {
    is_wrong =
      version is :translation(at) and not paragraph.has_right_phones(paragraph.translations[at])
    return if is_wrong { :outdated } else { :reworded }
  }

  is_withdrawn = version is :translation(at) and paragraph.translations[at].withdrawn is not none
  if is_withdrawn { :withdrawn } else { :outdated }
}

fn Signature.new(db: State, stamp: Stamp) -> Signature {
  Signature { name: account.name_of(db, stamp.user_id), at: stamp.at }
}
