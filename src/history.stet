// A paragraph's family tree: its revisions, and what was translated from each.
import server/backend { User }
import ../share/languages { Language }
import ./access
import ./account
import ./choosing
import ./paragraphs { Paragraph, Stamp }
import ./state { State }

pub type Version = paragraphs.Version
pub type Fate = in_use | reworded | outdated | withdrawn

pub data Signature { name: Text, at: Moment }

pub data Entry {
  version: Version,
  // A revision has none, and nor has a translation whose source is hidden.
  source: Version? = none,
  language: Language,
  text: Text,
  changes_meaning: Bool = false,
  fate: Fate,
  saved: Signature,
  withdrawn: Signature? = none,
}

// Both lists have the oldest first, and only what the viewer may read.
pub data History {
  revisions: List<Entry>,
  translations: List<Entry>,
  published_at: Moment?,  // This is none while the notice is off the board.
}

export query of_paragraph(user: User, db: State, id: Text, paragraph_id: Text) -> History {
  claim succeeds
    == (access.may_translate(user.role, db.notices.row(id))
      and db.paragraphs.has((id, paragraph_id)))

  claim if succeeds {
    db.paragraphs.row((id, paragraph_id)) is some(saved)
      and (every entry in result.revisions { is_fit_to_send(user.role, saved, entry) })
      and (every entry in result.translations { is_fit_to_send(user.role, saved, entry) })
  }

  paragraph = access.paragraph(db, user.role, id, paragraph_id, :translate)
  notice = access.notice(db, user.role, id, :translate)
  History {
    published_at: if notice.stage is :published { notice.stage_began } else { none },
    revisions: revision_entries(db, user.role, paragraph),
    translations: List
      .filled_by(paragraph.translations.size, at => translation_entry(db, user.role, paragraph, at))
      .filter(entry => access.may_read(user.role, paragraph, entry.version)),
  }
}

spec fn is_fit_to_send(rank: Int, paragraph: Paragraph, entry: Entry) -> Bool {
  paragraph.language_of(entry.version) is not none
    and entry.text == paragraph.text_of(entry.version)
    and access.may_read(rank, paragraph, entry.version)
}

fn revision_entries(db: State, rank: Int, paragraph: Paragraph) -> List<Entry> {
  claim every entry in result { is_fit_to_send(rank, paragraph, entry) }

  // A change of meaning in a hidden revision is put down to the next one that's listed.
  var entries = List<Entry>(), changes_meaning = false
  for at, revision in paragraph.revisions {
    changes_meaning = changes_meaning or revision.changes_meaning
    if not access.may_read(rank, paragraph, :revision(at)) { continue }
    entries.push(Entry {
      version: :revision(at),
      language: paragraph.language,
      text: revision.text,
      changes_meaning,
      fate: fate_of(paragraph, :revision(at), paragraph.language),
      saved: Signature(db, revision.saved),
    })

    changes_meaning = false
  }

  entries
}

fn translation_entry(db: State, rank: Int, paragraph: Paragraph, at: Size) -> Entry {
  translation = paragraph.translations[at]
  Entry {
    version: :translation(at),
    source: if access.may_read(rank, paragraph, translation.source) {
      translation.source
    } else {
      none
    },
    language: translation.language,
    text: translation.text,
    fate: fate_of(paragraph, :translation(at), translation.language),
    saved: Signature(db, translation.saved),
    withdrawn: translation.withdrawn.map(stamp => Signature(db, stamp)),
  }
}

// A version that's in force but isn't current has been replaced, unless its numbers are wrong.
fn fate_of(paragraph: Paragraph, version: Version, language: Language) -> Fate {
  if choosing.current_in(paragraph, language) == version { return :in_use }
  match version {
    :revision(at) => if paragraph.meaning_changed_since(at) { :outdated } else { :reworded }
    :translation(at) => match paragraph.standing(paragraph.translations[at]) {
      :in_force if paragraph.has_right_phones(paragraph.translations[at]) => :reworded
      :in_force | :outdated => :outdated
      :withdrawn => :withdrawn
    }
  }
}

fn Signature.new(db: State, stamp: Stamp) -> Signature {
  Signature { name: account.name_of(db, stamp.user_id), at: stamp.at }
}
