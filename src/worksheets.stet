// What a translator needs to put one notice into one language.
import server/backend { User }
import ../share/languages { Language }
import ./access
import ./account
import ./choosing { Status }
import ./paragraphs { Paragraph, Translation, Version }
import ./state { State }

pub data Source { version: Version, language: Language, text: Text }

// The translation that readers get, or else the last one that was made.
pub data Existing {
  text: Text,
  author: Text,
  saved_at: Moment,
  source_language: Language,
  original_then: Text,
}

pub data Job {
  key id: Text,
  status: Status,
  meaning: Int,  // This goes up at each change of meaning.
  original: Source,
  other_sources: List<Source>,  // The current translations into other languages.
  current: Version?,
  existing: Existing?,
}

pub data Worksheet { title: Text, original_language: Language, jobs: List<Job> }

export query open(user: User, db: State, id: Text, language: Language) -> Worksheet {
  claim succeeds == access.may_translate(user.role, db.notices.row(id))

  whole = access.whole_notice(db, user.role, id, :translate)
  Worksheet {
    title: whole.heading().original(),
    original_language: whole.heading().language,
    jobs: whole.paragraphs.map(((job_id, paragraph)) => job_for(db, job_id, paragraph, language)),
  }
}

fn job_for(db: State, id: Str, paragraph: Paragraph, language: Language) -> Job {
  current = choosing.current_in(paragraph, language)
  shown = if current is some(:translation(at)) {
    paragraph.translations.get(at)
  } else {
    paragraph.translations.last_where(it => it.language == language)
  }

  others = Language.all.filter(it => it != language and it != paragraph.language)
  Job {
    id,
    status: choosing.status_in(paragraph, language),
    meaning: paragraph.revisions.count(it => it.changes_meaning),
    original: source_in(paragraph, paragraph.language) else panic("an original is always current"),
    other_sources: others.filter_map(it => source_in(paragraph, it)),
    current,
    existing: shown.map(translation => describe(db, paragraph, translation)),
  }
}

fn source_in(paragraph: Paragraph, language: Language) -> Source? {
  // The page sends this version back, so it has to name just the text that's shown.
  claim (result is not none) == choosing.has_current(paragraph, language)
  claim if result is some(source) {
    paragraph.is_current(source.version)
      and paragraph.language_of(source.version) == source.language
      and source.language == language
      and paragraph.text_of(source.version) == source.text
  }

  version = try choosing.current_in(paragraph, language)
  Source { version, language, text: paragraph.text_of(version) }
}

fn describe(db: State, paragraph: Paragraph, translation: Translation) -> Existing {
  Existing {
    text: translation.text,
    author: account.name_of(db, translation.saved.user_id),
    saved_at: translation.saved.at,
    source_language: paragraph.language_of(translation.source)
      else panic("a source is never removed"),
    original_then: paragraph.revisions[translation.revision].text,
  }
}
