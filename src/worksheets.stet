// What a translator needs to put one notice into one language.
import server/backend { User }
import ../share/languages { Language }
import ./access
import ./account
import ./choosing { Status }
import ./paragraphs { Paragraph, Version }
import ./state { State }
import ./whole_notices

pub data Source { version: Version, language: Language, text: Text }

// The translation that readers get, or else the last one that the viewer may read.
pub data Existing {
  version: Version,
  text: Text,
  author: Text,
  saved_at: Moment,
  source_language: Language,
  original_then: Text,  // If the viewer may not read that revision, this is the next that they may.
}

pub data Job {
  key id: Text,
  status: Status,
  meaning: Int,  // This goes up at each change of meaning.
  original: Source,
  other_sources: List<Source>,  // The current translations into other languages.
  current: Version?,
  existing: Existing?,
}

pub data Worksheet {
  title: Text,
  original_language: Language,
  is_open: Bool,  // To translators, and so not up yet.
  goes_up_at: Moment?,
  jobs: List<Job>,
}

export query open(user: User, db: State, id: Text, language: Language) -> Worksheet {
  claim succeeds == access.may_translate(user.role, db.notices.row(id))
  claim if succeeds { result.title == result.jobs[0].original.text }
  claim if succeeds {
    db.notices.row(id) is some(saved)
      and result.is_open == (saved.opened_at is not none)
      and result.goes_up_at == saved.goes_up_at
  }

  claim if succeeds {
    every job in result.jobs {
      db.paragraphs.row((id, job.id)) is some(saved) and is_fit_to_send(user.role, saved, job)
    }
  }

  whole = whole_notices.one(db, user.role, id, :translate)
  Worksheet {
    title: whole.heading().original(),
    original_language: whole.heading().language,
    is_open: whole.notice.is_open(),
    goes_up_at: whole.notice.goes_up_at,
    jobs: whole.paragraphs.map(
      ((job_id, paragraph)) => job_for(db, user.role, job_id, paragraph, language)
    ),
  }
}

spec fn is_fit_to_send(rank: Int, paragraph: Paragraph, job: Job) -> Bool {
  is_readable(rank, paragraph, job.original.text)
    and (every source in job.other_sources { is_readable(rank, paragraph, source.text) })
    and (job.existing is not some(existing)
      or (is_readable(rank, paragraph, existing.text)
        and is_readable(rank, paragraph, existing.original_then)))
}

spec fn is_readable(rank: Int, paragraph: Paragraph, text: Str) -> Bool {
  any version: Version {
    paragraph.language_of(version) is not none
      and paragraph.text_of(version) == text
      and access.may_read(rank, paragraph, version)
  }
}

fn job_for(db: State, rank: Int, id: Str, paragraph: Paragraph, language: Language) -> Job {
  claim result.id == id and result.original.text == paragraph.original()
  claim is_fit_to_send(rank, paragraph, result)

  current = choosing.current_in(paragraph, language)
  shown = if current is some(:translation(_)) {
    current
  } else {
    paragraph.versions().last_where(
      it => it is :translation(_)
        and paragraph.language_of(it) == language
        and access.may_read(rank, paragraph, it)
    )
  }

  others = Language.all.filter(it => it != language and it != paragraph.language)
  Job {
    id,
    status: choosing.status_in(paragraph, language),
    meaning: paragraph.revisions.count(it => it.changes_meaning),
    original: source_in(paragraph, paragraph.language) else panic("an original is always current"),
    other_sources: others.filter_map(it => source_in(paragraph, it)),
    current,
    existing: if shown is some(:translation(at)) {
      describe(db, rank, paragraph, at)
    } else {
      none
    },
  }
}

fn source_in(paragraph: Paragraph, language: Language) -> Source? {
  // The page sends this version back, so it has to name just the text that's shown.
  claim (result is not none) == choosing.has_current(paragraph, language)
  claim if result is some(source) {
    paragraph.is_in_force(source.version)
      and paragraph.language_of(source.version) == source.language
      and source.language == language
      and paragraph.text_of(source.version) == source.text
      and not paragraph.for_editors.has(source.version)
  }

  version = try choosing.current_in(paragraph, language)
  Source { version, language, text: paragraph.text_of(version) }
}

fn describe(db: State, rank: Int, paragraph: Paragraph, at: Size) -> Existing {
  require at < paragraph.translations.size
  claim result.version == :translation(at) and result.text == paragraph.translations[at].text
  claim is_readable(rank, paragraph, result.original_then)

  translation = paragraph.translations[at]
  var then = translation.revision
  while not access.may_read(rank, paragraph, :revision(then)) { then += 1 }

  Existing {
    version: :translation(at),
    text: translation.text,
    author: account.name_of(db, translation.saved.user_id),
    saved_at: translation.saved.at,
    source_language: paragraph.language_of(translation.source)
      else panic("a source is never removed"),
    original_then: paragraph.text_of(:revision(then)),
  }
}
