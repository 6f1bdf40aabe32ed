// Which version of a paragraph a reader gets. A language's *current* version is the newest that's
// in force, has the original's phone numbers, and isn't for editors alone.
//
// Comparing phone numbers is the slow part. A caller who knows that a paragraph's all agree can
// skip it, by passing `phones_agree`, and gets the same answer.
import ../share/languages { Language }
import ../share/phones
import ./paragraphs { Paragraph, Version }

// The version in the reader's highest-ranked language that has a current one, or else the original.
pub fn best_version(
  paragraph: Paragraph,
  ranking: [Language],
  phones_agree: Bool = false,
) -> Version {
  proved require if phones_agree { paragraph.phones_agree() }
  claim paragraph.is_in_force(result)
  claim paragraph.language_of(result) is some(best) and is_best_language(paragraph, ranking, best)
  claim if result is :revision(at) { at == paragraph.revisions.size - 1 }
  claim if result is :translation(at) { is_shown(paragraph, at) }

  for language in ranking {
    if current_in(paragraph, language, phones_agree) is some(version) { return version }
  }

  :revision(paragraph.latest())
}

pub spec fn is_best_language(
  paragraph: Paragraph,
  ranking: [Language],
  language: Language,
) -> Bool {
  language == (ranking.first_where(it => has_current(paragraph, it)) else paragraph.language)
}

// One that has the wrong phone numbers counts as outdated, and one that was replaced while its
// notice was closed doesn't come back.
pub fn current_in(
  paragraph: Paragraph,
  language: Language,
  phones_agree: Bool = false,
) -> Version? {
  proved require if phones_agree { paragraph.phones_agree() }
  claim (result is not none) == has_current(paragraph, language)
  claim if result is some(version) {
    paragraph.is_in_force(version) and paragraph.language_of(version) == language
  }

  claim if result is some(:translation(at)) { is_shown(paragraph, at) }
  claim if language == paragraph.language { result == :revision(paragraph.latest()) }
  claim if result is some(version) { not paragraph.for_editors.has(version) }

  if language == paragraph.language { return :revision(paragraph.latest()) }
  for at, it in reverse paragraph.translations {
    if it.language == language
        and paragraph.standing(it) is :in_force
        and not paragraph.for_editors.has(:translation(at))
        and (phones_agree or paragraph.has_right_phones(it)) {
      return :translation(at)
    }
  }

  none
}

// Whether this is the translation that readers of its language get.
pub spec fn is_shown(paragraph: Paragraph, at: Size) -> Bool {
  paragraph.translations.get(at) is some(translation)
    and is_fit_to_read(paragraph, at)
    and every newer in at + 1..paragraph.translations.size {
      paragraph.translations[newer].language != translation.language
        or not is_fit_to_read(paragraph, newer)
    }
}

pub spec fn has_current(paragraph: Paragraph, language: Language) -> Bool {
  opaque

  language == paragraph.language or any at, translation in paragraph.translations {
    translation.language == language and is_fit_to_read(paragraph, at)
  }
}

pub spec fn is_fit_to_read(paragraph: Paragraph, at: Size) -> Bool {
  paragraph.translations.get(at) is some(translation)
    and paragraph.standing(translation) is :in_force
    and not paragraph.for_editors.has(:translation(at))
    and phones.are_same(translation.text, paragraph.original())
}

pub fn current_languages(paragraph: Paragraph, phones_agree: Bool) -> List<Language> {
  proved require if phones_agree { paragraph.phones_agree() }
  claim is_readable_in(paragraph, result)

  var found = List<Language>()
  for at, language in Language.all {
    invariant every it: Language {
      found.has(it) == (Language.all[..at].has(it) and has_current(paragraph, it))
    }

    if current_in(paragraph, language, phones_agree) is not none { found.push(language) }
  }

  found
}

pub spec fn is_readable_in(paragraph: Paragraph, languages: [Language]) -> Bool {
  every it: Language { languages.has(it) == has_current(paragraph, it) }
}

pub type Status = original | current | outdated | withdrawn | missing

// Whether a paragraph can be read in a language, and if not, what became of its last translation.
pub fn status_in(paragraph: Paragraph, language: Language, phones_agree: Bool = false) -> Status {
  proved require if phones_agree { paragraph.phones_agree() }
  claim (result is :original | :current) == has_current(paragraph, language)

  if language == paragraph.language { return :original }
  if current_in(paragraph, language, phones_agree) is not none { return :current }
  last = paragraph.translations.last_where(it => it.language == language) else return :missing
  if last.withdrawn is none { :outdated } else { :withdrawn }
}
