// Which version of a paragraph a reader gets.
import ../share/languages { Language }
import ./paragraphs { Paragraph, Version }

// The version in the reader's highest-ranked language that has a current one, or else the original.
pub fn best_version(paragraph: Paragraph, ranking: [Language]) -> Version {
  claim paragraph.is_current(result)
  claim paragraph.language_of(result) is some(best) and is_best_language(paragraph, ranking, best)
  claim if result is :revision(at) { at == paragraph.revisions.size - 1 }
  claim if result is :translation(at) { not paragraph.has_wrong_line(paragraph.translations[at]) }

  for language in ranking {
    if current_in(paragraph, language) is some(version) { return version }
  }

  :revision(paragraph.latest())
}

pub spec fn is_best_language(
  paragraph: Paragraph,
  ranking: [Language],
  language: Language,
) -> Bool {
  language == (ranking.first_where(it => has_current(paragraph, it)) else paragraph.language)
}

// The newest current version in a language. One that has a wrong line counts as outdated.
pub fn current_in(paragraph: Paragraph, language: Language) -> Version? {
  claim (result is not none) == has_current(paragraph, language)
  claim if result is some(version) {
    paragraph.is_current(version) and paragraph.language_of(version) == language
  }

  claim if result is some(:translation(at)) {
    not paragraph.has_wrong_line(paragraph.translations[at])
  }

  if language == paragraph.language { return :revision(paragraph.latest()) }
  at = try paragraph.translations.find_last_where(
    it => it.language == language
      and paragraph.standing(it) is :current
      and not paragraph.has_wrong_line(it)
  )
  :translation(at)
}

pub spec fn has_current(paragraph: Paragraph, language: Language) -> Bool {
  language == paragraph.language or any translation in paragraph.translations {
    translation.language == language
      and paragraph.standing(translation) is :current
      and not paragraph.has_wrong_line(translation)
  }
}

pub type Status = original | current | outdated | withdrawn | missing

// Whether a paragraph can be read in a language, and if not, what became of its last translation.
pub fn status_in(paragraph: Paragraph, language: Language) -> Status {
  claim (result is :original | :current) == has_current(paragraph, language)

  if language == paragraph.language { return :original }
  if current_in(paragraph, language) is not none { return :current }
  last = paragraph.translations.last_where(it => it.language == language) else return :missing
  if last.withdrawn is none { :outdated } else { :withdrawn }
}
