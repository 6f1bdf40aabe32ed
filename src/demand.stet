// How many readers a missing translation would help.
import ../share/languages { Language }
import ./choosing { best_version, has_current }
import ./paragraphs { Paragraph }

// The readers who have the same ranking. Nothing here says who they are.
pub data Group { ranking: List<Language>, readers: Int }

pub data Demand {
  language: Language,
  helps: Int,
  stranded: Int,  // How many of those understand none of the paragraph's current versions.
}

// The demand for each language that a paragraph lacks, if it can be read in those `available`.
pub fn for_missing(available: [Language], audience: [Group]) -> List<Demand> {
  Language.all.filter(language => not available.has(language)).map(language => {
    var demand = Demand { language, helps: 0, stranded: 0 }
    for group in audience {
      if not would_help(language, available, group.ranking) { continue }
      demand.helps += group.readers
      if not group.ranking.any(it => available.has(it)) { demand.stranded += group.readers }
    }

    demand
  })
}

fn would_help(language: Language, available: [Language], ranking: [Language]) -> Bool {
  ranking.first_where(it => it == language or available.has(it)) == language
}

// A reader is counted exactly if they'd be given the translation once it was made.
pub proof fn counts_those_who_would_get_it(
  translated: Paragraph,
  language: Language,
  available: [Language],
  ranking: [Language],
) {
  require language != translated.language
  require every it: Language {
    has_current(translated, it) == (it == language or available.has(it))
  }

  claim would_help(language, available, ranking)
    == (translated.language_of(best_version(translated, ranking)) == language)
}
