// How many readers a missing translation would help. `available` is always the languages that the
// paragraph can be read in now.
import ../share/languages { Language }
import ./choosing { best_version, has_current }
import ./paragraphs { Paragraph }

// The reader ranks this language above all that are available.
pub spec fn would_prefer(ranking: [Language], language: Language, available: [Language]) -> Bool {
  opaque

  ranking.find(language) is some(place) and every it in ranking[..place] { not available.has(it) }
}

// The reader understands this language, and none that's available.
pub spec fn would_need(ranking: [Language], language: Language, available: [Language]) -> Bool {
  opaque

  ranking.has(language) and every it in ranking { not available.has(it) }
}

// The reader understands one of the languages of each paragraph.
pub spec fn reads_all(ranking: [Language], paragraphs: [List<Language>]) -> Bool {
  opaque

  every available in paragraphs {
    any it in ranking { available.has(it) }
  }
}

// ## Groups of readers

// The readers who have the same ranking. Nothing here says who they are.
pub data Group { ranking: List<Language>, readers: Int }

pub fn grouped(rankings: [List<Language>]) -> List<Group> {
  claim stands_for(result, rankings)
  claim reaches_as_many(result, rankings)

  var groups = List<Group>(), places = Map<List<Language>, Size>()
  for at, ranking in rankings {
    invariant stands_for(groups, rankings[..at])
    invariant reaches_as_many(groups, rankings[..at])
    invariant every key, place in places { place < groups.size and groups[place].ranking == key }

    if places.get(ranking) is some(place) {
      groups[place].readers += 1
    } else {
      places[ranking] = groups.size
      groups.push(Group { ranking, readers: 1 })
    }
  }

  groups
}

// Adding up the groups comes to the same as counting the readers one by one.
pub spec fn stands_for(audience: [Group], rankings: [List<Language>]) -> Bool {
  audience.sum(it => it.readers) == rankings.size and every language: Language {
    every available: List<Language> {
      helped(audience, language, available)
          == rankings.count(it => would_prefer(it, language, available))
        and stranded(audience, language, available)
          == rankings.count(it => would_need(it, language, available))
    }
  }
}

pub spec fn reaches_as_many(audience: [Group], rankings: [List<Language>]) -> Bool {
  every paragraphs: List<List<Language>> {
    reached(audience, paragraphs) == rankings.count(it => reads_all(it, paragraphs))
  }
}

pub spec fn reached(audience: [Group], paragraphs: [List<Language>]) -> Int {
  audience.sum(it => if reads_all(it.ranking, paragraphs) { it.readers } else { 0 })
}

pub spec fn helped(audience: [Group], language: Language, available: [Language]) -> Int {
  audience.sum(it => if would_prefer(it.ranking, language, available) { it.readers } else { 0 })
}

pub spec fn stranded(audience: [Group], language: Language, available: [Language]) -> Int {
  audience.sum(it => if would_need(it.ranking, language, available) { it.readers } else { 0 })
}

// ## Counting

pub data Demand {
  language: Language,
  helps: Int,
  stranded: Int,  // How many of those understand none of the paragraph's current versions.
}

// Counting is the slow part, and many paragraphs are available in the same languages.
pub type Tally {
  pub readonly audience: List<Group>,
  counted: Map<List<Language>, List<Demand>> = Map(),
}
  claim every available, demands in @counted { is_for_missing(demands, available, @audience) }

pub fn Tally.new(take audience: List<Group>) -> Tally { Tally { audience } }

// The demand for each language that a paragraph lacks.
pub fn Tally.for_missing(edit self, available: List<Language>) -> List<Demand> {
  claim is_for_missing(result, available, @audience) and @audience == old @audience

  if @counted.get(available) is some(demands) { return demands }
  missing = Language.all.filter(it => not available.has(it))
  demands = missing.map(it => for_language(it, available, @audience))
  @counted[available] = demands
  demands
}

pub spec fn is_for_missing(demands: [Demand], available: [Language], audience: [Group]) -> Bool {
  (every it in demands {
    not available.has(it.language) and is_counted(it, available, audience)
  })
    and (every language: Language {
      available.has(language) or any it in demands { it.language == language }
    })
    and every i in 0..demands.size {
      every j in 0..i { demands[i].language != demands[j].language }
    }
}

spec fn is_counted(demand: Demand, available: [Language], audience: [Group]) -> Bool {
  demand.helps == helped(audience, demand.language, available)
    and demand.stranded == stranded(audience, demand.language, available)
}

fn for_language(language: Language, available: [Language], audience: [Group]) -> Demand {
  claim result.language == language and is_counted(result, available, audience)

  var demand = Demand { language, helps: 0, stranded: 0 }
  for at, group in audience {
    invariant demand.language == language and is_counted(demand, available, audience[..at])

    if not would_help(language, available, group.ranking) { continue }
    demand.helps += group.readers
    if not group.ranking.any(it => available.has(it)) { demand.stranded += group.readers }
  }

  demand
}

fn would_help(language: Language, available: [Language], ranking: [Language]) -> Bool {
  claim result == would_prefer(ranking, language, available)

  ranking.first_where(it => it == language or available.has(it)) == language
}

// How many can read the whole of a notice whose paragraphs are available in these languages.
pub fn count_reached(audience: [Group], paragraphs: [List<Language>]) -> Int {
  claim result == reached(audience, paragraphs)

  audience.sum(group => {
    can_read = paragraphs.all(available => group.ranking.any(it => available.has(it)))
    if can_read { group.readers } else { 0 }
  })
}

// A reader is counted exactly if they'd be given the translation once it was made.
pub proof fn counts_those_who_would_get_it(
  translated: Paragraph,
  language: Language,
  available: [Language],
  ranking: [Language],
) {
  require language != translated.language
  require every it: Language {
    has_current(translated, it) == (it == language or available.has(it))
  }

  claim would_help(language, available, ranking)
    == (translated.language_of(best_version(translated, ranking)) == language)
}
