// The translations that are missing from the board, with the most useful first.
import fields
import server/backend { User }
import ../share/languages { Language }
import ./access { WholeNotice }
import ./choosing { Status }
import ./demand { Demand }
import ./state { State }

// One paragraph that has no current version in one language.
pub data Gap {
  notice_id: Text,
  title: Text,
  is_urgent: Bool,
  paragraph_id: Text,
  number: Int,  // The heading is 0.
  excerpt: Text,
  language: Language,
  status: Status,
  helps: Int,
  stranded: Int,
}

pub Gap is fields.Fields

pub data Backlog { readers: Int, gaps: List<Gap> }

export query list(user: User, db: State) -> Backlog {
  audience = access.audience(db, user)

  // Counting is the slow part, and many paragraphs are available in the same languages.
  var counted = Map<List<Language>, List<Demand>>(), gaps = List<Gap>()
  for whole in access.published_notices(db) {
    for number, (_, paragraph) in whole.paragraphs {
      available = Language.all.filter(
        it => choosing.current_in(paragraph, it, whole.phones_agree) is not none
      )
      if not counted.has(available) { counted[available] = demand.for_missing(available, audience) }
      for wanted in counted[available] { gaps.push(Gap(whole, number, wanted)) }
    }
  }

  Backlog { readers: audience.sum(group => group.readers), gaps: most_useful_first(gaps) }
}

fn most_useful_first(gaps: [Gap]) -> List<Gap> {
  claim is_permutation(result, gaps)
  claim every at in 1..result.size { result[at - 1].helps >= result[at].helps }

  gaps.sorted_by(gap => (-gap.helps, -gap.stranded))
}

fn Gap.new(whole: WholeNotice, number: Int, wanted: Demand) -> Gap {
  (paragraph_id, paragraph) = whole.paragraphs[number]
  Gap {
    notice_id: whole.id,
    title: shortened(whole.heading().original()),
    is_urgent: whole.notice.is_urgent,
    paragraph_id,
    number,
    excerpt: shortened(paragraph.original()),
    language: wanted.language,
    status: choosing.status_in(paragraph, wanted.language, whole.phones_agree),
    helps: wanted.helps,
    stranded: wanted.stranded,
  }
}

const excerpt_size = 70

fn shortened(text: Str) -> Text {
  if text.char_count() <= excerpt_size {
    text
  } else {
    "{text.first_chars(excerpt_size).cut_last(' ').0}…"
  }
}
