// The translations that are missing from the board and the open notices, with the most useful
// first.
part backlog_rules

import fields
import server/backend { User }
import ../share/languages { Language }
import ./access
import ./choosing { is_readable_in, Status }
import ./demand { Demand, Group, Tally }
import ./paragraphs { Paragraph }
import ./roles { Role }
import ./state { State }
import ./whole_notices { WholeNotice }

// One paragraph that has no current version in one language.
pub data Gap {
  notice_id: Text,
  title: Text,
  is_urgent: Bool,
  is_up: Bool,
  goes_up_at: Moment?,
  paragraph_id: Text,
  number: Int,  // The heading is 0.
  excerpt: Text,
  language: Language,
  status: Status,
  helps: Int,
  stranded: Int,
}

pub Gap is fields.Fields

pub data Backlog { readers: Int, gaps: List<Gap> }

export query list(user: User, db: State) -> Backlog {
  claim succeeds == (user.role >= Role.translator.rank())
  claim if succeeds { result.readers == access.saved_rankings(db).size }
  claim if succeeds {
    every gap in result.gaps { is_missing_and_counted(db, gap) }
  }

  claim if succeeds { misses_none(db, result.gaps) and has_no_repeats(result.gaps) }
  claim if succeeds {
    every at in 1..result.gaps.size { may_precede(result.gaps[at - 1], result.gaps[at]) }
  }

  audience = access.audience(db, user)
  wholes = whole_notices.all_to_translate(db)
  var tally = Tally(audience), gaps = List<Gap>()
  for at, whole in wholes {
    invariant tally.audience == audience and has_no_repeats(gaps)
    invariant every gap in gaps { is_missing_and_counted(db, gap) }
    invariant every gap in gaps {
      any i in 0..at { wholes[i].id == gap.notice_id }
    }

    invariant every i in 0..at { covers(gaps, wholes[i]) }

    found = gaps_in(whole, edit tally)
    prove every gap in found { is_missing_and_counted(db, gap) } by {
      matches_the_store(db, whole, audience, gap)
    }

    gaps.append(found)
  }

  sorted = most_useful_first(gaps)
  proof sorting_misses_none(db, wholes, gaps, sorted)
  Backlog { readers: audience.sum(group => group.readers), gaps: sorted }
}

fn gaps_in(whole: WholeNotice, edit tally: Tally) -> List<Gap> {
  claim tally.audience == old tally.audience
  claim every gap in result {
    gap.notice_id == whole.id and is_gap_in(whole, tally.audience, gap)
  }

  claim covers(result, whole) and has_no_repeats(result)

  var gaps = List<Gap>()
  for number in 0..whole.paragraphs.size {
    invariant tally.audience == old tally.audience and has_no_repeats(gaps)
    invariant every gap in gaps {
      gap.notice_id == whole.id and gap.number < number and is_gap_in(whole, tally.audience, gap)
    }

    invariant every done in 0..number {
      covers_paragraph(gaps, whole.id, done, whole.paragraphs[done].1)
    }

    gaps.append(gaps_at(whole, number, edit tally))
  }

  gaps
}

fn gaps_at(whole: WholeNotice, number: Size, edit tally: Tally) -> List<Gap> {
  require number < whole.paragraphs.size
  claim tally.audience == old tally.audience
  claim every gap in result {
    gap.notice_id == whole.id and gap.number == number and is_gap_in(whole, tally.audience, gap)
  }

  claim covers_paragraph(result, whole.id, number, whole.paragraphs[number].1)
    and has_no_repeats(result)

  available = choosing.current_languages(whole.paragraphs[number].1, whole.phones_agree)
  demands = tally.for_missing(available)
  var gaps = List<Gap>()
  for at, wanted in demands {
    invariant gaps.size == at and every i in 0..at {
      gaps[i].language == demands[i].language
        and gaps[i].notice_id == whole.id
        and gaps[i].number == number
        and is_gap_in(whole, tally.audience, gaps[i])
    }

    gap = Gap(whole, number, wanted)
    proof found_gap(whole, tally.audience, gap, available)
    gaps.push(gap)
  }

  prove every wanted in demands {
    any gap in gaps { gap.language == wanted.language }
  }

  gaps
}

fn most_useful_first(gaps: [Gap]) -> List<Gap> {
  claim is_permutation(result, gaps)
  claim every at in 1..result.size { may_precede(result[at - 1], result[at]) }

  gaps.sorted_by(gap => (-gap.helps, -gap.stranded))
}

fn Gap.new(whole: WholeNotice, number: Int, wanted: Demand) -> Gap {
  (paragraph_id, paragraph) = whole.paragraphs[number]
  Gap {
    notice_id: whole.id,
    title: shortened(whole.heading().original()),
    is_urgent: whole.notice.is_urgent,
    is_up: whole.notice.stage is :published,
    goes_up_at: whole.notice.goes_up_at,
    paragraph_id,
    number,
    excerpt: shortened(paragraph.original()),
    language: wanted.language,
    status: choosing.status_in(paragraph, wanted.language, whole.phones_agree),
    helps: wanted.helps,
    stranded: wanted.stranded,
  }
}

const excerpt_size = 70

fn shortened(text: Str) -> Text {
  if text.char_count() <= excerpt_size {
    text
  } else {
    "{text.first_chars(excerpt_size).cut_last(' ').0}…"
  }
}
