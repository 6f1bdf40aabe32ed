// The published notices, assembled for a reader. The ranking comes from the page, since a visitor's
// is on their device.
import ../share/languages { Language, Ranking }
import ../share/phones
import ./choosing
import ./notice_order
import ./paragraphs { Paragraph }
import ./state { State }
import ./whole_notices { WholeNotice }

// A paragraph as one reader gets it.
pub data Passage {
  key id: Text,
  text: Text,
  language: Language,
  original: Text?,       // This is none if `text` is the original.
  held_back: Language?,  // A language that they'd prefer, whose translation is no longer current.
}

pub data Assembled {
  key id: Text,
  language: Language,
  is_urgent: Bool,
  published_at: Moment,
  revised_at: Moment?,  // When its meaning last changed, if it has since it was published.
  heading: Passage,
  body: List<Passage>,
}

// Mobile data is dear, so the board has only each notice's opening, and its paragraphs' languages.
pub data Preview { opening: Assembled, languages: List<Language> }

export query previews(db: State, ranking: Ranking) -> List<Preview> by anyone {
  claim succeeds and whole_notices.lists_each_published_once(db, result.map(it => it.opening.id))
  claim succeeds and every preview in result { is_assembled(db, ranking, preview.opening, 1) }
  claim succeeds and every at in 1..result.size {
    db.notices.row(result[at - 1].opening.id) is some(first)
      and db.notices.row(result[at].opening.id) is some(second)
      and notice_order.may_precede(first, second)
  }

  wholes = whole_notices.all_published(db)
  var found = List<Preview>()
  for at, whole in wholes {
    invariant found.size == at and every i in 0..at {
      found[i].opening.id == wholes[i].id and is_assembled(db, ranking, found[i].opening, 1)
    }

    var opening = assemble(whole, ranking)
    languages = [opening.heading.language] + opening.body.map(passage => passage.language)
    opening.body.truncate(1)
    found.push(Preview { opening, languages })
  }

  prove found.map(it => it.opening.id) == wholes.map(it => it.id)
  found
}

export query notice(db: State, id: Text, ranking: Ranking) -> Assembled by anyone {
  claim succeeds == (db.notices.row(id)?.stage == :published)
  claim if succeeds { result.id == id and is_assembled(db, ranking, result, none) }

  assemble(whole_notices.one_published(db, id), ranking)
}

// It's a published notice, with the reader's best passage in each place, up to a limit if there's
// one.
spec fn is_assembled(db: State, ranking: Ranking, shown: Assembled, limit: Int?) -> Bool {
  db.notices.row(shown.id) is some(saved)
    and saved.stage is :published
    and (shown.is_urgent, shown.published_at) == (saved.is_urgent, saved.stage_began)
    and shown.body.size == min(saved.body_ids.size, limit else saved.body_ids.size)
    and is_best_passage(db.paragraphs.row((shown.id, saved.heading_id)), ranking, shown.heading)
    and every at, passage in shown.body {
      is_best_passage(db.paragraphs.row((shown.id, saved.body_ids[at])), ranking, passage)
    }
}

spec fn is_best_passage(saved: Paragraph?, ranking: Ranking, passage: Passage) -> Bool {
  opaque

  saved is some(paragraph)
    and is_current_text(paragraph, passage.language, passage.text)
    and choosing.is_best_language(paragraph, ranking, passage.language)
    // Nobody is sent to a wrong number, whichever release saved the translation.
    and phones.are_same(passage.text, paragraph.original())
    and (passage.original is none or passage.original == paragraph.original())
}

fn assemble(whole: WholeNotice, ranking: Ranking) -> Assembled {
  claim result.id == whole.id and result.body.size == whole.paragraphs.size - 1
  claim (result.is_urgent, result.published_at)
    == (whole.notice.is_urgent, whole.notice.stage_began)
  claim is_best_passage(whole.paragraphs[0].1, ranking, result.heading)
  claim every at, passage in result.body {
    is_best_passage(whole.paragraphs[at + 1].1, ranking, passage)
  }

  passages = whole.paragraphs.map(
    ((id, paragraph)) => passage_for(id, paragraph, ranking, whole.phones_agree)
  )
  Assembled {
    id: whole.id,
    language: whole.heading().language,
    is_urgent: whole.notice.is_urgent,
    published_at: whole.notice.stage_began,
    revised_at: last_change_of_meaning(whole),
    heading: passages[0],
    body: passages[1..],
  }
}

fn passage_for(id: Str, paragraph: Paragraph, ranking: Ranking, phones_agree: Bool) -> Passage {
  proved require if phones_agree { paragraph.phones_agree() }
  claim is_best_passage(paragraph, ranking, result)

  version = choosing.best_version(paragraph, ranking, phones_agree)
  language = paragraph.language_of(version) else panic("the best version exists")
  preferred = ranking[..(ranking.find(language) else ranking.size)]
  Passage {
    id,
    text: paragraph.text_of(version),
    language,
    original: if version is :translation(_) { paragraph.original() } else { none },
    held_back: preferred.first_where(
      it => choosing.status_in(paragraph, it, phones_agree) is not :missing
    ),
  }
}

spec fn is_current_text(paragraph: Paragraph, language: Language, text: Str) -> Bool {
  (language == paragraph.language and text == paragraph.original())
    or any at, it in paragraph.translations {
      it.language == language and it.text == text and choosing.is_shown(paragraph, at)
    }
}

fn last_change_of_meaning(whole: WholeNotice) -> Moment? {
  var changes = whole.paragraphs.filter_map(
    ((_, paragraph)) => paragraph.revisions.last_where(it => it.changes_meaning)?.saved.at
  )
  if whole.notice.last_removal is some(at) { changes.push(at) }
  changes.filter(at => at > whole.notice.stage_began).max()
}
