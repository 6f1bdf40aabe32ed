// The published notices, assembled for a reader. The ranking comes from the page, since a visitor's
// is on their device.
import ../share/languages { Language, Ranking }
import ../share/phones
import ./access { WholeNotice }
import ./choosing
import ./paragraphs { Paragraph }
import ./state { State }

// A paragraph as one reader gets it.
pub data Passage {
  key id: Text,
  text: Text,
  language: Language,
  original: Text?,       // This is none if `text` is the original.
  held_back: Language?,  // A language that they'd prefer, whose translation is no longer current.
}

pub data Assembled {
  key id: Text,
  language: Language,
  is_urgent: Bool,
  published_at: Moment,
  revised_at: Moment?,  // When its meaning last changed, if it has since it was published.
  heading: Passage,
  body: List<Passage>,
}

// Mobile data is dear, so the board has only each notice's opening, and its paragraphs' languages.
pub data Preview { opening: Assembled, languages: List<Language> }

export query previews(db: State, ranking: Ranking) -> List<Preview> by anyone {
  access.published_notices(db).map(whole => {
    var opening = assemble(whole, ranking)
    languages = [opening.heading.language] + opening.body.map(passage => passage.language)
    opening.body.truncate(1)
    Preview { opening, languages }
  })
}

export query notice(db: State, id: Text, ranking: Ranking) -> Assembled by anyone {
  assemble(access.published_notice(db, id), ranking)
}

fn assemble(whole: WholeNotice, ranking: Ranking) -> Assembled {
  passages = whole.paragraphs.map(
    ((id, paragraph)) => passage_for(id, paragraph, ranking, whole.phones_agree)
  )
  Assembled {
    id: whole.id,
    language: whole.heading().language,
    is_urgent: whole.notice.is_urgent,
    published_at: whole.notice.stage_began,
    revised_at: last_change_of_meaning(whole),
    heading: passages[0],
    body: passages[1..],
  }
}

fn passage_for(id: Str, paragraph: Paragraph, ranking: Ranking, phones_agree: Bool) -> Passage {
  proved require if phones_agree { paragraph.phones_agree() }
  claim is_current_text(paragraph, result.language, result.text)
  claim choosing.is_best_language(paragraph, ranking, result.language)

  // Nobody is sent to a wrong number, whichever release saved the translation.
  claim phones.are_same(result.text, paragraph.original())

  version = choosing.best_version(paragraph, ranking, phones_agree)
  language = paragraph.language_of(version) else panic("the best version exists")
  preferred = ranking[..(ranking.find(language) else ranking.size)]
  Passage {
    id,
    text: paragraph.text_of(version),
    language,
    original: if version is :translation(_) { paragraph.original() } else { none },
    held_back: preferred.first_where(
      it => choosing.status_in(paragraph, it, phones_agree) is not :missing
    ),
  }
}

spec fn is_current_text(paragraph: Paragraph, language: Language, text: Str) -> Bool {
  (language == paragraph.language and text == paragraph.original())
    or any it in paragraph.translations {
      it.language == language and it.text == text and paragraph.standing(it) is :current
    }
}

fn last_change_of_meaning(whole: WholeNotice) -> Moment? {
  whole.paragraphs
    .filter_map(
      ((_, paragraph)) => paragraph.revisions.last_where(it => it.changes_meaning)?.saved.at
    )
    .filter(at => at > whole.notice.stage_began)
    .max()
}
