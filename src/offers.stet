// Offers a translator the translation that the same text already has in another notice.
import server/backend { User }
import ../share/languages { Language }
import ../share/phones
import ./access
import ./account
import ./choosing { current_in }
import ./paragraphs { Paragraph, Translation, Version }
import ./roles { Role }
import ./state { State }

// It's only words to start from. It names no version, so what's saved can't depend on it.
pub data Offer { text: Text, title: Text, author: Text }

// `shown` is the revision that the form began with. If there's been another since, nothing is
// offered, since it would translate other words than those on the screen.
export query find(
  user: User,
  db: State,
  id: Text,
  paragraph_id: Text,
  shown: Version,
  language: Language,
) -> Offer? {
  spec saved = db.paragraphs.row((id, paragraph_id))

  claim succeeds == (access.may_translate(user.role, db.notices.row(id)) and saved is not none)
  claim if succeeds and saved is some(it) {
    if shown == :revision(it.revisions.size - 1) and not choosing.has_current(it, language) {
      is_best_offer(db, user.role, id, it, language, result)
    } else {
      result is none
    }
  }

  // Someone who trusts an offer never sends people to the wrong number.
  claim if succeeds and result is some(offer) {
    saved is some(it) and phones.are_same(offer.text, it.original())
  }

  paragraph = access.paragraph(db, user.role, id, paragraph_id, :translate)
  if shown != :revision(paragraph.latest()) or current_in(paragraph, language) is not none {
    return none
  }

  found = try last_saved(db, user.role, id, paragraph, language)
  heading_id = access.notice(db, user.role, found.notice_id, :translate).heading_id
  heading =
    db.paragraphs.get((found.notice_id, heading_id)) else panic("a heading is never removed")
  Offer {
    text: found.translation.text,
    title: heading.original(),
    author: account.name_of(db, found.translation.saved.user_id),
  }
}

data Found { notice_id: Text, paragraph_id: Text, at: Size, translation: Translation }

fn last_saved(db: State, rank: Int, id: Str, paragraph: Paragraph, language: Language) -> Found? {
  proved require rank >= Role.translator.rank() and language != paragraph.language
  claim succeeds and (result is not some(it) or is_match(db, rank, id, paragraph, language, it))
  claim succeeds and every rival: Found {
    if is_match(db, rank, id, paragraph, language, rival) { is_no_later(rival, result) }
  }

  var last: Found? = none
  keys = access.paragraphs_saying(db, rank, paragraph.original())
  for done, (notice_id, paragraph_id) in keys {
    invariant last is not some(it) or is_match(db, rank, id, paragraph, language, it)
    invariant every rival: Found {
      if keys[..done].has((rival.notice_id, rival.paragraph_id))
          and is_match(db, rank, id, paragraph, language, rival) {
        is_no_later(rival, last)
      }
    }

    other = access.paragraph(db, rank, notice_id, paragraph_id, :translate)
    if notice_id == id or other.language != paragraph.language { continue }
    at = shown_in(other, language, db.phones_agree_in(notice_id)) else continue
    translation = other.translations[at]
    if last is not some(newest) or newest.translation.saved.at <= translation.saved.at {
      last = Found { notice_id, paragraph_id, at, translation }
    }
  }

  last
}

fn shown_in(paragraph: Paragraph, language: Language, phones_agree: Bool) -> Size? {
  proved require if phones_agree { paragraph.phones_agree() }
  claim if language != paragraph.language {
    every at: Size {
      (result == at)
        == (choosing.is_shown(paragraph, at) and paragraph.translations[at].language == language)
    }
  }

  if current_in(paragraph, language, phones_agree) is some(:translation(at)) { at } else { none }
}

// ## What may be offered

// It's what readers of the language get for the very same text, in another notice that the caller
// may see.
spec fn is_match(
  db: State,
  rank: Int,
  id: Str,
  paragraph: Paragraph,
  language: Language,
  found: Found,
) -> Bool {
  found.notice_id != id
    and access.may_translate(rank, db.notices.row(found.notice_id))
    and db.paragraphs.row((found.notice_id, found.paragraph_id)) is some(other)
    and other.language == paragraph.language
    and other.original() == paragraph.original()
    and other.translations.get(found.at) == found.translation
    and found.translation.language == language
    and choosing.is_shown(other, found.at)
}

spec fn is_no_later(rival: Found, last: Found?) -> Bool {
  last is some(it) and rival.translation.saved.at <= it.translation.saved.at
}

// It describes the match that was saved last, and is none only if there's no match.
spec fn is_best_offer(
  db: State,
  rank: Int,
  id: Str,
  paragraph: Paragraph,
  language: Language,
  offer: Offer?,
) -> Bool {
  made = offer else return every it: Found { not is_match(db, rank, id, paragraph, language, it) }
  any found: Found {
    is_match(db, rank, id, paragraph, language, found)
      and describes(db, made, found)
      and every rival: Found {
        if is_match(db, rank, id, paragraph, language, rival) { is_no_later(rival, found) }
      }
  }
}

spec fn describes(db: State, offer: Offer, found: Found) -> Bool {
  offer.text == found.translation.text
    and offer.author == (db.names.row(found.translation.saved.user_id) else "")
    and db.notices.row(found.notice_id) is some(notice)
    and db.paragraphs.row((found.notice_id, notice.heading_id)) is some(heading)
    and offer.title == heading.original()
}
