// Offers a translator the translation that the same text already has in another notice.
import server/backend { User }
import ../share/languages { Language }
import ./access
import ./account
import ./choosing { current_in }
import ./paragraphs { Paragraph, Translation, Version }
import ./state { State }

// It's only words to start from. It names no version, so what's saved can't depend on it.
pub data Offer { text: Text, title: Text, author: Text }

// `shown` is the revision that the form began with. If there's been another since, nothing is
// offered, since it would translate other words than those on the screen.
export query find(
  user: User,
  db: State,
  id: Text,
  paragraph_id: Text,
  shown: Version,
  language: Language,
) -> Offer? {
  paragraph = access.paragraph(db, user.role, id, paragraph_id, :translate)
  if shown != :revision(paragraph.latest()) or current_in(paragraph, language) is not none {
    return none
  }

  (other_id, translation) = try last_saved(db, user.role, id, paragraph, language)
  other = access.notice(db, user.role, other_id, :translate)
  Offer {
    text: translation.text,
    title: access.paragraph(db, user.role, other_id, other.heading_id, :translate).original(),
    author: account.name_of(db, translation.saved.user_id),
  }
}

// Returns the translation with its notice's id.
fn last_saved(
  db: State,
  rank: Int,
  id: Str,
  paragraph: Paragraph,
  language: Language,
) -> (Text, Translation)? {
  var last: (Text, Translation)? = none
  for (other_id, paragraph_id) in access.paragraphs_saying(db, rank, paragraph.original()) {
    other = access.paragraph(db, rank, other_id, paragraph_id, :translate)
    if other_id == id or other.language != paragraph.language { continue }
    some(:translation(at)) = current_in(other, language, db.phones_agree_in(other_id)) else continue
    if last is not some((_, newest)) or newest.saved.at <= other.translations[at].saved.at {
      last = (other_id, other.translations[at])
    }
  }

  last
}
