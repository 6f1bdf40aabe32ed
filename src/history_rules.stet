// How a saved paragraph may change, for `State.rules`. `was` is none for a paragraph that's being
// added, and `now` is none for one that's being removed.
import ./paragraphs { Paragraph, Translation }

// Nothing that was written is altered or dropped, and nothing that was withdrawn is restored.
pub fn keeps_history(was: Paragraph?, now: Paragraph?) -> Bool {
  (some(earlier), some(later)) = (was, now) else return true
  later.language == earlier.language
    and later.revisions.size >= earlier.revisions.size
    and later.translations.size >= earlier.translations.size
    and (every at in 0..earlier.revisions.size { later.revisions[at] == earlier.revisions[at] })
    and (every at in 0..earlier.translations.size {
      is_kept(earlier.translations[at], later.translations[at])
    })
}

fn is_kept(earlier: Translation, later: Translation) -> Bool {
  later == earlier or Translation { ..later, withdrawn: none } == earlier
}

pub fn is_signed_by(user_id: Str, was: Paragraph?, now: Paragraph?) -> Bool {
  later = now else return true
  (old_revisions, old_translations) = (was?.revisions.size else 0, was?.translations.size else 0)
  (every at in old_revisions..later.revisions.size { later.revisions[at].saved.user_id == user_id })
    and (every at in old_translations..later.translations.size {
      later.translations[at].saved.user_id == user_id
    })
}

// The exception is for a paragraph that was saved by a release which read phone numbers otherwise.
// It still has to be possible to mend that.
pub fn keeps_phones(was: Paragraph?, now: Paragraph?) -> Bool {
  later = now else return true
  later.phones_agree() or (was is some(earlier) and not earlier.phones_agree())
}
