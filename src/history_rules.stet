// How a saved paragraph may change, for `State.rules`. `was` is none for a paragraph that's being
// added, and `now` is none for one that's being removed.
import ../share/phones
import ./paragraphs { Paragraph, Stamp, Translation, Version }

// Nothing that was written is altered or dropped, nothing that was withdrawn is restored, and
// what's for editors stays so.
pub fn keeps_history(was: Paragraph?, now: Paragraph?) -> Bool {
  (some(earlier), some(later)) = (was, now) else return true
  later.language == earlier.language
    and later.revisions.size >= earlier.revisions.size
    and later.translations.size >= earlier.translations.size
    and (earlier.for_editors.all(version => later.for_editors.has(version)))
    and (every at in 0..earlier.revisions.size { later.revisions[at] == earlier.revisions[at] })
    and (every at in 0..earlier.translations.size {
      is_kept(earlier.translations[at], later.translations[at])
    })
}

fn is_kept(earlier: Translation, later: Translation) -> Bool {
  later == earlier or Translation { ..later, withdrawn: none } == earlier
}

// It goes to translators or is closed with its notice, and nothing is written or withdrawn.
pub fn only_changes_place(was: Paragraph?, now: Paragraph?, to_translators: Bool) -> Bool {
  (some(earlier), some(later)) = (was, now) else return false
  later.has_same_texts(earlier)
    and (earlier.place is :with_translators) != to_translators
    and (later.place is :with_translators) == to_translators
}

// Each revision, translation and withdrawal that's new is in this user's name.
pub fn is_signed_by(user_id: Str, was: Paragraph?, now: Paragraph?) -> Bool {
  later = now else return true
  (old_revisions, old_translations) = (was?.revisions.size else 0, was?.translations.size else 0)
  (every at in old_revisions..later.revisions.size { later.revisions[at].saved.user_id == user_id })
    and (every at in old_translations..later.translations.size {
      later.translations[at].saved.user_id == user_id
    })
    and (every at in 0..later.translations.size {
      later.translations[at].withdrawn is not some(stamp)
        or stamp.user_id == user_id
        or was_withdrawn(was, later.translations[at].source, stamp)
        or was_withdrawn(was, :translation(at), stamp)
    })
}

// A late translation of a withdrawn one is withdrawn in the name of whoever withdrew that.
fn was_withdrawn(was: Paragraph?, version: Version, stamp: Stamp) -> Bool {
  was is some(earlier)
    and version is :translation(at)
    and earlier.translations.get(at) is some(translation)
    and translation.withdrawn == stamp
}

// A translation that readers couldn't be given, for whatever reason, still can't.
pub fn revives_nothing(was: Paragraph?, now: Paragraph?) -> Bool {
  (some(earlier), some(later)) = (was, now) else return true
  if later.has_same_texts(earlier) { return true }  // That saves rereading one that's only shared.
  every at in 0..earlier.translations.size {
    may_be_shown(earlier, at) or not may_be_shown(later, at)
  }
}

fn may_be_shown(paragraph: Paragraph, at: Size) -> Bool {
  paragraph.translations.get(at) is some(translation)
    and paragraph.standing(translation) is :in_force
    and paragraph.has_right_phones(translation)
}

// No translation comes to have the wrong numbers, as it's added or as its original changes. One
// that an earlier release saved that way stays in the history, and excuses no other.
pub fn keeps_phones(was: Paragraph?, now: Paragraph?) -> Bool {
  later = now else return true
  if was?.has_same_texts(later) == true { return true }
  every at in 0..later.translations.size {
    not has_wrong_phones(later, at) or (was is some(earlier) and has_wrong_phones(earlier, at))
  }
}

fn has_wrong_phones(paragraph: Paragraph, at: Size) -> Bool {
  paragraph.translations.get(at) is some(translation)
    and paragraph.standing(translation) is :in_force
    and not paragraph.has_right_phones(translation)
}

// A new revision that's "only wording" has the numbers of the one before it, in the same order.
pub fn rewords_no_phones(was: Paragraph?, now: Paragraph?) -> Bool {
  later = now else return true
  every at in max(1, was?.revisions.size else 0)..later.revisions.size {
    later.revisions[at].changes_meaning
      or phones.are_in_same_order(later.revisions[at - 1].text, later.revisions[at].text)
  }
}
