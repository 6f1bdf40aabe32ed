// What was written and taken out while a notice was closed to translators is for editors alone.
// This decides which versions those are, as the notice is opened or goes on the board.
import server/rules
import server/saved_state { Operator }
import ../share/languages { Language }
import ./choosing { current_in }
import ./history_rules
import ./paragraphs { Paragraph, Translation, Version }
import ./state { database, Notice, State, the_server }

pub fn share(edit paragraph: Paragraph) {
  claim was_shared(old paragraph, paragraph)

  paragraph.share(Language.all.filter_map(language => current_in(paragraph, language)))
}

// Saves a notice that may have gone up, come down, been opened or been closed.
pub fn save_notice(edit db: State, id: Str, notice: Notice) {
  if notice.is_with_translators() {
    share_paragraphs(edit db, id, notice)
  } else {
    close_paragraphs(edit db, id, notice)
  }

  db.notices.put(id, notice)
}

fn share_paragraphs(edit db: State, id: Str, notice: Notice) {
  claim only_changes_places(old db, db)
  claim every it in notice.paragraph_ids() {
    was_shared((old db).paragraphs.row((id, it)), db.paragraphs.row((id, it)))
  }

  ids = notice.paragraph_ids()
  for done, paragraph_id in ids {
    invariant only_changes_places(old db, db)
    invariant every it: Text {
      (was, now) = ((old db).paragraphs.row((id, it)), db.paragraphs.row((id, it)))
      if ids[..done].has(it) { was_shared(was, now) } else { identical(was, now) }
    }

    if db.paragraphs.get((id, paragraph_id))?.place == :with_translators { continue }
    _ = db.paragraphs.update((id, paragraph_id), paragraph => share(edit paragraph))
  }
}

fn close_paragraphs(edit db: State, id: Str, notice: Notice) {
  claim only_changes_places(old db, db)
  claim every it in notice.paragraph_ids() {
    db.paragraphs.row((id, it))?.place != :with_translators
  }

  ids = notice.paragraph_ids()
  for done, paragraph_id in ids {
    invariant only_changes_places(old db, db)
    invariant every it in ids[..done] { db.paragraphs.row((id, it))?.place != :with_translators }

    if db.paragraphs.get((id, paragraph_id))?.place != :with_translators { continue }
    _ = db.paragraphs.update((id, paragraph_id), paragraph => paragraph.close())
  }
}

pub spec fn notice_was_shared(before: State, after: State, id: Text) -> Bool {
  after.notices.row(id) is some(saved) and every it in saved.paragraph_ids() {
    was_shared(before.paragraphs.row((id, it)), after.paragraphs.row((id, it)))
  }
}

// Each unshared version is now for editors unless readers were about to get it, and nothing else is
// newly so.
pub spec fn was_shared(earlier: Paragraph?, later: Paragraph?) -> Bool {
  (some(was), some(now)) = (earlier, later) else return earlier is none and later is none
  now.has_same_texts(was) and now.place is :with_translators and every version: Version {
    now.for_editors.has(version)
      == (was.for_editors.has(version)
        or (was.is_unshared(version) and not is_in_use(was, version)))
  }
}

spec fn is_in_use(paragraph: Paragraph, version: Version) -> Bool {
  paragraph.language_of(version) is some(language) and current_in(paragraph, language) == version
}

// This is what the store's rules need to know of a loop over a notice's paragraphs.
spec fn only_changes_places(before: State, after: State) -> Bool {
  identical(after, State { ..before, paragraphs: after.paragraphs }) and every key: (Text, Text) {
    match (before.paragraphs.row(key), after.paragraphs.row(key)) {
      (some(was), some(now)) => now.has_same_texts(was)
        and every version in was.for_editors { now.for_editors.has(version) }
      (none, none) => true
      else => false
    }
  }
}

// ## Notices that an earlier release published
// Their paragraphs load as if translators had never had them. That's right for a notice that's off
// the board, since what's been replaced is hidden when it's next opened or published.

// Runs before the server takes requests.
pub fn upgrade_old_notices(operator: Operator) {
  for id in database.state().notices.all().keys() {
    if needs_upgrade(database.state(), id) {
      database.change(rules.no_caller(), (db, tx) => {
        tx.act_for(operator, the_server)
        upgrade_notice(edit db, id)
      })
    }
  }
}

fn needs_upgrade(db: State, id: Str) -> Bool {
  db.notices.get(id) is some(notice)
    and notice.stage is :published
    and db.paragraphs.get((id, notice.heading_id))?.place != :with_translators
}

fn upgrade_notice(edit db: State, id: Str) {
  claim only_changes_places(old db, db)
  claim every key: (Text, Text) {
    (was, now) = ((old db).paragraphs.row(key), db.paragraphs.row(key))
    identical(was, now)
      or (db.notices.row(key.0)?.stage == :published
        and history_rules.only_changes_place(was, now, true))
  }

  notice = db.notices.get(id) else return
  if notice.stage is not :published { return }
  for paragraph_id in notice.paragraph_ids() {
    invariant only_changes_places(old db, db)
    invariant every key: (Text, Text) {
      (was, now) = ((old db).paragraphs.row(key), db.paragraphs.row(key))
      identical(was, now) or (key.0 == id and history_rules.only_changes_place(was, now, true))
    }

    var paragraph = db.paragraphs.get((id, paragraph_id)) else continue
    if paragraph.place is :with_translators { continue }
    seen = paragraph.versions().filter(it => not had_gone(paragraph, it, notice.stage_began))
    paragraph.share(seen)
    db.paragraphs.put((id, paragraph_id), paragraph)
  }
}

// Whether it had been replaced, outdated or withdrawn by then. A tie counts, to be safe.
fn had_gone(paragraph: Paragraph, version: Version, by: Moment) -> Bool {
  match version {
    :revision(at) => paragraph.revisions.get(at + 1) is some(next) and next.saved.at <= by
    :translation(at) => {
      translation = paragraph.translations[at]
      later = paragraph.translations[at + 1..].filter(it => it.language == translation.language)
      was_replaced = later.any(it => it.saved.at <= by and not was_held_back(paragraph, it, by))

      // Readers get it again, if what replaced it has since been withdrawn.
      is_back = paragraph.standing(translation) is :in_force
        and later.all(it => paragraph.standing(it) is not :in_force)
      was_held_back(paragraph, translation, by) or (was_replaced and not is_back)
    }
  }
}

fn was_held_back(paragraph: Paragraph, translation: Translation, by: Moment) -> Bool {
  (translation.withdrawn is some(stamp) and stamp.at <= by)
    or paragraph.revisions[translation.revision + 1..].any(
      it => it.changes_meaning and it.saved.at <= by
    )
}
