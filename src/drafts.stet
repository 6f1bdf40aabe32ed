// What was taken out of a notice before readers could see it is for editors alone. This decides
// which versions those are, as a paragraph goes on the board.
import server/rules
import ../share/languages { Language }
import ./choosing { current_in }
import ./paragraphs { Paragraph, Translation, Version }
import ./state { database, State }

// A draft is opened to translators exactly if readers are about to get it.
pub fn put_up(edit paragraph: Paragraph) {
  claim paragraph.has_same_texts(old paragraph) and paragraph.place is :on_board
  claim every version: Version {
    paragraph.for_editors.has(version)
      == ((old paragraph.for_editors).has(version)
        or ((old paragraph).is_draft(version) and not is_in_use(old paragraph, version)))
  }

  paragraph.go_up(Language.all.filter_map(language => current_in(paragraph, language)))
}

spec fn is_in_use(paragraph: Paragraph, version: Version) -> Bool {
  match version {
    :revision(at) => at == paragraph.revisions.size - 1
    :translation(at) => choosing.is_shown(paragraph, at)
  }
}

// ## Notices that an earlier release published
// Their paragraphs load as if they had never been up. That's right for a notice that's off the
// board, since what's been replaced is hidden when it's next published.

// Runs before the server takes requests.
pub fn catch_up() {
  for id in database.state().notices.all().keys() {
    if is_behind(database.state(), id) {
      database.change(rules.no_caller(), (db, _) => catch_up_on(edit db, id))
    }
  }
}

fn is_behind(db: State, id: Str) -> Bool {
  db.notices.get(id) is some(notice)
    and notice.stage is :published
    and db.paragraphs.get((id, notice.heading_id))?.place != :on_board
}

fn catch_up_on(edit db: State, id: Str) {
  notice = db.notices.get(id) else return
  if notice.stage is not :published { return }
  for paragraph_id in notice.paragraph_ids() {
    var paragraph = db.paragraphs.get((id, paragraph_id)) else continue
    if paragraph.place is :on_board { continue }
    seen = paragraph.versions().filter(it => not had_gone(paragraph, it, notice.stage_began))
    paragraph.go_up(seen)
    db.paragraphs.put((id, paragraph_id), paragraph)
  }
}

// Whether it had been replaced, outdated or withdrawn by then. A tie counts, to be safe.
fn had_gone(paragraph: Paragraph, version: Version, by: Moment) -> Bool {
  match version {
    :revision(at) => paragraph.revisions.get(at + 1) is some(next) and next.saved.at <= by
    :translation(at) => {
      translation = paragraph.translations[at]
      later = paragraph.translations[at + 1..].filter(it => it.language == translation.language)
      was_replaced = later.any(it => it.saved.at <= by and not was_held_back(paragraph, it, by))

      // Readers get it again, if what replaced it has since been withdrawn.
      is_back = paragraph.standing(translation) is :current
        and later.all(it => paragraph.standing(it) is not :current)
      was_held_back(paragraph, translation, by) or (was_replaced and not is_back)
    }
  }
}

fn was_held_back(paragraph: Paragraph, translation: Translation, by: Moment) -> Bool {
  (translation.withdrawn is some(stamp) and stamp.at <= by)
    or paragraph.revisions[translation.revision + 1..].any(
      it => it.changes_meaning and it.saved.at <= by
    )
}
