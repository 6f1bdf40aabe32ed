// What was taken out of a notice before readers could see it is for editors alone. This decides
// which versions those are, as a paragraph goes on the board.
import ../share/languages { Language }
import ./choosing { current_in }
import ./paragraphs { Paragraph, Version }

// A draft is opened to translators exactly if readers are about to get it.
pub fn put_up(edit paragraph: Paragraph) {
  claim paragraph.has_same_texts(old paragraph) and paragraph.place is :on_board
  claim every version: Version {
    paragraph.for_editors.has(version)
      == ((old paragraph.for_editors).has(version)
        or ((old paragraph).is_draft(version) and not is_in_use(old paragraph, version)))
  }

  paragraph.go_up(Language.all.filter_map(language => current_in(paragraph, language)))
}

spec fn is_in_use(paragraph: Paragraph, version: Version) -> Bool {
  match version {
    :revision(at) => at == paragraph.revisions.size - 1
    :translation(at) => choosing.is_shown(paragraph, at)
  }
}
