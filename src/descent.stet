// A translation is judged by the revision that's saved with it, without looking at its sources.
// This proves that the shortcut is safe however long the chain of sources is.
part of paragraphs

spec fn Paragraph.descends_from(self, at: Int, ancestor: Version) -> Bool {
  require 0 <= at < @translations.size
  decreases at

  source = @translations[at].source
  source == ancestor
    or (source is :translation(parent) and parent < at and @descends_from(parent, ancestor))
}

// Nothing is in force that descends from a version that isn't, whenever it was saved.
pub proof fn descendants_are_held_back(paragraph: Paragraph, at: Size, ancestor: Version) {
  require at < paragraph.translations.size and paragraph.descends_from(at, ancestor)
  claim paragraph.is_in_force(ancestor) or not paragraph.is_in_force(:translation(at))
  decreases at

  source = paragraph.translations[at].source
  if source != ancestor and source is :translation(parent) {
    descendants_are_held_back(paragraph, parent, ancestor)
  }
}
