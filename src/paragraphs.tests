pub const stamp = Stamp { user_id: "ann", at: Moment.epoch() }

pub fn reworded(text: Wording) -> Revision {
  Revision { text, changes_meaning: false, saved: stamp }
}

pub fn new_meaning(text: Wording) -> Revision {
  Revision { text, changes_meaning: true, saved: stamp }
}

// English → isiZulu → isiXhosa → siSwati, and English → Afrikaans.
pub fn translated() -> Paragraph {
  var paragraph = Paragraph(:english, "Call 112.", stamp)
  paragraph.translate(:revision(0), :zulu, "Shayela u-112.", stamp)
  paragraph.translate(:translation(0), :xhosa, "Tsalela u-112.", stamp)
  paragraph.translate(:translation(1), :swati, "Shayela ku-112.", stamp)
  paragraph.translate(:revision(0), :afrikaans, "Bel 112.", stamp)
  paragraph
}

// As a release that read numbers otherwise could have saved it. The isiZulu is right, and the
// Afrikaans says `wrong`.
pub fn with_wrong_number(right: Wording, wrong: Wording) -> Paragraph {
  var paragraph = Paragraph(:english, right, stamp)
  paragraph.translate(:revision(0), :zulu, right, stamp)
  unchecked = Translation { ..paragraph.translations[0], language: :afrikaans, text: wrong }
  Paragraph { ..paragraph, translations: paragraph.translations + [unchecked] }
}

pub fn with_wrong_line() -> Paragraph {
  with_wrong_number("Call 011 555 0123/4.", "Bel 011 555 0123/5.")
}

// These make changes that a paragraph's own methods would refuse.
pub fn with_revision(paragraph: Paragraph, revision: Revision) -> Paragraph {
  Paragraph { ..paragraph, revisions: paragraph.revisions + [revision] }
}

pub fn with_copy_of(paragraph: Paragraph, at: Size, text: Wording) -> Paragraph {
  added = Translation { ..paragraph.translations[at], text }
  Paragraph { ..paragraph, translations: paragraph.translations + [added] }
}

pub fn with_last_withdrawn_by(paragraph: Paragraph, withdrawn: Stamp) -> Paragraph {
  last = paragraph.translations.size - 1
  altered = Translation { ..paragraph.translations[last], withdrawn }
  Paragraph { ..paragraph, translations: paragraph.translations[..last] + [altered] }
}

fn standings(paragraph: Paragraph) -> List<Standing> {
  paragraph.translations.map(translation => paragraph.standing(translation))
}

test "a change of meaning outdates every descendant, and changing it back revives none" {
  var paragraph = translated()
  paragraph.revise(reworded("Phone 112."))
  expect standings(paragraph) == [:in_force, :in_force, :in_force, :in_force]
  paragraph.revise(new_meaning("Don't phone 112."))
  expect standings(paragraph) == [:outdated, :outdated, :outdated, :outdated]
  paragraph.revise(each(reworded("Call 112."), new_meaning("Call 112.")))
  expect standings(paragraph) == [:outdated, :outdated, :outdated, :outdated]
}

test "a translation from an old screen is outdated only if the meaning has changed since" {
  var paragraph = translated()
  source = each(Version.revision(0), Version.translation(2))
  paragraph.revise(reworded("Phone 112."))
  paragraph.translate(source, :sotho, "Letsetsa 112.", stamp)
  expect paragraph.is_in_force(:translation(4))
  paragraph.revise(new_meaning("Don't phone 112."))
  paragraph.translate(source, :tswana, "Leletsa 112.", stamp)
  expect standings(paragraph)[5] == :outdated
}

test "a new phone number can't pass as wording, and the old one is then refused" {
  var paragraph = translated()
  expect paragraph.revise(reworded("Call 116.")) fails PhonesChangeMeaning {}
  paragraph.revise(new_meaning("Call 116."))
  source = Version.revision(each(0, 1))
  expect paragraph.translate(source, :sotho, "Letsetsa 112.", stamp) fails Refusal.different_phones
}

test "a translation needs a source that exists, in another language" {
  var paragraph = translated()
  unknown = each(Version.revision(1), Version.translation(4))
  expect paragraph.translate(unknown, :sotho, "112", stamp) fails Refusal.unknown_source
  language = each(Language.zulu, Language.english)
  expect paragraph.translate(:translation(0), language, "112", stamp) fails Refusal.same_language
}

test "withdrawing takes a translation's descendants, even later ones, and nothing else" {
  var paragraph = translated()
  paragraph.withdraw(:xhosa, stamp)
  paragraph.translate(:translation(2), :ndebele, "Dosela u-112.", stamp)
  paragraph.translate(:revision(0), :xhosa, "Fowunela u-112.", stamp)
  expect standings(paragraph)
    == [:in_force, :withdrawn, :withdrawn, :in_force, :withdrawn, :in_force]
}
