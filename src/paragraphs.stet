// A paragraph, with every revision and translation that it has had. This decides which of them are
// *in force*, which is neither outdated nor withdrawn. It takes more than that to be *current*, or
// what readers get, and choosing.stet decides that. This knows nothing of who is asking.
part descent

import json { Json }
import unicode
import server/store
import ../share/languages { Language }
import ../share/phones

pub type Wording = Text
  where not unicode.trim(it).is_empty() and it.char_count() <= 2_000,
    "Write something, in up to 2,000 characters."

// A translator can't split a paragraph, and some languages take more words.
pub type TranslatedWording = Text
  where not unicode.trim(it).is_empty() and it.char_count() <= 4_000,
    "Write something, in up to 4,000 characters."

pub data Stamp { user_id: Text, at: Moment }

// A revision or a translation, by its place in the paragraph's list. Those lists only grow, so a
// screen that has been open for a day still names just the text that it shows.
pub type Version = revision(Size) | translation(Size)

pub data Revision { text: Wording, changes_meaning: Bool, saved: Stamp }

pub data Translation {
  language: Language,
  text: TranslatedWording,
  source: Version,  // What the translator was looking at.
  revision: Size,   // The revision that it descends from, through any number of translations.
  saved: Stamp,
  withdrawn: Stamp? = none,
}

pub type Standing = in_force | outdated | withdrawn

// It's only sent for a translation that has just been saved, which is current if it's in force.
pub Standing is Json { in_force as "current" }

// A notice is with translators while it's published or open, and otherwise it's closed. `closed`
// has the sizes of the paragraph's lists when it was closed, or 0 if translators have never had it.
// The versions after those are unshared.
pub type Place = with_translators | closed(revisions: Size, translations: Size)

// These are the names that earlier releases saved.
pub Place is store.Row {
  with_translators as "on_board"
  closed as "off_board"
}

pub type Refusal = unknown_source | same_language | different_phones
pub type PhonesChangeMeaning {}

pub type Paragraph {
  pub readonly language: Language,
  pub readonly revisions: List<Revision>,
  pub readonly translations: List<Translation> = [],
  pub readonly place: Place = :closed(0, 0),

  // What was written and taken out while the notice was closed. Nobody else is ever sent these.
  pub readonly for_editors: List<Version> = [],
}
  claim @revisions.size > 0
  claim every version in @for_editors {
    match version {
      :revision(at) => at < @revisions.size - 1
      :translation(at) => at < @translations.size
    }
  }
  claim every translation in @translations { translation.revision < @revisions.size }
  claim every at in 0..@translations.size {
    follows_its_source(@translations[at], @translations[..at])
  }

pub Paragraph is store.Row

// A translation descends from the same revision as its source, and is withdrawn if that is.
fn follows_its_source(translation: Translation, earlier: [Translation]) -> Bool {
  match translation.source {
    :revision(at) => translation.revision == at
    :translation(at) => earlier.get(at) is some(source)
      and translation.revision == source.revision
      and (source.withdrawn is none or translation.withdrawn is not none)
  }
}

pub fn Paragraph.new(language: Language, text: Wording, saved: Stamp) -> Paragraph {
  claim result.is_just_written(language, saved) and result.original() == text

  Paragraph { language, revisions: [Revision { text, changes_meaning: true, saved }] }
}

pub spec fn Paragraph.is_just_written(self, language: Language, saved: Stamp) -> Bool {
  @language == language
    and @revisions is [only]
    and only.saved == saved
    and @translations.is_empty()
}

pub fn Paragraph.has_same_texts(self, other: Paragraph) -> Bool {
  @language == other.language
    and @revisions == other.revisions
    and @translations == other.translations
}

// ## What's in force

pub fn Paragraph.latest(self) -> Size { @revisions.size - 1 }
pub fn Paragraph.original(self) -> Str { @revisions[@latest()].text }

pub fn Paragraph.meaning_changed_since(self, revision: Size) -> Bool {
  any later in revision + 1..@revisions.size { @revisions[later].changes_meaning }
}

// Whether the meaning has changed since this version, even if it's been withdrawn too.
pub fn Paragraph.has_old_meaning(self, version: Version) -> Bool {
  match version {
    :revision(at) => @meaning_changed_since(at)
    :translation(at) => @translations.get(at) is some(it) and @meaning_changed_since(it.revision)
  }
}

pub fn Paragraph.standing(self, translation: Translation) -> Standing {
  if translation.withdrawn is not none { return :withdrawn }
  if @meaning_changed_since(translation.revision) { :outdated } else { :in_force }
}

pub fn Paragraph.is_in_force(self, version: Version) -> Bool {
  match version {
    :revision(at) => at < @revisions.size and not @meaning_changed_since(at)
    :translation(at) => at < @translations.size and @standing(@translations[at]) is :in_force
  }
}

pub fn Paragraph.versions(self) -> List<Version> {
  claim every version: Version { result.has(version) == (@language_of(version) is not none) }

  var found = List<Version>()
  for at in 0..@revisions.size {
    invariant every it: Version { found.has(it) == (it is :revision(i) and i < at) }

    found.push(:revision(at))
  }

  for at in 0..@translations.size {
    invariant every it: Version {
      found.has(it) == match it {
        :revision(i) => i < @revisions.size
        :translation(i) => i < at
      }
    }

    found.push(:translation(at))
  }

  found
}

// Whether it was written while the notice was closed, and that has stayed closed since.
pub fn Paragraph.is_unshared(self, version: Version) -> Bool {
  :closed(revisions, translations) = @place else return false
  match version {
    :revision(at) => revisions <= at < @revisions.size
    :translation(at) => translations <= at < @translations.size
  }
}

// Returns none if there's no such version.
pub fn Paragraph.language_of(self, version: Version) -> Language? {
  match version {
    :revision(at) => if at < @revisions.size { @language } else { none }
    :translation(at) => @translations.get(at)?.language
  }
}

pub fn Paragraph.text_of(self, version: Version) -> Str {
  require @language_of(version) is not none

  match version {
    :revision(at) => @revisions[at].text
    :translation(at) => @translations[at].text
  }
}

// Whether every translation in force has the phone numbers that the original has now. This isn't a
// claim on the type, since saved paragraphs have to load even if numbers come to be read otherwise.
pub fn Paragraph.phones_agree(self) -> Bool {
  @translations.all(it => @standing(it) is not :in_force or @has_right_phones(it))
}

// A translation that's in force can have the wrong numbers, if an earlier release let it through.
pub fn Paragraph.has_right_phones(self, translation: Translation) -> Bool {
  phones.are_same(translation.text, @original())
}

// ## Changes

pub fn Paragraph.revise(edit self, revision: Revision) {
  claim succeeds
    == (revision.changes_meaning or phones.are_in_same_order(old @original(), revision.text))
  claim if fails { identical(self, old self) } else { @original() == revision.text }
  claim @translations == old @translations

  // A change of meaning outdates every translation, and a change of wording outdates none.
  claim every translation in @translations {
    if succeeds and revision.changes_meaning {
      @standing(translation) is not :in_force
    } else {
      @standing(translation) == (old self).standing(translation)
    }
  }

  claim if old @phones_agree() { @phones_agree() }

  // Otherwise the translations would stay in force, and send people to the wrong number.
  if not revision.changes_meaning and not phones.are_in_same_order(@original(), revision.text) {
    fail PhonesChangeMeaning {}
  }

  @revisions.push(revision)
}

// A translation of a version that's no longer in force is kept, but is never in force itself.
pub fn Paragraph.translate(
  edit self,
  source: Version,
  language: Language,
  text: TranslatedWording,
  saved: Stamp,
) {
  claim succeeds
    == ((old self).language_of(source) is some(source_language)
      and language != source_language
      and language != @language
      and phones.are_same(text, @original()))
  claim if fails { identical(self, old self) }
  claim @revisions == old @revisions
  claim if succeeds {
    @is_in_force(:translation(old @translations.size)) == (old self).is_in_force(source)
  }

  claim if succeeds {
    @translations.last() is some(added)
      and (added.source, added.language, added.text) == (source, language, text)
      and @translations == old @translations + [added]
  }

  claim if old @phones_agree() { @phones_agree() }

  from_language = @language_of(source) else fail Refusal.unknown_source
  if language == from_language or language == @language { fail Refusal.same_language }
  if not phones.are_same(text, @original()) { fail Refusal.different_phones }

  // Readers will never get an editor's late translation of a hidden version, and it has its words.
  is_for_editors = @for_editors.has(source) and not @is_in_force(source)
  @translations.push(match source {
    :revision(revision) => Translation { language, text, source, revision, saved }
    :translation(at) => Translation { ..@translations[at], language, text, source, saved }
  })

  if is_for_editors { @for_editors.push(:translation(@translations.size - 1)) }
}

// Hands it to translators. Each unshared version is for editors alone from now on, apart from the
// latest original and those in `seen`.
pub fn Paragraph.share(edit self, seen: [Version]) {
  claim @has_same_texts(old self) and @place is :with_translators
  claim every version: Version {
    @for_editors.has(version)
      == ((old @for_editors).has(version)
        or ((old self).is_unshared(version)
          and not seen.has(version)
          and version != :revision(@latest())))
  }

  unseen =
    @versions().filter(it => @is_unshared(it) and not seen.has(it) and it != :revision(@latest()))
  @for_editors.append(unseen)
  @place = :with_translators
}

pub fn Paragraph.close(edit self) {
  claim identical(self, Paragraph { ..old self, place: @place }) and @place is not :with_translators
  claim every version: Version { @is_unshared(version) == (old self).is_unshared(version) }

  if @place is :with_translators { @place = :closed(@revisions.size, @translations.size) }
}

// Withdraws every translation into a language, and all that were made from those. The earlier ones
// go too, since they probably have the same mistake, and would otherwise be shown in its place.
pub fn Paragraph.withdraw(edit self, language: Language, stamp: Stamp) {
  claim @revisions == old @revisions and @translations.size == old @translations.size
  claim every at in 0..@translations.size {
    @translations[at] == after_withdrawal(old @translations[at], @translations, language, stamp)
  }

  claim every translation in @translations {
    if translation.language == language { @standing(translation) is :withdrawn }
  }

  claim every version: Version {
    if @is_in_force(version) { (old self).is_in_force(version) }
  }

  claim if old @phones_agree() { @phones_agree() }

  // A source comes before its translations, so one pass reaches every descendant.
  var done = List<Translation>()
  for at, translation in @translations {
    invariant done.size == at
    invariant every i in 0..at {
      done[i] == after_withdrawal(@translations[i], done, language, stamp)
    }

    done.push(after_withdrawal(translation, done, language, stamp))
  }

  @translations = done
}

fn after_withdrawal(
  translation: Translation,
  sources: [Translation],
  language: Language,
  stamp: Stamp,
) -> Translation {
  has_withdrawn_source = translation.source is :translation(at)
    and sources.get(at) is some(source)
    and source.withdrawn is not none
  if translation.withdrawn is none and (translation.language == language or has_withdrawn_source) {
    Translation { ..translation, withdrawn: stamp }
  } else {
    translation
  }
}
