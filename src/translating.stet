// Saving a translation, and withdrawing one that's wrong.
import calls { CallError, Seen }
import server/backend { Tx }
import ../share/languages { Language }
import ../share/phones
import ../share/refusals
import ./access
import ./choosing { current_in }
import ./history_rules
import ./paragraphs { Paragraph, Refusal, Stamp, Version }
import ./state { stamp_of, State }

pub type Standing = paragraphs.Standing
pub type TranslatedWording = paragraphs.TranslatedWording

// What a translator's screen showed while they worked, however long ago that was.
pub data Basis {
  language: Language,
  source: Version,
  replaces: Version?,  // The translation that was current in `language`, if one was.

  // The translation whose text the form began with, until they confirm that it's still right.
  // Catching up doesn't change this, since it doesn't change what's in the form.
  began_with: Version? = none,
}

// Returns whether readers will get the translation, or else why it's held back.
export mutation save(
  edit db: State,
  edit tx: Tx,
  id: Text,
  paragraph_id: Text,
  basis: Basis,
  text: TranslatedWording,
  corrects_mistake: Bool = false,
) -> Standing {
  spec was = (old db).paragraphs.row((id, paragraph_id))

  claim if succeeds {
    was is some(earlier)
      and db.paragraphs.row((id, paragraph_id)) is some(later)
      and is_saved_as_sent(earlier, later, basis, text, result)
      and replaces_only_what_was_seen(earlier, later, basis, corrects_mistake)
  }

  claim if succeeds and corrects_mistake {
    was is some(earlier)
      and db.paragraphs.row((id, paragraph_id)) is some(later)
      and leaves_no_mistake(earlier, later, basis)
  }

  // A form begins with the text that it replaces, so it could bring back a withdrawn mistake.
  claim if succeeds and result is :in_force and basis.replaces is some(replaced) {
    was is some(earlier) and earlier.is_in_force(replaced)
  }

  // Nor do readers get a held-back translation again, word for word, unless it's been confirmed.
  claim if succeeds and result is :in_force and was is some(earlier) {
    every at, it in earlier.translations {
      if basis.began_with == :translation(at) and it.text == text {
        earlier.standing(it) is :in_force or not access.may_read(tx.role, earlier, :translation(at))
      }
    }
  }

  claim history_rules.is_signed_by(tx.user_id, was, db.paragraphs.row((id, paragraph_id)))

  claim if access.may_translate(tx.role, db.notices.row(id)) and was is some(earlier) {
    if access.may_read(tx.role, earlier, basis.source) {
      succeeds or not is_in_order(earlier, basis, text, corrects_mistake)
    } else {
      fails
    }
  }

  claim db.paragraphs.differs_only_at((old db).paragraphs, (id, paragraph_id))

  var paragraph = access.paragraph(db, tx.role, id, paragraph_id, :translate)
  if not access.may_read(tx.role, paragraph, basis.source) {
    fail explained(:unknown_source, paragraph, basis, text)
  }

  // This goes by the paragraph as it was, since a correction withdraws what the form began with.
  // It's refused last, so that nobody confirms a save that would fail or be held back anyway.
  is_unconfirmed = repeats_what_it_began_with(tx.role, paragraph, basis, text)
  standing = add_translation(edit paragraph, basis, text, corrects_mistake, stamp_of(tx))
  if is_unconfirmed and standing is :in_force {
    fail calls.invalid(unchanged_translation).with_code(refusals.unconfirmed)
  }

  db.paragraphs.put((id, paragraph_id), paragraph)
  standing
}

// It's saved with the source that the screen named, and readers get it only if that's still
// in force.
spec fn is_saved_as_sent(
  earlier: Paragraph,
  later: Paragraph,
  basis: Basis,
  text: Str,
  standing: Standing,
) -> Bool {
  at = earlier.translations.size
  later.revisions == earlier.revisions
    and later.translations.size == at + 1
    and later.translations.last() is some(added)
    and (added.source, added.language) == (basis.source, basis.language)
    and added.text == text
    and phones.are_same(text, earlier.original())
    and standing == later.standing(added)
    and (standing is :in_force) == earlier.is_in_force(basis.source)
    and (standing is :in_force) == choosing.is_shown(later, at)
}

// The translation that readers had is withdrawn if the translator saw it and called it wrong. If
// readers had none, `leaves_no_mistake` decides. Otherwise the earlier ones stay as they are.
spec fn replaces_only_what_was_seen(
  earlier: Paragraph,
  later: Paragraph,
  basis: Basis,
  corrects_mistake: Bool,
) -> Bool {
  shown = current_in(earlier, basis.language)
  others = later.translations[..min(earlier.translations.size, later.translations.size)]
  (shown == basis.replaces or not earlier.is_in_force(basis.source))
    and if corrects_mistake and shown == basis.replaces {
      (every it in others { it.language != basis.language or it.withdrawn is not none })
        or (shown is none and others == earlier.translations)
    } else {
      others == earlier.translations
    }
}

// No earlier translation into the language is still in force, and so nor is anything that was made
// from one (descent.stet). Only those of a newer meaning than the translator saw are spared.
spec fn leaves_no_mistake(earlier: Paragraph, later: Paragraph, basis: Basis) -> Bool {
  seen = basis.replaces else basis.source
  every at, it in earlier.translations {
    if it.language == basis.language and later.is_in_force(:translation(at)) {
      seen != :translation(at) and earlier.has_old_meaning(seen)
    }
  }
}

// What can't be refused. A correction can be, if its source was made from the mistake.
spec fn is_in_order(paragraph: Paragraph, basis: Basis, text: Str, corrects_mistake: Bool) -> Bool {
  paragraph.language_of(basis.source) is some(source_language)
    and basis.language != source_language
    and basis.language != paragraph.language
    and phones.are_same(text, paragraph.original())
    and (current_in(paragraph, basis.language) == basis.replaces
      or (paragraph.has_old_meaning(basis.source)
        and paragraph.has_old_meaning(basis.replaces else basis.source)))
    and (not corrects_mistake or basis.source is :revision(_))
    and (basis.began_with is not some(:translation(at))
      or paragraph.translations.get(at)?.text != text
      or paragraph.is_in_force(:translation(at)))
}

// Whether the text is that of the translation that the form began with, which is held back by now.
// One that's hidden from the caller counts as missing, or they could test a guess at its words.
fn repeats_what_it_began_with(rank: Int, paragraph: Paragraph, basis: Basis, text: Str) -> Bool {
  basis.began_with is some(:translation(at))
    and access.may_read(rank, paragraph, :translation(at))
    and paragraph.translations.get(at) is some(translation)
    and translation.text == text
    and paragraph.standing(translation) is not :in_force
}

fn add_translation(
  edit paragraph: Paragraph,
  basis: Basis,
  text: TranslatedWording,
  corrects_mistake: Bool,
  stamp: Stamp,
) -> Standing {
  has_mistake = corrects_mistake and has_mistake_to_withdraw(paragraph, basis)
  refuse_unseen_change(paragraph, basis, has_mistake)
  if has_mistake { withdraw_mistake(edit paragraph, basis, stamp) }
  paragraph.translate(basis.source, basis.language, text, stamp) catch refusal {
    fail explained(refusal, paragraph, basis, text)
  }

  paragraph.standing(paragraph.translations[paragraph.translations.size - 1])
}

// Readers have to have the translation that the screen showed, or likewise have none. A save that
// will be held back is let off, but only if it has nothing to withdraw.
fn refuse_unseen_change(paragraph: Paragraph, basis: Basis, has_mistake: Bool) {
  current = current_in(paragraph, basis.language)
  if current == basis.replaces { return }
  if paragraph.is_in_force(basis.source) {
    fail calls.invalid(if current is none { withdrawn_translation } else { unseen_translation })
  }

  if has_mistake { fail calls.invalid(mistake_has_moved) }
}

// Refuses if that takes the correction's own source with it.
fn withdraw_mistake(edit paragraph: Paragraph, basis: Basis, stamp: Stamp) {
  claim paragraph.revisions == old paragraph.revisions
  claim paragraph.translations.size == old paragraph.translations.size
  claim every at, it in paragraph.translations {
    it.withdrawn == stamp or it.withdrawn == (old paragraph).translations[at].withdrawn
  }

  was_source_in_force = paragraph.is_in_force(basis.source)
  paragraph.withdraw(basis.language, stamp)
  if was_source_in_force and not paragraph.is_in_force(basis.source) {
    fail calls.invalid(source_shares_mistake)
  }
}

// One that readers don't get counts too, since they may get what was made from it.
fn has_mistake_to_withdraw(paragraph: Paragraph, basis: Basis) -> Bool {
  not paragraph.has_old_meaning(basis.replaces else basis.source)
    and paragraph.translations.any(
      it => it.language == basis.language and paragraph.standing(it) is :in_force
    )
}

const unseen_translation =
  "Someone else has translated this since you began. Read theirs before you replace it."

const withdrawn_translation = "The translation that you began with has been withdrawn. Check that yours doesn't have its mistake, and carry on from the latest."

const mistake_has_moved = "Nothing was saved or withdrawn, because the translation that you're correcting has changed since you began. Carry on from the latest, and save again."

const unchanged_translation =
  "This was held back, and you haven't changed it. Confirm that it's still right."

const source_shares_mistake = "The text that you're working from was made from the mistaken translation. Work from the original instead."

fn explained(refusal: Refusal, paragraph: Paragraph, basis: Basis, text: Str) -> CallError {
  match refusal {
    :unknown_source => calls.invalid("This paragraph has no such version to translate from.")
    :same_language => calls.invalid("That text is already in {basis.language.label}.")
    :different_phones => calls.invalid(phone_mismatch(paragraph, basis.source, text), field: "text")
  }
}

fn phone_mismatch(paragraph: Paragraph, source: Version, text: Str) -> Text {
  original = paragraph.original()
  (missing, extra) = (phones.only_in(original, text), phones.only_in(text, original))
  var message = "The phone numbers have to match the original's."
  if not phones.are_same(paragraph.text_of(source), original) {
    message.add(" Those have changed since you began.")
  }

  if not missing.is_empty() { message.add(" Missing: {phones.listed(missing)}.") }
  if not extra.is_empty() { message.add(" Not in the original: {phones.listed(extra)}.") }
  message
}

export mutation withdraw(
  edit db: State,
  edit tx: Tx,
  id: Text,
  paragraph_id: Text,
  language: Language,
  seen: Seen<Version?>,
) {
  claim if succeeds {
    (old db).paragraphs.row((id, paragraph_id)) is some(earlier)
      and current_in(earlier, language) == seen.value
  }

  claim if succeeds {
    db.paragraphs.row((id, paragraph_id)) is some(later)
      and not choosing.has_current(later, language)
  }

  claim db.paragraphs.differs_only_at((old db).paragraphs, (id, paragraph_id))

  var paragraph = access.paragraph(db, tx.role, id, paragraph_id, :translate)
  some(:translation(current)) = current_in(paragraph, language)
    else fail calls.invalid("There's no current {language.label} translation to withdraw.")

  seen.check_unchanged(:translation(current))
  paragraph.withdraw(language, stamp_of(tx))
  db.paragraphs.put((id, paragraph_id), paragraph)
}
