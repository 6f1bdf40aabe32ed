// What the list of missing translations has to say, for backlog.stet's claims.
part of backlog

// It names a paragraph of a published or open notice, and a language that nobody can read that in.
// Its figures are what you'd get by going through the saved rankings one by one.
spec fn is_missing_and_counted(db: State, gap: Gap) -> Bool {
  opaque

  db.notices.row(gap.notice_id) is some(notice)
    and notice.is_with_translators()
    and is_marked(gap, notice)
    and notice.id_at(gap.number) == gap.paragraph_id
    and db.paragraphs.row((gap.notice_id, gap.paragraph_id)) is some(paragraph)
    and not choosing.has_current(paragraph, gap.language)
    and any available: List<Language> {
      is_readable_in(paragraph, available)
        and counts_readers(gap, available, access.saved_rankings(db))
    }
}

spec fn is_marked(gap: Gap, notice: state.Notice) -> Bool {
  gap.is_up == (notice.stage is :published) and gap.goes_up_at == notice.goes_up_at
}

spec fn counts_readers(gap: Gap, available: [Language], rankings: [List<Language>]) -> Bool {
  gap.helps == rankings.count(it => demand.would_prefer(it, gap.language, available))
    and gap.stranded == rankings.count(it => demand.would_need(it, gap.language, available))
}

spec fn misses_none(db: State, gaps: [Gap]) -> Bool {
  every id: Text {
    if db.notices.row(id) is some(notice) and notice.is_with_translators() {
      every number in 0..=notice.body_ids.size {
        notice.id_at(number) is some(paragraph_id)
          and db.paragraphs.row((id, paragraph_id)) is some(paragraph)
          and covers_paragraph(gaps, id, number, paragraph)
      }
    }
  }
}

spec fn covers_paragraph(gaps: [Gap], notice_id: Str, number: Int, paragraph: Paragraph) -> Bool {
  every language: Language {
    choosing.has_current(paragraph, language) or any gap in gaps {
      gap.notice_id == notice_id and gap.number == number and gap.language == language
    }
  }
}

spec fn has_no_repeats(gaps: [Gap]) -> Bool {
  every i in 0..gaps.size {
    every j in 0..gaps.size { i == j or not are_for_the_same(gaps[i], gaps[j]) }
  }
}

spec fn are_for_the_same(one: Gap, other: Gap) -> Bool {
  one.notice_id == other.notice_id and one.number == other.number and one.language == other.language
}

spec fn may_precede(first: Gap, second: Gap) -> Bool {
  first.helps > second.helps or (first.helps == second.helps and first.stranded >= second.stranded)
}

// ## The same, of one notice that has been read from the store

spec fn covers(gaps: [Gap], whole: WholeNotice) -> Bool {
  every number, entry in whole.paragraphs { covers_paragraph(gaps, whole.id, number, entry.1) }
}

spec fn is_gap_in(whole: WholeNotice, audience: [Group], gap: Gap) -> Bool {
  opaque

  whole.paragraphs.get(gap.number) is some(entry)
    and gap.paragraph_id == entry.0
    and is_marked(gap, whole.notice)
    and not choosing.has_current(entry.1, gap.language)
    and any available: List<Language> {
      is_readable_in(entry.1, available) and counts_groups(gap, available, audience)
    }
}

spec fn counts_groups(gap: Gap, available: [Language], audience: [Group]) -> Bool {
  gap.helps == demand.helped(audience, gap.language, available)
    and gap.stranded == demand.stranded(audience, gap.language, available)
}

proof fn found_gap(whole: WholeNotice, audience: [Group], gap: Gap, available: List<Language>) {
  require whole.paragraphs.get(gap.number) is some(entry)
    and gap.paragraph_id == entry.0
    and is_marked(gap, whole.notice)
    and is_readable_in(entry.1, available)
  require not available.has(gap.language) and counts_groups(gap, available, audience)
  claim is_gap_in(whole, audience, gap)
}

proof fn matches_the_store(db: State, whole: WholeNotice, audience: [Group], gap: Gap) {
  require whole.is_saved_in(db) and whole.notice.is_with_translators()
  require demand.stands_for(audience, access.saved_rankings(db))
  require gap.notice_id == whole.id and is_gap_in(whole, audience, gap)
  claim is_missing_and_counted(db, gap)
}

proof fn sorting_misses_none(db: State, wholes: [WholeNotice], gaps: [Gap], sorted: [Gap]) {
  require every whole in wholes { whole.is_saved_in(db) and covers(gaps, whole) }
  require whole_notices.lists_each_to_translate_once(db, wholes.map(it => it.id))
  require is_permutation(sorted, gaps)
  claim misses_none(db, sorted)

  prove every gap in gaps { sorted.has(gap) }
  prove every whole in wholes { covers(sorted, whole) }
}
