// These tests break each rule in `State.rules` on purpose. The mutations never do, so nothing else
// would notice if a rule were weakened or removed.
import ./helpers { bare_notice, insert_notice, state_with }
import ./paragraphs {
  new_meaning, reworded, stamp, translated, with_copy_of, with_revision, with_wrong_number,
}

// The rule that stops `user_id` from making this edit, if one does.
fn broken_rule(
  before: State,
  user_id: Str,
  role: Int = 0,
  clock: Moment = Moment.epoch(),
  make_edit: fn(edit State),
) -> Text? {
  var after = copy before, tx = saved_state.fake_tx(user_id, clock, role)
  make_edit(edit after)
  saved_state.run_rules(before, after, edit tx)
  tx.broken_rule.map(error => "{error.text()}")  // That's the rule's message, or else its name.
}

// The notice "public" is published, "open" is open to translators and "draft" is neither. Each has
// a heading that has been translated, and a paragraph that it doesn't list.
fn is_allowed(user_id: Str, role: Int = 0, make_edit: fn(edit State)) -> Bool {
  var before = State {}
  open = Notice { ..bare_notice(), opened_at: Moment.epoch() }
  for (id, notice) in [
    ("public", bare_notice(:published)),
    ("open", open),
    ("draft", bare_notice()),
  ] {
    insert_notice(edit before, id, notice, translated())
    before.paragraphs.insert((id, "2"), translated())
  }

  broken_rule(before, user_id, role, make_edit) is none
}

fn may_change(user_id: Str, was: Notice, now: Notice, clock: Moment) -> Bool {
  before = state_with(was, translated())
  broken_rule(before, user_id, clock: clock, db => db.notices.put("a", now)) is none
}

// The rule that stops an editor, Ann, from making this change to a paragraph, if one does.
fn broken_by(was: Paragraph, now: Paragraph) -> Text? {
  before = state_with(bare_notice(), was)
  broken_rule(before, "ann", Role.editor.rank(), db => db.paragraphs.put(("a", "1"), now))
}

test "only an admin can set someone else's name" {
  expect is_allowed("ann", db => db.names.put("ann", "Ann"))
  expect not is_allowed("bo", Role.editor.rank(), db => db.names.put("ann", "Ann"))
  expect is_allowed("bo", Role.admin.rank(), db => db.names.put("ann", "Ann"))
}

test "only you can rank your languages" {
  anns = Private("ann", Preference { ranking: [:zulu] })
  expect is_allowed("ann", db => db.rankings.put("ann", anns))
  expect not is_allowed("bo", Role.admin.rank(), db => db.rankings.put(each("ann", "bo"), anns))
}

test "only an editor can change a notice or its original" {
  var revised = translated()
  revised.revise(new_meaning("Call 116."))
  for role in Role.all {
    may = role is :editor | :admin
    expect is_allowed("ann", role.rank(), db => db.notices.remove("draft")) == may
    expect is_allowed("ann", role.rank(), db => db.paragraphs.remove(("public", "2"))) == may
    expect is_allowed("ann", role.rank(), db => db.paragraphs.put(("public", "1"), revised)) == may
  }
}

test "only the server acts on a notice's times, and only once they have come" {
  (eight, five) = (Moment.epoch() + 8h, Moment.epoch() + 17h)
  waiting = Notice { ..bare_notice(), goes_up_at: eight, comes_down_at: five }
  (up, down) = (waiting.published(eight), waiting.published(eight).taken_down(five))
  expect may_change(the_server, waiting, up, eight) and may_change(the_server, up, down, five)
  expect not may_change(the_server, waiting, up, eight - 1ms)
  expect not may_change(the_server, up, down, five - 1ms)
  expect not may_change(each("", "ann"), waiting, up, eight)

  expect not may_change(the_server, Notice { ..waiting, goes_up_at: none }, up, eight)
  expect not may_change(the_server, Notice { ..up, comes_down_at: none }, down, five)
  for changed in [
    Notice { ..up, stage_began: eight + 1s },
    Notice { ..up, goes_up_at: eight },
    Notice { ..up, comes_down_at: none },
    Notice { ..up, is_urgent: true },
    Notice { ..waiting, goes_up_at: none, opened_at: eight },
  ] {
    expect not may_change(the_server, waiting, changed, eight + 1s)
  }
}

test "not even an admin can delete what's published, or leave a notice without a paragraph" {
  admin = Role.admin.rank()
  notice = bare_notice()
  expect not is_allowed("ann", admin, db => db.notices.remove("public"))
  expect not is_allowed("ann", admin, db => db.paragraphs.remove(("draft", "1")))
  expect not is_allowed("ann", admin, db => db.notices.put("new", notice))
  expect not is_allowed("ann", admin, db => db.notices.put("draft", Notice {
    ..notice,
    heading_id: "2",
  }))

  for (id, count, is_fair) in [("2", 40, true), ("2", 41, false), ("3", 1, false)] {
    longer = Notice { ..notice, body_ids: List.filled(count, Text(id)) }
    expect is_allowed("ann", admin, db => db.notices.put("draft", longer)) == is_fair
  }
}

test "a translator can translate a published or an open notice, in their own name" {
  var paragraph = translated()
  paragraph.translate(:revision(0), :sotho, "Letsetsa 112.", stamp)
  rank = Role.translator.rank()
  id: Text = each("public", "open")
  expect is_allowed("ann", rank, db => db.paragraphs.put((id, "1"), paragraph))
  expect not is_allowed("ann", rank, db => db.paragraphs.put(("draft", "1"), paragraph))
  expect not is_allowed("bo", rank, db => db.paragraphs.put((id, "1"), paragraph))
  expect not is_allowed("ann", db => db.paragraphs.put((id, "1"), paragraph))
}

test "only the server sorts out a published paragraph, and it can't translate one" {
  var paragraph = translated()
  paragraph.share(paragraph.versions())
  expect is_allowed(the_server, db => db.paragraphs.put(("public", "1"), paragraph))
  expect not is_allowed(the_server, db => db.paragraphs.put(("draft", "1"), paragraph))
  for (user_id, role) in [("", Role.reader), ("ann", :reader), ("ann", :translator)] {
    expect not is_allowed(user_id, role.rank(), db => db.paragraphs.put(("public", "1"), paragraph))
  }

  paragraph.translate(:revision(0), :sotho, "Letsetsa 112.", Stamp { ..stamp, user_id: the_server })
  expect not is_allowed(the_server, db => db.paragraphs.put(("public", "1"), paragraph))
}

test "not even an admin can rewrite a paragraph's history" {
  fresh = Paragraph(:english, "Call 112.", stamp)
  expect not is_allowed("ann", Role.admin.rank(), db => db.paragraphs.put(("public", "1"), fresh))

  var withdrawn = translated()
  withdrawn.withdraw(:zulu, stamp)
  expect history_rules.keeps_history(translated(), withdrawn)
  expect not history_rules.keeps_history(withdrawn, translated())
  expect not history_rules.keeps_history(fresh, Paragraph(:english, "Call 116.", stamp))
}

test "what's for editors alone stays so" {
  var hidden = translated(), open = translated()
  hidden.share([])
  open.share(open.versions())
  expect broken_by(hidden, open) == "a paragraph's history isn't rewritten"
}

test "nobody revises or withdraws in someone else's name" {
  bos = Stamp { ..stamp, user_id: "bo" }
  var revised = translated(), withdrawn = translated()
  revised.revise(paragraphs.Revision { ..new_meaning("Call 116."), saved: bos })
  withdrawn.withdraw(:zulu, bos)
  expect broken_by(translated(), each(revised, withdrawn)) == "nobody writes in someone else's name"

  // Bo's withdrawal reaches what Ann saves late.
  var late = copy withdrawn
  late.translate(:translation(0), :sotho, "Letsetsa 112.", stamp)
  expect broken_by(withdrawn, late) is none

  // But she can't put that withdrawal down to Cy.
  framed = paragraphs.with_last_withdrawn_by(late, Stamp { ..stamp, user_id: "cy" })
  expect broken_by(withdrawn, framed) == "nobody writes in someone else's name"
}

test "a wrong number that's held back can't be made right by rewording the original" {
  var was = with_wrong_number("Call 112.", "Bel 116.")
  was.withdraw(:zulu, stamp)
  expect broken_by(was, with_revision(was, reworded("Call 116.")))
    == "what's held back is never shown again"
}

test "no translation comes to have the wrong numbers, even beside one that already has" {
  was = each(translated(), with_wrong_number("Call 112.", "Bel 116."))
  now = each(with_copy_of(was, 0, "Shayela u-107."), with_revision(was, reworded("Call 107.")))
  expect broken_by(was, now) == "a current translation has the original's phone numbers"
  expect broken_by(was, with_copy_of(was, 0, "Fonela u-112.")) is none
  expect broken_by(was, with_revision(was, reworded("Phone 112."))) is none
}

test "no new wording swaps two numbers, even after a saved one that did" {
  first = Paragraph(:english, "Call 112 or 116.", stamp)
  swapped = with_revision(first, reworded("Call 116 or 112."))
  rule = "a change of wording keeps the phone numbers in order"
  expect broken_by(first, swapped) == rule
  expect broken_by(swapped, with_revision(swapped, reworded("Call 112 or 116."))) == rule
  expect broken_by(swapped, with_revision(swapped, reworded("Phone 116 or 112."))) is none
  expect broken_by(first, with_revision(first, new_meaning("Call 116 or 112."))) is none
}
