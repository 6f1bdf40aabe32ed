import calls { Edit, Seen }
import server/access_test { Customer }
import server/scenarios { Reply, TestClient, anonymous, checkpoint }
import server/two_worlds
import ../share/languages { Language }
import ./account { joined, mailed_code, signed_in }
import ./desk
import ./helpers {
  begin, drafted, new_editor, new_translator, original, publish_by_hand, relayed, revise_to,
  seen_now, take_down_by_hand, translate, withdrawal,
}
import ./main { play }
import ./paragraphs { Version, Wording }
import ./people { invited }
import ./readers
import ./revising
import ./translating { Basis }
import ./reset
import ./board
import ./worksheets
import ./history
import ./offers

// This fails if a user can see or change what's another's, or use what's only for staff. It finds
// each export by itself.
test "each route keeps users apart" with scenarios {
  set_time_limit(5m)
  access_test.run(play, set_up_users, [
    :shared("/_calls/account/join"),
    :shared("/_calls/reset/*"),
    :shared("/_calls/board/*"),
  ])
}

// The test above lets a `:shared` route send anything. This one plays a scene twice, changing only
// a secret, and fails if any route then sends an outsider something different.
test "only an admin can tell what a member's email address is" with scenarios {
  set_time_limit(5m)
  two_worlds.run(play, worlds => {
    (admin, eve) = (signed_in("admin"), new_editor())
    outsiders = [invited("bo").0, anonymous(), copy eve]
    id = relayed(eve, eve)
    _ = worlds.secretly_either(
      owner: admin,
      outsiders: outsiders,
      () => ann_translates(admin, "ann", id),
      () => ann_translates(admin, "amy", id),
    )
    known = known_of(eve, id, "Call 0800 555 012.")
    for outsider in outsiders { try_notice(outsider, known) }
  })
}

// Ann is invited at this mailbox, and her name then goes into the notice's history.
fn ann_translates(admin: TestClient, mailbox: Str, id: Str) -> Reply {
  since = checkpoint()
  reply = admin.post_call(Server.people.invite("Ann", "{mailbox}@example.com", :translator))
  anonymous().send(Server.reset.set_password(mailed_code(mailbox, since), "a-password"))
  ann = signed_in(mailbox)
  translate(ann, id, 1, (:english, :afrikaans), "Bel 0800 555 012.")

  // Otherwise an outsider signs in as her, since everyone in these tests has the same password.
  ann.send(Server.account.change_password("a-password", "hers-alone"))
  reply
}

test "only editors can tell what a draft says" with scenarios {
  set_time_limit(5m)
  two_worlds.run(play, worlds => {
    (eve, outsiders) = (new_editor(), [new_translator(), anonymous()])
    _ = worlds.secretly_either(
      owner: eve,
      outsiders: outsiders,
      () => eve.post_call(Server.desk.create(:english, "Floods", "Call 112.\nStay.")),
      () => eve.post_call(Server.desk.create(:afrikaans, "Brande", "Bel 107.\nVlug.")),
    )
    known = known_of(eve, eve.send(Server.desk.list())[0].id, "Call 112.")
    for outsider in outsiders { try_notice(outsider, known) }
  })
}

test "no reader or visitor can tell what an open notice says" with scenarios {
  set_time_limit(5m)
  two_worlds.run(play, worlds => {
    (eve, outsiders) = (new_editor(), [joined("ann"), anonymous()])
    _ = worlds.secretly_either(
      owner: eve,
      outsiders: outsiders,
      () => draft_and_open(eve, "Floods", "Call 112."),
      () => draft_and_open(eve, "Fires", "Call 107."),
    )
    known = known_of(eve, eve.send(Server.desk.list())[0].id, "Call 112.")
    for outsider in outsiders { try_notice(outsider, known) }
  })
}

fn draft_and_open(editor: TestClient, heading: Wording, body: Wording) -> Reply {
  id = drafted(editor, heading, body)
  translate(editor, id, 1, (:english, :afrikaans), body)
  editor.post_call(Server.desk.open(seen_now(editor, id)))
}

test "only editors can tell what has become of a notice since it was taken down" with scenarios {
  set_time_limit(5m)
  two_worlds.run(play, worlds => {
    (eve, tom) = (new_editor(), new_translator())
    id = relayed(eve, tom)
    known = known_of(eve, id, "Call 0800 555 012.")
    take_down_by_hand(eve, id)
    deleting = Server.desk.delete(seen_now(eve, id))
    _ = worlds.secretly(owner: eve, outsiders: [tom, anonymous()], () => eve.post_call(deleting))
    for outsider in [tom, anonymous()] { try_notice(outsider, known) }
  })
}

test "no offer tells a translator of a closed notice that has the same text" with scenarios {
  set_time_limit(5m)
  two_worlds.run(play, worlds => {
    (eve, tom) = (new_editor(), new_translator())
    id = relayed(eve, tom)
    known = known_of(eve, id, "Call 0800 555 012.")
    draft = drafted(eve, "Clinic", known.guess)
    saving = begin(eve, draft, 1, (:english, :afrikaans), "Bel Thandi by 0800 555 012.")
    _ = worlds.secretly(owner: eve, outsiders: [tom], () => eve.post_call(saving))
    try_notice(tom, known)
  })
}

test "only editors can tell what was taken out before a notice went up" with scenarios {
  set_time_limit(5m)
  two_worlds.run(play, worlds => {
    (eve, tom) = (new_editor(), new_translator())
    _ = worlds.secretly_either(
      owner: eve,
      outsiders: [tom],
      () => take_out_and_publish(eve, "Thandi says call 112."),
      () => take_out_and_publish(eve, "Sipho says to call 107."),
    )
    try_notice(tom, known_of(eve, eve.send(Server.desk.list())[0].id, "Call 112."))
  })
}

// The secret is outdated, withdrawn and replaced, in a draft and again after a take-down.
fn take_out_and_publish(editor: TestClient, secret: Wording) -> Reply {
  id = drafted(editor, "Floods", secret)
  translate(editor, id, 1, (:english, :afrikaans), secret)
  revise_to(editor, id, 1, "Call 116.", :meaning)
  publish_by_hand(editor, id)
  take_down_by_hand(editor, id)

  with_name = Wording("{secret.cut(' ').0} says stay.")
  revise_to(editor, id, 1, with_name, :meaning)
  for language in [Language.zulu, :xhosa] {
    translate(editor, id, 1, (:english, language), with_name)
  }

  editor.send(withdrawal(editor, id, 1, :zulu))
  translate(editor, id, 1, (:english, :xhosa), "Hlala.")
  revise_to(editor, id, 1, "Stay.", :wording)
  editor.post_call(Server.desk.publish(seen_now(editor, id)))
}

test "not even an admin can tell which reader ranked which language" with scenarios {
  set_time_limit(5m)
  two_worlds.run(play, worlds => {
    (admin, ann, bo) = (signed_in("admin"), joined("ann"), joined("bo"))
    id = relayed(admin, admin)
    _ = worlds.secretly_either(
      owner: ann,
      outsiders: [admin],
      () => {
        bo.send(Server.readers.rank([:venda]))
        ann.post_call(Server.readers.rank([:zulu]))
      },
      () => {
        bo.send(Server.readers.rank([:zulu]))
        ann.post_call(Server.readers.rank([:venda]))
      },
    )
    try_notice(admin, known_of(admin, id, "Call 0800 555 012."))
    since = checkpoint()
    admin.send(Server.reset.send_link("admin@example.com"))
    admin.send(Server.reset.set_password(mailed_code("admin", since), "a-password"))
  })
}

// All that an outsider would need to name a notice and its first paragraph, and a guess at its
// text.
data Known { id: Text, paragraph_id: Text, guess: Wording }

fn known_of(editor: TestClient, id: Str, guess: Wording) -> Known {
  Known { id, paragraph_id: original(editor, id, 1).id, guess }
}

// `two_worlds` can't make up calls whose inputs have to agree, so this makes those about a notice.
// Only the replies matter, and most are refusals.
fn try_notice(outsider: TestClient, known: Known) {
  Known { id, paragraph_id, guess } = known
  rankings: [Ranking] = [[], [:afrikaans], [:xhosa, :english]]
  for ranking in rankings {
    _ = outsider.post_call(Server.board.notice(id, ranking))
    _ = outsider.post_call(Server.board.previews(ranking))
  }

  _ = outsider.post_call(Server.desk.reach(id))
  _ = outsider.post_call(Server.worksheets.open(id, :afrikaans))
  _ = outsider.post_call(Server.history.of_paragraph(id, paragraph_id))
  _ = outsider.post_call(Server.offers.find(id, paragraph_id, :revision(0), :afrikaans))
  basis = Basis { language: :sotho, source: :revision(0), replaces: none }
  _ = outsider.post_call(Server.translating.save(id, paragraph_id, basis, guess))
  seen = Seen.of(some(Version.translation(1)))
  _ = outsider.post_call(Server.translating.withdraw(id, paragraph_id, :xhosa, seen))
  _ = outsider.post_call(Server.revising.revise(id, paragraph_id, Edit.of(guess, guess), :meaning))
  _ = outsider.post_call(Server.revising.move(id, paragraph_id, none))
}

// Each lists what a role may use after `except`, so that a route that's added later is refused too.
const for_readers = """
  /_calls/session /_calls/sign_out /_calls/account/* /_calls/reset/* /_calls/readers/*
  /_calls/board/*
  """

const for_translators =
  "/_calls/backlog/* /_calls/history/* /_calls/offers/* /_calls/translating/* /_calls/worksheets/*"

const above_translators: Text = "/_calls/* except {for_readers} {for_translators}"

const above_editors: Text =
  "{above_translators} /_calls/desk/* /_calls/revising/* /_calls/scheduling/*"

// This is called for each of two users, on one server. If the test can't make an export work, it
// prints a line to add here, and a release waits for that.
fn set_up_users(name: Str) -> Customer {
  (user, signed_out, admin) = (joined(name), joined("old-{name}"), signed_in("admin"))
  expect signed_out.post("/_calls/sign_out", "").status() == 204
  ((editor, _), (leaver, leaver_id)) =
    (invited("editor-{name}", :editor), invited("left-{name}", :editor))
  (translator, _) = invited("translator-{name}", :translator)
  user.send(Server.readers.rank([:zulu, :english]))
  id = relayed(editor, editor)
  editor.send(Server.revising.add(id, "Stay."))
  added = original(editor, id, 2)
  editor.send(Server.revising.move(id, original(editor, id, 1).id, added.id))
  Customer {
    people: [user],
    staff: [copy admin, copy editor],
    staff_only: [
      "/_calls/people/*", "/_calls/desk/*", "/_calls/revising/*", "/_calls/translating/*",
      "/_calls/worksheets/*", "/_calls/backlog/*", "/_calls/history/*", "/_calls/scheduling/*",
      "/_calls/offers/*",
    ],
    refused: [
      (signed_out, "/_calls/readers/rank"),
      (translator, above_translators),
      (editor, above_editors),
    ],
    leavers: [(leaver, admin.new_call(Server.people.set_disabled(leaver_id, true)))],
  }
}
