import server/access_test { Customer }
import server/scenarios { anonymous }
import server/two_worlds
import ./account { joined, signed_in }
import ./desk { new_editor, published }
import ./main { play }
import ./people { invited }
import ./readers
import ./translating { new_translator, relayed }

// This fails if a user can see or change what's another's, or use what's only for staff. It finds
// each export by itself.
test "each route keeps users apart" with scenarios {
  set_time_limit(5m)
  access_test.run(play, set_up_users, [
    :shared("/_calls/account/join"),
    :shared("/_calls/reset/*"),
    :shared("/_calls/board/*"),
  ])
}

// The test above lets a `:shared` route send anything. This one plays a scene twice, changing only
// a secret, and fails if any route then sends an outsider something different.
test "only an admin can tell what a member's email address is" with scenarios {
  set_time_limit(5m)
  two_worlds.run(play, worlds => {
    (admin, (bo, _)) = (signed_in("admin"), invited("bo"))
    _ = worlds.secretly_either(
      owner: admin,
      outsiders: [bo, anonymous()],
      () => admin.post_call(Server.people.invite("Ann", "ann@example.com", :reader)),
      () => admin.post_call(Server.people.invite("Ann", "amy@example.com", :reader)),
    )
  })
}

test "only editors can tell what a draft says" with scenarios {
  set_time_limit(5m)
  two_worlds.run(play, worlds => {
    eve = new_editor()
    _ = worlds.secretly_either(
      owner: eve,
      outsiders: [new_translator(), anonymous()],
      () => eve.post_call(Server.desk.create(:english, "Floods", "Stay.")),
      () => eve.post_call(Server.desk.create(:afrikaans, "Brande", "Vlug.")),
    )
  })
}

test "not even an admin can tell which reader ranked which language" with scenarios {
  set_time_limit(5m)
  two_worlds.run(play, worlds => {
    (admin, ann, bo) = (signed_in("admin"), joined("ann"), joined("bo"))
    _ = published(admin, "Floods", "")
    _ = worlds.secretly_either(
      owner: ann,
      outsiders: [admin],
      () => {
        bo.send(Server.readers.rank([:venda]))
        ann.post_call(Server.readers.rank([:zulu]))
      },
      () => {
        bo.send(Server.readers.rank([:zulu]))
        ann.post_call(Server.readers.rank([:venda]))
      },
    )
  })
}

// Each lists what a role may use after `except`, so that a route that's added later is refused too.
const for_readers = """
  /_calls/session /_calls/sign_out /_calls/account/* /_calls/reset/* /_calls/readers/*
  /_calls/board/*
  """

const for_translators =
  "/_calls/backlog/* /_calls/history/* /_calls/translating/* /_calls/worksheets/*"

const above_translators: Text = "/_calls/* except {for_readers} {for_translators}"
const above_editors: Text = "{above_translators} /_calls/desk/* /_calls/revising/*"

// This is called for each of two users, on one server. If the test can't make an export work, it
// prints a line to add here, and a release waits for that.
fn set_up_users(name: Str) -> Customer {
  (user, signed_out, admin) = (joined(name), joined("old-{name}"), signed_in("admin"))
  expect signed_out.post("/_calls/sign_out", "").status() == 204
  ((editor, _), (leaver, leaver_id)) =
    (invited("editor-{name}", :editor), invited("left-{name}", :editor))
  (translator, _) = invited("translator-{name}", :translator)
  user.send(Server.readers.rank([:zulu, :english]))
  _ = relayed(editor, editor)
  Customer {
    people: [user],
    staff: [copy admin, copy editor],
    staff_only: [
      "/_calls/people/*", "/_calls/desk/*", "/_calls/revising/*", "/_calls/translating/*",
      "/_calls/worksheets/*", "/_calls/backlog/*", "/_calls/history/*",
    ],
    refused: [
      (signed_out, "/_calls/readers/rank"),
      (translator, above_translators),
      (editor, above_editors),
    ],
    leavers: [(leaver, admin.new_call(Server.people.set_disabled(leaver_id, true)))],
  }
}
