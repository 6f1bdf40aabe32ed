import time
import server/scenarios { TestClient, anonymous, wait }
import ./account { signed_in }
import ./board
import ./desk { is_hidden_from, new_editor, opened, published, seen_now }
import ./history { all_sent_to }
import ./main { play }
import ./paragraphs { Wording }
import ./people { invited }
import ./revising { original, revise_to }
import ./translating { new_translator, read_in, translate }

with scenarios

// A South African time on Tuesday 2 March 2027, which is the day after a scene starts.
pub fn at(clock: Str) -> Moment {
  time.parse("2027-03-02T{clock}:00+02:00") else panic("not a time")
}

fn wait_until(moment: Moment) { wait(moment - Clock.now()) }

fn times_of(editor: TestClient, id: Str) -> Times {
  editor.send(Server.revising.manuscript(id)).times
}

// "" is no time.
fn typed(goes_up: Str, comes_down: Str) -> Times {
  Times {
    goes_up: if goes_up != "" { from_moment(at(goes_up)) } else { none },
    comes_down: if comes_down != "" { from_moment(at(comes_down)) } else { none },
  }
}

// Reads the editor's screen now, and returns the call that would set these times from it.
fn setting(editor: TestClient, id: Str, goes_up: Str, comes_down: Str) -> calls.ExportCall<Times> {
  change = Edit.of(times_of(editor, id), typed(goes_up, comes_down))
  Server.scheduling.set_times(seen_now(editor, id), change)
}

pub fn schedule(editor: TestClient, id: Str, goes_up: Str, comes_down: Str) {
  _ = editor.send(setting(editor, id, goes_up, comes_down))
}

fn drafted(editor: TestClient, heading: Wording, body: Str = "") -> Text {
  editor.send(Server.desk.create(:english, heading, body))
}

fn on_board() -> List<Text> {
  anonymous().send(Server.board.previews([])).map(it => copy it.opening.heading.text)
}

fn posted_at(id: Str) -> Moment { anonymous().send(Server.board.notice(id, [])).published_at }

test "a notice goes up and comes down at its times, though its editor has been disabled" {
  play(() => {
    ((eve, eve_id), ed, tom) = (invited("eve", :editor), new_editor("ed"), new_translator())
    id = drafted(eve, "Clinic", "Thandi says it's shut.")
    schedule(eve, id, "08:00", "17:00")
    revise_to(eve, id, 1, "It's shut.", :meaning)
    signed_in("admin").send(Server.people.set_disabled(eve_id, true))
    wait_until(at("07:30"))
    _ = published(ed, "By hand", "")

    wait_until(at("08:00") - 1s)
    expect on_board() == ["By hand"] and is_hidden_from(tom, id)
    wait_until(at("08:00") + 9s)
    expect on_board() == ["Clinic", "By hand"] and posted_at(id) == at("08:00")
    expect anonymous().send(Server.board.notice(id, [])).revised_at is none
    expect not all_sent_to(tom, id, original(ed, id, 1).id).contains("Thandi")

    wait_until(at("17:00") - 1s)
    expect on_board() == ["Clinic", "By hand"] and times_of(ed, id) == typed("", "17:00")
    wait_until(at("17:00") + 9s)
    expect on_board() == ["By hand"] and is_hidden_from(tom, id)
    expect seen_now(ed, id).value.stage == :taken_down

    ed.send(Server.desk.publish(seen_now(ed, id)))
    wait(25h)
    expect on_board() == ["Clinic", "By hand"]
  })
}

test "an open notice goes up with whatever translations are current then" {
  play(() => {
    (eve, tom) = (new_editor(), new_translator())
    id = opened(eve, "Clinic", "Open on Monday.")
    schedule(eve, id, "08:00", "")
    translate(tom, id, 1, (:english, :zulu), "Kuvuliwe ngoMsombuluko.")
    revise_to(eve, id, 1, "Open on Tuesday.", :meaning)
    translate(tom, id, 1, (:english, :afrikaans), "Oop op Dinsdag.")
    wait_until(at("08:01"))
    expect [read_in(id, :afrikaans), read_in(id, :zulu)] == ["Oop op Dinsdag.", "Open on Tuesday."]
  })
}

test "a time has to be in the future, and coming down has to be after going up" {
  play(() => {
    (eve, tom) = (new_editor(), new_translator())
    (id, up_id) = (opened(eve, "Clinic", ""), published(eve, "Floods", ""))
    wait_until(at("10:00"))
    for (goes_up, comes_down, reason) in [
      ("09:59", "", "The time to go up has to be in the future."),
      ("10:00", "12:00", "The time to go up has to be in the future."),
      ("", "10:00", "The time to come down has to be in the future."),
      ("12:00", "12:00", "The time to come down has to be after the time to go up."),
      ("12:00", "11:59", "The time to come down has to be after the time to go up."),
    ] {
      expect eve.send(setting(eve, id, goes_up, comes_down)) fails e and e.message == reason
    }

    expect eve.send(setting(eve, up_id, "12:00", "")) fails e and e.message.contains("already on")
    expect tom.send(setting(eve, id, "12:00", "")) fails e and e.kind is :forbidden
    expect times_of(eve, id) == typed("", "")

    schedule(eve, id, "10:01", "10:02")
    expect eve.send(setting(eve, id, "10:02", "10:02")) fails e and e.message.contains("after")
  })
}

test "an old screen can't send up what it hasn't shown, or replace times that it hasn't" {
  play(() => {
    (eve, ed) = (new_editor(), new_editor("ed"))
    id = drafted(eve, "Clinic")
    (going_up, coming_down) = (setting(eve, id, "08:00", ""), setting(eve, id, "", "17:00"))
    revise_to(ed, id, 0, "Thandi's clinic", :wording)
    expect eve.send(going_up) fails e and e.code == "changed_elsewhere"
    expect eve.send(coming_down) == typed("", "17:00")

    unaware = setting(eve, id, "", "18:00")
    schedule(ed, id, "09:00", "17:00")
    expect eve.send(unaware) fails e and e.code == "changed_elsewhere"

    clearing = setting(eve, id, "", "")
    revise_to(ed, id, 0, "Sipho's clinic", :wording)
    expect eve.send(clearing) == typed("", "")
    wait(2 * 24h)
    expect seen_now(eve, id).value.stage == :draft
  })
}

test "publishing and taking down by hand each clear one time, and a changed time is forgotten" {
  play(() => {
    eve = new_editor()
    (x, y, z) = (drafted(eve, "X"), published(eve, "Y", ""), drafted(eve, "Z"))
    schedule(eve, x, "12:00", "14:00")
    schedule(eve, y, "", "14:00")
    schedule(eve, z, "12:00", "")
    schedule(eve, z, "15:00", "")
    wait_until(at("11:00"))
    eve.send(Server.desk.publish(seen_now(eve, x)))
    eve.send(Server.desk.take_down(seen_now(eve, y)))
    wait_until(at("11:30"))
    eve.send(Server.desk.publish(seen_now(eve, y)))

    wait_until(at("12:01"))
    expect on_board() == ["Y", "X"] and at("11:00") <= posted_at(x) < at("11:01")
    wait_until(at("14:01"))
    expect on_board() == ["Y"]
    wait_until(at("15:01"))
    expect on_board() == ["Z", "Y"]
  })
}

test "a time to come down that passes off the board is dropped, and changes nothing else" {
  play(() => {
    (eve, tom, is_open) = (new_editor(), new_translator(), each(false, true))
    id = if is_open { opened(eve, "Clinic", "") } else { drafted(eve, "Clinic") }
    schedule(eve, id, "", "08:00")
    seen = seen_now(eve, id)
    wait_until(at("08:01"))
    expect times_of(eve, id) == typed("", "") and is_hidden_from(tom, id) == not is_open
    eve.send(Server.desk.publish(seen))
    wait(1h)
    expect on_board() == ["Clinic"]
  })
}

test "so is one that has passed just as the notice is published by hand" {
  waiting = Notice { heading_id: "1", stage_began: at("07:00"), comes_down_at: at("08:00") }
  expect as_of(waiting.published(at("08:00") + each(0s, 1s)), at("08:01")).stage == :published
  expect as_of(waiting.published(at("08:00") - 1s), at("08:01")).stage == :taken_down
}
