import tasks
import test_tabs { BrowserTab, css, open_blank_tab, open_tab }
import time
import server/scenarios { anonymous, becomes_true, kill, set_disk_fault, start, wait }
import ../share/south_african_time { from_moment }
import ./account { sign_in_by_form, signed_in }
import ./board
import ./desk
import ./helpers {
  all_sent_to, at, bare_notice, drafted, is_hidden_from, new_editor, new_translator, opened,
  original, publish_by_hand, published, read_in, revise_to, schedule, seen_now, setting,
  take_down_by_hand, times_of, translate, typed,
}
import ./main { play }
import ./people { invited }

with scenarios

fn wait_until(moment: Moment) { wait(moment - Clock.now()) }

fn on_board() -> List<Text> {
  anonymous().send(Server.board.previews([])).map(it => copy it.opening.heading.text)
}

fn posted_at(id: Str) -> Moment { anonymous().send(Server.board.notice(id, [])).published_at }

test "a notice goes up and comes down at its times, though its editor has been disabled" {
  play(() => {
    ((eve, eve_id), ed, tom) = (invited("eve", :editor), new_editor("ed"), new_translator())
    id = drafted(eve, "Clinic", "Thandi says it's shut.")
    schedule(eve, id, "08:00", "17:00")
    revise_to(eve, id, 1, "It's shut.", :meaning)
    signed_in("admin").send(Server.people.set_disabled(eve_id, true))
    wait_until(at("07:30"))
    _ = published(ed, "By hand", "")

    wait_until(at("08:00") - 1s)
    expect on_board() == ["By hand"] and is_hidden_from(tom, id)
    wait_until(at("08:00") + 9s)
    expect on_board() == ["Clinic", "By hand"] and posted_at(id) == at("08:00")
    expect anonymous().send(Server.board.notice(id, [])).revised_at is none
    expect not all_sent_to(tom, id, original(ed, id, 1).id).contains("Thandi")

    wait_until(at("17:00") - 1s)
    expect on_board() == ["Clinic", "By hand"] and times_of(ed, id) == typed("", "17:00")
    wait_until(at("17:00") + 9s)
    expect on_board() == ["By hand"] and is_hidden_from(tom, id)
    expect seen_now(ed, id).value.stage == :taken_down

    publish_by_hand(ed, id)
    wait(25h)
    expect on_board() == ["Clinic", "By hand"]
  })
}

test "an open notice goes up with whatever translations are current then" {
  play(() => {
    (eve, tom) = (new_editor(), new_translator())
    id = opened(eve, "Clinic", "Open on Monday.")
    schedule(eve, id, "08:00", "")
    translate(tom, id, 1, (:english, :zulu), "Kuvuliwe ngoMsombuluko.")
    revise_to(eve, id, 1, "Open on Tuesday.", :meaning)
    translate(tom, id, 1, (:english, :afrikaans), "Oop op Dinsdag.")
    wait_until(at("08:01"))
    expect [read_in(id, :afrikaans), read_in(id, :zulu)] == ["Oop op Dinsdag.", "Open on Tuesday."]
  })
}

test "a time has to be in the future, and coming down has to be after going up" {
  play(() => {
    (eve, tom) = (new_editor(), new_translator())
    (id, up_id) = (opened(eve, "Clinic", ""), published(eve, "Floods", ""))
    wait_until(at("10:00"))
    for (goes_up, comes_down, reason) in [
      ("09:59", "", "The time to go up has to be in the future."),
      ("10:00", "12:00", "The time to go up has to be in the future."),
      ("", "10:00", "The time to come down has to be in the future."),
      ("12:00", "12:00", "The time to come down has to be after the time to go up."),
      ("12:00", "11:59", "The time to come down has to be after the time to go up."),
    ] {
      expect eve.send(setting(eve, id, goes_up, comes_down)) fails e and e.message == reason
    }

    expect eve.send(setting(eve, up_id, "12:00", "")) fails e and e.message.contains("already on")
    expect tom.send(setting(eve, id, "12:00", "")) fails e and e.kind is :forbidden
    expect times_of(eve, id) == typed("", "")

    schedule(eve, id, "10:01", "10:02")
    expect eve.send(setting(eve, id, "10:02", "10:02")) fails e and e.message.contains("after")
  })
}

test "an old screen can't send up what it hasn't shown, or replace times that it hasn't" {
  play(() => {
    (eve, ed) = (new_editor(), new_editor("ed"))
    id = drafted(eve, "Clinic")
    (going_up, coming_down) = (setting(eve, id, "08:00", ""), setting(eve, id, "", "17:00"))
    revise_to(ed, id, 0, "Thandi's clinic", :wording)
    expect eve.send(going_up) fails e and e.code == "changed_elsewhere"
    expect eve.send(coming_down) == typed("", "17:00")

    unaware = setting(eve, id, "", "18:00")
    schedule(ed, id, "09:00", "17:00")
    expect eve.send(unaware) fails e and e.code == "changed_elsewhere"

    clearing = setting(eve, id, "", "")
    revise_to(ed, id, 0, "Sipho's clinic", :wording)
    expect eve.send(clearing) == typed("", "")
    wait(2 * 24h)
    expect seen_now(eve, id).value.stage == :draft
  })
}

test "publishing and taking down by hand each clear one time, and a changed time is forgotten" {
  play(() => {
    eve = new_editor()
    (x, y, z) = (drafted(eve, "X"), published(eve, "Y", ""), drafted(eve, "Z"))
    schedule(eve, x, "12:00", "14:00")
    schedule(eve, y, "", "14:00")
    schedule(eve, z, "12:00", "")
    schedule(eve, z, "15:00", "")
    wait_until(at("11:00"))
    publish_by_hand(eve, x)
    take_down_by_hand(eve, y)
    wait_until(at("11:30"))
    publish_by_hand(eve, y)

    wait_until(at("12:01"))
    expect on_board() == ["Y", "X"] and at("11:00") <= posted_at(x) < at("11:01")
    wait_until(at("14:01"))
    expect on_board() == ["Y"]
    wait_until(at("15:01"))
    expect on_board() == ["Z", "Y"]
  })
}

test "a time to come down that passes off the board is dropped, and changes nothing else" {
  play(() => {
    (eve, tom, is_open) = (new_editor(), new_translator(), each(false, true))
    id = if is_open { opened(eve, "Clinic", "") } else { drafted(eve, "Clinic") }
    schedule(eve, id, "", "08:00")
    seen = seen_now(eve, id)
    wait_until(at("08:01"))
    expect times_of(eve, id) == typed("", "") and is_hidden_from(tom, id) == not is_open
    eve.send(Server.desk.publish(seen))
    wait(1h)
    expect on_board() == ["Clinic"]
  })
}

test "so is one that has passed just as the notice is published by hand" {
  waiting = Notice { ..bare_notice(:draft, at("07:00")), comes_down_at: at("08:00") }
  expect as_of(waiting.published(at("08:00") + each(0s, 1s)), at("08:01")).stage == :published
  expect as_of(waiting.published(at("08:00") - 1s), at("08:01")).stage == :taken_down
}

// ## On the editor's screen

const saved_times = ".saved-times > span"

test "times are entered and shown in South African time, whatever the device's zone"
    with test_tabs {
  play(() => {
    eve = new_editor()
    id = drafted(eve, "Clinic")
    tab = open_blank_tab()
    tab.set_time_zone(each("UTC", "America/Los_Angeles"))
    tab.visit("/desk/{id}")
    sign_in_by_form(tab, "eve", "a-password")
    expect tab.texts(css(saved_times)) == ["None set"]
    tab.type("Time to go up", "2027-03-02T08:00")
    tab.type("Time to come down", "2027-03-02T17:00")
    tab.click("Save times")
    in_words: List<Text> = [
      "Goes up on 2 March 2027 at 08:00",
      "Comes down on 2 March 2027 at 17:00",
    ]
    expect tab.texts(css(saved_times)) == in_words
    tab.reload()
    expect tab.value("Time to go up") == "2027-03-02T08:00"
    tab.click("Desk")
    expect tab.texts(css(saved_times)) == in_words

    wait_until(at("07:59"))
    visitor = open_tab("/", browser: "phone")
    expect visitor.is_visible("There are no notices on the board right now.")
    wait_until(at("08:01") + 1s)
    expect visitor.texts(css(".dateline")) == ["Posted 1 minute ago"]
    expect posted_at(id) == time.parse("2027-03-02T06:00:00Z")
    expect tab.texts(css(saved_times)) == in_words[1..]
      and tab.texts(css("td .badge")) == ["Published"]
  })
}

test "the form gives the reason for a refusal, and clears either time" with test_tabs {
  play(() => {
    eve = new_editor()
    id = drafted(eve, "Clinic")
    schedule(eve, id, "12:00", "14:00")
    wait_until(at("10:00"))
    tab = eve.open_tab("/desk/{id}")
    for (typed_time, reason) in [
      ("2027-03-02T09:59", "The time to go up has to be in the future."),
      ("2027-03-02T14:00", "The time to come down has to be after the time to go up."),
    ] {
      tab.type("Time to go up", typed_time)
      tab.click("Save times")
      expect tab.texts(css(".time-field .field-error")) == [reason]
    }

    tab.click("Clear the time to come down")
    tab.click("Save times")
    expect times_of(eve, id) == typed("14:00", "")
    tab.click("Clear the time to go up")
    tab.click("Save times")
    expect times_of(eve, id) == typed("", "") and tab.texts(css(saved_times)) == ["None set"]
  })
}

test "a time that's half typed isn't saved as none, and can be cleared" with test_tabs {
  play(() => {
    eve = new_editor()
    id = drafted(eve, "Clinic")
    schedule(eve, id, "", "14:00")
    tab = eve.open_tab("/desk/{id}")
    tab.press_in("Time to come down", "backspace")
    tab.click("Save times")
    expect times_of(eve, id) == typed("", "14:00") and tab.count(css(".field-error")) == 1
    tab.click("Clear the time to come down")
    tab.click("Save times")
    expect times_of(eve, id) == typed("", "")
  })
}

test "the form stops a time to go up once, if another editor has changed the text" with test_tabs {
  play(() => {
    (eve, ed) = (new_editor(), new_editor("ed"))
    id = drafted(eve, "Clinic")
    tab = eve.open_tab("/desk/{id}")
    revise_to(ed, id, 0, "Thandi's clinic", :meaning)
    expect becomes_true(5s, () => tab.is_visible("Thandi's clinic"))
    tab.type("Time to come down", "2027-03-02T17:00")
    tab.click("Save times")
    expect times_of(eve, id) == typed("", "17:00")

    tab.type("Time to go up", "2027-03-02T08:00")
    revise_to(ed, id, 0, "Sipho's clinic", :meaning)
    expect becomes_true(5s, () => tab.is_visible("Sipho's clinic"))
    tab.click("Save times")
    expect times_of(eve, id) == typed("", "17:00")
    tab.click("Save times")
    expect times_of(eve, id) == typed("08:00", "17:00")
  })
}

// Types both times, publishes the notice by hand, and presses "Save times".
fn save_times_after_publishing(tab: BrowserTab) {
  tab.type("Time to go up", "2027-03-02T08:00")
  tab.type("Time to come down", "2027-03-02T17:00")
  tab.click("Publish")
  expect not tab.is_visible("Time to go up")
  tab.click("Save times")
}

fn typed_in(tab: BrowserTab) -> List<Text> {
  [tab.value("Time to go up"), tab.value("Time to come down")]
}

test "a published notice takes only a time to come down" with test_tabs {
  play(() => {
    eve = new_editor()
    id = drafted(eve, "Clinic")
    tab = eve.open_tab("/desk/{id}")
    save_times_after_publishing(tab)
    expect times_of(eve, id) == typed("", "17:00")
    tab.click("Take down")
    expect typed_in(tab) == ["", ""]
  })
}

// See README.md's known bugs. Publishing clears the saved time under the form, which takes that for
// someone else's change. The first press ought to save.
test "known bug: a notice that had a time to go up takes two presses to get one to come down"
    with test_tabs {
  play(() => {
    eve = new_editor()
    id = drafted(eve, "Clinic")
    schedule(eve, id, "07:00", "")
    tab = eve.open_tab("/desk/{id}")
    save_times_after_publishing(tab)
    expect tab.has_text(css("form.times"), "this has changed since you opened it")
    tab.click("Save times")
    expect times_of(eve, id) == typed("", "17:00")
    tab.click("Take down")
    expect typed_in(tab) == ["", ""]
  })
}

// ## While the server is stopped

fn stop_until(moment: Moment) {
  kill()
  wait_until(moment)
  start([])
}

test "times that passed while the server was stopped take effect before it answers" {
  play(() => {
    eve = new_editor()
    (x, y, z) = (drafted(eve, "X"), drafted(eve, "Y"), published(eve, "Z", ""))
    schedule(eve, x, "08:00", "17:00")
    schedule(eve, y, "08:00", "11:00")
    schedule(eve, z, "", "09:00")
    wait_until(at("07:00"))
    stop_until(at("12:00"))
    expect on_board() == ["X"] and posted_at(x) == at("08:00")
    expect eve.send(Server.desk.list()).map(it => (copy it.title, it.stage))
      == [("Y", :taken_down), ("Z", :taken_down), ("X", :published)]
    wait_until(at("17:01"))
    expect on_board() == []
  })
}

test "they do even if that takes a while" {
  play(() => {
    eve = new_editor()
    for _ in 0..5 {
      schedule(eve, published(eve, "Over", ""), "", "09:00")
      schedule(eve, drafted(eve, "Due"), "08:00", "")
    }

    set_disk_fault(:slow(50ms))
    stop_until(at("12:00"))
    expect on_board() == ["Due"; 5]
  })
}

test "a closed notice that went up and came down unseen has stayed closed" {
  play(() => {
    (eve, tom) = (new_editor(), new_translator())
    id = drafted(eve, "Clinic", "Thandi says it's shut.")
    schedule(eve, id, "08:00", "11:00")
    stop_until(at("12:00"))
    revise_to(eve, id, 1, "It's shut.", :meaning)
    publish_by_hand(eve, id)
    expect not all_sent_to(tom, id, original(eve, id, 1).id).contains("Thandi")
  })
}

// ## Races, faults and any series of steps

test "a time that's changed just as it comes either puts the notice up or is replaced" {
  play(() => {
    (eve, ed) = (new_editor(), new_editor("ed"))
    id = drafted(eve, "Clinic")
    schedule(eve, id, "08:00", "")
    wait_until(at("07:59"))
    calls_made = [setting(eve, id, "15:00", ""), setting(ed, id, "16:00", "")]
    wait_until(at("08:00") - each(0ms, 1ms, 20ms))
    simulate(only: [], () => {
      are_saved = tasks.map_index(2, i => {
        _ = (if i == 0 { eve } else { ed }).send(calls_made[i]) catch e {
          expect e.code == "changed_elsewhere"
          return false
        }

        true
      })

      wait(10s)
      match are_saved[..] {
        [true, false] => expect on_board() == [] and times_of(eve, id) == typed("15:00", "")
        [false, true] => expect on_board() == [] and times_of(eve, id) == typed("16:00", "")
        else => expect are_saved == [false, false] and posted_at(id) == at("08:00")
      }
    })
  })
}

test "a notice goes up whole and as of its time, whenever the server or its disk fails" {
  set_time_limit(5m)
  play(() => {
    (eve, tom) = (new_editor(), new_translator())
    id = drafted(eve, "Clinic", "Thandi says it's shut.")
    revise_to(eve, id, 1, "It's shut.", :meaning)
    schedule(eve, id, "08:00", "17:00")
    wait_until(at("08:00") - 1s)
    simulate(() => wait(3s))
    wait(2m)
    expect posted_at(id) == at("08:00") and times_of(eve, id) == typed("", "17:00")
    expect not all_sent_to(tom, id, original(eve, id, 1).id).contains("Thandi")
  })
}

// Counted from now. 0 and less are too early.
type Hours = Int where -1 <= it <= 4

type Step =
  | publish
  | take_down
  | open
  | close
  | set(goes_up: Hours?, comes_down: Hours?)
  | wait(Hours)
  | stop(Hours)

// One notice as the rules in NOTES.md have it, an hour at a time.
data Model {
  hour: Int = 0,
  stage: desk.Stage = :draft,
  posted: Int = 0,
  is_open: Bool = false,
  goes_up: Int? = none,
  comes_down: Int? = none,
}

fn Model.publish(edit self) {
  (@stage, @posted, @is_open, @goes_up) = (:published, @hour, false, none)
}

fn Model.take_down(edit self) { (@stage, @is_open, @comes_down) = (:taken_down, false, none) }

fn Model.pass(edit self, hours: Int) {
  for _ in 0..hours {
    @hour += 1
    if @goes_up == @hour { @publish() }
    if @comes_down == @hour and @stage is :published { @take_down() }
    if @comes_down == @hour { @comes_down = none }
  }
}

fn Model.allows(self, goes_up: Int?, comes_down: Int?) -> Bool {
  hours = [some(@hour), goes_up, comes_down].filter_map(it => it)
  (goes_up is none or @stage is not :published)
    and every i in 1..hours.size { hours[i - 1] < hours[i] }
}

fn on_the_hour(hour: Int) -> Moment { at("00:00") + 1h * hour }

fn on_the_hours(goes_up: Int?, comes_down: Int?) -> Times {
  Times {
    goes_up: goes_up.map(it => from_moment(on_the_hour(it))),
    comes_down: comes_down.map(it => from_moment(on_the_hour(it))),
  }
}

test "after any steps, a notice is where a plain model has it" (steps: [Step; 16]) {
  set_time_limit(5m)
  play(() => {
    (eve, tom) = (new_editor(), new_translator())
    id = drafted(eve, "Clinic")
    var model = Model {}
    wait_until(on_the_hour(0) + 10s)
    for step in steps {
      match step {
        :publish => {
          publish_by_hand(eve, id)
          model.publish()
        }
        :take_down => {
          take_down_by_hand(eve, id)
          model.take_down()
        }
        :open | :close => {
          _ = eve.post_call(
            if step is :open { Server.desk.open(seen_now(eve, id)) } else { Server.desk.close(id) }
          )
          model.is_open = step is :open and model.stage is not :published
        }
        :set(up, down) => {
          (goes_up, comes_down) = (up.map(it => model.hour + it), down.map(it => model.hour + it))
          change = Edit.of(times_of(eve, id), on_the_hours(goes_up, comes_down))
          reply = eve.post_call(Server.scheduling.set_times(seen_now(eve, id), change))
          expect (reply.status() == 200) == model.allows(goes_up, comes_down)
          if reply.status() == 200 { (model.goes_up, model.comes_down) = (goes_up, comes_down) }
        }
        :wait(hours) | :stop(hours) => {
          if hours <= 0 { continue }
          model.pass(hours)
          later = on_the_hour(model.hour) + 10s
          if step is :stop(_) { stop_until(later) } else { wait_until(later) }
        }
      }

      expect on_board().is_empty() == (model.stage is not :published)
      expect model.stage is not :published or 0s <= posted_at(id) - on_the_hour(model.posted) < 1m
      expect is_hidden_from(tom, id) == (model.stage is not :published and not model.is_open)
      expect times_of(eve, id) == on_the_hours(model.goes_up, model.comes_down)
      expect seen_now(eve, id).value.stage == model.stage
    }
  })
}
