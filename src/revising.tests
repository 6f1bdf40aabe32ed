import tasks
import test_tabs { css }
import server/scenarios { wait }
import ./desk
import ./helpers {
  drafted, new_editor, original, published, read_in, relayed, revise_to, seen_now, translate,
  withdrawal,
}
import ./main { play }

with scenarios

test "an editor adds, moves and removes paragraphs, but not the heading" {
  play(() => {
    eve = new_editor()
    id = published(eve, "Floods", "One.\nTwo.")
    eve.send(Server.revising.add(id, "Three."))
    eve.send(Server.revising.move(id, original(eve, id, 3).id, original(eve, id, 1).id))
    eve.send(Server.revising.remove(id, Seen.of(original(eve, id, 2))))
    expect seen_now(eve, id).value.texts == ["Floods", "Three.", "Two."]

    heading = original(eve, id, 0)
    expect eve.send(Server.revising.remove(id, Seen.of(heading))) fails e and e.kind is :invalid
    expect eve.send(Server.revising.move(id, heading.id, none)) fails e and e.kind is :invalid
  })
}

test "a full notice takes no more paragraphs" {
  play(() => {
    eve = new_editor()
    id = published(eve, "Floods", "One.\n".repeat(39))
    eve.send(Server.revising.add(id, "Forty."))
    expect eve.send(Server.revising.add(id, "More.")) fails e and e.message.contains("up to 40")
  })
}

test "nobody publishes or removes a text that has changed since they saw it" {
  play(() => {
    eve = new_editor()
    id = drafted(eve, "Floods", "Stay.")
    (outline, paragraph) = (seen_now(eve, id), Seen.of(original(eve, id, 1)))
    revise_to(new_editor("ed"), id, 1, "Leave.", :meaning)
    expect eve.send(Server.desk.publish(outline)) fails e and e.code == "changed_elsewhere"
    expect eve.send(Server.revising.remove(id, paragraph)) fails e and e.code == "changed_elsewhere"
  })
}

test "of two editors who revise a paragraph at once, one is refused" {
  play(() => {
    editors = [new_editor("eve"), new_editor("ed")]
    id = published(editors[0], "Floods", "Wait.")
    paragraph = original(editors[0], id, 1)
    texts: [Wording] = ["Stay.", "Leave."]
    simulate(only: [], () => {
      replies = tasks.map_index(2, i => {
        editors[i].post_call(
          Server.revising.revise(id, paragraph.id, Edit.of(paragraph.text, texts[i]), :meaning)
        )
      })

      expect replies.count(reply => reply.status() == 200) == 1
      expect original(editors[0], id, 1).revision == 1
    })
  })
}

test "putting phone numbers in another order changes the meaning" {
  play(() => {
    eve = new_editor()
    id = published(eve, "Help", "Police 10177, ambulance 10111.")
    translate(eve, id, 1, (:english, :afrikaans), "Ambulans 10111, polisie 10177.")
    mended = "Police 10111, ambulance 10177."
    expect revise_to(eve, id, 1, mended, :wording) fails e
      and e.field == "change"
      and e.message.contains("another order")

    repeated = "For the police call 10177. For an ambulance call 10111, not 10177."
    revise_to(eve, id, 1, repeated, :wording)
    expect read_in(id, :afrikaans) == "Ambulans 10111, polisie 10177."
    revise_to(eve, id, 1, mended, :meaning)
    expect read_in(id, :afrikaans) == mended
  })
}

// ## Through the page

test "an editor has to say whether the meaning changes, and sees what follows" with test_tabs {
  play(() => {
    eve = new_editor()
    id = relayed(eve, eve)
    tab = eve.open_tab("/desk/{id}")
    expect tab.texts(css(".statuses .badge")) == ["isiZulu", "isiXhosa"]
    tab.click("Revise paragraph 1")
    tab.type("Revised text", "Call 112.")
    expect tab.is_visible("Translations must keep: 112")
    expect tab.is_visible("Holds back 2 translations, and any being written.")
    tab.click("Save revision")
    expect original(eve, id, 1).revision == 0

    tab.click("No, only the wording")
    tab.click("Save revision")
    expect tab.is_visible(phones_change_meaning)
    tab.click("Yes, the meaning")
    tab.click("Save revision")
    expect tab.texts(css(".statuses .badge")) == ["isiZulu outdated", "isiXhosa outdated"]
  })
}

test "the form tells an editor who swaps two numbers that it changes the meaning" with test_tabs {
  play(() => {
    eve = new_editor()
    id = published(eve, "Help", "Police 10177, ambulance 10111.")
    tab = eve.open_tab("/desk/{id}")
    tab.click("Revise paragraph 1")
    tab.type("Revised text", "Police 10111, ambulance 10177.")
    tab.click("No, only the wording")
    tab.click("Save revision")
    expect tab.is_visible(order_changes_meaning) and original(eve, id, 1).revision == 0
    tab.click("Yes, the meaning")
    tab.click("Save revision")
    expect read_in(id, :english) == "Police 10111, ambulance 10177."
  })
}

test "the question is asked again if another editor has revised the paragraph" with test_tabs {
  play(() => {
    eve = new_editor()
    id = published(eve, "Floods", "Stay.")
    tab = eve.open_tab("/desk/{id}")
    tab.click("Revise paragraph 1")
    tab.type("Revised text", "Stay put.")
    tab.click("No, only the wording")

    revise_to(new_editor("ed"), id, 1, "Leave.", :meaning)
    wait(2s)
    expect tab.value("Revised text") == "Stay put." and not tab.is_checked("No, only the wording")
    tab.click("Yes, the meaning")
    tab.click("Save revision")
    expect read_in(id, :english) == "Leave."
    tab.click("Keep mine")
    tab.click("Save revision")
    expect read_in(id, :english) == "Stay put."
  })
}

test "paragraphs are added once, moved and removed on the page" with test_tabs {
  play(() => {
    eve = new_editor()
    id = published(eve, "Floods", "One.\nTwo.")
    tab = eve.open_tab("/desk/{id}")
    tab.type("New paragraph", "Three.")
    tab.set_network(:lost_reply(1))
    tab.click("Add paragraph")
    wait(45s)
    tab.click("Move Three.")
    for key in ["arrowup", "enter"] { tab.press(key) }
    tab.click("Remove paragraph 1")
    tab.click("Remove it")
    expect tab.texts(css(".words")) == ["Floods", "Three.", "Two."]
    expect seen_now(eve, id).value.texts == ["Floods", "Three.", "Two."]
  })
}

test "the desk counts each notice's complete languages, and what's held back" with test_tabs {
  play(() => {
    eve = new_editor()
    id = relayed(eve, eve)
    translate(eve, id, 0, (:english, :zulu), "Izikhukhula")
    tab = eve.open_tab("/desk")
    expect tab.texts(css(".coverage")) == ["2 of 11"]
      and tab.texts(css(".held-back-count")) == ["0"]
    expect tab.count(css(".hollow")) == 9 and tab.count(css(".hollow.in-zulu")) == 0
    eve.send(withdrawal(eve, id, 1, :xhosa))
    revise_to(eve, id, 1, "Call 112.", :meaning)
    wait(2s)
    expect tab.texts(css(".coverage")) == ["1 of 11"]
      and tab.texts(css(".held-back-count")) == ["2"]
  })
}

test "a change that was wrongly called wording can be saved again as meaning" with test_tabs {
  play(() => {
    eve = new_editor()
    id = published(eve, "Water", "Drink.")
    translate(eve, id, 1, (:english, :afrikaans), "Drink dit.")
    revise_to(eve, id, 1, "Do not drink.", :wording)
    expect read_in(id, :afrikaans) == "Drink dit."

    wait(1m)
    tab = eve.open_tab("/desk/{id}")
    tab.click("Revise paragraph 1")
    tab.click("Yes, the meaning")
    tab.click("Save revision")
    expect read_in(id, :afrikaans) == "Do not drink."
    expect eve.open_tab("/notices/{id}").has_text(css(".dateline"), "Updated")
    expect tab.texts(css(".statuses .badge")) == ["Afrikaans outdated"]
  })
}
