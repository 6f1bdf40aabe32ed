import test_tabs { css, open_tab }
import server/scenarios { anonymous, becomes_true }
import ./account { joined }
import ./board
import ./helpers {
  begin, drafted, is_hidden_from, new_editor, new_translator, open_to_translators, opened,
  publish_by_hand, published, reader, revise_to, seen_now, take_down_by_hand, translate,
}
import ./readers
import ./main { play }
import ./people { invited }

with scenarios

test "each line that isn't blank becomes a paragraph, within the limits" {
  expect split_into_paragraphs(" One.\r\n\r\n\u{a0}\nTwo.\n") == ["One.", "Two."]
  expect split_into_paragraphs("a\n".repeat(40)).size == 40
  expect split_into_paragraphs("a\n".repeat(41)) fails e and e.message.contains("up to 40")
  expect split_into_paragraphs("a".repeat(2_001)) fails e and e.message.contains("2,000")
}

test "a notice has to be taken down before it's deleted" {
  play(() => {
    eve = new_editor()
    id = published(eve, "Floods", "Call 112.")
    expect eve.send(Server.desk.delete(seen_now(eve, id))) fails e
      and e.message.contains("Take the notice down")
    take_down_by_hand(eve, id)
    eve.send(Server.desk.delete(seen_now(eve, id)))
    expect eve.send(Server.desk.list()).is_empty()
  })
}

test "a translator can't draft, publish or even list notices" {
  play(() => {
    (eve, (tom, _)) = (new_editor(), invited("tom", :translator))
    id = drafted(eve, "Floods")
    expect tom.send(Server.desk.create(:zulu, "Izikhukhula", "")) fails e and e.kind is :forbidden
    expect tom.send(Server.desk.publish(seen_now(eve, id))) fails e and e.kind is :forbidden
    expect tom.send(Server.desk.list()) fails e and e.message.contains("Only editors")
  })
}

test "a notice is translated before it goes up, and readers get nothing until it does" {
  play(() => {
    (eve, tom) = (new_editor(), new_translator())
    body = "Grants are paid on 3 March. Call 0800 60 10 11."
    id = drafted(eve, "Grant dates", body)
    expect is_hidden_from(tom, id)

    open_to_translators(eve, id)
    translate(tom, id, 0, (:english, :afrikaans), "Toelaagdatums")
    wrong = "Toelaes word op 3 Maart betaal. Bel 0800 60 10 12."
    expect tom.send(begin(tom, id, 1, (:english, :afrikaans), wrong)) fails e
      and e.message.contains("Missing: 0800 60 10 11.")
    right = "Toelaes word op 3 Maart betaal. Bel 0800 60 10 11."
    translate(tom, id, 1, (:english, :afrikaans), right)

    for outsider in [joined("ann"), anonymous()] {
      reply = outsider.post_call(Server.board.notice(id, [:afrikaans]))
      if_missing = outsider.post_call(Server.board.notice("missing", [:afrikaans]))
      expect reply.status() == 404 and if_missing.status() == 404 and reply.body == if_missing.body
      expect outsider.send(Server.board.previews([])).is_empty() and is_hidden_from(outsider, id)
    }

    publish_by_hand(eve, id)
    shown = anonymous().send(Server.board.notice(id, [:afrikaans]))
    expect shown.heading.text == "Toelaagdatums" and shown.body.map(it => it.text) == [right]
    expect shown.revised_at is none

    take_down_by_hand(eve, id)
    expect is_hidden_from(tom, id)
  })
}

test "only an editor opens or closes a notice, and only one that's off the board" {
  play(() => {
    (eve, tom) = (new_editor(), new_translator())
    id = opened(eve, "Floods", "")
    expect tom.send(Server.desk.close(id)) fails e and e.kind is :forbidden
    eve.send(Server.desk.close(id))
    expect tom.send(Server.desk.open(seen_now(eve, id))) fails e and e.kind is :forbidden

    unread = Server.desk.open(seen_now(eve, id))
    revise_to(eve, id, 0, "Thandi's floods", :meaning)
    expect eve.send(unread) fails e and e.code == "changed_elsewhere"
    expect is_hidden_from(tom, id)

    publish_by_hand(eve, id)
    for call in [Server.desk.open(seen_now(eve, id)), Server.desk.close(id)] {
      expect eve.send(call) fails e and e.message == "This notice is already on the board."
    }
  })
}

test "an editor takes a notice from a draft to the board, and away again" with test_tabs {
  play(() => {
    tab = new_editor().open_tab("/")
    tab.click("Desk")
    expect tab.is_visible("Nobody has written a notice yet.")
    tab.click("New notice")
    tab.type("The language that you're writing in", "Afrikaans")
    tab.type("Heading", "Vloede")
    tab.type("Text", "Bly tuis.\n\nBel 112.")
    tab.click("Save draft")
    expect tab.texts(css(".words")) == ["Vloede", "Bly tuis.", "Bel 112."]
    tab.click("Pin to the top as urgent")
    tab.click("Publish")
    expect open_tab("/", browser: "phone").texts(css(".urgent .language-tag")) == ["Afrikaans"]

    tab.click("Take down")
    tab.click("Delete")
    tab.click("Delete it")
    expect tab.address() == "/desk" and tab.is_visible("Nobody has written a notice yet.")
  })
}

test "an editor opens and closes a notice, and a translator's screen follows" with test_tabs {
  play(() => {
    (eve, tom) = (new_editor(), new_translator())
    id = drafted(eve, "Floods")
    (desk, tab) = (eve.open_tab("/desk"), eve.open_tab("/desk/{id}"))
    expect desk.texts(css("td .badge")) == ["Draft", "Closed"]
    tab.click("Open to translators")
    expect becomes_true(5s, () => desk.texts(css("td .badge")) == ["Draft", "Open to translators"])

    sheet = tom.open_tab("/translate/{id}/afrikaans")
    sheet.click("Translate Heading")
    sheet.type("Your Afrikaans", "Vloede")
    sheet.click("Save translation")
    expect sheet.texts(css(".translated")) == ["Vloede"]

    tab.click("Close to translators")
    expect tab.texts(css(".publishing .badge")) == ["Draft", "Closed"]
    expect tab.texts(css(".statuses .badge")) == ["Afrikaans"]
    expect becomes_true(5s, () => sheet.has_text(css("main"), "That notice isn't on the board."))
    tab.click("Open to translators")
    tab.click("Publish")
    expect tab.texts(css(".publishing .badge")) == ["Published"]
    tab.click("Take down")
    expect tab.texts(css(".publishing .badge")) == ["Taken down", "Closed"]
  })
}

test "an editor's screen says how many readers can read all of a notice" with test_tabs {
  play(() => {
    eve = new_editor()
    id = drafted(eve, "Floods", "Stay.")
    tab = eve.open_tab("/desk/{id}")
    expect says(tab, "0 of 0")
    _ = reader("ann", [:zulu])
    _ = reader("bo", [:xhosa, :zulu])
    _ = reader("cy", [:english])
    _ = reader("di", [])
    expect says(tab, "1 of 3")

    translate(eve, id, 0, (:english, :zulu), "Izikhukhula")
    translate(eve, id, 1, (:english, :xhosa), "Hlala apho.")
    expect says(tab, "2 of 3")
    translate(eve, id, 1, (:english, :zulu), "Hlala.")
    expect says(tab, "3 of 3")
    revise_to(eve, id, 1, "Leave.", :meaning)
    expect says(tab, "1 of 3")

    _ = reader("ed", [:english])
    expect says(tab, "2 of 4")
    expect new_translator().send(Server.desk.reach(id)) fails e and e.kind is :forbidden
  })
}

fn says(tab: test_tabs.BrowserTab, figures: Str) -> Bool {
  becomes_true(5s, () => tab.is_visible("{figures} readers can read all of it"))
}

test "a reader isn't offered the desk, and is told why it's closed" with test_tabs {
  play(() => {
    tab = invited("ann").0.open_tab(each("/desk", "/desk/new"))
    expect tab.count(css("nav a")) == 0
    expect tab.is_visible("Only editors can do that. An admin can make you one.")
  })
}

test "a new notice begins in the editor's best language, or else in English" with test_tabs {
  play(() => {
    (eve, field) = (new_editor(), "The language that you're writing in")
    expect eve.open_tab("/desk/new").value(field) == "english"
    eve.send(Server.readers.rank([:xhosa, :english]))
    expect eve.open_tab("/desk/new").value(field) == "xhosa"
  })
}
