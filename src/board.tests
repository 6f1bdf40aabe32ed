import test_tabs { css, open_tab }
import server/scenarios { anonymous, becomes_true, wait }
import ./desk { new_editor, published, seen_now }
import ./main { play }
import ./revising { revise_to }

with scenarios

test "the board has urgent notices first, then the newest, and no drafts" with test_tabs {
  play(() => {
    expect open_tab("/").is_visible("There are no notices on the board right now.")
    eve = new_editor()
    late = eve.send(Server.desk.create(:english, "Drafted first", ""))
    eve.send(Server.desk.set_urgent(published(eve, "Floods", "Leave.\nCall 112."), true))
    _ = published(eve, "Grants", "Apply.")
    _ = eve.send(Server.desk.create(:english, "Draft", ""))
    wait(1m)
    eve.send(Server.desk.publish(seen_now(eve, late)))

    tab = open_tab("/")
    expect tab.texts(css(".notice-card h2")) == ["Floods", "Drafted first", "Grants"]
    expect tab.texts(css(".opening")) == ["Leave.", "Apply."]
    expect tab.texts(css(".urgent h2")) == ["Floods"] and tab.count(css(".urgent .beads i")) == 3
  })
}

test "a notice's phone numbers can be called" with test_tabs {
  play(() => {
    text = "Call +27 11 555 0123, 112 or *120*7867#, or come to 120 Main Road."
    tab = open_tab("/notices/{published(new_editor(), "Help", text)}")
    expect tab.texts(css(".words")) == ["Help", text]
    expect tab.texts(css("a.phone")) == ["+27 11 555 0123", "112"]
    expect tab.attribute("+27 11 555 0123", "href") == "tel:0115550123"
  })
}

test "an open notice follows its revisions, and goes when it's taken down" with test_tabs {
  play(() => {
    eve = new_editor()
    id = published(eve, "Floods", "Stay.")
    tab = open_tab("/notices/{id}")
    wait(1m)
    revise_to(eve, id, 1, "Stay put.", :wording)
    expect becomes_true(5s, () => tab.is_visible("Stay put."))
    expect not tab.has_text(css(".dateline"), "Updated")
    revise_to(eve, id, 1, "Leave.", :meaning)
    expect becomes_true(5s, () => tab.is_visible("Leave."))
    expect tab.has_text(css(".dateline"), "Updated")

    eve.send(Server.desk.take_down(seen_now(eve, id)))
    expect becomes_true(5s, () => tab.has_text(css("main"), "It may have been taken down."))
    expect not tab.is_visible("Leave.")
    expect anonymous().send(Server.board.notice(id, [])) fails e and e.kind is :not_found
  })
}
