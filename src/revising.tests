import tasks
import server/scenarios { TestClient }
import ./desk { new_editor, published, seen_now }
import ./main { play }

with scenarios

// In the tests, paragraph 0 is the heading.
pub fn original(editor: TestClient, id: Str, number: Int) -> Original {
  found = editor.send(Server.revising.manuscript(id))
  if number == 0 { found.heading } else { found.body[number - 1] }
}

pub fn revise_to(editor: TestClient, id: Str, number: Int, text: Wording, change: Change) {
  was = original(editor, id, number)
  _ = editor.send(Server.revising.revise(id, was.id, Edit.of(was.text, text), change))
}

test "an editor adds, moves and removes paragraphs, but not the heading" {
  play(() => {
    eve = new_editor()
    id = published(eve, "Floods", "One.\nTwo.")
    eve.send(Server.revising.add(id, "Three."))
    eve.send(Server.revising.move(id, original(eve, id, 3).id, original(eve, id, 1).id))
    eve.send(Server.revising.remove(id, Seen.of(original(eve, id, 2))))
    expect seen_now(eve, id).value.texts == ["Floods", "Three.", "Two."]

    heading = original(eve, id, 0)
    expect eve.send(Server.revising.remove(id, Seen.of(heading))) fails e and e.kind is :invalid
    expect eve.send(Server.revising.move(id, heading.id, none)) fails e and e.kind is :invalid
  })
}

test "a full notice takes no more paragraphs" {
  play(() => {
    eve = new_editor()
    id = published(eve, "Floods", "One.\n".repeat(39))
    eve.send(Server.revising.add(id, "Forty."))
    expect eve.send(Server.revising.add(id, "More.")) fails e and e.message.contains("up to 40")
  })
}

test "nobody publishes or removes a text that has changed since they saw it" {
  play(() => {
    eve = new_editor()
    id = eve.send(Server.desk.create(:english, "Floods", "Stay."))
    (outline, paragraph) = (seen_now(eve, id), Seen.of(original(eve, id, 1)))
    revise_to(new_editor("ed"), id, 1, "Leave.", :meaning)
    expect eve.send(Server.desk.publish(outline)) fails e and e.code == "changed_elsewhere"
    expect eve.send(Server.revising.remove(id, paragraph)) fails e and e.code == "changed_elsewhere"
  })
}

test "of two editors who revise a paragraph at once, one is refused" {
  play(() => {
    simulate(only: [], () => {
      editors = [new_editor("eve"), new_editor("ed")]
      id = published(editors[0], "Floods", "Wait.")
      paragraph = original(editors[0], id, 1)
      texts: [Wording] = ["Stay.", "Leave."]
      replies = tasks.map_index(2, i => {
        editors[i].post_call(
          Server.revising.revise(id, paragraph.id, Edit.of(paragraph.text, texts[i]), :meaning)
        )
      })

      expect replies.count(reply => reply.status() == 200) == 1
      expect original(editors[0], id, 1).revision == 1
    })
  })
}
