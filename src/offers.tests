import calls { ExportCall, Seen }
import server/scenarios { TestClient, kill, start, wait }
import ./account { joined }
import ./desk { new_editor, opened, published, seen_now }
import ./main { play }
import ./paragraphs { Wording }
import ./revising { original, revise_to }
import ./translating { begin, new_translator, translate, withdrawal }
import ./worksheets
import ./roles

with scenarios

const line = "For counselling, call 0800 428 428."
const in_afrikaans = "Vir berading, skakel 0800 428 428."
const in_zulu = "Ukuze uthole ukwelulekwa, shayela u-0800 428 428."

// Reads the worksheet now, and returns the call that a paragraph's form would make.
fn asking(
  translator: TestClient,
  id: Str,
  number: Int = 1,
  language: Language = :afrikaans,
) -> ExportCall<Offer?> {
  job = copy translator.send(Server.worksheets.open(id, language)).jobs[number]
  Server.offers.find(id, job.id, job.original.version, language)
}

fn offered(
  translator: TestClient,
  id: Str,
  number: Int = 1,
  language: Language = :afrikaans,
) -> Text? {
  translator.send(asking(translator, id, number, language))?.text
}

// Returns the id of a published notice whose one paragraph is the line, with its Afrikaans.
fn flood_warning(editor: TestClient, translator: TestClient) -> Text {
  id = published(editor, "Flood warning", line)
  translate(translator, id, 1, (:english, :afrikaans), in_afrikaans)
  id
}

test "only the very same text matches, from an original in the same language" {
  play(() => {
    (eve, tom) = (new_editor(), new_translator())
    translate(tom, published(eve, "Floods", line), 1, (:english, :zulu), in_zulu)
    for near in ["For counselling, call 0800 428 428", "for counselling, call 0800 428 428."] {
      expect offered(tom, published(eve, "Grants", near), 1, :zulu) is none
    }

    expect offered(tom, published(eve, "Toelaes", line, :afrikaans), 1, :zulu) is none
    id = published(eve, line, "")
    expect tom.send(asking(tom, id, 0, :zulu))
      == Offer { text: in_zulu, title: "Floods", author: "tom" }
    expect offered(tom, id, 0, :afrikaans) is none and offered(tom, id, 0, :english) is none
  })
}

test "the translation that was saved last is offered, until it's withdrawn" {
  play(() => {
    (eve, tom) = (new_editor(), new_translator())
    (a, b, c) = (flood_warning(eve, tom), published(eve, "B", line), published(eve, "C", line))
    wait(1m)
    translate(tom, b, 1, (:english, :afrikaans), "Bel 0800 428 428 vir berading.")
    expect offered(tom, c) == "Bel 0800 428 428 vir berading."
    wait(1m)
    translate(tom, a, 1, (:english, :afrikaans), "Skakel 0800 428 428 vir berading.")
    kill()
    start([])
    expect offered(tom, c) == "Skakel 0800 428 428 vir berading." and offered(tom, b) is none
    tom.send(withdrawal(tom, a, 1, :afrikaans))
    expect offered(tom, c) == "Bel 0800 428 428 vir berading."
      and offered(tom, a) == offered(tom, c)
    tom.send(withdrawal(tom, b, 1, :afrikaans))
    expect offered(tom, c) is none
  })
}

test "an offer goes by the latest texts, and is never outdated" {
  play(() => {
    (eve, tom) = (new_editor(), new_translator())
    (a, b) = (published(eve, "A", monday), published(eve, "B", monday))
    c = published(eve, "C", tuesday)
    translate(tom, a, 1, (:english, :afrikaans), "Die kliniek maak Maandag oop.")
    expect offered(tom, b) == "Die kliniek maak Maandag oop."
    late = begin(tom, a, 1, (:english, :afrikaans), "Die kliniek open Maandag.")
    revise_to(eve, a, 1, tuesday, :meaning)
    expect offered(tom, b) is none and offered(tom, c) is none
    translate(tom, a, 1, (:english, :afrikaans), "Die kliniek maak Dinsdag oop.")
    expect tom.send(late) == :outdated
    expect offered(tom, c) == "Die kliniek maak Dinsdag oop." and offered(tom, b) is none
  })
}

const monday = "The clinic opens on Monday."
const tuesday = "The clinic opens on Tuesday."

test "a translator is offered nothing from a closed notice, though an editor is" {
  play(() => {
    (eve, tom) = (new_editor(), new_translator())
    (_, id) = (flood_warning(eve, tom), published(eve, "Grant dates", line))
    other = opened(eve, "Thandi's clinic", line)
    translate(tom, other, 1, (:english, :afrikaans), "Bel 0800 428 428.")
    revise_to(eve, other, 0, "Clinic", :meaning)
    newest = Offer { text: "Bel 0800 428 428.", title: "Clinic", author: "tom" }
    expect tom.send(asking(tom, id)) == newest

    if each(true, false) {
      eve.send(Server.desk.close(other))
    } else {
      eve.send(Server.desk.publish(seen_now(eve, other)))
      eve.send(Server.desk.take_down(seen_now(eve, other)))
    }

    expect offered(tom, id) == in_afrikaans and eve.send(asking(eve, id)) == newest
    expect tom.send(asking(eve, other)) fails e and e.kind is :not_found
    expect joined("ann").send(asking(tom, id)) fails e and e.kind is :forbidden
  })
}

test "nothing is offered from the same notice, or from a paragraph that has been removed" {
  play(() => {
    (eve, tom) = (new_editor(), new_translator())
    (a, b) = (flood_warning(eve, tom), published(eve, "B", line))
    eve.send(Server.revising.add(a, line))
    expect offered(tom, a, 2) is none and offered(tom, b) == in_afrikaans
    eve.send(Server.revising.remove(a, Seen.of(original(eve, a, 1))))
    expect offered(tom, b) is none
  })
}

test "a translation that an earlier release saved with a wrong line isn't offered" {
  (paragraph, editor) = (paragraphs.with_wrong_line(), roles.Role.editor.rank())
  var db = State {}
  db.notices.insert("a", state.Notice { heading_id: "1", stage_began: Moment.epoch() })
  db.paragraphs.insert(("a", "1"), paragraph)
  expect last_saved(db, editor, "b", paragraph, :zulu) == ("a", paragraph.translations[0])
  expect last_saved(db, editor, "b", paragraph, :afrikaans) is none
}

test "the longest text is matched to its last character" {
  play(() => {
    (eve, tom, most) = (new_editor(), new_translator(), "🌊".repeat(1_999))
    translate(tom, published(eve, "A", "{most}🌊"), 1, (:english, :afrikaans), "Vloede")
    expect offered(tom, published(eve, "B", "{most}🌊")) == "Vloede"
    expect offered(tom, published(eve, "C", "{most}🌋")) is none
  })
}
