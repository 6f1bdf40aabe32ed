import calls { ExportCall, Seen }
import tasks
import test_tabs { BrowserTab, css }
import server/scenarios { TestClient, kill, start, wait }
import ./account { joined }
import ./backlog
import ./desk
import ./helpers {
  bare_notice, begin, job_of, new_editor, new_translator, open_form, opened, original,
  publish_by_hand, published, read_in, reader, revise_to, schedule, seen_now, state_with,
  take_down_by_hand, translate, withdrawal,
}
import ./history
import ./main { play }
import ./revising
import ./roles

with scenarios

const line = "For counselling, call 0800 428 428."
const in_afrikaans = "Vir berading, skakel 0800 428 428."
const in_zulu = "Ukuze uthole ukwelulekwa, shayela u-0800 428 428."

// Reads the worksheet now, and returns the call that a paragraph's form would make.
fn asking(
  translator: TestClient,
  id: Str,
  number: Int = 1,
  language: Language = :afrikaans,
) -> ExportCall<Offer?> {
  job = job_of(translator, id, number, language)
  Server.offers.find(id, job.id, job.original.version, language)
}

fn offered(
  translator: TestClient,
  id: Str,
  number: Int = 1,
  language: Language = :afrikaans,
) -> Text? {
  translator.send(asking(translator, id, number, language))?.text
}

// Returns the id of a published notice whose one paragraph is the line, with its Afrikaans.
fn flood_warning(editor: TestClient, translator: TestClient) -> Text {
  id = published(editor, "Flood warning", line)
  translate(translator, id, 1, (:english, :afrikaans), in_afrikaans)
  id
}

test "only the very same text matches, from an original in the same language" {
  play(() => {
    (eve, tom) = (new_editor(), new_translator())
    translate(tom, published(eve, "Floods", line), 1, (:english, :zulu), in_zulu)
    for near in ["For counselling, call 0800 428 428", "for counselling, call 0800 428 428."] {
      expect offered(tom, published(eve, "Grants", near), 1, :zulu) is none
    }

    expect offered(tom, published(eve, "Toelaes", line, :afrikaans), 1, :zulu) is none
    id = published(eve, line, "")
    expect tom.send(asking(tom, id, 0, :zulu))
      == Offer { text: in_zulu, title: "Floods", author: "tom" }
    expect offered(tom, id, 0, :afrikaans) is none and offered(tom, id, 0, :english) is none
  })
}

test "the translation that was saved last is offered, until it's withdrawn" {
  play(() => {
    (eve, tom) = (new_editor(), new_translator())
    (a, b, c) = (flood_warning(eve, tom), published(eve, "B", line), published(eve, "C", line))
    wait(1m)
    translate(tom, b, 1, (:english, :afrikaans), "Bel 0800 428 428 vir berading.")
    expect offered(tom, c) == "Bel 0800 428 428 vir berading."
    wait(1m)
    translate(tom, a, 1, (:english, :afrikaans), "Skakel 0800 428 428 vir berading.")
    kill()
    start([])
    expect offered(tom, c) == "Skakel 0800 428 428 vir berading." and offered(tom, b) is none
    tom.send(withdrawal(tom, a, 1, :afrikaans))
    expect offered(tom, c) == "Bel 0800 428 428 vir berading."
      and offered(tom, a) == offered(tom, c)
    tom.send(withdrawal(tom, b, 1, :afrikaans))
    expect offered(tom, c) is none
  })
}

test "an offer goes by the latest texts, and is never outdated" {
  play(() => {
    (eve, tom) = (new_editor(), new_translator())
    (a, b) = (published(eve, "A", monday), published(eve, "B", monday))
    c = published(eve, "C", tuesday)
    translate(tom, a, 1, (:english, :afrikaans), "Die kliniek maak Maandag oop.")
    expect offered(tom, b) == "Die kliniek maak Maandag oop."
    late = begin(tom, a, 1, (:english, :afrikaans), "Die kliniek open Maandag.")
    revise_to(eve, a, 1, tuesday, :meaning)
    expect offered(tom, b) is none and offered(tom, c) is none
    translate(tom, a, 1, (:english, :afrikaans), "Die kliniek maak Dinsdag oop.")
    expect tom.send(late) == :outdated
    expect offered(tom, c) == "Die kliniek maak Dinsdag oop." and offered(tom, b) is none
  })
}

const monday = "The clinic opens on Monday."
const tuesday = "The clinic opens on Tuesday."

test "a translator is offered nothing from a closed notice, though an editor is" {
  play(() => {
    (eve, tom) = (new_editor(), new_translator())
    (_, id) = (flood_warning(eve, tom), published(eve, "Grant dates", line))
    other = opened(eve, "Thandi's clinic", line)
    translate(tom, other, 1, (:english, :afrikaans), "Bel 0800 428 428.")
    revise_to(eve, other, 0, "Clinic", :meaning)
    newest = Offer { text: "Bel 0800 428 428.", title: "Clinic", author: "tom" }
    expect tom.send(asking(tom, id)) == newest

    if each(true, false) {
      eve.send(Server.desk.close(other))
    } else {
      publish_by_hand(eve, other)
      take_down_by_hand(eve, other)
    }

    expect offered(tom, id) == in_afrikaans and eve.send(asking(eve, id)) == newest
    expect tom.send(asking(eve, other)) fails e and e.kind is :not_found
    expect joined("ann").send(asking(tom, id)) fails e and e.kind is :forbidden
  })
}

test "nothing is offered from the same notice, or from a paragraph that has been removed" {
  play(() => {
    (eve, tom) = (new_editor(), new_translator())
    (a, b) = (flood_warning(eve, tom), published(eve, "B", line))
    eve.send(Server.revising.add(a, line))
    expect offered(tom, a, 2) is none and offered(tom, b) == in_afrikaans
    eve.send(Server.revising.remove(a, Seen.of(original(eve, a, 1))))
    expect offered(tom, b) is none
  })
}

test "a translation that an earlier release saved with a wrong line isn't offered" {
  (paragraph, editor) = (paragraphs.with_wrong_line(), roles.Role.editor.rank())
  db = state_with(bare_notice(), paragraph)
  expect last_saved(db, editor, "b", paragraph, :zulu)?.translation == paragraph.translations[0]
  expect last_saved(db, editor, "b", paragraph, :afrikaans) is none
}

test "the longest text is matched to its last character" {
  play(() => {
    (eve, tom, most) = (new_editor(), new_translator(), "🌊".repeat(1_999))
    translate(tom, published(eve, "A", "{most}🌊"), 1, (:english, :afrikaans), "Vloede")
    expect offered(tom, published(eve, "B", "{most}🌊")) == "Vloede"
    expect offered(tom, published(eve, "C", "{most}🌋")) is none
  })
}

test "a reused translation stands, though the first is withdrawn as it's saved" {
  play(() => {
    (eve, tom, tia) = (new_editor(), new_translator(), new_translator("tia"))
    (floods, id) = (flood_warning(eve, tom), published(eve, "Grant dates", line))
    looking = asking(eve, published(eve, "Clinic", line))
    saving = begin(tia, id, 1, (:english, :afrikaans), in_afrikaans)
    withdrawing = withdrawal(tom, floods, 1, :afrikaans)
    first = Offer { text: in_afrikaans, title: "Flood warning", author: "tom" }
    reused = Offer { text: in_afrikaans, title: "Grant dates", author: "tia" }
    simulate(only: [], () => {
      _ = tasks.map_index(3, i => match i {
        0 => { expect tia.send(saving) == :in_force }
        1 => tom.send(withdrawing)
        else => {
          expect eve.send(looking) is not some(it) or it == first or it == reused
        }
      })

      expect read_in(floods, :afrikaans) == line and read_in(id, :afrikaans) == in_afrikaans
      expect eve.send(looking) == reused
    })
  })
}

// ## On the form

fn used_before(tab: BrowserTab) -> List<Text> { tab.texts(css(".offer > *")) }

const from_floods: List<Text> = [
  "Used before",
  in_afrikaans,
  "In “Flood warning”, by tom",
  "Use this",
]

test "an offer changes nothing until it's saved, and is then the translator's own" with test_tabs {
  play(() => {
    (eve, tia, _) = (new_editor(), new_translator("tia"), reader("ann", [:afrikaans]))
    (floods, id) = (flood_warning(eve, new_translator()), published(eve, "Grant dates", line))
    (gaps, desk) = (tia.send(Server.backlog.list()), eve.send(Server.desk.list()))
    expect gaps.gaps.any(it => it.notice_id == id and it.number == 1 and it.language is :afrikaans)
    zulu_tab = open_form(tia, id, :zulu)
    expect zulu_tab.value("Your isiZulu") == "" and used_before(zulu_tab).is_empty()

    tab = open_form(tia, id)
    expect tab.value("Your Afrikaans") == "" and used_before(tab) == from_floods
    tab.click("Use this")
    expect tab.value("Your Afrikaans") == in_afrikaans and read_in(id, :afrikaans) == line
    expect tia.send(Server.backlog.list()) == gaps and eve.send(Server.desk.list()) == desk

    tab.click("Save translation")
    expect read_in(id, :afrikaans) == in_afrikaans
    [saved] = tia.send(Server.history.of_paragraph(id, original(eve, id, 1).id)).translations
      else panic("only one was saved")
    expect saved.saved.name == "tia" and saved.source == :revision(0)
    tab.click("Edit Paragraph 1")
    expect tab.value("Your Afrikaans") == in_afrikaans and used_before(tab).is_empty()

    tia.send(withdrawal(tia, floods, 1, :afrikaans))
    take_down_by_hand(eve, floods)
    eve.send(Server.desk.delete(seen_now(eve, floods)))
    expect read_in(id, :afrikaans) == in_afrikaans
    kill()
    start([])
    expect read_in(id, :afrikaans) == in_afrikaans
  })
}

test "an offer that's changed has the usual checks, and can be used again" with test_tabs {
  play(() => {
    eve = new_editor()
    (_, id) = (flood_warning(eve, new_translator()), published(eve, "Grant dates", line))
    tab = open_form(new_translator("tia"), id)
    tab.click("Use this")
    tab.type("Your Afrikaans", "Vir berading, skakel 0800 428 429.")
    tab.click("Save translation")
    expect tab.has_text(css("form"), "Missing: 0800 428 428. Not in the original: 0800 428 429.")
    tab.click("Use this")
    expect tab.texts(css(".phone-checks .badge")) == ["Has 0800 428 428"]
    expect not tab.has_text(css("form"), "Missing:")
    tab.click("Save translation")
    expect read_in(id, :afrikaans) == in_afrikaans
  })
}

test "an offer is made from the text whose tab is open, and is withdrawn with that" with test_tabs {
  play(() => {
    (eve, tom) = (new_editor(), new_translator())
    (floods, id) = (flood_warning(eve, tom), published(eve, "Grant dates", line))
    translate(tom, id, 1, (:english, :zulu), in_zulu)
    tab = open_form(tom, id)
    for control in each(["Use this", "From isiZulu"], ["From isiZulu", "Use this"]) {
      tab.click(control)
    }

    tab.click("Save translation")
    expect tab.has_text(css(".passage"), "By tom, from isiZulu")
    tom.send(withdrawal(tom, id, 1, :zulu))
    expect read_in(id, :afrikaans) == line and read_in(floods, :afrikaans) == in_afrikaans

    // The offer is now the very text that was held back, so it takes a second press.
    wait(2s)
    tab.click("Update Paragraph 1")
    tab.click("Use this")
    tab.click("Save translation")
    expect tab.is_visible("Is this still right?") and read_in(id, :afrikaans) == line
  })
}

test "an open form follows the offer, and keeps what's typed, even over a reload" with test_tabs {
  play(() => {
    (eve, tom) = (new_editor(), new_translator())
    id = published(eve, "Grant dates", line)
    tab = open_form(new_translator("tia"), id)
    tab.type("Your Afrikaans", "Bel")
    floods = flood_warning(eve, tom)
    wait(2s)
    expect used_before(tab) == from_floods and tab.value("Your Afrikaans") == "Bel"
    tab.click("Use this")
    wait(2s)
    tab.reload()
    expect tab.value("Your Afrikaans") == in_afrikaans
    tom.send(withdrawal(tom, floods, 1, :afrikaans))
    wait(2s)
    expect used_before(tab).is_empty() and tab.value("Your Afrikaans") == in_afrikaans
  })
}

test "a form that shows an old text offers nothing until it has caught up" with test_tabs {
  play(() => {
    (eve, tom) = (new_editor(), new_translator())
    (a, id) = (published(eve, "A", "{monday}\n{tuesday}"), published(eve, "B", monday))
    translate(tom, a, 1, (:english, :afrikaans), "Maandag.")
    translate(tom, a, 2, (:english, :afrikaans), "Dinsdag.")
    tab = open_form(tom, id)
    expect used_before(tab)[1] == "Maandag."
    revise_to(eve, id, 1, tuesday, each(:meaning, :wording))
    wait(2s)
    expect tab.texts(css(".source .words")) == [monday] and used_before(tab).is_empty()
    tab.click("Carry on from the latest")
    expect used_before(tab)[1] == "Dinsdag."
  })
}

test "an offer goes into its own form, when several are open" with test_tabs {
  play(() => {
    (eve, tom) = (new_editor(), new_translator())
    _ = flood_warning(eve, tom)
    tab = open_form(tom, published(eve, "Grant dates", "{monday}\n{line}"))
    tab.click("Translate Paragraph 2")
    tab.click("Use this")
    values = [2, 3].map(it => tab.value(css(".job:nth-child({it}) textarea")))
    expect values == ["", in_afrikaans]
  })
}

test "the form of an open draft has an offer too" with test_tabs {
  play(() => {
    (eve, tom) = (new_editor(), new_translator())
    (_, id) = (flood_warning(eve, tom), opened(eve, "Grant dates", line))
    schedule(eve, id, "08:00", "")
    tab = open_form(tom, id)
    expect used_before(tab) == from_floods
      and tab.texts(css(".not-up"))
        == ["Not up yet · Goes up on 2 March 2027 at 08:00, South African time"]
  })
}
