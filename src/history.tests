import tasks
import test_tabs { css }
import server/scenarios { TestClient, anonymous, kill, start, wait }
import ./account { joined }
import ./desk
import ./helpers { all_sent_to, begin, drafted, is_hidden_from, job_of, new_editor, new_translator, open_form, open_to_translators, opened, original, publish_by_hand, published, read_in, relayed, revise_to, seen_now, take_down_by_hand, translate, withdrawal }
import ./main { play }
import ./board
import ./paragraphs { Standing, Wording }
import ./revising { Change }
import ./translating { Basis }

test "a paragraph's history has each version under its source" with scenarios, test_tabs {
  play(() => {
    (eve, tom) = (new_editor(), new_translator())
    id = relayed(eve, tom)
    revise_to(eve, id, 1, "Call 112.", :meaning)
    translate(tom, id, 1, (:english, :afrikaans), "Bel 112.")
    revise_to(eve, id, 1, "Phone 112.", :wording)
    translate(tom, id, 1, (:afrikaans, :sotho), "Letsetsa 112.")
    eve.send(withdrawal(eve, id, 1, :sotho))

    tab = tom.open_tab("/notices/{id}")
    tab.click("Translate this notice")
    tab.click("History of Paragraph 1")
    expect tab.texts(css(".version")) == [
      "New wording", "New meaning", "Afrikaans", "Sesotho", "First written", "isiZulu", "isiXhosa",
    ]
    expect tab.texts(css(".family-tree .badge"))
      == ["Current", "Reworded", "Current", "Withdrawn", "Outdated", "Outdated", "Outdated"]
    expect tab.texts(css(`[aria-level="3"] .version`)) == ["Sesotho", "isiXhosa"]
    expect tab.texts(css("dialog .words")) == ["Phone 112."]

    tab.click(css(".version", text: "Sesotho"))
    expect tab.texts(css("dialog .words")) == ["Letsetsa 112."]
    expect tab.has_text(css("dialog"), "Saved by tom")
      and tab.has_text(css("dialog"), "Withdrawn by eve")

    prying = Server.history.of_paragraph(id, original(eve, id, 1).id)
    expect joined("ann").send(prying) fails e and e.kind is :forbidden
  })
}

test "a translation that was saved with a wrong line is listed as outdated" {
  paragraph = paragraphs.with_wrong_line()
  expect fate_of(paragraph, :translation(0), :zulu) == :in_use
  expect fate_of(paragraph, :translation(1), :afrikaans) == :outdated
}

// ## What was taken out while a notice was closed

fn texts_in_history(client: TestClient, id: Str, paragraph_id: Str) -> List<Text> {
  past = client.send(Server.history.of_paragraph(id, paragraph_id))
  (past.revisions + past.translations).map(entry => copy entry.text)
}

test "a name that was taken out of a draft is for editors alone" with scenarios, test_tabs {
  play(() => {
    (eve, tom) = (new_editor(), new_translator())
    written = "Thandi Mokoena told us that the clinic is shut."
    translated = "Thandi Mokoena sê die kliniek is toe."
    id = drafted(eve, "Clinic", written)
    translate(eve, id, 1, (:english, :afrikaans), translated)
    revise_to(eve, id, 1, "The clinic is shut.", :meaning)
    publish_by_hand(eve, id)

    paragraph_id = original(eve, id, 1).id
    expect not all_sent_to(tom, id, paragraph_id).contains("Thandi")
    expect texts_in_history(eve, id, paragraph_id) == [written, "The clinic is shut.", translated]
    for source in [Version.revision(0), :translation(0), :translation(9)] {
      basis = Basis { language: :zulu, source, replaces: none }
      expect tom.send(Server.translating.save(id, paragraph_id, basis, "Ivaliwe.")) fails e
        and e.message == "This paragraph has no such version to translate from."
    }

    tab = open_form(tom, id)
    expect tab.value("Your Afrikaans") == "" and tab.count(css(".since")) == 0
    tab.click("Cancel")
    tab.click("History of Paragraph 1")
    expect tab.texts(css(".version")) == ["As published"]
    expect tab.texts(css("dialog .words")) == ["The clinic is shut."]
    expect tab.count(css("dialog .changes")) == 0
  })
}

test "a draft's translation that readers get is open, but its source isn't"
    with scenarios, test_tabs {
  play(() => {
    (eve, tom) = (new_editor(), new_translator())
    id = drafted(eve, "Clinic", "Thandi says the clinic is shut.")
    translate(eve, id, 1, (:english, :afrikaans), "Die kliniek is toe.")
    revise_to(eve, id, 1, "The clinic is shut.", :wording)
    publish_by_hand(eve, id)
    expect read_in(id, :afrikaans) == "Die kliniek is toe."

    translate(tom, id, 1, (:afrikaans, :zulu), "Umtholampilo uvaliwe.")
    expect not all_sent_to(tom, id, original(eve, id, 1).id).contains("Thandi")
    tab = tom.open_tab("/translate/{id}/afrikaans")
    tab.click("History of Paragraph 1")
    expect tab.texts(css(".version")) == ["As published", "Afrikaans", "isiZulu"]
    tab.click(css(".version", text: "Afrikaans"))
    expect tab.is_visible("Made from a text that only editors can see.")
    tab.click("Close")

    tab.click("Edit Paragraph 1")
    expect tab.value("Your Afrikaans") == "Die kliniek is toe." and tab.count(css(".since")) == 0
    tab.type("Your Afrikaans", "Die kliniek is gesluit.")
    tab.click("Save translation")
    expect read_in(id, :afrikaans) == "Die kliniek is gesluit."
  })
}

test "what was on the board before a take-down stays open" with scenarios, test_tabs {
  play(() => {
    (eve, tom) = (new_editor(), new_translator())
    id = published(eve, "Clinic", "Open on Monday.")
    translate(tom, id, 1, (:english, :afrikaans), "Oop op Maandag.")
    take_down_by_hand(eve, id)
    revise_to(eve, id, 1, "Sipho says Tuesday.", :meaning)
    revise_to(eve, id, 1, "Open on Tuesday.", each(:meaning, :wording))
    publish_by_hand(eve, id)
    if each(false, true) {
      kill()
      start([])
    }

    paragraph_id = original(eve, id, 1).id
    expect not all_sent_to(tom, id, paragraph_id).contains("Sipho")
    expect texts_in_history(tom, id, paragraph_id)
      == ["Open on Monday.", "Open on Tuesday.", "Oop op Maandag."]

    tab = tom.open_tab("/translate/{id}/afrikaans")
    expect tab.texts(css(".stale .translated")) == ["Oop op Maandag."]
    tab.click("History of Paragraph 1")
    expect tab.texts(css(".version")) == ["New meaning", "First written", "Afrikaans"]
    expect tab.texts(css("dialog .words")) == ["Open on Tuesday."]
    expect tab.has_text(css("dialog .changes"), "Monday")
  })
}

test "a draft's translation doesn't come back when the one that replaced it goes" with scenarios {
  play(() => {
    (eve, tom) = (new_editor(), new_translator())
    id = drafted(eve, "Clinic", "It's shut.")
    translate(eve, id, 1, (:english, :afrikaans), "Thandi sê dis toe.")
    translate(eve, id, 1, (:english, :zulu), "Ivaliwe.")
    translate(eve, id, 1, (:zulu, :afrikaans), "Dis toe.")
    publish_by_hand(eve, id)
    tom.send(withdrawal(tom, id, 1, :zulu))
    expect read_in(id, :afrikaans) == "It's shut."
    expect not all_sent_to(tom, id, original(eve, id, 1).id).contains("Thandi")
  })
}

test "an editor's late translation of a draft is for editors too" with scenarios {
  play(() => {
    (eve, tom) = (new_editor(), new_translator())
    id = drafted(eve, "Clinic", "Thandi says it's shut.")
    late = begin(eve, id, 1, (:english, :afrikaans), "Thandi sê dis toe.")
    revise_to(eve, id, 1, "It's shut.", :meaning)
    publish_by_hand(eve, id)
    expect eve.send(late) == :outdated
    expect not all_sent_to(tom, id, original(eve, id, 1).id).contains("Thandi")
  })
}

test "a heading or an added paragraph is hidden only if it was never on the board" with scenarios {
  play(() => {
    (eve, tom) = (new_editor(), new_translator())
    id = drafted(eve, "Thandi's clinic")
    revise_to(eve, id, 0, "Clinic", :meaning)
    publish_by_hand(eve, id)
    eve.send(Server.revising.add(id, "Come early."))
    take_down_by_hand(eve, id)
    eve.send(Server.revising.add(id, "Ask Sipho."))
    revise_to(eve, id, 1, "Come late.", :meaning)
    revise_to(eve, id, 2, "Ask a nurse.", :meaning)
    publish_by_hand(eve, id)
    expect [0, 1, 2].flat_map(number => texts_in_history(tom, id, original(eve, id, number).id))
      == ["Clinic", "Come early.", "Come late.", "Ask a nurse."]
  })
}

test "a translation that's mended as its notice goes up is hidden only if that came first"
    with scenarios {
  play(() => {
    (eve, ed, tom) = (new_editor(), new_editor("ed"), new_translator())
    id = drafted(eve, "Clinic", "It's shut.")
    translate(eve, id, 1, (:english, :afrikaans), "Thandi sê dis toe.")
    mending = begin(ed, id, 1, (:english, :afrikaans), "Dis toe.")
    (publishing, paragraph_id) = (Server.desk.publish(seen_now(eve, id)), original(eve, id, 1).id)
    simulate(only: [], () => {
      _ = tasks.map_index(2, i => if i == 0 { eve.send(publishing) } else { _ = ed.send(mending) })
      went_up = tom.send(Server.board.notice(id, [])).published_at
      mended = tom.send(Server.history.of_paragraph(id, paragraph_id)).translations
      expect mended.last()?.text == "Dis toe." and read_in(id, :afrikaans) == "Dis toe."
      if mended.last()?.saved.at is some(at) and at != went_up {
        expect mended.size == if at < went_up { 1 } else { 2 }
      }
    })
  })
}

test "what's taken out while a notice is closed is for editors alone" with scenarios {
  play(() => {
    (eve, tom) = (new_editor(), new_translator())
    id = drafted(eve, "Clinic", "Thandi says the clinic is shut.")
    paragraph_id = original(eve, id, 1).id
    revise_to(eve, id, 1, "The clinic is shut on Monday.", :meaning)
    open_to_translators(eve, id)
    translate(tom, id, 1, (:english, :afrikaans), "Die kliniek is Maandag toe.")
    late = begin(tom, id, 1, (:english, :zulu), "Uvaliwe ngoMsombuluko.")
    eve.send(Server.desk.close(id))
    expect tom.send(late) fails e and e.kind is :not_found
    revise_to(eve, id, 1, "Sipho says Tuesday.", :meaning)
    revise_to(eve, id, 1, "The clinic is shut on Tuesday.", :meaning)
    open_to_translators(eve, id)

    is_up = each(false, true)
    if is_up { publish_by_hand(eve, id) }
    if each(false, true) {
      kill()
      start([])
    }

    sent = all_sent_to(tom, id, paragraph_id, is_up)
    expect not sent.contains("Thandi") and not sent.contains("Sipho")
    expect texts_in_history(tom, id, paragraph_id) == [
      "The clinic is shut on Monday.",
      "The clinic is shut on Tuesday.",
      "Die kliniek is Maandag toe.",
    ]
    expect job_of(tom, id, 1, :afrikaans).status == :outdated
  })
}

test "a history doesn't call a text published if it was only opened" with scenarios, test_tabs {
  play(() => {
    (eve, tom) = (new_editor(), new_translator())
    id = drafted(eve, "Thandi's clinic")
    revise_to(eve, id, 0, "Monday's clinic", :meaning)
    open_to_translators(eve, id)
    revise_to(eve, id, 0, "Tuesday's clinic", :meaning)
    wait(1s)
    if each(false, true) { publish_by_hand(eve, id) }
    tab = tom.open_tab("/translate/{id}/zulu")
    tab.click("History of Heading")
    expect tab.texts(css(".version")) == ["New meaning", "First shared"]
  })
}

test "what's written while a notice is open stays open" with scenarios {
  play(() => {
    (eve, tom, tia) = (new_editor(), new_translator(), new_translator("tia"))
    id = opened(eve, "Clinic", "Open on Monday.")
    translate(tom, id, 1, (:english, :afrikaans), "Oop op Maandag.")
    late = begin(tia, id, 1, (:afrikaans, :zulu), "Kuvuliwe ngoMsombuluko.")
    revise_to(eve, id, 1, "Open on Tuesday.", :meaning)
    expect tia.send(late) == :outdated
    eve.send(Server.revising.add(id, "Come early."))
    revise_to(eve, id, 2, "Come late.", :meaning)

    publish_by_hand(eve, id)
    expect [read_in(id, :afrikaans), read_in(id, :zulu)] == ["Open on Tuesday."; 2]
    expect tom.send(Server.board.notice(id, [])).revised_at is none
    expect texts_in_history(tom, id, original(eve, id, 1).id)
      == ["Open on Monday.", "Open on Tuesday.", "Oop op Maandag.", "Kuvuliwe ngoMsombuluko."]
    expect texts_in_history(tom, id, original(eve, id, 2).id) == ["Come early.", "Come late."]
  })
}

test "a translation that races a closing is kept exactly if its translator is told so"
    with scenarios {
  play(() => {
    (eve, tom) = (new_editor(), new_translator())
    id = opened(eve, "Clinic", "It's shut.")
    (saving, paragraph_id) =
      (begin(tom, id, 1, (:english, :afrikaans), "Dis toe."), original(eve, id, 1).id)
    simulate(only: [], () => {
      statuses = tasks.map_index(2, i => {
        if i == 0 {
          tom.post_call(saving).status()
        } else {
          eve.post_call(Server.desk.close(id)).status()
        }
      })

      expect statuses[0] is 200 | 404 and is_hidden_from(tom, id)
      expect texts_in_history(eve, id, paragraph_id).has("Dis toe.") == (statuses[0] == 200)
    })
  })
}

type Tongue = Language where it is :afrikaans | :zulu | :xhosa

type Step =
  | publish
  | take_down
  | open
  | close
  | revise(Change)
  | translate(source: u8, into: Tongue)
  | withdraw(Tongue)

// Each version's text is unique. One that's written while the notice is closed waits until it
// isn't.
data Ledger { open: List<Text> = [], waiting: List<Text> = [], secret: List<Text> = [] }

fn Ledger.share(edit self, in_use: [Text]) {
  for text in @waiting {
    if in_use.has(text) { @open.push(text) } else { @secret.push(text) }
  }

  @waiting.clear()
}

// The first paragraph's current texts, as an editor's worksheet gives them.
fn current_texts(editor: TestClient, id: Str) -> List<Text> {
  job = job_of(editor, id, 1, :venda)
  ([job.original] + job.other_sources).map(source => copy source.text)
}

// Saves a translation from a screen of any age. Returns its source's text and its own standing, or
// none if the source is in that language.
fn translate_from_any(
  editor: TestClient,
  id: Str,
  pick: u8,
  language: Language,
  text: Wording,
) -> (Text, Standing)? {
  job = job_of(editor, id, 1, language)
  past = editor.send(Server.history.of_paragraph(id, job.id))
  entries = past.revisions + past.translations
  source = entries[Int(pick) % entries.size]
  if source.language == language { return none }
  basis = Basis { language, source: source.version, replaces: job.current }
  (copy source.text, editor.send(Server.translating.save(id, job.id, basis, text)))
}

test "after any steps, translators get just what wasn't taken out while it was closed" (
  steps: [Step; 18],
) with scenarios {
  set_time_limit(5m)
  play(() => {
    (eve, tom) = (new_editor(), new_translator())
    id = drafted(eve, "Clinic", "[first]")
    paragraph_id = original(eve, id, 1).id
    var ledger = Ledger { waiting: ["[first]"] }, is_up = false, is_open = false
    for number, step in steps[..] + [Step.publish] {
      text = Wording("[step {number}]")
      match step {
        :publish => {
          publish_by_hand(eve, id)
          ledger.share([Language.english, :afrikaans, :zulu, :xhosa].map(it => read_in(id, it)))
          (is_up, is_open) = (true, true)
        }
        :take_down => {
          take_down_by_hand(eve, id)
          (is_up, is_open) = (false, false)
        }
        :open | :close if is_up => {}
        :open => {
          ledger.share(current_texts(eve, id))
          open_to_translators(eve, id)
          is_open = true
        }
        :close => {
          eve.send(Server.desk.close(id))
          is_open = false
        }
        :revise(change) => {
          revise_to(eve, id, 1, text, change)
          if is_open { ledger.open.push(text) } else { ledger.waiting.push(text) }
        }
        :translate(pick, language) => {
          (source, standing) = translate_from_any(eve, id, pick, language, text) else continue
          if not is_open {
            ledger.waiting.push(text)
          } else if standing is not :in_force and ledger.secret.has(source) {
            ledger.secret.push(text)
          } else {
            ledger.open.push(text)
          }
        }
        :withdraw(language) => _ = eve.post_call(withdrawal(eve, id, 1, language))
      }

      expect is_hidden_from(tom, id) == not is_open
      if not is_open { continue }
      sent = all_sent_to(tom, id, paragraph_id, is_up)
      expect ledger.secret.filter(it => sent.contains(it)) == []
      expect texts_in_history(tom, id, paragraph_id).sorted() == ledger.open.sorted()
    }

    expect texts_in_history(eve, id, paragraph_id).sorted()
      == (ledger.open + ledger.secret).sorted()
  })
}
