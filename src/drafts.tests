// What was taken out while a notice was closed is for editors alone.
import tasks
import test_tabs { css }
import server/scenarios { TestClient, kill, start }
import ./board
import ./desk
import ./helpers {
  all_sent_to, bare_notice, begin, drafted, is_hidden_from, job_of, new_editor, new_translator,
  open_form, open_to_translators, opened, original, publish_by_hand, published, read_in, revise_to,
  seen_now, state_with, take_down_by_hand, translate, withdrawal,
}
import ./history
import ./main { play }
import ./paragraphs { Revision, Stamp, Standing, Wording }
import ./revising { Change }
import ./state { Stage }
import ./translating { Basis }

fn texts_in_history(client: TestClient, id: Str, paragraph_id: Str) -> List<Text> {
  past = client.send(Server.history.of_paragraph(id, paragraph_id))
  (past.revisions + past.translations).map(entry => copy entry.text)
}

test "a name that was taken out of a draft is for editors alone" with scenarios, test_tabs {
  play(() => {
    (eve, tom) = (new_editor(), new_translator())
    written = "Thandi Mokoena told us that the clinic is shut."
    translated = "Thandi Mokoena sê die kliniek is toe."
    id = drafted(eve, "Clinic", written)
    translate(eve, id, 1, (:english, :afrikaans), translated)
    revise_to(eve, id, 1, "The clinic is shut.", :meaning)
    publish_by_hand(eve, id)

    paragraph_id = original(eve, id, 1).id
    expect not all_sent_to(tom, id, paragraph_id).contains("Thandi")
    expect texts_in_history(eve, id, paragraph_id) == [written, "The clinic is shut.", translated]
    for source in [Version.revision(0), :translation(0), :translation(9)] {
      basis = Basis { language: :zulu, source, replaces: none }
      expect tom.send(Server.translating.save(id, paragraph_id, basis, "Ivaliwe.")) fails e
        and e.message == "This paragraph has no such version to translate from."
    }

    tab = open_form(tom, id)
    expect tab.value("Your Afrikaans") == "" and tab.count(css(".since")) == 0
    tab.click("Cancel")
    tab.click("History of Paragraph 1")
    expect tab.texts(css(".version")) == ["As published"]
    expect tab.texts(css("dialog .words")) == ["The clinic is shut."]
    expect tab.count(css("dialog .changes")) == 0
  })
}

test "a draft's translation that readers get is open, but its source isn't"
    with scenarios, test_tabs {
  play(() => {
    (eve, tom) = (new_editor(), new_translator())
    id = drafted(eve, "Clinic", "Thandi says the clinic is shut.")
    translate(eve, id, 1, (:english, :afrikaans), "Die kliniek is toe.")
    revise_to(eve, id, 1, "The clinic is shut.", :wording)
    publish_by_hand(eve, id)
    expect read_in(id, :afrikaans) == "Die kliniek is toe."

    translate(tom, id, 1, (:afrikaans, :zulu), "Umtholampilo uvaliwe.")
    expect not all_sent_to(tom, id, original(eve, id, 1).id).contains("Thandi")
    tab = tom.open_tab("/translate/{id}/afrikaans")
    tab.click("History of Paragraph 1")
    expect tab.texts(css(".version")) == ["As published", "Afrikaans", "isiZulu"]
    tab.click(css(".version", text: "Afrikaans"))
    expect tab.is_visible("Made from a text that only editors can see.")
    tab.click("Close")

    tab.click("Edit Paragraph 1")
    expect tab.value("Your Afrikaans") == "Die kliniek is toe." and tab.count(css(".since")) == 0
    tab.type("Your Afrikaans", "Die kliniek is gesluit.")
    tab.click("Save translation")
    expect read_in(id, :afrikaans) == "Die kliniek is gesluit."
  })
}

test "what was on the board before a take-down stays open" with scenarios, test_tabs {
  play(() => {
    (eve, tom) = (new_editor(), new_translator())
    id = published(eve, "Clinic", "Open on Monday.")
    translate(tom, id, 1, (:english, :afrikaans), "Oop op Maandag.")
    take_down_by_hand(eve, id)
    revise_to(eve, id, 1, "Sipho says Tuesday.", :meaning)
    revise_to(eve, id, 1, "Open on Tuesday.", each(:meaning, :wording))
    publish_by_hand(eve, id)
    if each(false, true) {
      kill()
      start([])
    }

    paragraph_id = original(eve, id, 1).id
    expect not all_sent_to(tom, id, paragraph_id).contains("Sipho")
    expect texts_in_history(tom, id, paragraph_id)
      == ["Open on Monday.", "Open on Tuesday.", "Oop op Maandag."]

    tab = tom.open_tab("/translate/{id}/afrikaans")
    expect tab.texts(css(".stale .translated")) == ["Oop op Maandag."]
    tab.click("History of Paragraph 1")
    expect tab.texts(css(".version")) == ["New meaning", "First written", "Afrikaans"]
    expect tab.texts(css("dialog .words")) == ["Open on Tuesday."]
    expect tab.has_text(css("dialog .changes"), "Monday")
  })
}

test "a draft's translation doesn't come back when the one that replaced it goes" with scenarios {
  play(() => {
    (eve, tom) = (new_editor(), new_translator())
    id = drafted(eve, "Clinic", "It's shut.")
    translate(eve, id, 1, (:english, :afrikaans), "Thandi sê dis toe.")
    translate(eve, id, 1, (:english, :zulu), "Ivaliwe.")
    translate(eve, id, 1, (:zulu, :afrikaans), "Dis toe.")
    publish_by_hand(eve, id)
    tom.send(withdrawal(tom, id, 1, :zulu))
    expect read_in(id, :afrikaans) == "It's shut."
    expect not all_sent_to(tom, id, original(eve, id, 1).id).contains("Thandi")
  })
}

test "an editor's late translation of a draft is for editors too" with scenarios {
  play(() => {
    (eve, tom) = (new_editor(), new_translator())
    id = drafted(eve, "Clinic", "Thandi says it's shut.")
    late = begin(eve, id, 1, (:english, :afrikaans), "Thandi sê dis toe.")
    revise_to(eve, id, 1, "It's shut.", :meaning)
    publish_by_hand(eve, id)
    expect eve.send(late) == :outdated
    expect not all_sent_to(tom, id, original(eve, id, 1).id).contains("Thandi")
  })
}

test "a heading or an added paragraph is hidden only if it was never on the board" with scenarios {
  play(() => {
    (eve, tom) = (new_editor(), new_translator())
    id = drafted(eve, "Thandi's clinic")
    revise_to(eve, id, 0, "Clinic", :meaning)
    publish_by_hand(eve, id)
    eve.send(Server.revising.add(id, "Come early."))
    take_down_by_hand(eve, id)
    eve.send(Server.revising.add(id, "Ask Sipho."))
    revise_to(eve, id, 1, "Come late.", :meaning)
    revise_to(eve, id, 2, "Ask a nurse.", :meaning)
    publish_by_hand(eve, id)
    expect [0, 1, 2].flat_map(number => texts_in_history(tom, id, original(eve, id, number).id))
      == ["Clinic", "Come early.", "Come late.", "Ask a nurse."]
  })
}

test "a translation that's mended as its notice goes up is hidden only if that came first"
    with scenarios {
  play(() => {
    (eve, ed, tom) = (new_editor(), new_editor("ed"), new_translator())
    id = drafted(eve, "Clinic", "It's shut.")
    translate(eve, id, 1, (:english, :afrikaans), "Thandi sê dis toe.")
    mending = begin(ed, id, 1, (:english, :afrikaans), "Dis toe.")
    (publishing, paragraph_id) = (Server.desk.publish(seen_now(eve, id)), original(eve, id, 1).id)
    simulate(only: [], () => {
      _ = tasks.map_index(2, i => if i == 0 { eve.send(publishing) } else { _ = ed.send(mending) })
      went_up = tom.send(Server.board.notice(id, [])).published_at
      mended = tom.send(Server.history.of_paragraph(id, paragraph_id)).translations
      expect mended.last()?.text == "Dis toe." and read_in(id, :afrikaans) == "Dis toe."
      if mended.last()?.saved.at is some(at) and at != went_up {
        expect mended.size == if at < went_up { 1 } else { 2 }
      }
    })
  })
}

test "what's taken out while a notice is closed is for editors alone" with scenarios {
  play(() => {
    (eve, tom) = (new_editor(), new_translator())
    id = drafted(eve, "Clinic", "Thandi says the clinic is shut.")
    paragraph_id = original(eve, id, 1).id
    revise_to(eve, id, 1, "The clinic is shut on Monday.", :meaning)
    open_to_translators(eve, id)
    translate(tom, id, 1, (:english, :afrikaans), "Die kliniek is Maandag toe.")
    late = begin(tom, id, 1, (:english, :zulu), "Uvaliwe ngoMsombuluko.")
    eve.send(Server.desk.close(id))
    expect tom.send(late) fails e and e.kind is :not_found
    revise_to(eve, id, 1, "Sipho says Tuesday.", :meaning)
    revise_to(eve, id, 1, "The clinic is shut on Tuesday.", :meaning)
    open_to_translators(eve, id)

    is_up = each(false, true)
    if is_up { publish_by_hand(eve, id) }
    if each(false, true) {
      kill()
      start([])
    }

    sent = all_sent_to(tom, id, paragraph_id, is_up)
    expect not sent.contains("Thandi") and not sent.contains("Sipho")
    expect texts_in_history(tom, id, paragraph_id) == [
      "The clinic is shut on Monday.",
      "The clinic is shut on Tuesday.",
      "Die kliniek is Maandag toe.",
    ]
    expect job_of(tom, id, 1, :afrikaans).status == :outdated
  })
}

test "what's written while a notice is open stays open" with scenarios {
  play(() => {
    (eve, tom, tia) = (new_editor(), new_translator(), new_translator("tia"))
    id = opened(eve, "Clinic", "Open on Monday.")
    translate(tom, id, 1, (:english, :afrikaans), "Oop op Maandag.")
    late = begin(tia, id, 1, (:afrikaans, :zulu), "Kuvuliwe ngoMsombuluko.")
    revise_to(eve, id, 1, "Open on Tuesday.", :meaning)
    expect tia.send(late) == :outdated
    eve.send(Server.revising.add(id, "Come early."))
    revise_to(eve, id, 2, "Come late.", :meaning)

    publish_by_hand(eve, id)
    expect [read_in(id, :afrikaans), read_in(id, :zulu)] == ["Open on Tuesday."; 2]
    expect tom.send(Server.board.notice(id, [])).revised_at is none
    expect texts_in_history(tom, id, original(eve, id, 1).id)
      == ["Open on Monday.", "Open on Tuesday.", "Oop op Maandag.", "Kuvuliwe ngoMsombuluko."]
    expect texts_in_history(tom, id, original(eve, id, 2).id) == ["Come early.", "Come late."]
  })
}

test "a translation that races a closing is kept exactly if its translator is told so"
    with scenarios {
  play(() => {
    (eve, tom) = (new_editor(), new_translator())
    id = opened(eve, "Clinic", "It's shut.")
    (saving, paragraph_id) =
      (begin(tom, id, 1, (:english, :afrikaans), "Dis toe."), original(eve, id, 1).id)
    simulate(only: [], () => {
      statuses = tasks.map_index(2, i => {
        if i == 0 {
          tom.post_call(saving).status()
        } else {
          eve.post_call(Server.desk.close(id)).status()
        }
      })

      expect statuses[0] is 200 | 404 and is_hidden_from(tom, id)
      expect texts_in_history(eve, id, paragraph_id).has("Dis toe.") == (statuses[0] == 200)
    })
  })
}

type Tongue = Language where it is :afrikaans | :zulu | :xhosa

type Step =
  | publish
  | take_down
  | open
  | close
  | revise(Change)
  | translate(source: u8, into: Tongue)
  | withdraw(Tongue)

// Each version's text is unique. One that's written while the notice is closed waits until it
// isn't.
data Ledger { open: List<Text> = [], waiting: List<Text> = [], secret: List<Text> = [] }

fn Ledger.share(edit self, in_use: [Text]) {
  for text in @waiting {
    if in_use.has(text) { @open.push(text) } else { @secret.push(text) }
  }

  @waiting.clear()
}

// The first paragraph's current texts, as an editor's worksheet gives them.
fn current_texts(editor: TestClient, id: Str) -> List<Text> {
  job = job_of(editor, id, 1, :venda)
  ([job.original] + job.other_sources).map(source => copy source.text)
}

// Saves a translation from a screen of any age. Returns its source's text and its own standing, or
// none if the source is in that language.
fn translate_from_any(
  editor: TestClient,
  id: Str,
  pick: u8,
  language: Language,
  text: Wording,
) -> (Text, Standing)? {
  job = job_of(editor, id, 1, language)
  past = editor.send(Server.history.of_paragraph(id, job.id))
  entries = past.revisions + past.translations
  source = entries[Int(pick) % entries.size]
  if source.language == language { return none }
  basis = Basis { language, source: source.version, replaces: job.current }
  (copy source.text, editor.send(Server.translating.save(id, job.id, basis, text)))
}

test "after any steps, translators get just what wasn't taken out while it was closed" (
  steps: [Step; 18],
) with scenarios {
  set_time_limit(5m)
  play(() => {
    (eve, tom) = (new_editor(), new_translator())
    id = drafted(eve, "Clinic", "[first]")
    paragraph_id = original(eve, id, 1).id
    var ledger = Ledger { waiting: ["[first]"] }, is_up = false, is_open = false
    for number, step in steps[..] + [Step.publish] {
      text = Wording("[step {number}]")
      match step {
        :publish => {
          publish_by_hand(eve, id)
          ledger.share([Language.english, :afrikaans, :zulu, :xhosa].map(it => read_in(id, it)))
          (is_up, is_open) = (true, true)
        }
        :take_down => {
          take_down_by_hand(eve, id)
          (is_up, is_open) = (false, false)
        }
        :open | :close if is_up => {}
        :open => {
          ledger.share(current_texts(eve, id))
          open_to_translators(eve, id)
          is_open = true
        }
        :close => {
          eve.send(Server.desk.close(id))
          is_open = false
        }
        :revise(change) => {
          revise_to(eve, id, 1, text, change)
          if is_open { ledger.open.push(text) } else { ledger.waiting.push(text) }
        }
        :translate(pick, language) => {
          (source, standing) = translate_from_any(eve, id, pick, language, text) else continue
          if not is_open {
            ledger.waiting.push(text)
          } else if standing is not :in_force and ledger.secret.has(source) {
            ledger.secret.push(text)
          } else {
            ledger.open.push(text)
          }
        }
        :withdraw(language) => _ = eve.post_call(withdrawal(eve, id, 1, language))
      }

      expect is_hidden_from(tom, id) == not is_open
      if not is_open { continue }
      sent = all_sent_to(tom, id, paragraph_id, is_up)
      expect ledger.secret.filter(it => sent.contains(it)) == []
      expect texts_in_history(tom, id, paragraph_id).sorted() == ledger.open.sorted()
    }

    expect texts_in_history(eve, id, paragraph_id).sorted()
      == (ledger.open + ledger.secret).sorted()
  })
}

// ## Notices that an earlier release published
// A paragraph that's built here has never been shared, like one that an earlier release saved.

fn at_hour(hour: Int) -> Stamp { Stamp { user_id: "eve", at: Moment.epoch() + 1h * hour } }

fn revise(edit paragraph: Paragraph, text: Wording, changes_meaning: Bool, hour: Int) {
  paragraph.revise(Revision { text, changes_meaning, saved: at_hour(hour) }) catch _ {
    panic("it has no numbers")
  }
}

// The paragraph after an upgrade, if its notice came to this stage at hour 5.
fn upgraded(paragraph: Paragraph, stage: Stage = :published) -> Paragraph {
  var db = state_with(bare_notice(stage, at_hour(5).at), paragraph)
  expect needs_upgrade(db, "a") == (stage is :published)
  upgrade_notice(edit db, "a")
  expect not needs_upgrade(db, "a")
  db.paragraphs.get(("a", "1")) else panic("it's still saved")
}

fn hidden(paragraph: Paragraph) -> List<Text> {
  paragraph.for_editors.map(version => Text(paragraph.text_of(version)))
}

test "an old notice hides what had gone by its latest publication, and nothing that went later" {
  var paragraph = Paragraph(:english, "Drafted", at_hour(0))
  paragraph.translate(:revision(0), :zulu, "Outdated", at_hour(1))
  revise(edit paragraph, "Reworded", true, 2)
  paragraph.translate(:revision(1), :xhosa, "Withdrawn", at_hour(2))
  paragraph.withdraw(:xhosa, at_hour(3))
  paragraph.translate(:revision(1), :sotho, "Replaced", at_hour(3))
  paragraph.translate(:revision(1), :sotho, "Replaced later", at_hour(4))
  paragraph.translate(:revision(0), :sotho, "Held back", at_hour(4))
  paragraph.translate(:revision(1), :venda, "Withdrawn later", at_hour(4))
  revise(edit paragraph, "Published", false, each(4, 5))

  paragraph.translate(:revision(0), :swati, "Late", at_hour(6))
  paragraph.translate(:revision(2), :sotho, "Outdated later", at_hour(6))
  paragraph.withdraw(:venda, at_hour(7))
  revise(edit paragraph, "Latest", true, 8)
  expect hidden(upgraded(paragraph))
    == ["Drafted", "Reworded", "Outdated", "Withdrawn", "Replaced", "Held back", "Late"]
}

test "an old translation that readers have again stays, but no other comes back" {
  var paragraph = Paragraph(:english, "Stay.", at_hour(0))
  paragraph.translate(:revision(0), :afrikaans, "Bly, sê Thandi.", at_hour(1))
  paragraph.translate(:revision(0), :zulu, "Hlala.", at_hour(2))
  paragraph.translate(:translation(1), :afrikaans, "Bly.", at_hour(3))

  var withdrawn_after = upgraded(paragraph)
  withdrawn_after.withdraw(:zulu, at_hour(6))
  expect current_in(withdrawn_after, :afrikaans) is none

  paragraph.withdraw(:zulu, at_hour(6))
  expect current_in(upgraded(paragraph), :afrikaans) == :translation(0)
  expect hidden(upgraded(paragraph)) == []
}

test "an old notice that's off the board hides what has gone when it's next published" {
  var paragraph = Paragraph(:english, "Sipho says Tuesday.", at_hour(0))
  revise(edit paragraph, "Open on Tuesday.", true, 6)
  var later = upgraded(paragraph, each(:draft, :taken_down))
  share(edit later)
  expect hidden(later) == ["Sipho says Tuesday."]
}

test "what was on the board before the upgrade stays open after a take-down" {
  var paragraph = Paragraph(:english, "Open on Monday.", at_hour(0))
  revise(edit paragraph, "Open on Friday.", true, 6)
  var later = upgraded(paragraph)
  later.close()
  revise(edit later, "Sipho says Tuesday.", true, 7)
  revise(edit later, "Open on Tuesday.", true, 8)
  share(edit later)
  expect hidden(later) == ["Sipho says Tuesday."]
}
