// A translator's screen, and what readers get from it.
import test_tabs { BrowserTab, css }
import server/scenarios { TestClient, wait }
import ./helpers {
  begin, drafted, mistranslate, new_editor, new_translator, open_form, opened, original,
  publish_by_hand, published, read_in, reader, relayed, revise_to, schedule, translate, withdrawal,
}
import ./paragraphs { Wording }
import ./main { play }
import ./readers
import ./history

with scenarios, test_tabs

const was_wrong = "The old one was wrong, so withdraw what was translated from it"

fn statuses(tab: BrowserTab) -> List<Text> { tab.texts(css(".job header .badge")) }

test "a translator goes from the list through a notice, and is warned of phone numbers" {
  play(() => {
    _ = reader("ann", [:afrikaans])
    id = published(new_editor(), "Floods", "Call 112 or 10111.")
    tab = new_translator().open_tab("/translate")
    tab.click(css("tr:has(.in-afrikaans) a", text: "Floods"))
    tab.click("Save translation")
    expect tab.has_text(css("form"), "in up to 4,000 characters.")
    tab.type("Your Afrikaans", "Vloede")
    tab.click("Save translation")
    expect tab.is_visible("1 of 2 current in Afrikaans")

    tab.type("Your Afrikaans", "Bel 112 of 10112.")
    expect tab.texts(css(".phone-checks .badge"))
      == ["Has 112", "Needs 10111", "10112 isn't in the original"]
    tab.click("Save translation")
    expect tab.has_text(css("form"), "Missing: 10111. Not in the original: 10112.")
    tab.type("Your Afrikaans", "Bel 112 of 10111.")
    tab.set_network(:lost_reply(1))
    tab.click("Save translation")
    wait(45s)
    expect statuses(tab) == ["Current", "Current"] and tab.count(css("form")) == 0
    expect read_in(id, :afrikaans) == "Bel 112 of 10111."
  })
}

test "a notice leads a translator to their best language that isn't the original's" {
  play(() => {
    (eve, tom) = (new_editor(), new_translator())
    ids = [published(eve, "Floods", ""), published(eve, "Izikhukhula", "", :zulu)]
    expect ids.map(id => language_led_to(tom, id)) == ["zulu", "xhosa"]
    tom.send(Server.readers.rank([:english, :venda]))
    expect ids.map(id => language_led_to(tom, id)) == ["venda", "english"]
  })
}

fn language_led_to(translator: TestClient, id: Str) -> Text {
  tab = translator.open_tab("/notices/{id}")
  tab.click("Translate this notice")
  Text(tab.address().trim_prefix("/translate/{id}/"))
}

test "an open notice's screen says that it isn't up yet, and when it's due, until it's up" {
  play(() => {
    eve = new_editor()
    id = opened(eve, "Floods", "Call 112.")
    tab = new_translator().open_tab("/translate/{id}/afrikaans")
    expect tab.texts(css(".not-up")) == ["Not up yet"]
    schedule(eve, id, "08:00", "17:00")
    wait(2s)
    expect tab.texts(css(".not-up"))
      == ["Not up yet · Goes up on 2 March 2027 at 08:00, South African time"]

    if each(true, false) { publish_by_hand(eve, id) } else { wait(21h) }
    wait(2s)
    expect tab.is_visible("0 of 2 current in Afrikaans")
    expect not tab.screen().contains("Not up yet") and not tab.screen().contains("08:00")
  })
}

test "the checklist names another line by its number, and the link dials only the first" {
  play(() => {
    id = published(new_editor(), "Floods", "Call 011 555 0123/4.")
    tab = open_form(new_translator(), id)
    tab.type("Your Afrikaans", "Bel 011 555 0123/5.")
    expect tab.texts(css(".phone-checks .badge"))
      == ["Has 011 555 0123", "Needs 011 555 0123/4", "011 555 0123/5 isn't in the original"]
    tab.type("Your Afrikaans", "Bel 011-555-0123/4.")
    expect tab.texts(css(".phone-checks .badge")) == ["Has 011 555 0123", "Has 011 555 0123/4"]
    tab.click("Save translation")

    notice = reader("ann", [:afrikaans]).open_tab("/notices/{id}")
    expect notice.texts(css(".words")) == ["Floods", "Bel 011-555-0123/4."]
    expect notice.texts(css("a.phone")) == ["011-555-0123"]
    expect notice.attribute("011-555-0123", "href") == "tel:0115550123"
  })
}

test "neither the checklist nor the editor's form lists an amount in rand" {
  play(() => {
    eve = new_editor()
    body = "The grant is R2,190. Call 0800 60 10 11.\nIt is R2 080, or R1,180.50."
    id = published(eve, "Grants", body)
    tab = open_form(eve, id)
    tab.type("Your Afrikaans", "Die toelaag is R2 190. Bel 0800 60 10 11.")
    expect tab.texts(css(".phone-checks .badge")) == ["Has 0800 60 10 11"]

    desk = eve.open_tab("/desk/{id}")
    desk.click("Revise paragraph 2")
    expect desk.is_visible("No phone numbers found.")
  })
}

test "a translation from another is withdrawn with it, even after it's touched up" {
  play(() => {
    tom = new_translator()
    id = relayed(new_editor(), tom)
    tab = open_form(tom, id, :swati)
    expect tab.texts(css("[role=tab]")) == ["From English", "From isiZulu", "From isiXhosa"]
    tab.click("From isiZulu")
    expect tab.texts(css(".source .words")) == ["Shayela u-0800 555 012."]
    tab.type("Your siSwati", "Shayela ku 0800 555 012.")
    tab.click("Save translation")
    tab.click("Edit Paragraph 1")
    tab.type("Your siSwati", "Shayela ku-0800 555 012.")
    tab.click("Save translation")
    expect tab.has_text(css(".passage"), "By tom, from isiZulu")

    tab.type("Translate into", "isiZulu")
    if each(true, false) {
      tab.click("Withdraw Paragraph 1")
      tab.click("Withdraw it")
      expect statuses(tab) == ["Not started", "Withdrawn"]
    } else {
      tab.click("Edit Paragraph 1")
      tab.click(was_wrong)
      tab.click("Save translation")
      expect statuses(tab) == ["Not started", "Current"]
    }

    expect read_in(id, :swati) == "Call 0800 555 012."
  })
}

test "what's typed for an old meaning is held back, though the screen has heard of the new" {
  play(() => {
    eve = new_editor()
    id = published(eve, "Floods", "Stay.")
    tab = open_form(new_translator(), id)
    tab.type("Your Afrikaans", "Bly.")
    revise_to(eve, id, 1, "Leave.", :meaning)
    wait(2s)
    expect tab.has_text(css(".interrupted"), "An editor has changed the meaning")
    expect tab.texts(css(".source .words")) == ["Stay."]
    tab.click("Save translation")
    expect tab.has_text(css("body"), "Saved, but held back") and statuses(tab)[1] == "Outdated"
    expect read_in(id, :afrikaans) == "Leave."

    tab.click("Update Paragraph 1")
    expect tab.value("Your Afrikaans") == "Bly." and tab.has_text(css(".since"), "Leave")
    tab.click("Save translation")
    expect tab.is_visible("Is this still right?") and read_in(id, :afrikaans) == "Leave."
    tab.click("Yes, it's right")
    expect read_in(id, :afrikaans) == "Bly."
  })
}

test "the next form opens by itself only after a save that readers get" {
  play(() => {
    eve = new_editor()
    id = published(eve, "Floods", "Stay.\nBoil water.")
    tab = open_form(new_translator(), id)
    tab.type("Your Afrikaans", "Bly.")
    revise_to(eve, id, 1, "Leave.", :meaning)
    tab.click("Save translation")
    expect tab.has_text(css("body"), "Saved, but held back") and tab.count(css("form")) == 0

    tab.click("Update Paragraph 1")
    tab.type("Your Afrikaans", "Gaan.")
    tab.click("Save translation")
    expect read_in(id, :afrikaans) == "Gaan." and tab.count(css("form")) == 1
    expect tab.texts(css(".source .words")) == ["Boil water."]
  })
}

test "catching up moves the tab to the original, and back once its language has a text again" {
  play(() => {
    eve = new_editor()
    id = published(eve, "Floods", "Stay.")
    translate(eve, id, 1, (:english, :zulu), "Hamba.")
    tab = open_form(new_translator(), id, :swati)
    tab.click("From isiZulu")
    tab.type("Your siSwati", "Hlala.")
    eve.send(withdrawal(eve, id, 1, :zulu))
    wait(2s)
    tab.click("Carry on from the latest")
    expect tab.texts(css(".source .words")) == ["Stay."]

    translate(new_translator("tia"), id, 1, (:english, :zulu), "Hlala lapho.")
    revise_to(eve, id, 1, "Stay put.", :wording)
    wait(2s)
    tab.click("Carry on from the latest")
    expect tab.texts(css(".source .words")) == ["Hlala lapho."]
    tab.click("Save translation")
    expect tab.has_text(css(".passage"), "By tom, from isiZulu") and read_in(id, :swati) == "Hlala."
  })
}

test "a translator who catches up keeps their typing, and saves for the new meaning" {
  play(() => {
    eve = new_editor()
    id = published(eve, "Floods", "Stay.")
    tab = open_form(new_translator(), id)
    tab.type("Your Afrikaans", "Bly.")
    revise_to(eve, id, 1, "Stay home.", :meaning)
    translate(eve, id, 1, (:english, :afrikaans), "Bly by die huis.")
    wait(2s)
    expect tab.is_visible("eve wrote: Bly by die huis.")
    tab.click("Carry on from the latest")
    expect tab.value("Your Afrikaans") == "Bly."
      and tab.texts(css(".source .words")) == ["Stay home."]
    tab.type("Your Afrikaans", "Bly tuis.")
    tab.click("Save translation")
    expect read_in(id, :afrikaans) == "Bly tuis."
  })
}

test "a reload puts typing back only if the meaning is the same" {
  play(() => {
    (eve, changes) = (new_editor(), each(false, true))
    id = published(eve, "Floods", "Stay.")
    tab = open_form(new_translator(), id)
    tab.type("Your Afrikaans", "Bly.")
    if changes { revise_to(eve, id, 1, "Leave.", :meaning) }
    wait(2s)
    tab.reload()
    expect tab.value("Your Afrikaans") == if changes { "" } else { "Bly." }
  })
}

test "a translator is told when their source is withdrawn, and what they save is held back" {
  play(() => {
    eve = new_editor()
    id = relayed(eve, eve)
    tab = open_form(new_translator(), id, :swati)
    tab.click("From isiXhosa")
    tab.type("Your siSwati", "Shayela ku-0800 555 012.")
    eve.send(withdrawal(eve, id, 1, :zulu))
    wait(2s)
    expect tab.has_text(css(".interrupted"), "reworded or withdrawn")
    tab.click("Save translation")
    expect statuses(tab)[1] == "Withdrawn" and read_in(id, :swati) == "Call 0800 555 012."
  })
}

test "a translator can't replace a colleague's new translation until they've caught up" {
  play(() => {
    eve = new_editor()
    id = published(eve, "Floods", "Stay.")
    tab = open_form(new_translator(), id)
    tab.type("Your Afrikaans", "Bly.")
    translate(eve, id, 1, (:english, :afrikaans), "Bly daar.")
    wait(2s)
    tab.click("Save translation")
    expect tab.has_text(css("form"), "Read theirs") and read_in(id, :afrikaans) == "Bly daar."
    tab.click("Carry on from the latest")
    tab.click("Save translation")
    expect read_in(id, :afrikaans) == "Bly."
  })
}

test "a translator can't put back a withdrawn translation until they've caught up" {
  play(() => {
    eve = new_editor()
    id = relayed(eve, eve)
    tab = new_translator().open_tab("/translate/{id}/zulu")
    tab.click("Edit Paragraph 1")
    tab.type("Your isiZulu", "Shayela u-0800 555 012!")
    eve.send(withdrawal(eve, id, 1, :zulu))
    wait(2s)
    tab.click("Save translation")
    expect read_in(id, :zulu) == "Call 0800 555 012."
    expect tab.has_text(css(".interrupted"), "you began with has been withdrawn")
    tab.click("Carry on from the latest")
    tab.click("Save translation")
    expect read_in(id, :zulu) == "Shayela u-0800 555 012!"
  })
}

test "after a reload, an edit of a withdrawn translation is only quoted" {
  play(() => {
    eve = new_editor()
    id = relayed(eve, eve)
    tab = open_form(new_translator(), id, :zulu)
    tab.type("Your isiZulu", "Shayela u-0800 555 012!")
    wait(2s)
    eve.send(withdrawal(eve, id, 1, :zulu))
    tab.reload()
    tab.click("Save translation")
    expect read_in(id, :zulu) == "Call 0800 555 012." and tab.is_visible("Is this still right?")
    expect tab.has_text(css("body"), "You had typed: “Shayela u-0800 555 012!”")
  })
}

const old_advice = "Drink die kraanwater."
const new_advice = "Moenie die kraanwater drink nie."

fn is_asking(tab: BrowserTab) -> Bool { tab.is_visible("Is this still right?") }

test "an outdated translation is still asked about after a colleague's is held back" {
  play(() => {
    (eve, tia) = (new_editor(), new_translator("tia"))
    id = published(eve, "Water", "Drink the tap water.")
    translate(tia, id, 1, (:english, :afrikaans), old_advice)
    late = begin(tia, id, 1, (:english, :afrikaans), "Drink gerus die kraanwater.")
    revise_to(eve, id, 1, "Do not drink the tap water.", :meaning)
    tab = new_translator().open_tab("/translate/{id}/afrikaans")
    tab.click("Update Paragraph 1")
    expect tia.send(late) == :outdated
    wait(2s)
    tab.click("Save translation")
    expect is_asking(tab)
    tab.click(css("dialog button", text: "Cancel"))
    expect read_in(id, :afrikaans) == "Do not drink the tap water."

    tab.type("Your Afrikaans", new_advice)
    tab.click("Save translation")
    expect not is_asking(tab) and read_in(id, :afrikaans) == new_advice
  })
}

test "a held-back translation is still asked about after catching up with the right one" {
  play(() => {
    (eve, tia) = (new_editor(), new_translator("tia"))
    id = published(eve, "Water", "Drink the tap water.")
    translate(tia, id, 1, (:english, :afrikaans), old_advice)
    if each(true, false) {
      revise_to(eve, id, 1, "Do not drink the tap water.", :meaning)
    } else {
      eve.send(withdrawal(eve, id, 1, :afrikaans))
    }

    tab = new_translator().open_tab("/translate/{id}/afrikaans")
    tab.click("Update Paragraph 1")
    translate(tia, id, 1, (:english, :afrikaans), new_advice)
    wait(2s)
    tab.click("Carry on from the latest")
    tab.click("Save translation")
    expect is_asking(tab)
    tab.click(css("dialog button", text: "Cancel"))
    expect read_in(id, :afrikaans) == new_advice

    tab.click("Save translation")
    tab.click("Yes, it's right")
    expect read_in(id, :afrikaans) == old_advice and tab.count(css("form")) == 0
  })
}

test "the latest held-back text is asked about, though the form didn't begin with it" {
  play(() => {
    eve = new_editor()
    id = published(eve, "Water", "Drink.")
    early = open_form(new_translator("tia"), id)
    revise_to(eve, id, 1, "Do not drink.", :meaning)
    tab = open_form(new_translator(), id)
    expect tab.value("Your Afrikaans") == ""
    early.type("Your Afrikaans", "Drink gerus.")
    early.click("Save translation")
    expect early.has_text(css("body"), "Saved, but held back")

    wait(2s)
    tab.type("Your Afrikaans", "Drink gerus.")
    tab.click("Save translation")
    expect is_asking(tab) and read_in(id, :afrikaans) == "Do not drink."
    tab.click("Yes, it's right")
    expect read_in(id, :afrikaans) == "Drink gerus."
  })
}

// Whether each leaves an Afrikaans that was made from the isiZulu outdated or withdrawn.
table Meanwhile     | holds_back: Bool {
  new_wording       | false
  touch_up          | false
  new_meaning       | true
  late_save         | true
  withdrawal        | true
  source_withdrawal | true
  correction        | true
}

// Does that to the first paragraph, or to its translation into `language`. `number` keeps each
// translation different from the last.
fn happen(editor: TestClient, id: Str, language: Language, event: Meanwhile, number: Int) {
  english = read_in(id, :english)
  (revised, translated) = (Wording("{english}!"), Wording("Version {number}: {english}"))
  saving = begin(editor, id, 1, (:english, language), translated, event is :correction)
  match event {
    :new_wording => revise_to(editor, id, 1, revised, :wording)
    :new_meaning | :late_save => revise_to(editor, id, 1, revised, :meaning)
    :withdrawal | :source_withdrawal => {
      withdrawn = if event is :withdrawal { language } else { :zulu }
      if read_in(id, withdrawn) != english { editor.send(withdrawal(editor, id, 1, withdrawn)) }
    }
    :touch_up | :correction => {}
  }

  if event is :touch_up | :late_save | :correction { _ = editor.send(saving) }
}

test "an untouched form asks exactly if what it began with is held back, whatever has happened" {
  set_time_limit(3m)
  play(() => {
    (eve, before) = (new_editor(), each(Meanwhile.new_wording, :new_meaning, :withdrawal))
    id = published(eve, "Floods", "Stay.")
    translate(eve, id, 1, (:english, :zulu), "Hlala.")
    translate(eve, id, 1, (:zulu, :afrikaans), "Bly.")
    happen(eve, id, :afrikaans, before, 9)
    tab = eve.open_tab("/translate/{id}/afrikaans")
    tab.click(if before.holds_back { "Update Paragraph 1" } else { "Edit Paragraph 1" })
    events = [each(Meanwhile.all), each(Meanwhile.all)]
    for number, event in events { happen(eve, id, :afrikaans, event, number) }

    wait(2s)
    if tab.is_visible("Carry on from the latest") { tab.click("Carry on from the latest") }
    shown = read_in(id, :afrikaans)
    tab.click("Save translation")
    if before.holds_back or events.any(it => it.holds_back) {
      expect is_asking(tab) and read_in(id, :afrikaans) == shown
      tab.click("Yes, it's right")
    }

    expect not is_asking(tab) and read_in(id, :afrikaans) == "Bly."
  })
}

test "the question is asked even if the page hasn't heard that its translation is withdrawn" {
  play(() => {
    eve = new_editor()
    id = published(eve, "Floods", "Stay.")
    translate(eve, id, 1, (:english, :zulu), "Hamba.")
    translate(eve, id, 1, (:zulu, :afrikaans), "Gaan.")
    tab = new_translator().open_tab("/translate/{id}/afrikaans")
    tab.click("Edit Paragraph 1")
    tab.click("From English")
    translate(eve, id, 1, (:english, :afrikaans), "Bly.")
    wait(2s)
    tab.click("Carry on from the latest")
    tab.set_network(:late_request(5s))
    tab.click("Save translation")
    eve.send(withdrawal(eve, id, 1, :zulu))
    wait(10s)
    expect is_asking(tab) and read_in(id, :afrikaans) == "Bly."
  })
}

test "a correction that's told to work from the original is still a correction when it does" {
  play(() => {
    tom = new_translator()
    id = relayed(new_editor(), tom)
    tab = tom.open_tab("/translate/{id}/zulu")
    tab.click("Edit Paragraph 1")
    tab.click("From isiXhosa")
    tab.type("Your isiZulu", "Fonela u-0800 555 012.")
    tab.click(was_wrong)
    tab.click("Save translation")
    expect tab.has_text(css("form"), "Work from the original instead.")
    tab.click("From English")
    tab.click("Save translation")
    expect read_in(id, :zulu) == "Fonela u-0800 555 012."
    expect read_in(id, :xhosa) == "Call 0800 555 012."
  })
}

// Ticks the box on a correction of the Afrikaans, with the isiZulu's tab open.
fn begin_correction(translator: TestClient, id: Str) -> BrowserTab {
  tab = translator.open_tab("/translate/{id}/afrikaans")
  tab.click("Edit Paragraph 1")
  tab.click("From isiZulu")
  tab.type("Your Afrikaans", "Moenie drink nie.")
  tab.click(was_wrong)
  tab
}

type TouchUp = in_draft | before | meanwhile

test "a correction that would leave the mistake up is refused, and kept until they catch up" {
  play(() => {
    (eve, touch_up) = (new_editor(), each(TouchUp.before, :meanwhile, :in_draft))
    id = drafted(eve, "Water", "Do not drink.")
    mistranslate(eve, id)
    if touch_up is :in_draft { translate(eve, id, 1, (:zulu, :afrikaans), "Drink dit.") }
    publish_by_hand(eve, id)
    if touch_up is :before { translate(eve, id, 1, (:zulu, :afrikaans), "Drink dit.") }
    tab = begin_correction(new_translator(), id)
    if touch_up is :meanwhile { translate(eve, id, 1, (:english, :afrikaans), "Drink dit.") }
    eve.send(withdrawal(eve, id, 1, :zulu))
    wait(2s)

    paragraph_id = original(eve, id, 1).id
    past = eve.send(Server.history.of_paragraph(id, paragraph_id))
    tab.click("Save translation")
    expect eve.send(Server.history.of_paragraph(id, paragraph_id)) == past
    expect tab.has_text(css("form"), "Nothing was saved or withdrawn")
    expect tab.value("Your Afrikaans") == "Moenie drink nie." and tab.is_checked(was_wrong)

    tab.click("Carry on from the latest")
    expect tab.texts(css(".source .words")) == ["Do not drink."] and tab.is_checked(was_wrong)
    tab.click("Save translation")
    expect read_in(id, :afrikaans) == "Moenie drink nie." and read_in(id, :xhosa) == "Do not drink."
  })
}

test "with no touch-up, a correction that's held back still withdraws the mistake" {
  play(() => {
    eve = new_editor()
    id = published(eve, "Water", "Do not drink.")
    mistranslate(eve, id)
    tab = begin_correction(new_translator(), id)
    eve.send(withdrawal(eve, id, 1, :zulu))
    wait(2s)
    tab.click("Save translation")
    expect tab.has_text(css("body"), "Saved, but held back")
    expect read_in(id, :afrikaans) == "Do not drink." and read_in(id, :xhosa) == "Do not drink."
  })
}

test "all that's entered in the form stays there, whatever happens round it" {
  play(() => {
    eve = new_editor()
    id = relayed(eve, eve)
    tab = eve.open_tab("/translate/{id}/zulu")
    tab.click("Edit Paragraph 1")
    tab.type("Your isiZulu", "Fonela u-0800 555 012.")
    tab.click(was_wrong)

    // With no event, the translator turns to another source.
    first: Meanwhile? = each(none, :new_wording, :new_meaning, :touch_up, :withdrawal)
    for number, step in [first, :touch_up] {
      if step is some(event) {
        happen(eve, id, :zulu, event, number)
        wait(2s)
        tab.click("Carry on from the latest")
      } else {
        tab.click(css("[role=tab][aria-selected=false]"))
      }

      expect tab.is_visible(was_wrong)
    }

    expect tab.value("Your isiZulu") == "Fonela u-0800 555 012." and tab.is_checked(was_wrong)
  })
}

test "a translation can have 4,000 characters, and an original only 2,000" {
  play(() => {
    eve = new_editor()
    id = published(eve, "Floods", "a".repeat(1_900))
    (longest, tom) = ("ḓ".repeat(4_000), new_translator())
    tab = open_form(tom, id, :venda)
    tab.paste("Your Tshivenḓa", "{longest}a")
    tab.click("Save translation")
    expect tab.has_text(css("form"), "in up to 4,000 characters.")
    tab.press_in("Your Tshivenḓa", "backspace")
    tab.click("Save translation")
    expect reader("ann", [:venda]).open_tab("/notices/{id}").texts(css(".words"))[1] == longest

    tab.type("Translate into", "Xitsonga")
    tab.click("Translate Paragraph 1")
    tab.click("From Tshivenḓa")
    expect tab.texts(css(".source .words")) == [longest]
    tab.paste("Your Xitsonga", "x".repeat(4_000))
    tab.click("Save translation")
    expect read_in(id, :tsonga) == "x".repeat(4_000)

    desk = eve.open_tab("/desk/{id}")
    desk.click("Revise paragraph 1")
    desk.paste("Revised text", "a".repeat(101))
    desk.click("Yes, the meaning")
    desk.click("Save revision")
    expect desk.has_text(css("main"), "in up to 2,000 characters.")
    expect original(eve, id, 1).revision == 0
  })
}
