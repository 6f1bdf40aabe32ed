import calls { Edit }
import tasks
import test_tabs { css }
import server/scenarios { TestClient, anonymous, kill, start, wait }
import ./account { joined }
import ./helpers {
  begin, drafted, mistranslate, new_editor, new_translator, original, publish_by_hand, published,
  read_in, reader, relayed, revise_to, take_down_by_hand, translate, withdrawal,
}
import ./main { play }
import ./paragraphs { Wording }
import ./revising
import ./worksheets

with scenarios

test "a change of meaning holds back a chain of translations, even after a crash" {
  play(() => {
    (eve, tom) = (new_editor(), new_translator())
    id = relayed(eve, tom)
    revise_to(eve, id, 1, "Phone 0800 555 012.", :wording)
    expect read_in(id, :xhosa) == "Tsalela u-0800 555 012."

    late = begin(tom, id, 1, (each(:english, :xhosa), :sotho), "Letsetsa 0800 555 012.")
    revise_to(eve, id, 1, "Don't phone 0800 555 012.", :meaning)
    kill()
    start([])
    expect tom.send(late) == :outdated
    for language in Language.all { expect read_in(id, language) == "Don't phone 0800 555 012." }
  })
}

test "a save that readers get is still answered \"current\", as a page from before expects" {
  play(() => {
    eve = new_editor()
    saving = begin(eve, published(eve, "Floods", ""), 0, (:english, :afrikaans), "Vloede")
    expect eve.post_call(saving).body == `"current"`
  })
}

test "a correction from an old screen is kept, but leaves the newer translation on the board" {
  play(() => {
    (eve, tom) = (new_editor(), new_translator())
    id = relayed(eve, tom)
    late = begin(tom, id, 1, (:english, :zulu), "Fonela u-0800 555 012.", corrects_mistake: true)
    revise_to(eve, id, 1, "Don't call 0800 555 012.", :meaning)
    translate(eve, id, 1, (:english, :zulu), "Ungashayeli u-0800 555 012.")
    expect tom.send(late) == :outdated and read_in(id, :zulu) == "Ungashayeli u-0800 555 012."
  })
}

test "a translation that races a change of meaning is held back whichever wins" {
  play(() => {
    (eve, tom) = (new_editor(), new_translator())
    id = published(eve, "Floods", "Stay.")
    saving = begin(tom, id, 1, (:english, :afrikaans), "Bly.")
    simulate(only: [], () => {
      _ = tasks.map_index(2, i => {
        if i == 0 { revise_to(eve, id, 1, "Leave.", :meaning) } else { _ = tom.send(saving) }
      })

      expect read_in(id, :afrikaans) == "Leave."
    })
  })
}

test "a change of meaning is saved whole or not at all, whenever the server or its disk fails" {
  set_time_limit(5m)
  play(() => {
    eve = new_editor()
    id = relayed(eve, eve)
    was = original(eve, id, 1)
    call = Server.revising.revise(id, was.id, Edit.of(was.text, "Call 112."), :meaning)
    is_confirmed = simulate(() => {
      _ = eve.send(call) catch _ { return false }
      true
    })

    wait(1m)
    shown = [Language.english, :zulu, :xhosa].map(language => read_in(id, language))
    if is_confirmed or shown[0] == "Call 112." {
      expect shown == ["Call 112.", "Call 112.", "Call 112."]
    } else {
      expect shown == ["Call 0800 555 012.", "Shayela u-0800 555 012.", "Tsalela u-0800 555 012."]
    }
  })
}

test "of two translators who save at once, the second is told to read the first's" {
  play(() => {
    (id, team) = (published(new_editor(), "Floods", ""), [new_translator(), new_translator("tia")])
    saving = begin(team[0], id, 0, (:english, :afrikaans), "Vloede")
    simulate(only: [], () => {
      replies = tasks.map_index(2, i => team[i].post_call(saving))
      expect replies.count(reply => reply.status() == 200) == 1
      expect replies.count(reply => reply.contains("Read theirs before you replace it.")) == 1
    })
  })
}

test "a translation with other phone numbers is refused, and told which" {
  play(() => {
    (eve, tom) = (new_editor(), new_translator())
    id = relayed(eve, tom)
    expect tom.send(begin(tom, id, 1, (:zulu, :sotho), "Letsetsa 0800 555 021.")) fails e
      and e.message.ends_with(
        "original's. Missing: 0800 555 012. Not in the original: 0800 555 021."
      )

    late = begin(tom, id, 1, (:zulu, :sotho), "Letsetsa 0800 555 012.")
    expect revise_to(eve, id, 1, "Call 112.", :wording) fails e and e.field == "change"
    revise_to(eve, id, 1, "Call 112.", :meaning)
    expect tom.send(late) fails e and e.message.contains("changed since you began. Missing: 112.")
  })
}

// Why an Afrikaans translation of the first paragraph is refused, or none if it's saved.
fn refusal(translator: TestClient, id: Str, text: TranslatedWording) -> Text? {
  _ = translator.send(begin(translator, id, 1, (:english, :afrikaans), text)) catch e {
    return e.message.trim_prefix("The phone numbers have to match the original's. ")
  }

  expect read_in(id, :afrikaans) == text
  none
}

test "another line can't be changed, dropped or added, by a translation or as only wording" {
  play(() => {
    eve = new_editor()
    id = published(eve, "Floods", "Call 011 555 0123/4.")
    expect refusal(eve, id, "Bel 011 555 0123/5.")
      == "Missing: 011 555 0123/4. Not in the original: 011 555 0123/5."
    expect refusal(eve, id, "Bel 011 555 0123.") == "Missing: 011 555 0123/4."
    expect refusal(eve, id, "Bel 011 555 0123/4/5.") == "Not in the original: 011 555 0123/5."
    expect refusal(eve, id, "Bel 011-555-0123/4.") is none

    expect revise_to(eve, id, 1, "Call 011 555 0123/7.", :wording) fails e and e.field == "change"
    revise_to(eve, id, 1, "Call 011 555 0123/7.", :meaning)
    expect read_in(id, :afrikaans) == "Call 011 555 0123/7."

    revise_to(eve, id, 1, "Call 011 555 2345/6/7.", :meaning)
    expect refusal(eve, id, "Bel 011 555 2345/6/8.")
      == "Missing: 011 555 2345/7. Not in the original: 011 555 2345/8."
  })
}

test "a full number is checked across a line break or a long dash, and however it begins" {
  play(() => {
    eve = new_editor()
    start_of_number = each("082 555\n", "082\u{2014}555\u{2014}", "(0)82 555 ")
    id = published(eve, "Floods", "Stay.")
    revise_to(eve, id, 1, Wording("Call {start_of_number}23 45."), :meaning)
    expect refusal(eve, id, TranslatedWording("Bel {start_of_number}23 46.")) is not none
    expect refusal(eve, id, "Bel 082 555 2345.") is none

    revise_to(eve, id, 1, "WhatsApp 2782 555 2345.", :meaning)
    expect refusal(eve, id, "Stuur na 2783 555 2345.") is not none
    expect refusal(eve, id, "Stuur na 27 82 555 2345.") is none
  })
}

test "a full number is checked when there's a gap after its first digit or two" {
  play(() => {
    eve = new_editor()
    id = published(eve, "Help", "Call 0 800 60 10 11.")
    expect refusal(eve, id, "Bel 0 800 60 10 12.")
      == "Missing: 0 800 60 10 11. Not in the original: 0 800 60 10 12."
    expect refusal(eve, id, "Bel.") == "Missing: 0 800 60 10 11."
    expect refusal(eve, id, "Bel 0800 60 10 11.") is none
    expect refusal(eve, id, "Bel 0-800-60-10-11.") is none
    expect refusal(eve, id, "Bel 08 00 60 10 11.") is none
    expect revise_to(eve, id, 1, "Call 0 800 60 10 12.", :wording) fails e and e.field == "change"

    revise_to(eve, id, 1, "Call us.", :meaning)
    expect refusal(eve, id, "Bel 0 800 60 10 11.") == "Not in the original: 0 800 60 10 11."

    revise_to(eve, id, 1, "From 05-03-2027 08:00.", :meaning)
    expect refusal(eve, id, "Vanaf 5 Maart 2027 om agt.") is none
  })
}

test "a local number is checked though half of it is round, but a round quantity isn't" {
  play(() => {
    eve = new_editor()
    id = published(eve, "Help", "Call 555 2000.")
    expect refusal(eve, id, "Bel 556 2000.") == "Missing: 555 2000. Not in the original: 556 2000."
    expect refusal(eve, id, "Bel 555 3000.") == "Missing: 555 2000. Not in the original: 555 3000."
    expect refusal(eve, id, "Bel.") == "Missing: 555 2000."
    expect refusal(eve, id, "Bel 555-2000.") is none
    expect revise_to(eve, id, 1, "Call 556 2000.", :wording) fails e and e.field == "change"

    revise_to(eve, id, 1, "Call 400-2345.", :meaning)
    expect refusal(eve, id, "Bel 400-2346.") == "Missing: 400-2345. Not in the original: 400-2346."
    revise_to(eve, id, 1, "Call 011 555 2000/555 3000.", :meaning)
    expect refusal(eve, id, "Bel 011 555 2000/555 4000.")
      == "Missing: 555 3000. Not in the original: 555 4000."

    revise_to(eve, id, 1, "About 500 000 homes.", :meaning)
    expect refusal(eve, id, "Sowat 'n halfmiljoen huise.") is none
    revise_to(eve, id, 1, "It is R500-2000.", :meaning)
    expect refusal(eve, id, "Dit is R500 tot R2000.") is none
  })
}

test "a number abroad keeps its country, though there's a space after its 00 or plus" {
  play(() => {
    (eve, exit) = (new_editor(), each("00", "+"))
    id = published(eve, "Help", "Call {exit} 263 (0)77 555 2345.")
    expect refusal(eve, id, TranslatedWording("Bel {exit} 264 (0)77 555 2345."))
      == "Missing: {exit} 263 (0)77 555 2345. Not in the original: {exit} 264 (0)77 555 2345."

    revise_to(eve, id, 1, Wording("Call {exit} 263 77 555 2345."), :meaning)
    expect refusal(eve, id, TranslatedWording("Bel {exit}263 77 555 2345.")) is none
    revise_to(eve, id, 1, Wording("Call {exit} 27 82 555 2345."), :meaning)
    expect refusal(eve, id, "Bel 082 555 2345.") is none
  })
}

test "an amount in rand can be set out another way, but a number after it can't change" {
  play(() => {
    eve = new_editor()
    id = published(eve, "Grants", "The grant is R2,190. Call 0800 60 10 11.")
    expect refusal(eve, id, "Die toelaag is R2 190. Bel 0800 60 10 11.") is none
    revise_to(eve, id, 1, "The grant is R2190. Call 0800 60 10 11.", :wording)
    expect read_in(id, :afrikaans) == "Die toelaag is R2 190. Bel 0800 60 10 11."

    revise_to(eve, id, 1, "It is R2 080, or R1,180.50.", :meaning)
    expect refusal(eve, id, "Dit is R2080, of R1 180,50.") is none

    revise_to(eve, id, 1, "Grant R370 082 555 0123", :meaning)
    expect refusal(eve, id, "Toelaag R370 083 555 0123")
      == "Missing: 082 555 0123. Not in the original: 083 555 0123."
    expect refusal(eve, id, "Toelaag R370. Bel 0825550123.") is none
  })
}

test "a comma can set off a quantity's thousands, or separate two phone numbers" {
  play(() => {
    eve = new_editor()
    id = published(eve, "Water", "12,500 homes have no water.")
    expect refusal(eve, id, "12 500 huise het nie water nie.") is none
    expect refusal(eve, id, "12500 huise het nie water nie.") is none

    revise_to(eve, id, 1, "Call 10111,112 or 011 555 0123/082 555 0123.", :meaning)
    expect refusal(eve, id, "Bel 112, 10111, 082 555 0123 of 011 555 0123.") is none
    expect refusal(eve, id, "Bel 10111, 082 555 0123 of 011 555 0123.") == "Missing: 112."
  })
}

test "a round SMS line can't be changed or dropped, but other round numbers can" with test_tabs {
  play(() => {
    eve = new_editor()
    id = published(eve, "Help", "SMS HELP to 32000.")
    expect refusal(eve, id, "SMS HELP na 33000.") == "Missing: 32000. Not in the original: 33000."
    expect refusal(eve, id, "SMS HELP.") == "Missing: 32000."
    expect refusal(eve, id, "SMS HELP na 32000.") is none
    expect revise_to(eve, id, 1, "SMS HELP to 33000.", :wording) fails e and e.field == "change"

    tab = reader("ann", [:afrikaans]).open_tab("/notices/{id}")
    expect tab.texts(css(".words"))[1] == "SMS HELP na 32000." and tab.count(css("a.phone")) == 0

    revise_to(eve, id, 1, "35,000 homes and 25,000 shops get R40 000.", :meaning)
    expect refusal(eve, id, "35 000 huise en 25 duisend winkels kry veertig duisend rand.") is none
  })
}

test "rewording a translation spares what was made from it, and correcting it doesn't" {
  play(() => {
    tom = new_translator()
    id = relayed(new_editor(), tom)
    translate(tom, id, 1, (:english, :zulu), "Fonela u-0800 555 012.")
    expect read_in(id, :xhosa) == "Tsalela u-0800 555 012."

    corrected = "Sicela ushayele u-0800 555 012."
    circular = begin(tom, id, 1, (:xhosa, :zulu), corrected, corrects_mistake: true)
    expect tom.send(circular) fails e and e.message.contains("Work from the original")
    expect read_in(id, :zulu) == "Fonela u-0800 555 012."

    _ = tom.send(begin(tom, id, 1, (:english, :zulu), corrected, corrects_mistake: true))
    expect read_in(id, :zulu) == corrected and read_in(id, :xhosa) == "Call 0800 555 012."
  })
}

test "a correction whose source has been withdrawn still withdraws the mistake" {
  play(() => {
    tom = new_translator()
    id = relayed(new_editor(), tom)
    translate(tom, id, 1, (:english, :sotho), "Letsa 0800 555 012.")
    late = begin(tom, id, 1, (:zulu, :sotho), "Letsetsa 0800 555 012.", corrects_mistake: true)
    tom.send(withdrawal(tom, id, 1, :zulu))
    expect tom.send(late) == :withdrawn and read_in(id, :sotho) == "Call 0800 555 012."
  })
}

test "a correction that races a touch-up and its source's withdrawal leaves no mistake, or fails" {
  play(() => {
    (eve, tom, tia) = (new_editor(), new_translator(), new_translator("tia"))
    id = published(eve, "Water", "Do not drink.")
    mistranslate(eve, id)
    correction = begin(tom, id, 1, (:zulu, :afrikaans), "Moenie drink nie.", corrects_mistake: true)
    touch_up = begin(tia, id, 1, (:english, :afrikaans), "Drink dit.")
    withdrawing = withdrawal(eve, id, 1, :zulu)
    simulate(only: [], () => {
      are_saved = tasks.map_index(3, i => match i {
        0 => tia.post_call(touch_up).status() == 200
        1 => eve.post_call(withdrawing).status() == 200
        else => tom.post_call(correction).status() == 200
      })

      shown = [read_in(id, :afrikaans), read_in(id, :xhosa)]
      expect are_saved[0] != are_saved[2]
      expect shown
        == if are_saved[2] { ["Do not drink.", "Do not drink."] } else { ["Drink dit.", "Sela."] }
    })
  })
}

test "a translation can be withdrawn, but not if it's newer than the one that was seen" {
  play(() => {
    tom = new_translator()
    id = relayed(new_editor(), tom)
    late = withdrawal(tom, id, 1, :zulu)
    translate(tom, id, 1, (:english, :zulu), "Fonela u-0800 555 012.")
    expect tom.send(late) fails e and e.code == "changed_elsewhere"
    tom.send(withdrawal(tom, id, 1, :zulu))
    for language in Language.all { expect read_in(id, language) == "Call 0800 555 012." }
  })
}

test "an edit of a translation that has been withdrawn meanwhile is refused" {
  play(() => {
    (eve, tom) = (new_editor(), new_translator())
    id = relayed(eve, tom)
    late = begin(tom, id, 1, (:english, :xhosa), "Tsalela u-0800 555 012!", each(false, true))
    eve.send(withdrawal(eve, id, 1, each(:xhosa, :zulu)))
    expect tom.send(late) fails e and e.message.contains("has been withdrawn")
    expect read_in(id, :xhosa) == "Call 0800 555 012."
  })
}

test "a translator can't test a guess at a hidden translation by saying that they began with it" {
  play(() => {
    (eve, tom) = (new_editor(), new_translator())
    id = drafted(eve, "Ask Thandi")
    translate(eve, id, 0, (:english, :afrikaans), "Vra Thandi")
    revise_to(eve, id, 0, "Ask us", :meaning)
    publish_by_hand(eve, id)
    basis = Basis {
      language: :afrikaans,
      source: :revision(1),
      replaces: none,
      began_with: :translation(0),
    }

    guess = Server.translating.save(id, original(eve, id, 0).id, basis, "Vra Thandi")
    expect eve.send(guess) fails e and e.code == refusals.unconfirmed
    expect tom.send(guess) == :in_force
  })
}

test "a reader can't translate, and only an editor can once a notice is taken down" {
  play(() => {
    (eve, tom, ann) = (new_editor(), new_translator(), joined("ann"))
    id = relayed(eve, tom)
    saving = begin(tom, id, 0, (:english, :afrikaans), "Vloede")
    expect anonymous().send(saving) fails e and e.kind is :signed_out
    expect ann.send(saving) fails e and e.kind is :forbidden
    expect ann.send(withdrawal(tom, id, 1, :zulu)) fails e and e.kind is :forbidden

    take_down_by_hand(eve, id)
    expect tom.send(saving) fails e and e.message.contains("may have been taken down")
    expect tom.send(Server.worksheets.open(id, :zulu)) fails e and e.kind is :not_found
    expect eve.send(saving) == :in_force
  })
}
