import test_tabs { css }
import server/scenarios { wait }
import ./account { joined }
import ./helpers {
  drafted, new_editor, new_translator, open_to_translators, original, publish_by_hand, relayed,
  revise_to, translate, withdrawal,
}
import ./main { play }

test "a paragraph's history has each version under its source" with scenarios, test_tabs {
  play(() => {
    (eve, tom) = (new_editor(), new_translator())
    id = relayed(eve, tom)
    revise_to(eve, id, 1, "Call 112.", :meaning)
    translate(tom, id, 1, (:english, :afrikaans), "Bel 112.")
    revise_to(eve, id, 1, "Phone 112.", :wording)
    translate(tom, id, 1, (:afrikaans, :sotho), "Letsetsa 112.")
    eve.send(withdrawal(eve, id, 1, :sotho))

    tab = tom.open_tab("/notices/{id}")
    tab.click("Translate this notice")
    tab.click("History of Paragraph 1")
    expect tab.texts(css(".version")) == [
      "New wording", "New meaning", "Afrikaans", "Sesotho", "First written", "isiZulu", "isiXhosa",
    ]
    expect tab.texts(css(".family-tree .badge"))
      == ["Current", "Reworded", "Current", "Withdrawn", "Outdated", "Outdated", "Outdated"]
    expect tab.texts(css(`[aria-level="3"] .version`)) == ["Sesotho", "isiXhosa"]
    expect tab.texts(css("dialog .words")) == ["Phone 112."]

    tab.click(css(".version", text: "Sesotho"))
    expect tab.texts(css("dialog .words")) == ["Letsetsa 112."]
    expect tab.has_text(css("dialog"), "Saved by tom")
      and tab.has_text(css("dialog"), "Withdrawn by eve")

    prying = Server.history.of_paragraph(id, original(eve, id, 1).id)
    expect joined("ann").send(prying) fails e and e.kind is :forbidden
  })
}

test "a translation that was saved with a wrong line is listed as outdated" {
  paragraph = paragraphs.with_wrong_line()
  expect fate_of(paragraph, :translation(0), :zulu) == :in_use
  expect fate_of(paragraph, :translation(1), :afrikaans) == :outdated
}

test "a history doesn't call a text published if it was only opened" with scenarios, test_tabs {
  play(() => {
    (eve, tom) = (new_editor(), new_translator())
    id = drafted(eve, "Thandi's clinic")
    revise_to(eve, id, 0, "Monday's clinic", :meaning)
    open_to_translators(eve, id)
    revise_to(eve, id, 0, "Tuesday's clinic", :meaning)
    wait(1s)
    if each(false, true) { publish_by_hand(eve, id) }
    tab = tom.open_tab("/translate/{id}/zulu")
    tab.click("History of Heading")
    expect tab.texts(css(".version")) == ["New meaning", "First shared"]
  })
}
