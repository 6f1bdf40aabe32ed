import test_tabs { css }
import server/scenarios { TestClient, wait }
import ./account { joined, signed_in }
import ./desk
import ./helpers {
  drafted, new_editor, new_translator, open_to_translators, opened, published, reader, revise_to,
  schedule, translate,
}
import ./main { play }
import ./people { invited }
import ./readers

with scenarios

fn add_readers() {
  _ = reader("ann", [:xhosa, :zulu])
  _ = reader("bo", [:xhosa, :zulu])
  _ = reader("cy", [:zulu, :english, :xhosa])
  _ = reader("di", [:english, :zulu])
  _ = reader("ed", [:zulu, :sotho])
  _ = reader("flo", [:afrikaans, :english])
  _ = joined("gus")
}

fn wanted(translator: TestClient) -> List<(Language, Int, Int)> {
  gaps = translator.send(Server.backlog.list()).gaps
  gaps.filter(gap => gap.helps > 0).map(gap => (gap.language, gap.helps, gap.stranded))
}

test "a translation helps those who rank it above all that they can read now" {
  play(() => {
    add_readers()
    (eve, tom) = (new_editor(), new_translator())
    _ = drafted(eve, "Draft")
    id = published(eve, "Floods", "")
    expect wanted(tom) == [(:zulu, 4, 3), (:xhosa, 2, 2), (:sotho, 1, 1), (:afrikaans, 1, 0)]
    translate(tom, id, 0, (:english, :zulu), "Izikhukhula")
    expect wanted(tom) == [(:xhosa, 2, 0), (:afrikaans, 1, 0)]

    _ = published(eve, "Izikhukula", "", language: :xhosa)
    expect wanted(tom) == [
      (:zulu, 3, 2), (:english, 3, 2), (:xhosa, 2, 0), (:afrikaans, 1, 1), (:sotho, 1, 1),
      (:afrikaans, 1, 0),
    ]
    expect joined("mal").send(Server.backlog.list()) fails e and e.kind is :forbidden
  })
}

test "the list and its totals follow an edit, and narrow to a translator's languages"
    with test_tabs {
  play(() => {
    add_readers()
    (eve, tom) = (new_editor(), new_translator())
    tom.send(Server.readers.rank([:english, :xhosa]))
    tab = tom.open_tab("/translate")
    expect tab.texts(css("header nav a")) == ["Notices", "Translate"]
    expect tab.is_visible("Nothing is waiting to be translated.")

    id = published(eve, "Floods", "")
    translate(tom, id, 0, (:english, :zulu), "Izikhukhula")
    revise_to(eve, id, 0, "Fires", :meaning)
    wait(2s)
    expect tab.texts(css(".stats dd")) == ["7", "10", "4", "1"]
    expect tab.texts(css("td .language-tag"))[..4]
      == ["isiZulu", "isiXhosa", "Sesotho", "Afrikaans"]
    expect tab.texts(css("td .badge"))[..2] == ["Outdated", "Not started"]
    expect tab.texts(css(".helps"))[..5] == ["4", "2", "1", "1", "0"]
    expect tab.texts(css(".stranded"))[..4] == ["3", "2", "1", "0"]
    expect tab.attribute(css(".helps.in-xhosa i"), "style")?.contains("50%") == true

    tab.click("Only my languages")
    expect tab.texts(css("td .language-tag")) == ["isiXhosa"]
    expect tab.texts(css(".stats dd")) == ["7", "1", "1", "0"]
  })
}

test "each row says which paragraph it is, and opens that one's form" with test_tabs {
  play(() => {
    _ = reader("ann", [:venda])
    _ = published(new_editor(), "Floods", "Stay.\nCall 112.")
    tab = new_translator().open_tab("/translate")
    expect tab.texts(css(".gap small"))[..3]
      == ["Heading", "Paragraph 1 of Floods", "Paragraph 2 of Floods"]
    tab.click(css("tr:has(.in-venda) a", text: "Call 112."))
    expect tab.texts(css(".source .words")) == ["Call 112."] and tab.value("Your Tshivenḓa") == ""
  })
}

test "open notices join the list, after the published ones and by when they're due" with test_tabs {
  play(() => {
    _ = reader("ann", [:zulu])
    _ = reader("bo", [:zulu, :english])
    (eve, tom) = (new_editor(), new_translator())
    _ = published(eve, "A", "")
    schedule(eve, opened(eve, "C", ""), "08:00", "")
    schedule(eve, opened(eve, "B", ""), "09:00", "")
    _ = opened(eve, "D", "")
    schedule(eve, drafted(eve, "E"), "07:00", "")

    viewer = each(tom, eve)
    expect wanted(viewer) == [(:zulu, 2, 1); 4]
    expect viewer.send(Server.backlog.list()).gaps.all(gap => gap.title != "E")
    tab = viewer.open_tab("/translate")
    expect tab.texts(css(".gap a"))[..4] == ["A", "C", "B", "D"]
    expect tab.texts(css("tr:has(.in-zulu) .not-up")) == [
      "Not up yet · Goes up on 2 March 2027 at 08:00, South African time",
      "Not up yet · Goes up on 2 March 2027 at 09:00, South African time",
      "Not up yet",
    ]
  })
}

fn zulu_titles(translator: TestClient) -> List<Text> {
  gaps = translator.send(Server.backlog.list()).gaps
  gaps.filter(gap => gap.language is :zulu).map(gap => copy gap.title)
}

test "an open notice goes by its figures first, and last by when it was opened" {
  play(() => {
    (eve, tom) = (new_editor(), new_translator())
    (a, b, c) = (opened(eve, "A", ""), opened(eve, "B", ""), opened(eve, "C", ""))
    eve.send(Server.desk.set_urgent(b, true))
    open_to_translators(eve, b)
    expect zulu_titles(tom) == ["C", "B", "A"]
    eve.send(Server.desk.close(a))
    expect zulu_titles(tom) == ["C", "B"]
    open_to_translators(eve, a)
    expect zulu_titles(tom) == ["A", "C", "B"]
    for id in [c, b] { schedule(eve, id, "08:00", "") }
    expect zulu_titles(tom) == ["C", "B", "A"]

    _ = reader("ann", [:zulu, :xhosa])
    translate(tom, published(eve, "Up", ""), 0, (:english, :xhosa), "Phezulu")
    expect zulu_titles(tom) == ["C", "B", "A", "Up"]
  })
}

test "a row shows up to 70 characters, and a longer text is cut at a space" with test_tabs {
  play(() => {
    _ = reader("ann", [:venda])
    stops = "Water tankers will stop at the clinic and at the school every morning"
    _ = published(new_editor(), "Water", "{stops}.\n{stops} this week.")
    expect "{stops}.".char_count() == 70
    expect new_translator().open_tab("/translate").texts(css("tr:has(.in-venda) .gap a"))
      == ["Water", "{stops}.", "{stops}…"]
  })
}

test "a disabled account's ranking still counts" with test_tabs {
  play(() => {
    (eve, (ann, ann_id)) = (new_editor(), invited("ann"))
    ann.send(Server.readers.rank([:venda]))
    signed_in("admin").send(Server.people.set_disabled(ann_id, true))
    id = published(eve, "Floods", "")

    tab = eve.open_tab("/translate")
    expect tab.texts(css(".stats dd"))[0] == "1"
    expect tab.texts(css("td .language-tag"))[0] == "Tshivenḓa"
      and tab.texts(css(".helps"))[0] == "1"
    expect eve.open_tab("/desk/{id}").is_visible("0 of 1 readers can read all of it")
  })
}
