import calls { Seen }
import test_tabs { css, open_tab }
import server/scenarios { TestClient, anonymous, becomes_true, kill, start, wait }
import ./desk
import ./helpers {
  bare_notice, begin, drafted, insert_notice, new_editor, original, publish_by_hand, published,
  reader, revise_to, seen_now, state_with, take_down_by_hand, translate,
}
import ./main { play }
import ./paragraphs { stamp, with_wrong_number, Wording }
import ./revising
import ./state { Notice }

with scenarios

test "the board has urgent notices first, then the newest, and no drafts" with test_tabs {
  play(() => {
    expect open_tab("/").is_visible("There are no notices on the board right now.")
    eve = new_editor()
    late = drafted(eve, "Drafted first")
    eve.send(Server.desk.set_urgent(published(eve, "Floods", "Leave.\nCall 112."), true))
    _ = published(eve, "Grants", "Apply.")
    _ = drafted(eve, "Draft")
    wait(1m)
    publish_by_hand(eve, late)

    tab = open_tab("/")
    expect tab.texts(css(".notice-card h2")) == ["Floods", "Drafted first", "Grants"]
    expect tab.texts(css(".opening")) == ["Leave.", "Apply."]
    expect tab.texts(css(".urgent h2")) == ["Floods"] and tab.count(css(".urgent .beads i")) == 3
  })
}

test "a notice's phone numbers can be called" with test_tabs {
  play(() => {
    text = "Call +27 11 555 0123, 112 or *120*7867#, or come to 120 Main Road."
    tab = open_tab("/notices/{published(new_editor(), "Help", text)}")
    expect tab.texts(css(".words")) == ["Help", text]
    expect tab.texts(css("a.phone")) == ["+27 11 555 0123", "112"]
    expect tab.attribute("+27 11 555 0123", "href") == "tel:0115550123"
  })
}

test "a number with a gap after its first digit or two is one link" with test_tabs {
  play(() => {
    body = "Call 08 600 10111.\nCall 0 800 112 112.\nFrom 05-03-2027 08:00."
    tab = open_tab("/notices/{published(new_editor(), "Help", body)}")
    expect tab.texts(css("a.phone")) == ["08 600 10111", "0 800 112 112"]
    expect tab.attribute("08 600 10111", "href") == "tel:0860010111"
    expect tab.attribute("0 800 112 112", "href") == "tel:0800112112"
  })
}

test "a number abroad is checked, but isn't a link" with test_tabs {
  play(() => {
    eve = new_editor()
    text = "Call +267 391 2345 24 hours a day, or +263 77 555 2345, or +27 11 555 0123."
    id = published(eve, "Help", text)
    for tab in [open_tab("/"), open_tab("/notices/{id}")] {
      expect tab.texts(css("a.phone")) == ["+27 11 555 0123"]
      expect tab.attribute("+27 11 555 0123", "href") == "tel:0115550123"
    }

    wrong = "Bel +267 391 2345 24 uur per dag, of +263 77 555 2346, of +27 11 555 0123."
    expect eve.send(begin(eve, id, 1, (:english, :afrikaans), wrong)) fails e
      and e.message.ends_with("Missing: +263 77 555 2345. Not in the original: +263 77 555 2346.")
  })
}

test "a number abroad isn't a link after a space, but a number after a time is" with test_tabs {
  play(() => {
    body = "Call 00 263 (0)77 555 2345.\nCall + 263 (0)77 555 2345.\nOpen until 16:00 082 555 2345."
    tab = open_tab("/notices/{published(new_editor(), "Help", body)}")
    expect tab.texts(css("a.phone")) == ["082 555 2345"]
    expect tab.attribute("082 555 2345", "href") == "tel:0825552345"
  })
}

test "an open notice follows its revisions, and goes when it's taken down" with test_tabs {
  play(() => {
    eve = new_editor()
    id = published(eve, "Floods", "Stay.")
    tab = open_tab("/notices/{id}")
    wait(1m)
    revise_to(eve, id, 1, "Stay put.", :wording)
    expect becomes_true(5s, () => tab.is_visible("Stay put."))
    expect not tab.has_text(css(".dateline"), "Updated")
    revise_to(eve, id, 1, "Leave.", :meaning)
    expect becomes_true(5s, () => tab.is_visible("Leave."))
    expect tab.has_text(css(".dateline"), "Updated")

    take_down_by_hand(eve, id)
    expect becomes_true(5s, () => tab.has_text(css("main"), "It may have been taken down."))
    expect not tab.is_visible("Leave.")
    expect anonymous().send(Server.board.notice(id, [])) fails e and e.kind is :not_found
  })
}

// When the board and the notice itself say that it was updated.
fn updated_at(id: Str) -> Moment? {
  at = anonymous().send(Server.board.notice(id, [])).revised_at
  expect anonymous().send(Server.board.previews([])).map(it => it.opening.revised_at) == [at]
  at
}

test "removing a paragraph marks a notice as updated, and moving one doesn't" with test_tabs {
  play(() => {
    eve = new_editor()
    id = published(eve, "Floods", "Boil tap water before you drink it.\nStay.")
    wait(1h)
    eve.send(Server.revising.move(id, original(eve, id, 1).id, none))
    expect updated_at(id) is none

    wait(1h)
    began = Clock.now()
    eve.send(Server.revising.remove(id, Seen.of(original(eve, id, 2))))
    removed_at = updated_at(id)
    expect removed_at is some(at) and began <= at <= Clock.now()
    kill()
    start([])
    wait(5m)
    expect updated_at(id) == removed_at
    for address in ["/", "/notices/{id}"] {
      expect open_tab(address).texts(css(".dateline strong")) == ["Updated 5 minutes ago"]
    }

    take_down_by_hand(eve, id)
    publish_by_hand(eve, id)
    expect updated_at(id) is none
  })
}

type Step = add | remove | move | reword | change_meaning | translate | pin | publish_again

fn take_step(editor: TestClient, id: Str, step: Step) {
  last = original(editor, id, seen_now(editor, id).value.texts.size - 1)
  match step {
    :add => editor.send(Server.revising.add(id, "New."))
    :remove => editor.send(Server.revising.remove(id, Seen.of(last)))
    :move => editor.send(Server.revising.move(id, original(editor, id, 1).id, none))
    :reword => revise_to(editor, id, 1, Wording("{original(editor, id, 1).text}!"), :wording)
    :change_meaning =>
      revise_to(editor, id, 0, Wording("No {original(editor, id, 0).text}"), :meaning)
    :translate => translate(editor, id, 0, (:english, :afrikaans), "Vloede")
    :pin => editor.send(Server.desk.set_urgent(id, true))
    :publish_again => {
      take_down_by_hand(editor, id)
      publish_by_hand(editor, id)
    }
  }
}

// What a notice tells people, apart from its order and its exclamation marks.
fn gist(editor: TestClient, id: Str) -> List<Text> {
  seen_now(editor, id).value.texts.map(it => it.replace("!", "")).sorted()
}

test "a notice was updated when what it tells people last changed on the board" {
  set_time_limit(2m)
  play(() => {
    eve = new_editor()
    id = published(eve, "Floods", "One.\nTwo.\nThree.")
    for step in [each(Step.all), each(Step.all)] {
      wait(1s)
      (began, said, was_updated_at) = (Clock.now(), gist(eve, id), updated_at(id))
      take_step(eve, id, step)
      if gist(eve, id) != said {
        expect updated_at(id) is some(at) and began <= at <= Clock.now()
      } else {
        expect updated_at(id) == if step is :publish_again { none } else { was_updated_at }
      }
    }
  })
}

test "each paragraph is in the reader's best current language, and says which" with test_tabs {
  play(() => {
    eve = new_editor()
    id = published(eve, "Floods", "Stay.\nCall 112.\nBoil water.")
    translate(eve, id, 0, (:english, :zulu), "Izikhukhula")
    translate(eve, id, 1, (:english, :afrikaans), "Bly.")
    translate(eve, id, 1, (:afrikaans, :zulu), "Hlala.")
    translate(eve, id, 2, (:english, :afrikaans), "Bel 112.")
    translate(eve, id, 3, (:english, :xhosa), "Bilisa amanzi.")

    tab = reader("ann", [:zulu, :afrikaans]).open_tab("/")
    expect tab.texts(css(".notice-card .language-tag")) == ["isiZulu", "Afrikaans", "English"]
    expect tab.count(css(".beads .in-zulu")) == 2
    tab.click("Izikhukhula")
    expect tab.texts(css(".words")) == ["Izikhukhula", "Hlala.", "Bel 112.", "Boil water."]
    expect tab.texts(css(".passage .language-tag"))
      == ["isiZulu", "isiZulu", "Afrikaans", "English"]
    expect tab.texts(css(".words[lang=af]")) == ["Bel 112."] and tab.count(css(".held-back")) == 0
    tab.click("Show the English original too")
    expect tab.texts(css(".original")) == ["Floods", "Stay.", "Call 112."]

    revise_to(eve, id, 1, "Leave.", :meaning)
    wait(2s)
    expect tab.texts(css(".words"))[1] == "Leave."
    expect tab.texts(css(".held-back")) == ["The isiZulu is waiting to be updated."]
    translate(eve, id, 1, (:english, :zulu), "Hamba.")
    wait(2s)
    expect tab.texts(css(".words"))[1] == "Hamba." and tab.count(css(".held-back")) == 0

    visitor = open_tab("/notices/{id}", browser: "phone")
    visitor.click("Add isiXhosa")
    expect visitor.texts(css(".words")) == ["Floods", "Leave.", "Call 112.", "Bilisa amanzi."]
  })
}

test "a wrong number that an earlier release saved is held back until it's mended" {
  var paragraph = with_wrong_number("It's R370 31531.", "Dis R370 31532.")
  var db = state_with(bare_notice(:published), paragraph)
  heading = copy notice(db, "a", [:afrikaans, :zulu]).heading
  expect heading.language == :zulu and heading.held_back == :afrikaans
  expect previews(db, [:afrikaans])[0].languages == [:english]

  paragraph.translate(:revision(0), :afrikaans, "Dis R370 31531.", stamp)
  db.paragraphs.put(("a", "1"), paragraph)
  expect notice(db, "a", [:afrikaans, :zulu]).heading.text == "Dis R370 31531."
}

test "a saved translation is checked again for the numbers that its release didn't find" {
  (english, afrikaans, is_right) = each(
    ("Call 555 2000.", "Bel 556 2000.", false),
    ("Call 0 800 60 10 11.", "Bel 0 800 60 10 12.", false),
    ("Call + 263 (0)77 555 2345.", "Bel + 264 (0)77 555 2345.", false),
    ("Call 400 2345.", "Bel 400 2345.", true),
  )
  db = state_with(bare_notice(:published), with_wrong_number(Wording(english), Wording(afrikaans)))
  expect notice(db, "a", [:afrikaans]).heading.text == if is_right { afrikaans } else { english }
}

test "notices that are published at the same moment are listed with the last written first" {
  var db = State {}
  for id in ["a", "b", "c"] {
    saved = Notice { ..bare_notice(:published), is_urgent: id == "a" }
    insert_notice(edit db, id, saved, Paragraph(:english, "Floods", stamp))
  }

  expect previews(db, []).map(it => it.opening.id) == ["a", "c", "b"]
}
