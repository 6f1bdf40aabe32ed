import test_tabs { BrowserTab, css, open_tab }
import server/scenarios { anonymous, kill, start, wait }
import ./account { join_by_form, joined }
import ./helpers { reader }
import ./main { play }

with scenarios

fn ranked(tab: BrowserTab) -> List<Text> { tab.texts(css(".ranked-language span")) }

test "each reader has a ranking of their own, which outlasts a crash" {
  play(() => {
    (ann, bo) = (reader("ann", [:zulu, :english]), joined("bo"))
    kill()
    start([])
    expect ann.send(Server.readers.my_ranking()) == some([:zulu, :english])
    expect bo.send(Server.readers.my_ranking()) == some([])
    expect anonymous().send(Server.readers.rank([:zulu])) fails e and e.kind is :signed_out
  })
}

test "a ranking can't have a language twice" {
  play(() => {
    reply = joined("ann").post("/_calls/readers/rank", `{"ranking":["zulu","zulu"]}`)
    expect reply.contains("List each language only once.")
  })
}

test "a reader adds, reorders and removes languages, even on a slow line" with test_tabs {
  play(() => {
    ann = joined("ann")
    tab = ann.open_tab("/")
    tab.set_network(each(:ok, :late_request(2s)))
    for label in ["English", "Sesotho", "isiZulu"] { tab.click("Add {label}") }
    tab.click("Move isiZulu")
    for key in ["arrowup", "arrowup", "enter"] { tab.press(key) }
    tab.click("Remove Sesotho")
    expect ranked(tab) == ["isiZulu", "English"]
    wait(20s)
    expect ann.send(Server.readers.my_ranking()) == some([:zulu, :english])
  })
}

test "a visitor's ranking stays on their device, and goes with them if they join" with test_tabs {
  play(() => {
    tab = open_tab("/")
    tab.click("Add isiXhosa")
    tab.reload()
    expect ranked(tab) == ["isiXhosa"]
    tab.click("Sign in or join")
    join_by_form(tab, "ann")
    expect tab.address() == "/" and tab.is_visible("Your account, ann")
    expect ranked(tab) == ["isiXhosa"]
  })
}
