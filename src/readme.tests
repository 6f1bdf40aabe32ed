// The steps under "Try it" in README.md, in its order and its words. Change the two together.
import test_tabs { css, open_tab }
import server/scenarios
import ./account { sign_in_by_form }
import ./main { play }

test "README.md's example runs as shown" with scenarios, test_tabs {
  play(() => {
    tab = open_tab("/")
    tab.click("Sign in or join")
    sign_in_by_form(tab, "admin", "a-password")

    tab.click("Desk")
    tab.click("New notice")
    tab.type("Heading", "Water")
    tab.type("Text", "Drink the tap water.")
    tab.click("Save draft")
    tab.click("Publish")

    tab.click("Translate this notice")
    tab.type("Translate into", "Afrikaans")
    tab.click("Translate Paragraph 1")
    tab.type("Your Afrikaans", "Drink die kraanwater.")
    tab.click("Save translation")

    tab.click("Notices")
    tab.click("Add Afrikaans")
    tab.click("Water")
    expect tab.texts(css(".words")) == ["Water", "Drink die kraanwater."]

    tab.click("Edit")
    tab.click("Revise paragraph 1")
    tab.type("Revised text", "Do not drink the tap water.")
    tab.click("Yes, the meaning")
    tab.click("Save revision")

    tab.click("See it on the board")
    expect tab.texts(css(".words")) == ["Water", "Do not drink the tap water."]
    expect tab.is_visible("The Afrikaans is waiting to be updated.")
  })
}
