import test_tabs { css, open_tab }
import server/scenarios
import ./account { join_by_form, joined }
import ./main { play }

with scenarios

test "a question is listed for its asker alone, and a sign-out clears every tab" with test_tabs {
  play(() => {
    tab = open_tab("/")
    join_by_form(tab, "priya")
    tab.type("Your question", "Carer's leave")
    tab.click("Send privately")
    expect tab.texts(css("li")) == ["Carer's leave"]
    expect joined("marek").send(Server.conversations.mine()).is_empty()
    open_tab("/").click("Sign out")
    expect tab.is_visible("Sign in") and not tab.is_visible("Carer's leave")
  })
}
