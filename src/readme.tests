import test_tabs { css, open_tab }
import server/scenarios { becomes_true, wait }
import ./account { join_by_form, signed_in }
import ./main { play }
import ./office { general }

test "the example in README.md works as it's shown" with scenarios, test_tabs {
  play(() => {
    (admin, priya) = (signed_in("admin").open_tab("/"), open_tab("/", browser: "private"))
    join_by_form(priya, "priya")
    priya.click("Ask privately")
    priya.type("Your question, in a line", "Time off for Dad")
    priya.type("What's the situation?", "My father in Leeds is ill.")
    for control in ["Only Admin", "Send privately"] { priya.click(control) }

    wait(3s)
    admin.click(css("nav a", showing: "Desk"))
    admin.click("Time off for Dad")
    admin.type("Your message", "Five days are paid.")
    for control in ["Send", "Mark as settled", "Public version", "Write a draft"] {
      admin.click(control)
    }

    admin.type("Topic", "leave")
    admin.type("General question", general.question)
    admin.type("General answer", "Yes, five days, even in LEEDS.")
    admin.click("Send for approval")

    wait(3s)
    for control in ["Review the draft", "Keep out Leeds"] { priya.click(control) }
    expect priya.texts(css("mark")) == ["LEEDS"] and priya.is_disabled("Approve and publish")
    for control in ["Decline", "Decline it"] { priya.click(control) }

    wait(3s)
    admin.click("Write a new draft")
    admin.type("General answer", "Yes, five days.")
    admin.click("Send for approval")

    wait(3s)
    for control in ["Approve and publish", "Publish"] { priya.click(control) }
    admin.click("Answers")
    admin.type("Search the answers", "parents")
    expect admin.texts(css("h3")) == [general.question] and admin.is_visible("Yes, five days.")
    expect not admin.screen().lower_ascii().contains("priya")

    for control in ["Take it down", "Take it down now"] { priya.click(control) }
    expect becomes_true(3s, () => admin.is_visible("0 answers"))
  })
}
