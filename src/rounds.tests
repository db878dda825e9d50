import test_tabs { css, open_tab }
import server/scenarios { anonymous }
import ./account { join_by_form }
import ./main { play }

with scenarios

test "a newcomer is told that no round is open, and a sign-out clears every tab" with test_tabs {
  play(() => {
    tab = open_tab("/")
    join_by_form(tab, "ann")
    expect tab.has_text(css(".empty"), "No round is open.")
    open_tab("/").click("Sign out")
    expect tab.is_visible("Sign in") and not tab.has_text(css("body"), "No round is open.")
  })
}

test "a visitor can't list the rounds" {
  play(() => {
    expect anonymous().send(Server.rounds.list()) fails e and e.kind is :signed_out
  })
}
