import test_tabs { css, open_tab }
import server/scenarios { anonymous, becomes_true, wait }
import ./account { join_by_form, joined, signed_in }
import ./actions { answer, close_round, open_round, player }
import ./city { city_plan, drafted_city, played_city }
import ./main { play }
import ./plans

with scenarios

test "a newcomer is told that no round is open, and a sign-out clears every tab" with test_tabs {
  play(() => {
    tab = open_tab("/")
    join_by_form(tab, "ann")
    expect tab.has_text(css(".empty"), "No round is open.")
    expect not tab.is_visible("New round") and not tab.is_visible("People")
    open_tab("/").click("Sign out")
    expect tab.is_visible("Sign in") and not tab.has_text(css("body"), "No round is open.")
  })
}

test "a visitor can try an example of turning" with test_tabs {
  play(() => {
    tab = open_tab("/")
    expect tab.texts(css("output")) == ["Not turned: 202° of error"]
    tab.click("Best turn")
    wait(1s)
    expect tab.texts(css("output")) == ["Turned 50° left: 14° of error"]
  })
}

test "a visitor can't list the rounds" {
  play(() => {
    expect anonymous().send(Server.rounds.list()) fails e and e.kind is :signed_out
  })
}

test "a round appears when it's opened, and its card says what to do next" with test_tabs {
  play(() => {
    ((hal, id), ann) = (drafted_city(), joined("Ann"))
    (hals, anns) = (hal.open_tab("/"), ann.open_tab("/"))
    expect hals.texts(css(".cards li"))
      == ["Draft City 4 landmarks · Hosted by you Check it and open it"]
    expect anns.count(css(".cards li")) == 0

    open_round(hal, id)
    _ = player("Bo", id, [1, 2, 3, 4])
    expect becomes_true(15s, () => anns.is_visible("1 playing"))
    expect anns.texts(css(".cards li"))
      == ["Open 1 playing City 4 landmarks · Hosted by Hal Start pointing"]

    answer(ann, id, [1, 2, 3])
    expect becomes_true(15s, () => anns.is_visible("Go on, with 3 of 4 answered"))
    expect signed_in("Bo").open_tab("/").is_visible("Finished. Look over your answers")
    expect becomes_true(15s, () => hals.is_visible("2 playing"))
    expect hals.is_visible("Watch people's progress")
  })
}

test "past rounds are listed newest first, with how you did in each" with test_tabs {
  play(() => {
    (hal, _) = played_city()
    wait(48h)
    id = hal.send(Server.plans.create(city_plan("Town")))
    open_round(hal, id)
    bo = signed_in("Bo")
    answer(bo, id, [10])
    close_round(hal, id)

    tab = bo.open_tab("/")
    expect tab.texts(css("tbody tr"))
      == ["Town Hal Mar 3, 2027 1 – – –", "City Hal Mar 1, 2027 5 91° 1° Turned around"]

    expect hal.open_tab("/").texts(css("tbody tr"))[1] == "City Hal Mar 1, 2027 5"
    tab.click("City")
    expect tab.is_visible("Turned around") and tab.is_visible("Best turn")
  })
}
