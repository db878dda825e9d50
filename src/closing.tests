import test_tabs { css }
import server/scenarios { wait }
import ./campus { Room, player, table_rows, withdraw }
import ./main { play }

with scenarios, test_tabs

test "a host whose close is refused can close anyway" {
  play(() => {
    Room { id, hal, .. } = Room()
    tab = hal.open_tab("/rounds/{id}")
    tab.click("Close and show results")
    zed = player("Zed", id, [0])
    wait(2s)
    tab.click("Close it")
    expect tab.has_text(css("body"), "Zed has started since you looked")
    expect tab.has_text(css("body"), "Whoever hasn't finished won't be ranked.")

    withdraw(zed, id)
    _ = player("Cy", id, [0])
    wait(2s)
    tab.click("Close anyway")
    expect table_rows(tab, "As pointed") == ["1 Ann 30°", "2 Bo 40°"]
    expect tab.is_visible("Not ranked, because they didn't finish: Cy.")
    expect not tab.screen().contains("Zed")
  })
}
