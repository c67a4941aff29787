// Follows the example in README.md, with a paragraph for each of its steps.
import test_tabs { css, open_tab }
import server/scenarios { wait }
import ./account { sign_in_by_form }
import ./browsing { column, fill_in, fill_in_range, log_by_form, risks }
import ./main { play }

test "the example in README.md runs as it's shown" with scenarios, test_tabs {
  set_time_limit(3m)
  play(() => {
    tab = open_tab("/")
    (board, gate) = (css("nav a", text: "In force"), css(".setting .value"))
    sign_in_by_form(tab, "admin", "a-password")

    tab.click("Equipment")
    tab.click("Add a setting")
    tab.type("Name of equipment", "Gate")
    tab.type("What is set", "Opening")
    fill_in_range(tab, "0", "100", "%")
    tab.click("Add")

    tab.click(board)
    tab.click("Post an order")
    fill_in(tab, setting: "Gate · Opening", value: "10", reason: "Normal position.")
    tab.click("Post the order")

    tab.click(board)
    tab.click("Post an order")
    fill_in(tab, setting: "Gate · Opening", value: "60", above: "212.50")
    expect risks(tab)
      == ["If the water is above 212.50 m, #2 and #1 will conflict over Gate · Opening."]
    tab.click("Suspend #1")
    expect risks(tab) == []
    fill_in(tab, reason: "Flood rule.")
    tab.click("Post the order")

    tab.click(board)
    log_by_form(tab, "212.40")
    expect tab.texts(gate) == ["10 %"]

    tab.click("Read my briefing")
    expect tab.texts(css(".order-title .order-number")) == ["#1", "#2"]
    tab.click("Acknowledge")

    log_by_form(tab, "212.60")
    expect tab.texts(gate) == ["60 %"] and tab.is_visible("2 changes to acknowledge")

    tab.click("Read my briefing")
    expect tab.texts(css(".status-change"))
      == ["On standby → In force", "In force → Suspended by #2"]
    wait(10s)  // While they read, the last steps' toasts fade from over the button.
    tab.click("Acknowledge")
    expect tab.is_visible("You're up to date")
    tab.click("Shifts")
    expect column(tab, 2) == ["Sam", "Sam"]
  })
}
