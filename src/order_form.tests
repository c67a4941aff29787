// Filling in the forms that post an order. previews.tests has what they say it will do.
import calls { Edit }
import test_tabs { css }
import server/scenarios { wait }
import ../share/proposal { Proposal }
import ../share/setting { Range, Scale }
import ./account { sign_in_by_form }
import ./browsing { act_on, fill_in, preview, type_date_alone }
import ./equipment
import ./fixtures { Room, on, percent, planning_room }
import ./main { play }
import ./orders
import ./people { invited }

with scenarios, test_tabs

// ## A new order's form

test "an engineer sees a conflict before posting, and avoids it by suspending" {
  play(() => {
    room = Room()
    room.post(room.gate_at("20"))
    tab = room.eve.open_tab("/")
    tab.click("Post an order")
    fill_in(
      tab,
      setting: "Gate · Opening",
      value: "40.0",
      until: "2027-03-02T08:00",
      reason: "Divers at work.",
    )
    expect tab.texts(css(".conflict li")) == ["#2 says 40 %", "#1 says 20 %"]

    tab.click("Suspend #1")
    expect tab.count(css(".conflict")) == 0
    expect tab.texts(css(".effects li"))
      == ["#2 comes into force Gate · Opening: 40 %", "#1 is suspended Gate · Opening: 20 %"]
    tab.click("Post the order")
    expect tab.address() == "/orders/2" and tab.is_visible("Until Mar 2, 2027, 8:00 AM")
    expect room.statuses() == [:suspended, :in_force]
  })
}

test "another setting clears the value and the earlier orders, and keeps the rest of the form" {
  play(() => {
    tab = planning_room().eve.open_tab("/orders/new")
    (from, until, reason) = ("2027-03-02T10:00", "2027-03-02T16:00", "Divers at work.")
    fill_in(tab, setting: "Gate · Opening", value: "60", until: until, reason: reason)
    tab.click("Suspend #1")
    note = css("fieldset > small")
    expect tab.texts(note)[0].ends_with("Canceling ends it now, for good.")
    fill_in(tab, from: from)
    expect tab.texts(note)[0].ends_with(
      "Canceling ends it for good when this order starts, or now if it's still Scheduled."
    )

    fill_in(tab, setting: "Pump · Mode")
    fill_in(tab, setting: "Gate · Opening")
    expect tab.value("Value") == "" and tab.attribute("Leave #1", "aria-pressed") == "true"
    expect tab.value("From") == from
      and tab.value("Until") == until
      and tab.value("Reason") == reason
  })
}

test "a mistake in the form posts nothing, and a mistyped level isn't taken for a blank" {
  play(() => {
    room = Room()
    tab = room.eve.open_tab("/orders/new")
    fill_in(tab, setting: "Gate · Opening", value: "400", reason: "Flood rule.")
    tab.click("Post the order")
    expect tab.texts(css(".field-error")) == ["This setting takes 0 to 100 %."]
    fill_in(tab, value: "40", above: "21x")
    tab.click("Post the order")
    expect tab.count(css(".field-error")) == 1 and room.statuses() == []
  })
}

test "a form is stopped once if another order was posted while it was open" {
  play(() => {
    room = Room()
    tab = room.eve.open_tab("/orders/new")
    fill_in(tab, setting: "Pump · Mode", value: "Off", reason: "Servicing.")
    room.post(room.pump_at("Auto"))
    wait(3s)
    tab.click("Post the order")
    expect room.statuses() == [:in_force] and tab.count(css(".conflict")) == 1
    tab.click("Cancel #1")
    tab.click("Post the order")
    expect room.statuses() == [:canceled, :in_force]
  })
}

test "a number that was typed for one unit isn't posted in another" {
  play(() => {
    (room, (ed, _)) = (Room(), invited("ed", :engineer))
    tab = room.eve.open_tab("/orders/new")
    fill_in(tab, setting: "Gate · Opening", value: "40", reason: "Spring flow.")

    // The unit changes while she writes, or else while her order is on its way.
    is_on_its_way = each(false, true)
    if is_on_its_way {
      tab.set_network(:late_request(5s))
      tab.click("Post the order")
    }

    in_cm: Scale = :range(Range { low: 0, high: 300, unit: "cm" })
    _ = ed.send(Server.equipment.change_scale(room.gate, Edit.of(percent(), in_cm)))
    tab.set_network(:ok)
    wait(10s)
    if not is_on_its_way { tab.click("Post the order") }
    expect room.statuses() == [] and tab.is_visible("From 0 to 300 cm")

    fill_in(tab, value: "120")
    tab.click("Post the order")
    expect room.present().orders().map(it => it.title()) == ["Gate · Opening: 120 cm"]
  })
}

test "a deadline is read in the engineer's time zone, however far off it is" {
  play(() => {
    room = Room()
    tab = test_tabs.open_blank_tab()
    tab.set_time_zone("Asia/Tokyo")
    tab.visit("/orders/new")
    sign_in_by_form(tab, "eve", "a-password")
    fill_in(
      tab,
      setting: "Pump · Mode",
      value: "Off",
      until: "9999-12-31T12:00",
      reason: "Mothballed.",
    )
    tab.click("Post the order")
    expect room.present().turning_points().map(at => "{at}") == ["9999-12-31T03:00:00.000Z"]
    tab.visit("/")
    expect tab.texts(css(".setting .terms")) == ["#1 Until Dec 31, 9999, 12:00 PM"]
  })
}

test "a date with no time isn't taken for a permanent order" {
  play(() => {
    room = Room()
    tab = room.eve.open_tab("/orders/new")
    fill_in(tab, setting: "Pump · Mode", value: "Off", reason: "Servicing.")

    type_date_alone(tab, "Until", "03052027")
    tab.click("Post the order")
    expect tab.count(css(".field-error")) == 1 and room.statuses() == []
  })
}

test "an operator is offered no way to post, and the server refuses them too" {
  play(() => {
    room = Room()
    room.post(room.gate_at("20"))
    tab = room.olu.open_tab(each("/", "/orders/1", "/orders/new"))
    expect not ["Post an order", "Cancel…", "Post the order"].any(label => tab.is_visible(label))
    canceling = Server.orders.post(room.seen(), Proposal { cancels: [1] }, "I'd rather not.")
    expect room.olu.send(canceling) fails e and e.kind is :forbidden
  })
}

// ## The dialogs that suspend and cancel

test "an engineer suspends an order, and brings it back by canceling the suspension" {
  play(() => {
    room = Room()
    room.post(room.gate_at("20"))
    tab = act_on(room, 1, "Suspend…")
    fill_in(tab, reason: "The hoist is being inspected.")
    tab.click("Post the suspension")
    expect tab.texts(css(".order-sheet .badge")) == ["Suspended by #2"]

    tab.click("#2")
    tab.click("Cancel…")
    expect tab.has_text(css(".preview"), "#1 returns")
    fill_in(tab, reason: "It passed.")
    tab.click("Post the cancellation")
    expect room.statuses() == [:in_force, :canceled, :carried_out]
    expect tab.is_visible("The cancellation is posted as #3.") and not tab.is_visible("Cancel…")
  })
}

test "a plain suspension or cancellation can be given a start" {
  play(() => {
    room = planning_room()
    (button, noun, fate) = each(
      ("Suspend…", "suspension", "is suspended"),
      ("Cancel…", "cancellation", "is canceled for good"),
    )
    tab = act_on(room, 1, button)
    fill_in(tab, from: "2027-03-05T09:00", reason: "The hoist is being replaced.")
    expect preview(tab).size == 5 and preview(tab)[4] == "#1 {fate} Gate · Opening: 10 %"
    tab.click("Post the {noun}")
    expect room.statuses() == [:in_force, :scheduled]
    expect room.present().entries[0].order.from == on("03-05 09:00")
  })
}

test "a dialog is stopped once by another order, and keeps its reason" {
  play(() => {
    room = planning_room()
    tab = act_on(room, 1, "Suspend…")
    fill_in(tab, reason: "The hoist is being inspected.")
    room.post(room.pump_at("Auto"))
    wait(each(0s, 3s))  // Her page may or may not have heard of it.
    tab.click("Post the suspension")
    expect room.present().last_order == 2 and tab.value("Reason") == "The hoist is being inspected."
    tab.click("Post the suspension")
    expect tab.is_visible("The suspension is posted as #3.")
    expect room.standings()[0] == (:suspended, [3])
  })
}

test "a dialog shows its setting's new name, and isn't stopped by it" {
  play(() => {
    room = planning_room()
    tab = act_on(room, 1, "Suspend…")
    fill_in(tab, reason: "The hoist is being inspected.")
    room.rename(room.gate, "Weir", "Lift")
    wait(3s)
    expect tab.texts(css("form hgroup p")) == ["Weir · Lift: 10 %"]
    tab.click("Post the suspension")
    expect tab.is_visible("The suspension is posted as #2.")
  })
}

test "the form previews nothing for a start that will be refused, and says why it was" {
  play(() => {
    room = planning_room()
    (start, reason) = each(
      ("2027-03-01T09:00", "That time has already passed."),
      ("2027-03-02T16:00", "An order has to start before its deadline."),
    )
    tab = act_on(room, 1, "Suspend…")
    fill_in(tab, from: start, until: "2027-03-02T16:00", reason: "Divers at work.")
    expect preview(tab) == []
    tab.click("Post the suspension")
    expect tab.texts(css(".field-error")) == [reason] and room.statuses() == [:in_force]
  })
}

test "a start with a date and no time isn't taken for an order that starts now" {
  play(() => {
    room = planning_room()
    tab = act_on(room, 1, "Cancel…")
    fill_in(tab, reason: "The winter is over.")

    type_date_alone(tab, "From", "04012027")
    tab.click("Post the cancellation")
    expect tab.count(css(".field-error")) == 1 and room.statuses() == [:in_force]
  })
}
