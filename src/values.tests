// Typing an order's value, in browsers that write numbers in different ways.
import random
import test_tabs { BrowserTab, css }
import unicode
import server/scenarios
import ../share/proposal { Proposal }
import ../share/setting { Range, Scale }
import ./account { sign_in_by_form }
import ./browsing { fill_in }
import ./equipment
import ./fixtures { Room }
import ./main { play }

with scenarios, test_tabs

const use_a_point = "Use a decimal point and no thousands separator, as in 2.5 or 1500. A value has three decimals at most."
const use_a_comma = "Use a decimal comma and no thousands separator, as in 2,5 or 1500. A value has three decimals at most."

const flow: Scale = :range(Range { low: 0, high: 5000, unit: "l/s" })

// Lists Valve · Flow, and returns its id.
fn list_valve(room: Room, scale: Scale = flow) -> Text {
  room.eve.send(Server.equipment.add("Valve", "Flow", scale))
}

fn eve_in(language: Str) -> BrowserTab {
  tab = test_tabs.open_blank_tab()
  tab.set_language(language)
  tab.visit("/")
  sign_in_by_form(tab, "eve", "a-password")
  tab
}

// A value is only `posted` if it's the one that the preview showed, and one that's `refused` had no
// preview.
type Result = posted(Text) | refused(message: Text)

fn give(room: Room, tab: BrowserTab, typed: Str) -> Result {
  tab.visit("/orders/new")
  fill_in(tab, setting: "Valve · Flow", value: typed)
  post_form(room, tab)
}

fn post_form(room: Room, tab: BrowserTab) -> Result {
  (last_order, previewed) = (room.present().last_order, tab.texts(css(".effects small")).first())
  fill_in(tab, reason: "For the fish pass.")
  tab.click("Post the order")
  present = room.present()
  if present.last_order == last_order {
    expect previewed is none
    return :refused(tab.texts(css(".field-error")).join(" "))
  }

  order = present.entries[0].order
  expect previewed == order.title()
  :posted(order.directive?.value else panic("the form gives a value"))
}

test "in German, a comma is the decimal mark, and a point that could group thousands is refused" {
  play(() => {
    room = Room()
    room.post(Proposal { setting_id: list_valve(room), value: "2.5" })
    tab = eve_in("de-DE")
    for typed in ["1.500", "1.500,5"] { expect give(room, tab, typed) == :refused(use_a_comma) }
    for typed in ["2,5", "2.5", "2,5 l/s"] { expect give(room, tab, typed) == :posted("2.5 l/s") }
    expect room.present().conflicts == []
    expect give(room, tab, "1500") == :posted("1500 l/s")
    expect give(room, tab, "1,125") == :posted("1.125 l/s")

    tab.click("Replace…")
    expect post_form(room, tab) == :posted("1.125 l/s")
  })
}

test "in English, a point is the decimal mark, and a refusal says what's wrong" {
  play(() => {
    room = Room()
    _ = list_valve(room)
    tab = eve_in("en-US")
    expect give(room, tab, "1.500") == :posted("1.5 l/s")
    for typed in ["1,500", "2,5", "1.2345"] {
      expect give(room, tab, typed) == :refused(use_a_point)
    }

    expect give(room, tab, "6000") == :refused("This setting takes 0 to 5000 l/s.")
  })
}

test "a position that looks like a number is left as it is" {
  play(() => {
    room = Room()
    _ = list_valve(room, :positions(["1.500", "1,500"]))
    (tab, position) = (eve_in("de-DE"), each("1.500", "1,500"))
    expect give(room, tab, position) == :posted(position)
    tab.click("Replace…")
    expect post_form(room, tab) == :posted(position)
  })
}

test "in a real German browser, a replacement keeps its value or what was typed through a reload" {
  play(() => {
    room = Room()
    room.post(Proposal { setting_id: list_valve(room), value: "1.125" })
    tab = eve_in("de-DE")
    tab.visit("/orders/1")
    tab.click("Replace…")
    _ = tab.bounding_box("Value")  // Asking for a size moves the test to Chromium.
    expect tab.value("Value") == "1,125 l/s"
    (field, typed, value) = each(("Value", "1,25", "1.25 l/s"), ("Reason", "A", "1.125 l/s"))
    tab.type(field, typed)
    tab.reload()
    expect tab.value(field) == typed and post_form(room, tab) == :posted(value)
  })
}

// The Swiss and the Mexicans don't write numbers as the Germans and the Spanish do.
table Language | tag: Str | mark: Str | separator: Str {
  american     | "en-US"  | "."       | ","
  german       | "de"     | ","       | "."
  swiss        | "de-CH"  | "."       | "'"
  french       | "fr-FR"  | ","       | "\u{202f}"
  spanish      | "es-ES"  | ","       | "."
  mexican      | "es-MX"  | "."       | ","
}

test "in any language, a number is posted as its writer meant it, and its replacement keeps it" (
  language: Language,
  seed: u32,
) {
  set_time_limit(3m)
  play(() => {
    var rng = random.new(seed)
    (thousands, rest) = (rng.below(5), rng.below(1000))
    decimals = List.filled_by(rng.below(4), _ => "{rng.below(10)}").join("")
    unit = ["", "l/s", " l/s"][rng.below(3)]
    ending = if decimals.is_empty() { Text(unit) } else { "{language.mark}{decimals}{unit}" }
    whole = thousands * 1000 + rest
    significant = unicode.split_suffix_where(decimals, c => c == '0').0
    meant = "{whole}{if significant.is_empty() { "" } else { "." }}{significant} l/s"

    room = Room()
    _ = list_valve(room)
    tab = eve_in(language.tag)
    if thousands > 0 {
      expect give(room, tab, "{thousands}{language.separator}{rest.zero_pad(3)}{ending}")
        == :refused(if language.mark == "," { use_a_comma } else { use_a_point })
    }

    expect give(room, tab, "{whole}{ending}") == :posted(meant)
    tab.click("Replace…")
    expect post_form(room, tab) == :posted(meant)
  })
}
