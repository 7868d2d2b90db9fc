import codec
import test_tabs { BrowserTab, css, open_blank_tab, wait }
import ../helpers {
  accented, add_dabs, arrivals, delete_tray, dish, enter, launch_first, lay_out_take_turns, load,
  my_trays, open_level, open_own_lanes, race_to_the_end, rename_tray, stars_shown, title,
}
import ../rules/helpers as rules
import ../rules/link
import ../state/links { Copier }

with test_tabs

// Returns the link without its site, as a tab takes it.
fn copied_link(tab: BrowserTab) -> Text {
  tab.click("Copy link")
  expect tab.is_visible("Copied!")
  whole = tab.copied() else panic("nothing was copied")
  expect whole.starts_with("http") and whole.contains("/#tray=")
  "/#" + (whole.cut('#').1 else "")
}

fn open_elsewhere(address: Str) -> BrowserTab { load(open_blank_tab(browser: "child"), address) }

fn notice(tab: BrowserTab) -> List<Text> { tab.texts(css(".notice")) }

test "a link opens its tray in a new browser, and adds it just once" {
  set_time_limit(120s)
  parent = lay_out_take_turns()
  address = copied_link(parent)
  parent.close()
  expect address == "/#" + link.write("Take Turns", rules.take_turns())

  tab = open_elsewhere(address)
  expect title(tab) == "Take Turns" and stars_shown(tab) == 0 and tab.address() == "/"
  expect dish(tab) == "Soap: 3 left, 3 placed"
  for boat in ["Coral", "Sunny", "Iris"] { add_dabs(tab, boat, 1) }
  for boat in ["sunny", "iris"] { launch_first(tab, boat) }
  race_to_the_end(tab)
  expect arrivals(tab) == ["Iris 3.8 s", "Sunny 9.2 s", "Coral 7.9 s"]

  tab.visit(address)
  expect my_trays(tab) == [("Take Turns", 3)] and dish(tab) == "Soap: 0 left, 6 placed"
  tab.click("Lay out")
  tab.type("Piece", "Iris's harbor")
  enter(tab, "Across (x)", 360)
  tab.reload()
  expect my_trays(tab) == [("Take Turns", 0)]
  tab.visit(address)
  expect my_trays(tab).size == 2 and dish(tab) == "Soap: 3 left, 3 placed"
}

test "a name comes through a link as it was typed" {
  set_time_limit(120s)
  parent = open_own_lanes()
  _ = copied_link(parent)
  rename_tray(parent, "My tray 1", "Zoë & <Max> #1 🦆")
  expect not parent.is_visible("Copied!")
  expect title(open_elsewhere(copied_link(parent))) == "Zoë & <Max> #1 🦆"
}

// This is written out, since links that have been sent have to go on working.
fn link_with(name: Str, ducks: Str = "", allowance: Int = 6) -> Text {
  berths =
    `{"x":310,"y":130,"heading":180},{"x":230,"y":300,"heading":270},{"x":100,"y":240,"heading":0}`
  harbors =
    `{"x":50,"y":130,"radius":50},{"x":230,"y":60,"radius":50},{"x":350,"y":240,"radius":50}`
  pieces =
    `{"berths":[` + berths + `],"harbors":[` + harbors + `],"ducks":[` + ducks + `],"spills":[]}`
  "/#tray=" + codec.base64_url(
    `{"name":"` + name + `","layout":` + pieces + `,"allowance":` + "{allowance}\}"
  )
}

test "a link that's cut short or illegal gets a sentence, and changes nothing" {
  set_time_limit(120s)
  tab = open_own_lanes()
  race_to_the_end(tab)
  saved = ["trays", "logbook", "level"].map(key => tab.stored(:local, key))
  whole = link_with("Sent")
  unreadable = "That link can't be read. It may have been cut short, so ask for it again."
  for (address, said) in [
    (whole[..whole.size - 5], unreadable),
    ("/#tray=%ff", unreadable),
    (
      link_with("Sent", ducks: `{"x":50,"y":130,"radius":20}`),
      "That link's tray breaks a rule. Duck 1 can't overlap Coral's harbor.",
    ),
    (
      link_with("Sent", allowance: 31),
      "That link's tray breaks a rule. The allowance has to be 3 to 30 dabs.",
    ),
  ] {
    tab.visit(address)
    expect notice(tab) == [Text(said)] and title(tab) == "My tray 1" and stars_shown(tab) == 3
    expect ["trays", "logbook", "level"].map(key => tab.stored(:local, key)) == saved
    tab.click("Dismiss")
    expect notice(tab) == []
  }
}

test "with twelve trays, a new link is refused until one is deleted, but an old one opens" {
  set_time_limit(120s)
  tab = open_level(1)
  for i in 1..=13 { tab.visit(link_with("Sent {i}")) }
  expect notice(tab) == [
    "That link's tray wasn't added. You have 12 trays already. Delete one to make room for another.",
  ]
  expect title(tab) == "Sent 12"
  tab.visit(link_with("Sent 5"))
  expect title(tab) == "Sent 5" and notice(tab) == []
  delete_tray(tab, "Sent 2")
  tab.visit(link_with("Sent 13"))
  expect title(tab) == "Sent 13" and my_trays(tab).size == 12
}

test "a link waits only a moment for a tray that was saved and has since been cleared away" {
  set_time_limit(120s)
  tab = open_level(1)
  for name in ["One", "Two"] { tab.visit(link_with(name)) }
  tab.store(:local, "trays", none)
  tab.visit(link_with("Three"))
  wait(2.1s)
  expect title(tab) == "Three" and my_trays(tab) == [("Three", 0)] and tab.address() == "/"
}

test "a link is refused if a character of its name has over 16 parts" {
  set_time_limit(120s)
  tab = open_level(1)
  why = "A character in a name can have at most 16 parts, such as a letter and its accents."
  for accents in [16, 100_000] {
    tab.visit("/")
    tab.visit(link_with(accented(accents)))
    expect notice(tab) == ["That link's tray breaks a rule. {why}"]
    expect title(tab) == "Three Lanes" and tab.stored(:local, "trays") is none
  }

  for name in [accented(15), "👨‍👩‍👧‍👦".repeat(24)] {
    tab.visit(link_with(name))
    expect title(tab) == name and notice(tab) == []
  }
}

data Refusing {}

Refusing is Copier {
  fn offer(self, _text: Str) -> Copier.offer { :refused }
}

test "the link is shown if the browser won't copy it" with Copier = Refusing {} {
  set_time_limit(120s)
  tab = open_own_lanes()
  tab.click("Copy link")
  expect not tab.is_visible("Copied!")
  expect title(open_elsewhere("/#" + (tab.value("Link").cut('#').1 else ""))) == "My tray 1"
}
