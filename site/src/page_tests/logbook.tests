// The logbook's chart, its accounts and its table of years.
import test_tabs { BoundingBox, BrowserTab, css, wait }
import ../rules/species { Species }
import ./page_helpers {
  hurry_to, is_in_window, open_chart_of_two_nights, open_reef, pause_at, rows_shown, shown_account,
  tally_shown, wait_for_date,
}

with test_tabs

test "the chart fills in while it's open" {
  set_time_limit(400s)
  tab = open_reef()
  tab.click("Logbook")
  expect tab.texts(css(".no-eggs")) == ["No eggs have been released yet."]
  expect tab.texts(css(".summary dd"))[1] == "0 colonies, 0 eggs, – fertilized, 0 new colonies"
  wait_for_date(tab, "Year 1, August 19, 20:3")
  expect 0 < tab.count(css(".mark")) < 30 and tab.count(css(".no-eggs")) == 0
  wait_for_date(tab, "Year 1, August 19, 22:")
  expect tab.count(css(".mark")) == 60
}

fn check_marks_fit(tab: BrowserTab) {
  (marks, frame) = (tab.bounding_boxes(css(".mark")), tab.bounding_box(css("dialog")))
  for i, mark in marks {
    expect mark.width == 20.0 and frame.x < mark.x < frame.x + frame.width - mark.width
    inside = BoundingBox { x: mark.x + 0.1, y: mark.y + 0.1, width: 19.8, height: 19.8 }
    expect not marks[..i].any(other => other.overlaps(inside))
  }

  labels = tab.bounding_boxes(css(".axis span, .night h3"))
  for i, label in labels { expect not labels[..i].any(other => other.overlaps(label)) }
  expect not tab.overflows_horizontally(css("dialog, .years, .years th span, .years td"))
}

test "the chart has a panel for each night, and marks that tell how each colony did" {
  set_time_limit(900s)
  tab = open_chart_of_two_nights()
  expect tab.texts(css(".night h3")) == ["August 19", "August 20"]
  expect tab.texts(css(".night:first-of-type h4")) == Species.all.map(kind => Text(kind.title))
  expect [tab.count(css(".night:first-of-type .mark")), tab.count(css(".mark"))] == [44, 60]
  expect tab.count(css(".night:first-of-type .alone")) == 2 == tab.count(css(".mark .alone"))
  expect tab.count(css(".night:last-of-type .lost-dark"))
    == 16
    == tab.count(css(".mark .lost-dark"))
  expect tab.attribute(css(".mark:has(.alone):has([aria-label$='21:04'])"), "style")
      ?.contains("--share: 0%")
    == true
  expect tab.texts(css(".legend li"))[1..]
    == ["In step", "Alone", "Lost dark to the lamp", "Left a new colony"]

  (lines, settled) = (tab.texts(css(".summary div")), tally_shown(tab)[2])
  expect lines[0].starts_with("In step: 58 colonies, 3,798 eggs, ")
  expect lines[0].ends_with("% fertilized, {settled} new colonies")
  expect lines[1..] == [
    "Alone: 2 colonies, 131 eggs, 0% fertilized, 0 new colonies",
    "Missed their night: 0 colonies, of which 0 lost dark to the lamp",
  ]

  for (width, height) in [(1280, 800), (390, 800), (800, 360)] {
    tab.resize(width, height)
    wait(200ms)
    check_marks_fit(tab)

    // The lone brain coral's mark is four thirtieths of the way from 21:00 to 21:30.
    [mark, left, right] = [
      css(".mark:has(.alone):has([aria-label$='21:04'])"),
      css(".night:first-of-type .axis span", text: "21:00"),
      css(".night:first-of-type .axis span", text: "21:30"),
    ]
        .map(target => tab.bounding_box(target))
        .map(box => box.x + box.width / 2.0)
      else panic("there are three")
    expect (mark - left - (right - left) * 4.0 / 30.0).abs() < 0.5
  }
}

test "the pointer, a finger and the keys can each choose any mark, whose account and time stay in view" {
  set_time_limit(900s)
  tab = open_chart_of_two_nights()
  expect shown_account(tab).is_empty()
  tab.click(css(".mark:has(.alone) [aria-label^='Brain coral']"))
  expect shown_account(tab)[..2] == ["August 19, 21:04, alone", "78 released, 0 fertilized (0%)"]
  expect shown_account(tab)[4] == "0 minutes"

  tab.resize(390, 800)
  wait(200ms)
  tab.tap(css(".mark:has(.alone) [aria-label^='Sea fan']"))
  expect shown_account(tab)[..2] == ["August 19, 21:27, alone", "53 released, 0 fertilized (0%)"]

  for (width, height) in [(390, 800), (800, 360)] {
    tab.resize(width, height)
    wait(200ms)
    var seen = Set<Text>()
    for _ in 0..60 {
      tab.press("right")
      account = shown_account(tab)
      seen.add(tab.value("Colony"))
      expect (account[4] == "118 minutes") == account[0].starts_with("August 20")
      expect tab.count(css(".mark:has(:checked) .has-child"))
        == (if account[3] == "0 as mother, 0 as father" { 0 } else { 1 })

      (mark, box) =
        (tab.bounding_box(css(".mark:has(:checked)")), tab.bounding_box(css(".statement")))
      axis = tab.bounding_box(css(".night:has(:checked) .heading"))
      expect not mark.overlaps(box) and not mark.overlaps(axis)
      for part in [mark, box, axis] { expect is_in_window(part, width, height) }
    }

    expect seen.size == 60
  }

  // A colony that has no mark can be chosen by its name.
  tab.press_in("Colony", "end")
  expect shown_account(tab)[0] == "none, too young" and tab.count(css(".mark :checked")) == 0
  tab.press("home")
  expect shown_account(tab).is_empty()
}

test "the chosen year stays chosen at new year, and a new reef clears the chart" {
  set_time_limit(900s)
  tab = open_reef()
  hurry_to(tab, "Year 3")
  tab.click("Logbook")
  expect tab.value("Year to chart") == "3" and tab.count(css(".mark")) == 0
  tab.type("Year to chart", "Year 1")
  at_first = tab.texts(css(".chart"))
  expect tab.texts(css(".summary dd"))[0].starts_with("60 colonies, 3,929 eggs")
  wait_for_date(tab, "Year 4")
  expect tab.value("Year to chart") == "1" and tab.texts(css(".chart")) == at_first

  // The keys choose a year too.
  tab.press_in("Year to chart", "up")
  expect tab.texts(css(".summary dd"))[0].starts_with("58 colonies, 4,056 eggs")

  tab.click("Found a new reef")
  tab.click("Logbook")
  expect tab.count(css("[aria-label='Year to chart'] option")) == 1
  expect tab.value("Year to chart") == "1" and tab.count(css(".mark")) == 0
}

fn years_and_settled(tab: BrowserTab) -> List<Text> {
  rows_shown(tab).map(row => "{row.cut(' ').0}: {row.cut_last(' ').1 else ""}")
}

test "the table has the latest year first, until a heading sorts it one way and then the other" {
  set_time_limit(900s)
  tab = open_reef()
  pause_at(tab, "Year 3, October")
  tab.click("Logbook")
  expect years_and_settled(tab) == ["3: 7", "2: 5", "1: 10"]
  tab.click("Settled")
  expect years_and_settled(tab) == ["2: 5", "3: 7", "1: 10"]
  tab.click("Settled")
  expect years_and_settled(tab) == ["1: 10", "3: 7", "2: 5"]
}
