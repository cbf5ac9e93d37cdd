import test_tabs { BrowserTab, css, role }
import server/scenarios { TestClient, anonymous, wait }
import ../share/valve_kinds { ValveKind }
import ./main { play, play_in_zone }
import ./testing/histories { office_with_every_status }
import ./testing/office { open_office }
import ./testing/requests { add_valve }
import ./testing/samples { details_of }
import ./testing/screens { cells }
import ./testing/users { invited, joined }

// The parts in the valve's form, each as its name and its minimum.
fn typed_parts(tab: BrowserTab) -> List<Text> {
  List.filled_by(
    tab.count(css(".part-row")),
    i => "{tab.value("Name of part {i + 1}")} {tab.value("Minimum of part {i + 1}")}",
  )
}

table usual_texts(kind: ValveKind) -> List<Text> {
  :reduced_pressure => ["Check 1 5.00", "Check 2 1.00", "Relief valve 2.00"]
  :double_check     => ["Check 1 1.00", "Check 2 1.00"]
  :vacuum_breaker   => ["Air inlet 1.00", "Check 1.00"]
}

test "the office adds a valve with its kind's usual parts, and edits it" with scenarios, test_tabs {
  play(() => {
    tab = invited("olga", :office).0.open_tab("/valves")
    expect tab.is_visible("The office hasn't added a valve yet.")
    tab.click("Add a valve")
    tab.type(role(:field, "Customer"), "Mill Cafe")
    tab.type("Address", "1 Mill Road")
    tab.type("Serial number", "V-1")
    expect typed_parts(tab) == usual_texts(:reduced_pressure)
    tab.type("Kind", "Double check")
    tab.click("Add valve")
    expect tab.texts(css(".facts dt"))[3..] == ["Check 1", "Check 2"]
    expect tab.texts(css(".facts dd"))
      == ["Never tested", "Now", "Double check", "At least 1.00 psi", "At least 1.00 psi"]

    tab.click("Edit")
    tab.type("Minimum of part 2", "-1")
    tab.click("Save")
    expect tab.is_visible("Enter a pressure from 0 to 200 psi.")
    tab.type("Minimum of part 2", "1.5")
    tab.click("Save")
    expect tab.texts(css(".facts dd"))
      == ["Never tested", "Now", "Double check", "At least 1.00 psi", "At least 1.50 psi"]
  })
}

fn move_first_part_down(tab: BrowserTab) {
  tab.click("Move part 1")
  tab.press("arrowdown")
  tab.press("enter")
}

test "the office adds, removes and moves parts, up to four and down to one"
    with scenarios, test_tabs {
  play(() => {
    office = open_office()
    tab = office.olga.open_tab("/valves/{office.a}")
    tab.click("Edit")
    tab.type("Kind", "Double check")
    tab.type("Kind", "Reduced pressure")
    expect typed_parts(tab) == ["Reading 5.00"] and tab.is_disabled("Remove part 1")
    tab.click("Use its kind's usual parts")
    expect typed_parts(tab) == usual_texts(:reduced_pressure)

    tab.click("Add a part")
    tab.type("Name of part 4", " check 2 ")
    tab.type("Minimum of part 4", "1.25")
    expect tab.is_disabled("Add a part")
    tab.click("Save")
    expect tab.is_visible("Give each part a name of its own.")

    tab.type("Name of part 4", "Bypass")
    move_first_part_down(tab)
    tab.double_click("Remove part 3")
    tab.click("Save")
    expect office.ann.send(Server.valves.one(office.a)).details.parts
        .map(it => "{it.name} {it.minimum}")
      == ["Check 2 1.00", "Check 1 5.00", "Bypass 1.25"]
  })
}

test "choosing a kind doesn't replace parts that were edited in any way" with scenarios, test_tabs {
  play(() => {
    tab = invited("olga", :office).0.open_tab("/valves")
    tab.click("Add a valve")
    match each(0..5) {
      0 => tab.type("Minimum of part 1", "6")
      1 => tab.type("Name of part 2", "Second check")
      2 => tab.click("Add a part")
      3 => tab.click("Remove part 3")
      else => move_first_part_down(tab)
    }

    edited = typed_parts(tab)
    tab.type("Kind", "Vacuum breaker")
    expect typed_parts(tab) == edited and edited != usual_texts(:reduced_pressure)
  })
}

type Entry = minimum(Text) | kind(ValveKind)

test "a new valve's parts are as they were last typed, or else its kind's usual ones"
    with scenarios, test_tabs {
  set_time_limit(2m)
  play(() => {
    tab = invited("olga", :office).0.open_tab("/valves")

    // A minimum that's typed may be just what the form would have suggested.
    entries: List<Entry> = [
      :minimum("1.00"), :minimum("5.00"), :kind(:double_check), :kind(:reduced_pressure),
    ]
    for first in entries {
      for second in entries {
        tab.click("Add a valve")
        var has_typed = false, expected = usual_texts(:reduced_pressure)
        for entry in [copy first, copy second, :kind(:vacuum_breaker), :kind(:reduced_pressure)] {
          match entry {
            :minimum(text) => {
              tab.type("Minimum of part 1", text)
              has_typed = true
              expected[0] = "Check 1 {text}"
            }
            :kind(kind) => {
              tab.type("Kind", kind.label)
              if not has_typed { expected = usual_texts(kind) }
            }
          }

          expect typed_parts(tab) == expected
        }

        tab.click("Cancel")
      }
    }
  })
}

// The page's types can't hold the bad lists, so these calls are written out.
fn status_of_adding(by: TestClient, serial: Str, names: [Text]) -> Int {
  parts = names.map(name => "\{\"name\":\"{name}\",\"minimum\":1}").join(",")
  others = `"customer":"Cafe","address":"1 Mill Road","kind":"double_check"`
  body = "\{\"details\":\{\"serial\":\"{serial}\",{others},\"parts\":[{parts}]}}"
  by.post("/_calls/valves/add", body).status()
}

test "a valve has one to four parts, each with its own name of 1 to 40 characters" with scenarios {
  play(() => {
    (olga, _) = invited("olga", :office)
    refused: List<List<Text>> = [
      [],
      ["1", "2", "3", "4", "5"],
      ["Check 2", "Check 1", " check 2 "],
      ["É", "é"],
      [""],
      [" "],
      ["é".repeat(41)],
    ]
    for names in refused { expect status_of_adding(olga, "V-1", names) == 400 }
    expect status_of_adding(olga, "V-1", ["1", "2", "3", "é".repeat(40)]) == 200
  })
}

test "no two valves share a serial number, and an edit doesn't undo another" with scenarios {
  play(() => {
    (olga, _) = invited("olga", :office)
    (first, _) = (add_valve(olga, "V-1"), add_valve(olga, "V-2"))
    renaming = Edit.of(details_of("V-1"), details_of("v-2"))
    expect olga.send(Server.valves.update(first, renaming)) fails e
      and e.message == "Another valve has that serial number."

    _ = olga.send(Server.valves.update(first, Edit.of(details_of("V-1"), details_of("V-1", 3.0))))
    behind = Edit.of(details_of("V-1"), details_of("V-1", 1.0))
    expect olga.send(Server.valves.update(first, behind)) fails e and e.code == "changed_elsewhere"
  })
}

test "a phone number is a link just when a phone can dial it as it is" with scenarios, test_tabs {
  play(() => {
    (olga, _) = invited("olga", :office)
    (phone, links) =
      each(("+1 (555) 010-0100", 1), ("555-0100 ext. 44", 0), ("555-0100 or 555-0199", 0))
    id = olga.send(Server.valves.add(ValveDetails { ..details_of("V-1"), phone }))
    tab = olga.open_tab("/valves/{id}")
    expect tab.is_visible(phone) and tab.count(css(".facts a")) == links
    if links == 1 {
      expect tab.attribute(css(".facts a"), "href") == "tel:+15550100100"
    }
  })
}

test "editing a retired valve leaves it retired" with scenarios {
  play(() => {
    office = open_office()
    office.olga.send(Server.valves.set_retired(office.a, true))
    _ = office.olga.send(Server.valves.update(office.a, Edit.of(details_of("A"), details_of("D"))))
    expect office.status(office.a) is :retired
  })
}

test "a technician can't change a valve, and a stranger can't see one" with scenarios, test_tabs {
  play(() => {
    (id, ann) = (add_valve(invited("olga", :office).0, "V-1"), joined("ann"))
    tab = ann.open_tab("/valves")
    expect not tab.is_visible("Add a valve")
    tab.click("Cafe V-1")
    expect tab.is_visible("At least 5.00 psi")
      and not tab.is_visible("Edit")
      and not tab.is_visible("Retire")

    lowering = Edit.of(details_of("V-1"), details_of("V-1", 0.5))
    expect ann.send(Server.valves.update(id, lowering)) fails e and e.kind is :forbidden
    expect ann.send(Server.valves.set_retired(id, true)) fails e and e.kind is :forbidden
    expect add_valve(ann, "V-2") fails e and e.message == "Only the office can add or edit a valve."
    expect anonymous().send(Server.valves.one(id)) fails e and e.kind is :signed_out
  })
}

test "the list has each valve's status and dates, and can be narrowed" with scenarios, test_tabs {
  play(() => {
    tab = office_with_every_status().ann.open_tab("/valves")
    expect cells(tab, 6)
      == ["In date", "Due soon", "Overdue", "Failed", "Needs retest", "Never tested", "Retired"]
    expect cells(tab, 5)
      == ["Aug 30, 2027", "Oct 1, 2026", "Sep 30, 2026", "Now", "Now", "Now", "—"]
    expect cells(tab, 4)[3..6] == ["Sep 9, 2026", "Sep 14, 2026", "—"]

    tab.visit("/valves?filter=status:retest")
    expect cells(tab, 2) == ["E"]
    tab.click("Cafe E")
    expect tab.has_text(css(".alert"), "Test it again with a good gauge.")
  })
}

test "sorted by the next test, those that are due now come before those in date"
    with scenarios, test_tabs {
  play(() => {
    office = office_with_every_status()
    _ = office.record(office.b, office.g, "2025-10-06", 6.0)
    expect cells(office.ann.open_tab("/valves?sort=due_on"), 5)
      == ["Sep 30, 2026", "Now", "Now", "Now", "Oct 6, 2026", "Aug 30, 2027", "—"]
  })
}

test "a valve becomes overdue at midnight in the office's time zone" with scenarios {
  play_in_zone("PST8", () => {
    office = open_office()
    _ = office.record(office.a, office.g, "2025-10-01", 6.0)
    wait(22h)  // It's now October 2 in UTC, and 11 p.m. on October 1 in the office.
    expect office.status(office.a) is :due_soon
    expect office.record(office.a, office.g, "10-02", 6.0) fails e
      and e.message == "That date is in the future."
    wait(1h)
    expect office.status(office.a) is :overdue
  })
}
