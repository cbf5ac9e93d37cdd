#!/usr/bin/env python3
"""Reads the tables in Chromium, on screens and on upright paper.

Ordinary words and serial numbers have to stay whole, nothing may be cut off, and no printed row
may be split between pages. A scene can't tell, since it has no sheets of paper.
"""
import collections
import os
import sys

from support import chromium, server
from support.pdf import Pdf
from support.server import call, days_ago

# Each paper's size in inches, and its width in pixels inside the default margins.
PAPERS = {"Letter": (8.5, 11, 740), "A4": (8.27, 11.69, 718)}
LONGEST_WHOLE_WORD = 18

# Gives each word in a table's cells, with how many lines it takes and whether any of it is hidden.
WORDS = """[...document.querySelectorAll("tbody td")].flatMap(cell => {
  const boxes = [cell, cell.closest(".data-table"), document.documentElement]
    .map(it => it.getBoundingClientRect())
  const isHidden = part => boxes.some(box => part.left < box.left - 1 || part.right > box.right + 1)
  const texts = document.createTreeWalker(cell, NodeFilter.SHOW_TEXT), words = []
  while (texts.nextNode()) for (const word of texts.currentNode.data.matchAll(/\\S+/g)) {
    const range = new Range()
    range.setStart(texts.currentNode, word.index)
    range.setEnd(texts.currentNode, word.index + word[0].length)
    const parts = [...range.getClientRects()]
    if (parts.length) words.push([word[0], new Set(parts.map(it => it.top)).size, parts.some(isHidden)])
  }
  return words
})"""

problems = []


def report(where, what, found):
    if found:
        problems.append(f"{where}: {what}: {sorted(set(found))[:4]}")


def check_layout(tab, where):
    words = tab.run(WORDS)
    assert words, where
    report(where, "broken", [it for it, lines, _ in words if lines > 1 and len(it) <= LONGEST_WHOLE_WORD])
    report(where, "cut off", [it for it, _, is_hidden in words if is_hidden])
    return [it for it, _, _ in words]


def check_paper(tab, path, paper):
    where, (width, height, pixels) = f"{path} on {paper}", PAPERS[paper]
    tab.resize(pixels, 10_000, media="print")  # It's tall, so that every row is drawn.
    words = check_layout(tab, where)
    row_count = tab.run('[...document.querySelectorAll("tbody tr")].filter(it => it.innerText).length')

    tab.resize(1280, 800)
    pdf = Pdf(tab.pdf(width, height))
    lines = list(pdf.lines())
    wanted = collections.Counter(it for it in words if len(it) <= LONGEST_WHOLE_WORD)
    report(where, "not printed whole", [it for it, n in wanted.items() if " ".join(lines).count(it) < n])
    report(where, "not printed", [it for it in words if it not in "".join(lines)])
    rows = [pages for pages in pdf.pages_of_rows() if pages]
    assert len(rows) >= row_count, where
    report(where, "rows split between pages", [n for n, pages in enumerate(rows) if len(pages) > 1])


def check(tab, paths, widths):
    for path in paths:
        tab.visit(server.URL + path, until="tbody td")
        for width in widths:
            tab.resize(width, 2_000)
            check_layout(tab, f"{path} at {width} pixels")
        for paper in PAPERS:
            check_paper(tab, path, paper)


def add_valve(part, **details):
    parts = [{"name": part, "minimum": 5}]
    return call("valves/add", details={"kind": "reduced_pressure", "parts": parts, **details})


def add_pass(gauge, psi, part="Reading", **details):
    valve = add_valve(part, **details)
    entry = {"gauge_id": gauge, "day": days_ago(90)}
    return valve, call("valve_tests/record", valve_id=valve, entry=entry, typed=[{"part": part, "psi": psi}])


def fail(gauge):
    return call("checks/record", gauge_id=gauge, entry={"day": days_ago(30), "result": "failed", "error": 0.3})


def check_a_school(tab):
    gauge = call("gauges/add", details={"serial": "G"})
    school = {"customer": "Oakwood Elementary School", "address": "1 Mill Road"}
    for n in range(20):
        add_pass(gauge, 5.2 if n < 10 else 6.2, serial=f"RP-2024-{872 + n:05}", **school)
    add_pass(gauge, 5.2, serial="W" * 40, **school)
    check(tab, [f"/checks/{fail(gauge)}", "/tests"], [390, 1100, 1150, 1200])


def check_every_table(tab, technician, gauge, **texts):
    """Every column has its text at once, and the valves that are there already stay beside it."""
    admin = call("people/list")[0]
    call("people/rename", id=admin["id"], change={"was": admin["name"], "now": technician})
    gauge = call("gauges/add", details={"serial": gauge})
    valve, test = add_pass(gauge, 5.2, **texts)
    add_valve(**texts | {"serial": texts["serial"][:-1] + "1"})  # so that one is due
    failure = fail(gauge)
    paths = ["/", "/retests", "/valves", f"/valves/{valve}", "/tests", f"/tests/{test}", f"/checks/{failure}"]
    check(tab, paths + ["/people"], [*range(320, 1300, 20), 1440, 1920])


LONG = {
    "customer": "Northwestern Telecommunications Company",
    "address": "12000 Massachusetts Boulevard",
    "serial": "RPZ-2024-000872-A",
    "location": "Subbasement mechanical room",
    "phone": "(555) 010-0100",
    "part": "Downstream check",
    "gauge": "MW-2023-044170",
    "technician": "Christopher Featherstonehaugh",
}
WIDEST = {field: "W" * 39 + "M" for field in LONG}

if not chromium.PROGRAM:
    with open(os.environ["SKIP_FILE"], "w") as reason:
        reason.write("Chromium isn't installed.")
    sys.exit()

with server.running(), chromium.open_tab() as tab:
    name, value = server.cookie.split("=", 1)
    tab.send("Network.setCookie", name=name, value=value, url=server.URL)
    check_a_school(tab)
    check_every_table(tab, **LONG)
    check_every_table(tab, **WIDEST)

sys.exit("\n".join(problems) or None)
