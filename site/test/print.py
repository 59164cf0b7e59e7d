#!/usr/bin/env python3
"""Prints each view of a long trip to a PDF, and reads back what's on the sheets.

A page test can turn on the print styles, but can't make sheets or see what's painted on them.
"""
import functools
import http.server
import json
import os
import re
import sys
import threading

sys.dont_write_bytecode = True
from chromium import Chromium, find_program
from pdf import read_sheets

PAPERS = {
    "A4": {"paperWidth": 8.27, "paperHeight": 11.69},
    "US Letter, sideways": {"landscape": True},
}


def figure(amount, unit):
    return {"amount": str(amount), "unit": unit}


def card(number):
    """The first 30 cards share a day and a supplier, so both the day and the letter are long."""
    is_early = number <= 30
    return {
        "id": number,
        "kind": "transfer" if number % 2 else "outing",
        "day": 0 if is_early else number // 3 - 9,
        "title": f"Card {number:02}",
        "supplier": "Firm 00" if is_early else f"Firm {number:02}",
        "has_no_lift": True,
        # Each card has a misfit of its own size, by which it can be told on paper.
        "extra_spots": [{"label": f"Sill {number:02}", "gauge": "step"}],
        "figures": [
            [{"extra": {"label": f"Sill {number:02}", "gauge": "step"}}, figure(4 + number, "cm")]
        ],
    }


def backup(number):
    """Card 02 has more backups than fit on a sheet. The last five are still to be canceled."""
    it = {key: value for key, value in card(number).items() if key not in ("kind", "day")}
    if number <= 85:
        return {**it, "of": 2}

    yes = {"supplier": it["supplier"], "first_date": "2027-05-03", "last_date": "2027-05-03"}
    return {**it, "of": 2 * (number - 70), "agreed": yes}


def with_route(it):
    """A transfer's own spots count only between the stops that it has."""
    stops = {other["id"] for other in CARDS if other["day"] == it["day"]}
    ends = {"from": it["id"] - 1, "to": it["id"] + 1}
    route = {side: {"id": stop, "venue": 0} for side, stop in ends.items() if stop in stops}
    return {**it, "measured_for": route}


CARDS = [card(number) for number in range(1, 61)]
BACKUPS = [backup(number) for number in range(61, 91)]
TRIP = {
    "stet_version": 2,
    "details": {"title": "A long trip", "start": "2027-05-03", "planned_days": 12},
    "traveler": {
        "name": "Ada Quill",
        "chair_width": figure(70, "cm"),
        "clearance": figure(5, "cm"),
        "step_tolerance": figure(4, "cm"),
        "chair_weight": figure(148, "kg"),
        "body_weight": figure(62, "kg"),
    },
    "cards": [with_route(it) for it in CARDS],
    "backups": BACKUPS,
    "next_id": 91,
}


def squeezed(text):
    return "".join(text.split())


def shown(browser, selector):
    script = f"[...document.querySelectorAll('{selector}')].map(it => it.textContent)"
    return [squeezed(text) for text in browser.run(script)]


def check_cards(sheets, heading):
    """Every card is there once, and none is cut in two."""
    for it in CARDS:
        number = it["id"]
        whole = f"{heading(it)} Sill {number:02}: {number} cm too high"
        if sum(sheet.count(squeezed(whole)) for sheet in sheets) != 1:
            yield f"{it['title']} isn't printed once and whole"


def check_days(sheets, _):
    yield from check_cards(sheets, lambda it: f"{it['title']} {it['supplier']} Asked")
    for it in BACKUPS:
        number = it["id"]
        whole = f"BACKUP {it['title']} {it['supplier']} Asked Sill {number}: {number} cm too high"
        if "agreed" in it:
            whole += "Still to be canceled: May 3, 2027"
        if sum(sheet.count(squeezed(whole)) for sheet in sheets) != 1:
            yield f"the backup {it['title']} isn't printed once and whole"

    if any(squeezed(button) in "".join(sheets) for button in ["Add backup", "Use this one"]):
        yield "a button is printed"


def check_board(sheets, _):
    yield from check_cards(sheets, lambda it: f"DAY {it['day'] + 1} {it['title']} {it['supplier']}")


def check_letters(sheets, browser):
    letters = shown(browser, ".letter")
    if len(letters) != 36:
        yield f"there are {len(letters)} letters"

    for letter in letters:
        if letter not in "".join(sheets):
            yield f"the letter that begins {letter[:10]} isn't printed in full"

    # A sheet can be handed to its supplier as it is. A firm in parentheses only supplies a stop.
    for number, sheet in enumerate(sheets, 1):
        if len(set(re.findall(r"(?<!\()Firm\d\d", sheet))) > 1:
            yield f"sheet {number} has two suppliers' letters"
        if "Firm" in sheet and ("AdaQuill" in sheet or "62kg" in sheet):
            yield f"sheet {number} has a letter beside the traveler's name or weight"
        if "backup" in sheet.lower():
            yield f"sheet {number} tells a supplier of a backup"


def check_figures(sheets, _):
    headings = [(it, f"{it['title']} {it['day'] + 1}") for it in CARDS]
    for it in BACKUPS:
        day = CARDS[it["of"] - 1]["day"]
        headings.append((it, f"{it['title']} (backup from {it['supplier']}) {day + 1}"))

    for it, heading in headings:
        number = it["id"]
        figures = f"{4 + number} cm 4 cm or less {number} cm too high"
        row = f"{heading} Sill {number:02} {figures}"
        if not any(squeezed(row) in sheet for sheet in sheets):
            yield f"the misfit on {it['title']} isn't printed"


def inches_up(centimeters):
    whole, quarters = divmod(-(-centimeters * 400 // 254), 4)
    return f"{whole or ''}{['', '¼', '½', '¾'][quarters]} in"


def check_inches(sheets):
    """Figures is in quarter inches, and each step and shortfall is rounded up."""
    for number in range(1, 91):
        measured = f"{inches_up(4 + number)} ({4 + number} cm)"
        row = f"Sill {number:02} {measured} 1½ in or less {inches_up(number)} too high"
        if not any(squeezed(row) in sheet for sheet in sheets):
            yield f"{row} isn't printed"


VIEWS = [
    ("Days", ".day", check_days),
    ("Board", ".lane", check_board),
    ("Questions", ".letter", check_letters),
    ("Figures", "tbody tr", check_figures),
]


class QuietHandler(http.server.SimpleHTTPRequestHandler):
    def log_message(self, *_):
        pass


def serve_site():
    handler = functools.partial(QuietHandler, directory=os.environ["SITE"])
    server = http.server.ThreadingHTTPServer(("127.0.0.1", 0), handler)
    threading.Thread(target=server.serve_forever, daemon=True).start()
    return f"http://127.0.0.1:{server.server_port}/"


def main():
    if not find_program():
        sys.exit("This needs Chromium, on PATH or in CHROME_PATH.")

    faults = []
    with Chromium() as browser:
        shelf = json.dumps({"open": TRIP})
        browser.call(
            "Page.addScriptToEvaluateOnNewDocument",
            source=f"localStorage.setItem('trips', {json.dumps(shelf)})",
        )
        browser.call("Page.navigate", url=serve_site())
        browser.wait_for("#day-12")
        for position, (view, selector, check) in enumerate(VIEWS):
            browser.run(f"document.querySelectorAll('[role=tab]')[{position}].click()")
            browser.wait_for(selector)
            for paper, options in PAPERS.items():
                sheets = read_sheets(browser.print_to_pdf(**options))
                faults += [f"{view}, on {paper}: {fault}" for fault in check(sheets, browser)]

        buttons = "[...document.querySelectorAll('button')]"
        browser.run(f"{buttons}.find(it => it.textContent == 'in · lb').click()")
        sheets = read_sheets(browser.print_to_pdf(**PAPERS["A4"]))
        faults += [f"Figures, in inches: {fault}" for fault in check_inches(sheets)]

    sys.exit("\n".join(faults) or None)


main()
