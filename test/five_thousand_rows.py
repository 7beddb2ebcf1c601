#!/usr/bin/env python3
"""Takes README.md's 5,000 rows and leavers through the built site in Chromium, and prints each step's time."""
import functools
import http.server
import json
import os
import shutil
import signal
import subprocess
import sys
import tempfile
import threading
import time

ROWS = 5000

# This leaves room for a busy machine. Work that grows with the square of the rows takes longer.
MAX_SECONDS_A_STEP = 15

HELPERS = """
const texts = selector =>
  [...document.querySelectorAll(selector)].map(it => it.textContent.trim()).join(', ');
const click = label =>
  [...document.querySelectorAll('button')].findLast(it => it.textContent.includes(label)).click();
const press = label => document.querySelector(`[aria-label="${label}"]`).click();
const type = (label, text) => {
  const field = document.querySelector(`[aria-label="${label}"]`);
  field.value = text;
  field.dispatchEvent(new Event('input', {bubbles: true}));
};
"""


class Tab:
    """Drives Chromium's first tab by the DevTools protocol, over its standard input and output."""

    def __init__(self, chromium):
        self.chromium, self.last_id, self.session = chromium, 0, {}
        target = self.call("Target.createTarget", url="about:blank")
        self.session = self.call("Target.attachToTarget", flatten=True, **target)

    def call(self, method, **params):
        self.last_id += 1
        request = {"id": self.last_id, "method": method, "params": params, **self.session}
        self.chromium.stdin.write(json.dumps(request).encode() + b"\0")
        self.chromium.stdin.flush()
        while True:
            message = bytearray()
            while (byte := self.chromium.stdout.read(1)) not in (b"\0", b""):
                message += byte
            reply = json.loads(message)
            if reply.get("id") == self.last_id:
                return reply.get("result", {})

    def run(self, script):
        reply = self.call("Runtime.evaluate", expression=f"{{{HELPERS}{script}}}")
        assert "exceptionDetails" not in reply, reply
        return reply.get("result", {}).get("value")

    def step(self, name, script, selector, expected):
        started = time.monotonic()
        self.run(script)
        while True:
            shown = self.run(f"window.isLeaving ? '' : texts({json.dumps(selector)})")
            seconds = time.monotonic() - started
            assert seconds < MAX_SECONDS_A_STEP, f"{name}: after {seconds:.0f} s it shows {shown!r}"
            if shown == expected:
                return print(f"{seconds:5.2f} s  {name}")
            time.sleep(0.02)


def sheet(title, top_email):
    """Each person reports to the next, so the last row decides whether any can be added."""
    lines = ["ID,Name,Email,Job title,Department,Location,Start date,Manager"]
    for n in range(1, ROWS + 1):
        email, manager = (top_email, "") if n == ROWS else (f"p{n}@x.org", f"Person {n + 1}")
        lines.append(f"P-{n},Person {n},{email},{title},Workshop,Bristol,14 Mar 2020,{manager}")
    return json.dumps("\n".join(lines))


def sum_of(added=0, updated=0, unchanged=0, rejected=0):
    piles = f"{added:,} additions, {updated:,} updates, {unchanged:,} unchanged, {rejected:,} rejects"
    return ".term", f"{piles}, 5,000 rows pasted"


def check(tab, url):
    pasted = ".found", "5,000 rows in 8 columns"
    imported = ".parcel h2", "5,018 people in the directory, No row was left behind"

    tab.step("open", f"location = '{url}'", ".headcount", "18")
    tab.step("paste", f"type('Spreadsheet rows', {sheet('Joiner', 'top at x.org')})", *pasted)
    tab.step("match", "click('Match columns')", ".outlook",
             "0 to add, 0 to update, 0 unchanged, 5000 rejected")
    tab.step("review", "click('Preview')", *sum_of(rejected=ROWS))
    tab.step("repair", "click('Use top@x.org')", ".outlook",
             "5000 of 5,000 rejects would now go through.")
    tab.step("retry", "click('Retry rejects')", *sum_of(added=ROWS))
    tab.step("import", "click('Import 5,000 rows')", *imported)
    tab.step("reload", "window.isLeaving = true; location.reload()", *imported)
    tab.step("try again", "click('Try the same rows again')", *sum_of(unchanged=ROWS))

    tab.step("go back", "click('Paste')", *pasted)
    tab.step("clear", "click('Clear')", ".found", "")
    tab.step("paste updates", f"type('Spreadsheet rows', {sheet('Turner', 'top@x.org')})", *pasted)
    tab.step("review updates", "click('Review')", *sum_of(updated=ROWS))
    tab.step("import updates", "click('Import 5,000 rows')", *imported)

    # Each row needs the email that the next one gives up, which could take a round for every row.
    shifted = "\n".join(["ID,Email"] + [f"P-{n},p{n + 1}@x.org" for n in range(1, ROWS + 1)])
    tab.step("start anew", "click('Start a new import')", ".pitch em", "second chance.")
    tab.step("paste shifted emails", f"type('Spreadsheet rows', {json.dumps(shifted)})",
             ".found", "5,000 rows in 2 columns")
    tab.step("review shifted emails", "click('Review')", *sum_of(updated=ROWS))

    # The chain of managers is turned upside down, and each row makes a loop until the next is in.
    upended = ["ID,Manager"] + [f"P-{n},P-{n - 1}" for n in range(ROWS, 1, -1)] + ["P-1,E-101"]
    upended = "\n".join(upended)
    tab.step("go back", "click('Paste')", ".found", "5,000 rows in 2 columns")
    tab.step("clear", "click('Clear')", ".found", "")
    tab.step("paste upended chain", f"type('Spreadsheet rows', {json.dumps(upended)})",
             ".found", "5,000 rows in 2 columns")
    tab.step("review upended chain", "click('Review')", *sum_of(updated=ROWS))

    # Everyone has an address of two full lines. A stray mark above them all is never closed.
    addresses = "ID,Location" + "".join(f'\nP-{n},"Flat {n}\nLeeds, LS1"' for n in range(1, ROWS + 1))
    dittos = 'ID,A,B\n1,x,"y' + '\n2,","' * ROWS
    tab.step("go back", "click('Paste')", ".found", "5,000 rows in 2 columns")
    tab.step("paste a stray mark", f"type('Spreadsheet rows', {json.dumps(dittos)})", ".found", "")
    tab.step("paste addresses", f"type('Spreadsheet rows', {json.dumps(addresses)})",
             ".run-ons h3", "5,000 rows run over several lines")
    tab.step("confirm addresses", "click('Confirm that each is one row')",
             ".run-ons [role=status]", "You’ve confirmed that each is one row.")
    tab.step("review addresses", "click('Review')", *sum_of(updated=ROWS))

    # Every ID is reused for someone else.
    strangers = "ID,Name" + "".join(f"\nP-{n},Stranger" for n in range(1, ROWS + 1))
    tab.step("go back", "click('Paste')", ".run-ons h3", "5,000 rows run over several lines")
    tab.step("paste strangers", f"type('Spreadsheet rows', {json.dumps(strangers)})",
             ".found", "5,000 rows in 2 columns")
    tab.step("review strangers", "click('Review')",
             ".strangers", "5,000 updates may be different people")

    # Every row is pasted alike. She tells them apart, repairs the second, and edits the first's line.
    alike = "ID,Name" + "\n,Al Wong" * ROWS
    tab.step("go back", "click('Paste')", ".found", "5,000 rows in 2 columns")
    tab.step("paste alike rows", f"type('Spreadsheet rows', {json.dumps(alike)})",
             ".found", "5,000 rows in 2 columns")
    tab.step("review alike rows", "click('Review')", *sum_of(rejected=ROWS))
    tab.step("tell them apart", "click('These are different people')",
             "#row-2 .alike button", "Repair them together again")
    tab.step("repair one", "type('ID in row 3', 'A-3')", ".reject.ready .number", "Row 3")
    tab.step("go back", "click('Paste')", ".found", "5,000 rows in 2 columns")
    tab.step("edit another", f"type('Spreadsheet rows', {json.dumps(alike.replace('Al', 'Bo', 1))})",
             ".found", "5,000 rows in 2 columns")
    tab.step("review them again", "click('Review')", ".reject.ready .number", "Row 3")
    assert tab.run("texts('.alert')") == "", "the browser couldn't save it all"


def open_full_list(tab, text, found):
    tab.step("paste a full list", f"type('Spreadsheet rows', {json.dumps(text)})", ".found", found)
    tab.step("match", "click('Match columns')", "h1", "How should these rows be read?")
    tab.step("say that it's everyone", "press('Everyone')", ".choice:has([name=scope]:checked) strong",
             "Everyone")


def check_leavers(tab):
    """Starts with the sample and a chain of 5,000 people, each of whom reports to the next."""
    button = ".actions .primary"
    tab.step("go back", "click('Paste')", ".found", "5,000 rows in 2 columns")
    tab.step("clear", "click('Clear')", "dialog h2", "Discard your repairs?")
    tab.step("discard", "click('Discard them')", ".found", "")
    open_full_list(tab, "ID,Name\nP-1,Person 1", "1 row in 2 columns")
    tab.step("list the missing", "click('Preview')", "#missing-title .badge", "5,017")
    tab.step("search them", "type('Search the missing', 'p4321@')", ".missing .name", "Person 4321")
    tab.step("tick one", "press('Person 4321 (P-4321) leaves')",
             ".moves li", "Person 4320 (P-4320) moves up to Person 4322 (P-4322).")
    tab.step("tick all", "click('Tick all')", button, "Import 1 row, and 5,017 people leave")
    tab.step("untick one", "press('Person 4321 (P-4321) leaves')",
             button, "Import 1 row, and 5,016 people leave")
    tab.step("see the move", "click('1 update')", ".changes ins", "Person 4321 (P-4321)")
    tab.step("reload", "window.isLeaving = true; location.reload()",
             button, "Import 1 row, and 5,016 people leave")
    tab.step("ask", "click('5,016 people leave')", "dialog h2", "Let 5,016 of 5,018 people leave?")
    tab.step("let them leave", "click('Let them leave')", ".headcount, .count.leavers", "2, 5,016 leavers")
    tab.step("download them", "click('Download leavers.csv')", ".headcount", "2")
    tab.step("go back", "click('Paste')", ".found", "1 row in 2 columns")
    for found in ["2 rows in 2 columns", "1 row in 2 columns"]:
        tab.step("switch the header", "document.querySelector('.found + label input').click()", ".found", found)
    tab.step("take away again", "click('Take away')", ".count.leavers", "5,016 leavers")
    tab.step("undo", "click('Undo this import')", ".headcount", "5,018")

    # Everyone has a new ID, and reports to an old one. Half of them keep their names.
    lines = [f"Q-{n},{'Person' if n % 2 else 'Other'} {n},P-{n // 2 * 2 or 2}" for n in range(1, ROWS + 1)]
    tab.step("go back", "click('Paste')", ".found", "1 row in 2 columns")
    tab.step("clear", "click('Clear')", ".found", "")
    open_full_list(tab, "\n".join(["ID,Name,Manager"] + lines), "5,000 rows in 3 columns")
    tab.step("mark the missing", "click('Preview')",
             ".ticked", "0 ticked to leave. “Tick all” skips 2,500 who may be in a row.")
    tab.step("tick the managers", "click('Tick all')", *sum_of(rejected=ROWS))
    tab.step("untick one", "press('Ingrid Halvorsen (E-101) leaves')",
             button, "Import, and 2,517 people leave")
    tab.step("ask", "click('2,517 people leave')", "dialog h2", "Let 2,517 of 5,018 people leave?")
    tab.step("let them leave", "click('Let them leave')",
             ".parcel h2", "2,501 people in the directory, 5,000 rows still fail, 2,517 people have left")
    tab.step("download rejects", "click('Download rejects.csv')", ".headcount", "2,501")
    tab.step("keep repairing", "click('Keep repairing')", ".cause h2", "Manager is leaving 5,000")
    tab.step("take an offer", "document.querySelector('#row-2 .fix').click()",
             ".outlook", "3 of 5,000 rejects would now go through.")

    # One leaver has 5,000 reports.
    flat = "ID,Name,Manager" + "".join(f"\nF-{n},Flat {n},E-101" for n in range(1, ROWS + 1))
    tab.step("go back", "click('Paste')", ".found", "5,000 rows in 3 columns")
    tab.step("paste a flat firm", f"type('Spreadsheet rows', {json.dumps(flat)})",
             ".found", "5,000 rows in 3 columns")
    tab.step("review it", "click('Review')", *sum_of(added=ROWS))
    tab.step("import it", "click('Import 5,000 rows')", ".parcel h2",
             "7,501 people in the directory, No row was left behind, 2,517 people have left")
    tab.step("start anew", "click('Start a new import')", ".pitch em", "second chance.")
    open_full_list(tab, "ID,Name\nF-1,Flat 1", "1 row in 2 columns")
    tab.step("list the missing", "click('Preview')", "#missing-title .badge", "7,500")
    tab.step("tick their manager", "press('Ingrid Halvorsen (E-101) leaves')",
             ".moves li[aria-posinset='1']", "Flat 1 (F-1) is left with no manager.")
    assert tab.run("texts('.alert, .toast')") == "", "the browser couldn't save it all"


def check_zeros(tab):
    """Loads a chain of 5,000 people whose IDs have zeros, and then lists that have lost them."""
    def chain(width, title):
        lines = [f"{n:0{width}},Person {n},p{n}@x.org,{title},{n + 1:0{width}}" for n in range(1, ROWS)]
        return "\n".join(["ID,Name,Email,Title,Manager"] + lines + [f"{ROWS:0{width}},Top,top@x.org,{title},"])

    tab.step("start afresh", "localStorage.clear(); window.isLeaving = true; location.reload()",
             ".headcount", "18")
    tab.step("paste padded IDs", f"type('Spreadsheet rows', {json.dumps(chain(6, 'Joiner'))})",
             ".found", "5,000 rows in 5 columns")
    tab.step("review them", "click('Review')", *sum_of(added=ROWS))
    tab.step("import them", "click('Import 5,000 rows')", ".headcount", "5,018")
    tab.step("start anew", "click('Start a new import')", ".pitch em", "second chance.")
    open_full_list(tab, chain(1, "Joiner"), "5,000 rows in 5 columns")
    assert tab.run("texts('.choice:has([name=key]:checked) small')") == "Recognizes 5,000 rows."
    tab.step("review without zeros", "click('Preview')", *sum_of(unchanged=ROWS))
    assert tab.run("texts('#missing-title .badge')") == "18"
    tab.step("go back", "click('Paste')", ".found", "5,000 rows in 5 columns")
    tab.step("paste updates", f"type('Spreadsheet rows', {json.dumps(chain(1, 'Turner'))})",
             ".found", "5,000 rows in 5 columns")
    tab.step("match", "click('Match columns')", "h1", "How should these rows be read?")
    tab.step("match by email", "document.querySelectorAll('[name=key]')[1].click()",
             ".choice:has([name=key]:checked) strong", "Email")
    tab.step("review by email", "click('Preview')", *sum_of(updated=ROWS))
    tab.step("import by email", "click('Import 5,000 rows')", ".parcel h2",
             "5,018 people in the directory, No row was left behind")
    assert tab.run("JSON.parse(localStorage.directory).people.filter(it => it.id.length == 6).length") == ROWS


def check_repairs(tab):
    """Takes a padded file of 5,000 rejects, and then 5,000 rows that could all be one person."""
    padded = "Source row,Why it failed,ID,Name,Title," + "".join(
        f"\n{n},,R-{n},Person {n},Buyer, Timber" for n in range(ROWS))
    alike = "ID,Name" + "\n,Omar Haddad" * ROWS

    tab.step("start anew", "click('Start a new import')", ".pitch em", "second chance.")
    tab.step("paste padded rejects", f"type('Spreadsheet rows', {json.dumps(padded)})",
             ".found", "5,000 rows in 5 columns")
    tab.step("review them", "click('Review')", ".cause h2", "Too many cells 5,000")
    tab.step("go back", "click('Paste')", ".found", "5,000 rows in 5 columns")
    tab.step("paste alike rows", f"type('Spreadsheet rows', {json.dumps(alike)})",
             ".found", "5,000 rows in 2 columns")
    tab.step("review them", "click('Review')", *sum_of(rejected=ROWS))
    tab.step("tell them apart", "click('These are different people')",
             "#row-2 .alike button", "Repair them together again")
    tab.step("say who one is", "click('It’s Omar Haddad')", ".reject.ready .number, .fix", "Row 11")
    tab.step("go back", "click('Paste')", ".found", "5,000 rows in 2 columns")
    tab.step("empty the box", "type('Spreadsheet rows', '')", ".found", "")
    tab.step("try the sample", "click('Try a messy sample')", "dialog h2", "Discard your repairs?")


class QuietHandler(http.server.SimpleHTTPRequestHandler):
    def log_message(self, *_):
        pass


def main():
    signal.signal(signal.SIGALRM, lambda *_: sys.exit("The page has stopped answering."))
    signal.alarm(120)
    handler = functools.partial(QuietHandler, directory=os.environ["SITE"])
    server = http.server.ThreadingHTTPServer(("127.0.0.1", 0), handler)
    threading.Thread(target=server.serve_forever, daemon=True).start()

    with tempfile.TemporaryDirectory(ignore_cleanup_errors=True) as profile:
        program = os.environ.get("CHROME_PATH") or shutil.which("chromium") or "google-chrome"
        flags = ["--headless", "--remote-debugging-pipe", f"--user-data-dir={profile}"]
        if os.geteuid() == 0:
            flags.append("--no-sandbox")  # Chromium has none for root, in the page tests either.

        # Chromium talks on descriptors 3 and 4, and quits when they're closed.
        command = ["sh", "-c", 'exec "$@" 3<&0 4>&1 >/dev/null 2>&1', "sh", program, *flags]
        with subprocess.Popen(command, stdin=subprocess.PIPE, stdout=subprocess.PIPE) as chromium:
            try:
                tab = Tab(chromium)
                tab.call("Page.setDownloadBehavior", behavior="deny")
                check(tab, f"http://127.0.0.1:{server.server_port}/")
                check_leavers(tab)
                check_zeros(tab)
                check_repairs(tab)
            finally:
                chromium.terminate()


main()
