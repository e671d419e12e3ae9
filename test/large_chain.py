#!/usr/bin/env python3
"""Times a load of 100 stores and 1,000 changes in Chromium, and then tries one that can't fit.

A page test can't do this, since its clock and its full storage are simulated.
"""
import datetime, json, time
from chromium_tab import serving

HEADER = "store,counter,kind,days,first,last,opens,closes"
PLACES = [f"Store {n},{counter},usual,,,,9:00,21:00" for n in range(100) for counter in ["", "Pharmacy"]]
DAYS = [datetime.date.today() + datetime.timedelta(days=30 * n + 5) for n in range(10)]
HOLIDAYS = [f"*,,once,,{day},,closed," for day in DAYS]


def choose(tab, rows):
    tab.run(f"""{{
        const files = new DataTransfer(), field = document.querySelector('input[type=file]');
        files.items.add(new File([{json.dumps(chr(10).join([HEADER, *rows]))}], 'hours.csv'));
        field.files = files.files;
        field.dispatchEvent(new Event('change', {{ bubbles: true }}));
    }}""")


def press(tab, label):
    button = f"[...document.querySelectorAll('button')].find(it => it.textContent == '{label}')"
    tab.expect(f"{button} !== undefined", True)
    tab.run(f"{button}.click()")


def has(tab, selector, count):
    tab.expect(f"document.querySelectorAll('{selector}').length", count)


def timed(tab, what, step, selector, count):
    start = time.monotonic()
    step()
    has(tab, selector, count)
    tab.run("document.body.offsetHeight")  # This waits for the layout.
    taken = time.monotonic() - start
    print(f"{what} took {taken:.2f} s")
    assert taken < 3, f"{what} took {taken:.2f} s"


with serving(["hours"]) as (tab, origin):
    tab.call("Page.navigate", url=origin + "/hours/?screen=sales")
    press(tab, "Start with no stores")
    press(tab, "Erase and start over")
    has(tab, ".spreadsheet", 1)
    timed(tab, "The preview", lambda: choose(tab, PLACES + HOLIDAYS), ".changes > li", 10)
    timed(tab, "The load", lambda: press(tab, "Load it"), ".door .notice", 2000)
    timed(tab, "A second preview", lambda: choose(tab, PLACES + HOLIDAYS), ".changes > li", 10)
    press(tab, "Cancel")
    press(tab, "Withdraw")
    timed(tab, "The withdrawal", lambda: press(tab, "Withdraw it"), ".door .notice", 0)

    # This leaves room for the places that are there, but not for 1,000 changes.
    tab.run("for (let n = 0; ; n++) localStorage.setItem('filler' + n, 'x'.repeat(50000))")
    choose(tab, HOLIDAYS)
    press(tab, "Load it")
    tab.expect("document.querySelector('.load [role=alert]')?.textContent.includes('no room')", True)
    has(tab, ".door .notice, .loads li", 0)
    tab.reload()
    has(tab, ".door", 100)
    has(tab, ".door .notice, .loads li", 0)
