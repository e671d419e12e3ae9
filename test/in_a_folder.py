#!/usr/bin/env python3
"""Serves the built site from a folder, and uses it in Chromium.

A page test can't do this, since it always serves the site from the top.
"""
from chromium_tab import serving


def walk_through(tab, origin, page):
    tab.call("Storage.clearDataForOrigin", origin=origin, storageTypes="local_storage")
    tab.call("Page.navigate", url=origin + page)
    tab.shows(page, ".reports li", 15)
    tab.click(".action-bar .primary")
    tab.shows(page + "?report=4", ".reports li", 12)
    tab.click("nav a:nth-child(2)")
    tab.shows(page + "?screen=stores", ".door", 6)
    tab.reload()
    tab.shows(page + "?screen=stores", ".door", 6)
    tab.click('[aria-label="Edit Northgate"]')
    tab.shows(page + "?screen=stores&store=Northgate", ".door", 1)
    tab.run("history.back()")
    tab.shows(page + "?screen=stores", ".door", 6)
    tab.click("nav a:nth-child(3)")
    tab.shows(page + "?screen=sales", ".drop-zone", 1)
    tab.click("nav a:nth-child(1)")
    tab.shows(page, ".reports li", 12)


with serving(["hours", "our shop/hours"]) as (tab, origin):
    for page in ["/hours/", "/our%20shop/hours/index.html"]:
        walk_through(tab, origin, page)
