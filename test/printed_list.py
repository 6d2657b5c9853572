#!/usr/bin/env python3
# Presses Print on a cut list in Chromium, and reads the paper. A page test can only turn on the print
# styles, and DevTools' printToPDF doesn't go through the button, so neither shows what a steward gets.
import pathlib, random, re, tempfile, time
from helpers import pdf_text
from helpers.page import show, signed_in_tab
from helpers.server import call, pieces, serving

OFFER = {"metal": "Steel", "plate": {"width": 1000, "height": 500, "gap": 5}, "price": 200, "fee": 0}


def locked_sheet(orders, note=""):
    sheet_id = call("steward/open_sheet", terms={**OFFER, "target": 1, "note": ""})
    for wanted in orders:
        call("orders/place", sheet_id=sheet_id, seen=OFFER, wanted=wanted, label="Shim", note=note)
    call("steward/set_stage", id=sheet_id, seen=call("sheets/one", id=sheet_id)["revision"], stage="locked")
    return sheet_id


# Returns the mark and the place on each line of the paper. `scrolled` is from 0 at the top to 1 at the end.
def printed_lines(sheet_id, scrolled, window=(1280, 900)):
    tab.send("Emulation.setDeviceMetricsOverride", width=window[0], height=window[1], deviceScaleFactor=1, mobile=False)
    show(tab, f"/sheets/{sheet_id}/cut-list", "tbody td")

    # A list that draws its rows as they come into view needs a few tries to get there.
    for _ in range(5):
        tab.run("part => scrollTo(0, part * document.documentElement.scrollHeight)", scrolled)
        time.sleep(0.2)

    tab.run("() => { setTimeout(() => [...document.querySelectorAll('button')].find(it => it.textContent == 'Print').click()) }")
    lines = re.findall(r"(\d+\.\d+) Admin Shim .*? mm (?:Turned )?([\d.]+) mm ([\d.]+) mm", " ".join(pdf_text.pages(next_pdf())))
    return [(mark, float(left), float(top)) for mark, left, top in lines]


def next_pdf():
    for _ in range(1200):
        for file in pathlib.Path(tray).glob("*.pdf"):
            if (pdf := file.read_bytes()).rstrip().endswith(b"%%EOF"):
                file.unlink()
                return pdf
        time.sleep(0.1)
    raise SystemExit("nothing was printed")


with serving(), tempfile.TemporaryDirectory() as tray, signed_in_tab(print_to=tray) as tab:
    # Forty 20 × 20 go in a row, 25 mm apart.
    for orders, scrolled in [(2, 0), (10, 1)]:
        lines = printed_lines(locked_sheet([pieces(20, 20, 50)] * orders), scrolled)
        expected = [(f"{i // 40 + 1}.{i % 40 + 1}", i % 40 * 25, i // 40 * 25) for i in range(orders * 50)]
        assert lines == expected, f"the paper has {len(lines)} lines for {len(expected)} pieces"

    # Whatever the pieces, the window and the scrolling, the paper has each piece once, under its own mark.
    for seed in range(6):
        draw = random.Random(seed)
        orders = [pieces(draw.randint(1, 25), draw.randint(1, 25), draw.randint(1, 50), may_turn=True) for _ in range(draw.randint(0, 9))]
        sheet_id = locked_sheet([pieces(100, 50)] + orders, note="Deburr it. " * draw.choice([0, 1, 10]))
        lines = printed_lines(sheet_id, draw.random(), window=(draw.choice([390, 800, 1920]), draw.randint(400, 1200)))
        places = [(it["left"], it["top"]) for order in call("sheets/one", id=sheet_id)["orders"] for it in order["places"]]
        assert sorted(line[1:] for line in lines) == sorted(places), f"seed {seed}: {len(lines)} lines for {len(places)} pieces"
        assert len({mark for mark, _, _ in lines}) == len(places), f"seed {seed}: a mark is used twice"
