# Reads the text in a PDF that Chromium has printed. It knows only the few operators that Chromium uses.
import re, zlib


def pages(pdf):
    objects = {int(number): body for number, body in re.findall(rb"(?ms)^(\d+) 0 obj\b(.*?)^endobj", pdf)}

    def stream(holder, name):
        head, data = objects[int(re.search(name + rb" (\d+) 0 R", holder)[1])].split(b"stream\n", 1)
        return (zlib.decompressobj().decompress(data) if b"/FlateDecode" in head else data).decode("latin-1")

    for page in objects.values():
        if re.search(rb"/Type /Page\b", page):
            fonts = re.findall(rb"/(F\d+) (\d+) 0 R", page)
            letters = {name.decode(): letters_in(stream(objects[int(number)], b"/ToUnicode")) for name, number in fonts}
            yield text_in(stream(page, b"/Contents"), letters)


# Returns the letter that each of a font's codes stands for.
def letters_in(table):
    letters = {}
    for first, last, letter in re.findall(r"(?m)^<(\w+)> (?:<(\w+)> )?<(\w{4})\w*>$", table.split("endcodespacerange")[1]):
        for offset in range(int(last or first, 16) - int(first, 16) + 1):
            letters[f"{int(first, 16) + offset:0{len(first)}X}"] = chr(int(letter, 16) + offset)
    return letters


def text_in(contents, letters):
    text = ""
    for font, codes, is_end in re.findall(r"/(F\d+) [\d.]+ Tf|<(\w+)> Tj|\b(ET)\b", contents):
        if font:
            in_font = letters[font]
            width = len(next(iter(in_font)))
        elif codes:
            text += "".join(in_font.get(codes[at : at + width], "?") for at in range(0, len(codes), width))
        elif is_end:
            text += " "
    return " ".join(text.split())
