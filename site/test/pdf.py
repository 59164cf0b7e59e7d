"""Reads the text on each sheet of a PDF that Chromium wrote. It isn't meant for any other PDF."""
import re
import zlib


def read_sheets(pdf):
    """Returns each sheet's text. It has no spaces, since a line break needn't leave one."""
    objects = dict(re.findall(rb"(\d+) 0 obj\n(.*?)\nendobj", pdf, re.S))
    pages = [body for body in objects.values() if re.match(rb"<</Type /Page\s", body)]
    return ["".join(text_on(page, objects).split()) for page in pages]


def text_on(page, objects):
    fonts = {
        name: letters_of(objects[number], objects)
        for name, number in re.findall(rb"/(F\d+) (\d+) 0 R", page)
    }

    text = ""
    drawing = stream_at(b"Contents", page, objects)
    for font, glyphs in re.findall(rb"/(F\d+) [\d.]+ Tf|<([0-9A-F]+)> Tj", drawing):
        if font:
            digits, letters = fonts[font]
        for at in range(0, len(glyphs), digits):
            text += letters.get(int(glyphs[at : at + digits], 16), "?")

    # A ligature is one glyph.
    return text.replace("ﬁ", "fi").replace("ﬂ", "fl")


def stream_at(key, holder, objects):
    body = objects[re.search(rb"/%s (\d+) 0 R" % key, holder)[1]]
    return zlib.decompressobj().decompress(body.split(b"stream\n", 1)[1])


def letters_of(font, objects):
    """Returns how many hex digits name one of the font's glyphs, and the letters of each."""
    table = stream_at(b"ToUnicode", font, objects).decode()
    letters = {}
    for section in re.findall(r"beginbfchar(.*?)endbfchar", table, re.S):
        for glyph, code in re.findall(r"<(\w+)> <(\w+)>", section):
            letters[int(glyph, 16)] = bytes.fromhex(code).decode("utf-16-be")

    for section in re.findall(r"beginbfrange(.*?)endbfrange", table, re.S):
        for row in re.findall(r"<(\w+)> <(\w+)> <(\w+)>", section):
            first, last, code = (int(number, 16) for number in row)
            letters.update({first + i: chr(code + i) for i in range(last - first + 1)})

    return (2 if b"/Type3" in font else 4), letters
