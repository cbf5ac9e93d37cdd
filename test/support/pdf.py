"""Reads the tagged PDFs that Chromium prints, and no others."""
import re
import zlib


def references(text):
    return re.findall(rb"(\d+) 0 R", text)


class Pdf:
    def __init__(self, contents):
        self.objects = dict(re.findall(rb"(?ms)^(\d+) 0 obj\n(.*?)\nendobj$", contents))
        self.pages = [it for it in self.objects.values() if it.startswith(b"<</Type /Page\n")]

    def stream(self, owner, key):
        body = self.objects[re.search(key + rb" (\d+) 0 R", owner)[1]]
        header, data = body.split(b"stream\n", 1)
        return (zlib.decompress(data) if b"/FlateDecode" in header else data).decode("latin-1")

    def letters(self, font):
        """Each glyph's text, by its number."""
        letters, table = {}, self.stream(self.objects[font], b"/ToUnicode")
        for part in re.findall(r"(?s)beginbfchar(.*?)endbfchar", table):
            for glyph, text in re.findall(r"<(\w+)> <(\w+)>", part):
                letters[int(glyph, 16)] = bytes.fromhex(text).decode("utf-16-be")
        for part in re.findall(r"(?s)beginbfrange(.*?)endbfrange", table):
            for row in re.findall(r"<(\w+)> <(\w+)> <(\w+)>", part):
                first, last, start = (int(it, 16) for it in row)
                letters |= {glyph: chr(start + glyph - first) for glyph in range(first, last + 1)}
        return letters

    def lines(self):
        """Each piece of text that's printed on one line."""
        for page in self.pages:
            fonts = {name.decode(): self.letters(it) for name, it in re.findall(rb"/(F\d+) (\d+) 0 R", page)}
            for block in re.findall(r"(?ms)^BT$(.*?)^ET$", self.stream(page, b"/Contents")):
                line = ""
                for font, glyphs in re.findall(r"/(F\d+) \S+ Tf|<(\w+)> Tj", block):
                    letters = fonts[font] if font else letters
                    line += "".join(letters[int(it, 16)] for it in re.findall("....", glyphs))
                yield line

    def pages_of_rows(self):
        """For each table's row that isn't a heading, the pages that it's on."""
        for row in self.objects.values():
            if b"/S /TR\n" in row and any(b"/S /TD\n" in it for it in self.children(row)):
                yield self.pages_of(row)

    def children(self, element):
        named = references(element.split(b"/K ", 1)[1]) if b"/K " in element else []
        return [self.objects[it] for it in named if b"/StructElem" in self.objects[it][:20]]

    def pages_of(self, element):
        return set(re.findall(rb"/Pg (\d+)", element)).union(*map(self.pages_of, self.children(element)))
