"""Reads the text of a PDF that Chromium printed. It knows no other program's."""
import re
import unicodedata
import zlib


def read_pages(pdf):
    """For each page, its runs of text, from the top down."""
    objects = dict(re.findall(rb"(\d+) 0 obj\n(.*?)\nendobj\n", pdf, re.S))

    def stream(key, owner):
        body = objects[re.search(key + rb" (\d+) 0 R", owner)[1]]
        packed = body.split(b" stream\n", 1)[1]
        return zlib.decompressobj().decompress(packed).decode() if b"/FlateDecode" in body else ""

    pages = []
    for page in objects.values():
        if page.startswith(b"<</Type /Page\n"):
            fonts = {
                name.decode(): read_glyphs(stream(b"/ToUnicode", objects[number]))
                for name, number in re.findall(rb"/(F\d+) (\d+) 0 R", page)
            }
            pages.append(read_runs(stream(b"/Contents", page), fonts))
    return pages


def read_glyphs(table):
    glyphs = {}
    for line in table.split("endcodespacerange")[1].splitlines():
        match re.findall(r"<(\w+)>", line):
            case [glyph, text]:
                glyphs[int(glyph, 16)] = bytes.fromhex(text).decode("utf-16-be")
            case [first, last, start]:
                for step in range(int(last, 16) - int(first, 16) + 1):
                    glyphs[int(first, 16) + step] = chr(int(start, 16) + step)
    return glyphs


def read_runs(content, fonts):
    # Nothing is rotated, so a transform is just a scale and a shift up the page.
    transforms, runs = [(1.0, 0.0)], []
    for line in content.splitlines():
        scale, shift = transforms[-1]
        match line.split():
            case ["q"]:
                transforms.append((scale, shift))
            case ["Q"]:
                transforms.pop()
            case [_, _, _, stretch, _, y, "cm"]:
                transforms[-1] = (scale * float(stretch), shift + scale * float(y))
            case [name, _, "Tf"]:
                glyphs = fonts[name[1:]]
            case [*_, y, "Tm"]:
                runs.append([-round(shift + scale * float(y)), ""])
            case [*_, codes, "Tj"]:
                runs[-1][1] += "".join(glyphs[int(it, 16)] for it in re.findall(r"\w{4}", codes))

    # This spells out a ligature, such as the "fl" in Sunfleck.
    runs.sort(key=lambda run: run[0])
    return [unicodedata.normalize("NFKC", text).strip() for _, text in runs]
