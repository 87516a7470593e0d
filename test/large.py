#!/usr/bin/env python3
"""Runs the built program on inputs far larger than anyone would draw by hand."""
import os
import subprocess


def run(*arguments, code):
    command = [os.environ["PROGRAM"], *arguments]
    done = subprocess.run(command, capture_output=True, encoding="utf-8")
    assert done.returncode == code, (arguments, done.returncode, done.stderr)
    return done.stdout.splitlines()


def save(name, lines):
    with open(name, "w", encoding="utf-8") as file:
        file.write("\n".join(lines))


def quote(cell):
    return '"' + cell.replace('"', '""') + '"'


def many_sentences(label):
    return f"+-{label}-+\nv   |\nx   y\n===\n" * 50_000


def chain(label):
    """One sentence of 50,000 lines, in which each word depends on the next."""
    middle = f"[1]+ +-{label}-[1]\n   | v\n   mid\n\n"
    return f"+-{label}-[1]\nv\nfirst\n\n" + middle * 49_998 + "[1]+\n   |\n   last\n"


def fan(label, count=1_000):
    """One word with 1,000 dependents, so that its arcs nest 1,000 deep."""
    rows = [
        "|" * row + f"+-{label}" + "-" * (count - row + 2 * (count - row - 1)) + "+" + " |" * row
        for row in range(count)
    ]
    feet = "|" * count + "   " + "v " * count
    words = "h".ljust(count + 3) + "d " * count
    return "\n".join(rows + [feet, words])


for make, table_lines, disputed_arcs in [
    (many_sentences, 4 * 50_000 - 1, 50_000),
    (chain, 50_001, 49_999),
    (fan, 1_002, 1_000),
]:
    for label in "ab":
        with open(label, "w") as file:
            file.write(make(label))

    assert len(run("table", "a", code=0)) == table_lines
    assert run("compare", "a", "a", code=0)[-1].startswith("No disagreements")
    for width in ["80", "2000", "9223372036854775807"]:
        report = run("compare", "a", "b", "--width", width, code=1)
        assert sum(line.count("A:a B:b") for line in report) == disputed_arcs

    # Each goes to a list, from that to a drawing, and back to the same list.
    listed = run("conllu", "a", code=0)
    save("list", listed)
    assert run("compare", "a", "list", code=0)[-1].startswith("No disagreements")
    save("quoted", ["\t".join(map(quote, line.split("\t"))) for line in listed])
    assert run("conllu", "quoted", code=0) == listed
    for look in [["--width", "1"], ["--ascii"], ["--width", "9223372036854775807"]]:
        save("drawn", run("draw", "list", *look, code=0))
        assert run("conllu", "drawn", code=0) == listed

# A cycle through 50,000 words is refused.
save("ring", [f"{word}\tw\t{word % 50_000 + 1}\ta" for word in range(1, 50_001)])
assert run("draw", "ring", code=2) == []

# A word of a million quotation marks is read, and written again.
line = "\t".join(["1", quote('"' * 1_000_000), "_", "_", "_", "_", "0", "root", "_", "_"])
save("marks", [line])
assert run("conllu", "marks", code=0) == [line, ""]

# A comment of a million quoted cells loses its quotes, and a long word keeps what's invisible in it.
word = "\u200d" + "\u1837\u180e" * 500_000 + "\u1820"
line = "\t".join(["1", word, "_", "_", "_", "_", "0", "root", "_", "_"])
save("sheet", ['"#"' + '\t"a"' * 1_000_000, line] + ['""\t""\t""\t""'] * 1_000_000)
assert run("conllu", "sheet", code=0) == ["#" + "\ta" * 1_000_000, line, ""]
assert run("draw", "sheet", code=0)[-1] == word
