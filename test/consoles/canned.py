"""A console that draws the pictures in its argument, where each follows the statements that give it, behind >."""
import sys

pictures = {}
for entry in sys.argv[1].strip("\n").split("\n\n"):
    lines = entry.split("\n")
    for line in lines:
        if line.startswith("> "):
            pictures[line[2:]] = [row for row in lines if not row.startswith("> ")]

last, number = ["0"], 1
while True:
    try:
        line = input(f"{number}: ").strip().rstrip(";")
    except EOFError:
        break
    number += 1
    if line != "%":
        last = [line] if line.isdigit() else pictures.get(line, ["***** unknown"])
    print("\n".join(last))
