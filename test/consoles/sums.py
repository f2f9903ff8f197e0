"""A console that does sums, and remembers names and numbered lines. Each NAME=VALUE argument sets a habit."""
import os
import re
import signal
import sys
import time

habits = {
    "prompt": "#: ",  # Here and in the label, # is the line's number.
    "label": "",
    "last": "%",  # The name of the last answer.
    "overflow": "",  # It may "cut" or "wrap" a line that's wider than its width.
    "width": "now",  # That's the window's width "now" or "before_prompt", or a number of its own.
    "keeps_ctrl_c": "",  # If set, a Ctrl-C that `late` ignored abandons the next statement.
    "readline": "",  # If set, it resets its terminal and reads each line with GNU readline.
}
for argument in sys.argv[1:]:
    name, _, value = argument.partition("=")
    assert name in habits, name
    habits[name] = value

values = {habits["last"]: 0}
has_ctrl_c = False


def hang():
    time.sleep(60)


def chat():
    print("trying parts\n   trying a substitution\n", flush=True)
    hang()


def hang_with(handler):
    signal.signal(signal.SIGINT, handler)
    hang()


def nap():
    time.sleep(0.3)
    return 1


def finish_late():
    global has_ctrl_c
    pressed = []
    signal.signal(signal.SIGINT, lambda *_: pressed.append(True))
    while not pressed:
        time.sleep(0.05)
    signal.signal(signal.SIGINT, signal.default_int_handler)
    has_ctrl_c = bool(habits["keeps_ctrl_c"])
    return 777


def leave():
    print("Goodbye")
    sys.exit()


# Each returns its answer, or None to leave the last answer alone.
COMMANDS = {
    "quiet": lambda: None,
    "help": lambda: print("See the manual."),
    "quit": leave,
    "nap": nap,
    "spin": hang,
    "chat": chat,
    "ask": lambda: input("Is a positive, negative or zero? "),
    "fragile": lambda: hang_with(signal.SIG_DFL),  # Ctrl-C ends the console.
    "deaf": lambda: hang_with(signal.SIG_IGN),
    "late": finish_late,  # It finishes just after Ctrl-C, in spite of it.
    "quoted": lambda: "spin",  # It hangs when its answer is typed back.
}


def work_out(formula):
    """A number straight before a name multiplies it. What isn't a sum is its own answer."""
    text = re.sub(r"(?<![%\w])(\d+)(?=[%a-z])", r"\1*", formula)
    text = re.sub(r"[%a-z][%\w]*", lambda name: str(values.get(name[0], name[0])), text)
    try:
        return eval(text.replace("^", "**"), {})
    except (NameError, SyntaxError):
        return text


def draw(value, label, width_before_prompt):
    if value == "huge":  # This answer takes too long to draw.
        hang()
    text = label + (f"{value:.2f}" if isinstance(value, float) else str(value))
    windows = {"now": os.get_terminal_size().columns, "before_prompt": width_before_prompt}
    width = windows.get(habits["width"]) or int(habits["width"])
    rows = [text[at:at + width] for at in range(0, len(text), width)]
    print({"": text, "cut": rows[0], "wrap": "\n".join(rows)}[habits["overflow"]])


def take_turn(number):
    global has_ctrl_c
    prompt, label = (habits[key].replace("#", str(number)) for key in ("prompt", "label"))
    if habits["readline"]:
        os.system("stty sane")
    width_before_prompt = os.get_terminal_size().columns
    name, _, formula = (part.strip() for part in input(prompt).strip().rstrip(";").rpartition(":"))
    if has_ctrl_c:
        has_ctrl_c = False
        print("Interrupted")
        return

    value = COMMANDS[formula]() if formula in COMMANDS else work_out(formula)
    if value is not None:
        for key in (name, habits["last"], prompt.strip("() "), label.strip("() ")):
            values[key] = value
        draw(value, label, width_before_prompt)


if habits["readline"]:
    import readline  # Importing it is what makes input() use it.

signal.signal(signal.SIGINT, signal.default_int_handler)
number = 0
while True:
    number += 1
    try:
        take_turn(number)
    except ZeroDivisionError:
        print("Division by zero")
    except KeyboardInterrupt:
        print("\nInterrupted")
    except EOFError:
        break
