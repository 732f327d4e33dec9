# The Clever Guesser

A full-screen editor for multiple-choice tests, with a built-in student who knows nothing and tries
to pass from the wording alone. It highlights the clues that worked for him, updates his expected
score as you rewrite, and exports shuffled papers with answer keys.

    stet build
    cp examples/academy.txt quiz.txt
    tmp/main quiz.txt

The file is created if it's new, and saves itself as you type. `--pass 80` changes the pass mark
from 70%, and `--out FOLDER` changes where papers go from `papers`.

## Writing a test

    # Week 3 Quiz

    1. A wooden door can be forced with an
    A. pike pole
    *B. axe
    C. hose strap

    // This is a note, and isn't printed.
    2. Which of these cut? Select all that apply.
    *saw
    rope
    *bolt cutters

Star a choice at its start or its end. The title, numbers and letters are optional, and an indented
line continues a lettered choice.

| Key | What it does |
|-|-|
| Tab, Shift-Tab | Go to the next or previous question |
| Ctrl-F | Go to the next question that has a problem or a giveaway |
| Ctrl-T | Star or unstar this choice |
| Ctrl-G | Show all his notes on this question |
| Ctrl-E | Export papers and keys, as text files in a new folder such as `papers/set-1` |
| Ctrl-Z, Ctrl-R | Undo, redo |
| Ctrl-S, Ctrl-Q | Save now, save and quit |
| F1 | Help |

He notices the longest choice, a word echoed from the question, a telltale "a" or "an", wording from
another question, absolutes such as "never", hedges such as "usually", choices such as "All of the
above", and the highest and lowest numbers. Clues that worked are highlighted, and the current
question's other clues are underlined. He only knows English.

The margin shows his chance on each question, `!` on a line that has to be fixed before an export,
and `pin` on a choice that shuffling leaves in place. If it misses a choice that refers to another,
put `// keep order` under that question. `// keep question order` stops the questions from moving.

## What's proved
These are about the questions once they've been read from your text.

- He guesses the same on any two tests with the same wording, wherever the stars are.
- If he leans toward one choice more than another, one of the two has a clue that says so, and that
  clue marks a part of it. That a clue's marks aren't empty is checked on every call.
- A shuffled paper has every question once. Each question has each of its choices once, with its
  own words and star, and its key is exactly the starred positions.
- A choice that's found to refer to others keeps its letter, and so does each choice that it names.
  No choice moves past "All of the above". Finding those references is only tested.

## What's only tested
- Reading the text, including that a typed star doesn't end up in the wording that he sees.
- Finding each clue and highlighting the right words, and turning his leanings into percentages.
- The printed papers and keys, which a test reads back and compares with what was typed.
- That correct letters are as even as the pins allow, against a search of every arrangement.
- Editing, saving and exporting, including signals, a full disk, a power cut during an export, and
  another program changing the file.

A key takes about 3 ms on a test of 100 questions, 30 ms on 1,000 and 150 ms on 5,000.
