# The Clever Guesser

A full-screen editor for multiple-choice tests, with a built-in student who knows nothing and tries
to pass from the wording alone. It highlights the clues that worked for him, updates his expected
score as you rewrite, and exports shuffled papers with answer keys.

    stet build
    cp examples/academy.txt quiz.txt
    tmp/main quiz.txt

The file is created if it's new, and saves itself as you type. `--pass 80` changes the pass mark
from 70%, and `--out FOLDER` changes where papers go from `papers`.

## Writing a test

    # Week 3 Quiz

    1. A wooden door can be forced with an
    A. pike pole
    *B. axe
    C. hose strap

    // This is a note, and isn't printed.
    2. Which of these cut? Select all that apply.
    *saw
    rope
    *bolt cutters

Star a choice at its start or its end. The title, numbers and letters are optional, and an indented
line continues a lettered choice.

| Key | What it does |
|-|-|
| Tab, Shift-Tab | Go to the next or previous question |
| Ctrl-F | Go to the next question that has a problem or a giveaway |
| Ctrl-T | Star or unstar this choice |
| Ctrl-G | Show all his notes on this question |
| Ctrl-E | Export papers and keys, as text files in a new folder such as `papers/set-1` |
| Ctrl-Z, Ctrl-R | Undo, redo |
| Ctrl-S, Ctrl-Q | Save now, save and quit |
| F1 | Help |

He notices the longest choice, a word echoed from the question, a telltale "a" or "an", wording from
another question, absolutes such as "never", hedges such as "usually", choices such as "All of the
above", and the highest and lowest numbers. Clues that worked are highlighted, and the current
question's other clues are underlined. He only knows English.

The margin shows his chance on each question, `!` on a line that has to be fixed before an export,
and `pin` on a choice that shuffling leaves in place. If it misses a choice that refers to another,
put `// keep order` under that question. `// keep question order` stops the questions from moving.

## Several stars
If a question asks for several choices, a student needs exactly the starred ones, and the key says
"A and B". These wordings are understood, in upper or lower case, and no others are:

- "all that apply", anywhere in the question.
- "Choose", "Select", "Pick", "Mark" or "Circle", with or without "the", and then "all", "two",
  "three", "four", "five", "2", "3", "4" or "5". The verb has to begin the question or a line, or
  come after punctuation or more than one space. A hyphenated word such as "two-person", "3-inch" or
  "all-purpose" isn't a count.

So "Which TWO are fuels?", "Please choose two" and "Check all correct answers" aren't understood.
If such a question, or any other, has more than one star, it's marked `!`, is left out of the score
and stops an export. Add a wording from the list, such as "(Choose two.)". Or, if one starred choice
is enough, put `// any one counts` on the line above or below the question, and the key will say
"A or B". A question may have both that note and `// keep order`.

    Which is a fuel?
    *A. Wood
    *B. Oil
    C. Sand
    // any one counts

## What's proved
These are about the questions once they've been read from your text.

- He guesses the same on any two tests with the same wording, whatever their stars and notes.
- If he leans toward one choice more than another, one of the two has a clue that says so, and that
  clue marks a part of it. That a clue's marks aren't empty is checked on every call.
- A shuffled paper has every question once. Each question has each of its choices once, with its
  own words and star, and its key is exactly the starred positions.
- A choice that's found to refer to others keeps its letter, and so does each choice that it names.
  No choice moves past "All of the above". Finding those references is only tested.
- A question that has several stars, and isn't found to ask for several, has a problem unless it's
  found to have `// any one counts`. Finding that wording and that note is only tested, and so is
  that a problem stops an export.

## What's only tested
- Reading the text, including that a typed star or note doesn't end up in the wording that he sees.
- Finding each clue and highlighting the right words, and turning his leanings into percentages.
- The printed papers and keys, which a test reads back and compares with what was typed. That
  includes whether a key says "and" or "or".
- That correct letters are as even as the pins allow, against a search of every arrangement.
- Editing, saving and exporting, including signals, a full disk, a power cut during an export, and
  another program changing the file.

A key takes about 3 ms on a test of 100 questions, 30 ms on 1,000 and 150 ms on 5,000.
