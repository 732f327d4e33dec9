# The Clever Guesser

The Clever Guesser is a full-screen editor for instructors who write multiple-choice tests. It has a
built-in student who knows nothing, and tries to pass from the wording alone. The editor highlights
the clues that worked for him, and updates his expected score as you reword them. When he does no
better than luck, you can export shuffled papers, each with its own answer key.

## From a draft to papers
Build the program, and open a copy of the sample test, which has giveaways left in it.

    stet build
    cp examples/academy.txt quiz.txt
    tmp/main quiz.txt

1. **Read his score.** The top of the screen says "Expected score 41%" and "Luck 25%", so the
   wording is helping him.
2. **Find a giveaway.** Press Ctrl-F. The cursor goes to question 1, and the margin shows his chance
   of getting it right. The panel gives his reason, which is that “axe” fits after “an”.

        84% 1. A wooden door can be forced with an
            A. pike pole
            *B. axe
            C. hose strap
            D. salvage cover

3. **Reword it.** Press End and Backspace, and type `(n)`, so that the question ends with "a(n)".
   His chance falls to 25%, and the top says "Expected score 36% (was 41%)". Ctrl-F would now take
   you to the next giveaway.
4. **Export.** Press Ctrl-E, and then Enter to accept two papers. The new folder `papers/set-1` has
   `paper-1.txt`, `paper-2.txt`, `key-1.txt` and `key-2.txt`. Each key has a line like this one,
   though its number and its letter change with every shuffle:

        4. C  [axe] (question 1 in the editor)

5. **Quit.** Press Ctrl-Q. Your change is in `quiz.txt`.

To start a test of your own, give the name of a file that doesn't exist yet. `--pass 80` changes the
pass mark from 70%, and `--out FOLDER` sends the papers somewhere other than `papers`.

## The editor
| Key | What it does |
|-|-|
| Tab, Shift-Tab | Go to the next or previous question |
| Ctrl-F | Go to the next problem or giveaway |
| Ctrl-T | Star or unstar this choice |
| Ctrl-G | Show all his notes on this question |
| Ctrl-E | Export papers and keys, as text files in a new folder such as `papers/set-1` |
| Ctrl-Z, Ctrl-R | Undo, redo |
| Ctrl-S, Ctrl-Q | Save now, save and quit |
| F1 | Help |

The margin shows his chance on each question, `!` on a line that has a problem, and `pin` on a
choice that shuffling leaves in place. The panel explains each problem. Nothing can be exported
until they're all fixed, and a question that has one is left out of the score.

The file saves itself as you type. If the program ends with text that isn't saved, by a key, a
signal or a closed terminal, it writes a rescue copy beside the file, as `quiz.txt.rescued-1` or
with the first free number. It also prints the text, and its last message names the copy. Opening a
test that has rescue copies names the highest-numbered one, until you press a key. They're never
removed, so delete each when you're done with it.

## The guesser
He notices the longest choice, a word echoed from the question, a telltale "a" or "an", wording from
another question, absolutes such as "never", hedges such as "usually", choices such as "All of the
above", and the highest and lowest numbers. Clues that worked are highlighted, and the current
question's other clues are underlined.

He never sees your stars, notes or headings. He looks for echoes of a scenario's text in its own
questions. For the others it's wording seen elsewhere, and counts as one stem. "NOT", a telltale
"an" and "Choose two" count only in a stem, which is the part of a question above its choices.

## Writing a test

    # Week 3 Quiz

    1. A wooden door can be forced with an
    A. pike pole
    *B. axe
    C. hose strap

    // This is a note, and isn't printed.
    2. Which of these cut? Select all that apply.
    *saw
    rope
    *bolt cutters

Leave a blank line between questions, and star the correct choice at its start or its end. The
title, numbers and letters are optional, and an indented line continues a lettered choice.

A note has to be on a line of its own. On any other line, the title included, a `//` with a space or
a tab directly before or after it is marked `!`, and he reads the line as if it ended there. Any
other `//`, as in "https://example.org", is wording.

An indented line that begins with a letter or a number of its own, such as "E. coli" or "1971. Check
its label.", could be meant either way. So it's marked `!` if it's below a lettered choice, with no
blank line between, and starts two or more columns to the right of that choice's letter. A star
takes a column, and a tab takes four. Join it to the line above, or remove its indent.

A plain line such as "Ladders" directly above "1. Which is first?" would be printed as part of that
question. So if a question has no number of its own, and exactly one later line of its stem begins
with one, that line is marked `!`. Remove the line above it, or make that a title, a `##` heading or
a note. Two or more numbered lines are taken for a list.

### Several stars
If a question asks for several choices, a student needs exactly the starred ones, and the key says
"A and B". These wordings are understood, in upper or lower case, and no others are:

- "all that apply", anywhere in the question.
- "Choose", "Select", "Pick", "Mark" or "Circle", with or without "the", and then "all", "two",
  "three", "four", "five", "2", "3", "4" or "5". The verb has to begin the question or a line, or
  come after punctuation or more than one space. A hyphenated word such as "two-person", "3-inch" or
  "all-purpose" isn't a count.

So "Which TWO are fuels?", "Please choose two" and "Check all correct answers" aren't understood.
If such a question, or any other, has more than one star, it's marked `!`, is left out of the score
and stops an export. Add a wording from the list, such as "(Choose two.)". Or, if one starred choice
is enough, put `// any one counts` on the line above or below the question, and the key will say
"A or B". A question may have both that note and `// keep order`.

    Which is a fuel?
    *A. Wood
    *B. Oil
    C. Sand
    // any one counts

That note is for one question. If it touches two, whatever their stars, it's marked `!` and both are
left out of the score, until a blank line parts it from one of them. Two questions may share
`// keep order`. If the two notes are stacked, one that touches no question goes with the other.

### Sections and scenarios

    ## Ladders

    1. Which ladder has hooks?
    *A. Roof
    B. Attic

    ## Size-up

    > You arrive at a house fire.
    >
    > The door is locked.
    2. What comes first?
    *A. A walk-around
    B. Forcing it

    3. In the same scenario, who goes in?
    A. One firefighter
    *B. A pair
    ---

    4. Which gas is in smoke?
    *A. CO
    B. Neon

A line that begins with `## ` is a heading, and its section runs to the next one. Questions above
the first heading are a section too. Sections keep their order, and questions move only within
theirs. Papers and keys print each heading, and the numbers run on. With the cursor on a heading,
the panel shows that section's number of questions, expected score and luck.

Lines that begin with `>` are a scenario's text, and a lone `>` is an empty row. The text has to
begin the test, or follow a blank line, the title, a heading or `---`. Anywhere else `>` is wording,
as in the choice "> 500 gpm". So is an indented `>`, `##` or `---`.

A scenario has the questions below it, up to a line of just `---`, another scenario, a heading or
the end. The panel says which questions share the text, so look there for a forgotten `---`. They
move as one piece, in their typed order. A paper prints "Questions 2 and 3 refer to this scenario:",
with its own numbers, and then the text. A key leaves that out.

A heading or a scenario that has no words or no questions is marked `!`. So is a `---` that ends no
scenario, and a star at either end of any of these lines, or a note at its end. Each stops an
export, but takes no question out of the score.

## How papers are shuffled
The questions and the choices are shuffled afresh for each paper, and its correct letters are spread
as evenly as the rules below allow.

### Choices that refer to others
"Both A and B" is pinned, and so are A and B. "All of the above" is pinned too, and the other
choices move but never pass it. A reference that isn't clear, such as "Same as above", pins all of
the question's choices, and so does a stem that names one, as in "Unlike option B". To pin them all
yourself, put `// keep order` on the line above or below the question.

A choice that begins with "All", "None" or "Any" pins all of its question's choices if it later has
"above", or has "before" or "after" directly ahead of a choice's capital letter, as in "Any choice
before C". "All of the above" and wordings like it still let the others move.

### Questions that refer to others
If a question or a scenario's text refers to a question, as in "In question 3", all of the questions
stay in order. The note `// keep question order` does the same. Either way, any numbers that you
type have to run 1, 2, 3 through the whole test, and the first wrong one is marked `!`.

These references stay inside a scenario, so the questions can still move:

| Wording | Where |
|-|-|
| "the scenario above", "the above scenario", "the same scenario" | any of its questions |
| "the previous question", "the question above" | any but its first |
| "the next question" | any but its last |
| "the following questions" | its text |

Any other reference to a question that's found, there or in the text, keeps the whole test in order.
So write "the following questions", and not "questions 2 and 3". If the text names a choice, as in
"option B", the choices of all its questions are pinned.

### Amounts, True and False
If a question has two or more amounts, all with the same unit, every paper prints them first, from
lowest to highest. Equal ones keep their typed order, and its other choices are shuffled after them.
If its only choices are "True" and "False", in any case and with or without a period, True is A.
Your text isn't rearranged. This order comes before the even spread of correct letters, and the
other questions with the same number of choices make up for it as far as they can.

An amount begins with a number, such as "-40", "1,000", "12.5", "3/4", "1 3/4" or "1-3/4", and has
no other digit. The number may also be ¼, ½ or ¾, alone or after a whole number, with or without a
space. The rest is its unit, which may be empty. So "5 to 10 feet", "5-10 feet", "$5" and "NFPA 472"
aren't amounts, and "120/80" is a fraction.

Units are the same if they differ only in case, in spaces, or by an added "s" or "es".

A choice marked `pin` stays where you typed it, even if it's an amount, True or False, and nothing
moves past "All of the above". The rest are put in order in the places that are left. A letter in an
amount's unit, as in "15 A" or "40 degrees C", pins nothing if the choice that it would name is an
amount with the same unit.

## Limits
Most of these aren't marked `!`, so read one paper and its key before you hand them out.

### Some references are missed
**One `pin` doesn't show that every reference in a question was found.**

| Limit | What to do |
|-|-|
| "A on side C and B on the roof" and "Every choice before C" are pinned, but choices that they speak of still move. | Add `// keep order`. |
| "The previous method, with foam", "As before" and "1 only" are missed. So are "Unlike B" and "statement B" in a stem, and "option B of the ladder question". | Add `// keep order` to the question whose choices are meant. |
| "In #3", "item 3", "your previous answer" and "the scenario described above" are missed, and so is any reference in a heading. A scenario may be printed ahead of one that it continues. | Add `// keep question order`. |
| `// keep order` does nothing if it has two spaces between its words, or if a blank line, a remark or a scenario's text parts it from its question. | Check that every choice is marked `pin`. |

### Some lines are misread
| Limit | What to do |
|-|-|
| "A.Wood", with no space, isn't read as a lettered choice. It may be printed as "A. A.Wood", or joined to the choice above. Two choices on one line are read as one. | Type "A. Wood", and give each choice a line. |
| If the choices have no letters or dashes, a stem's second line or "Answer: Pair" becomes a choice. | Letter the choices. |
| An indented "Answer: B", a note's indented second line and "Trio//correct" are printed with the choice. | Begin every line of a note with `//`. |
| If a question begins with a list, its "(1)" is taken for the question's number and is lost. | Put the question's words or its number first. |
| A line directly above a question is printed as part of it, with no `!`, if the question has a numbered list or no number. So is a numbered line, such as a question that has no choices. | Leave a blank line above each question. |
| A run of spaces prints as one, so a chart loses its columns. | Hand the chart out separately. |
| A question that's typed twice isn't caught, and nor are the choices "saw", "Saw" and "Saw.". | Remove the repeat. |
| A note is known by its first words, so `// any one counts? No` makes the key accept either star. | Begin a remark with other words. |
| "Before entry, mark all doors with what?" is taken to ask for several choices, so a second star isn't caught. | Reword it, or check its stars. |

### Some orders aren't what you'd expect
| Limit | What to do |
|-|-|
| Ordinary wording can be taken for a reference, as "the first choice" and "answer a house fire" are in a stem, and "None", "2 times A" and "All crews above the fire" are in a choice. That pins choices, even amounts or True and False. "The first question to ask" keeps every question in order. | Reword it, or type things in the order that you want. |
| Nothing is converted, so "30 seconds" with "1 minute", "1 foot" with "2 feet" or "20 ft." with "3 ft" is shuffled. Blood pressures such as "120/80" are sorted as fractions. | Type them in order, and add `// keep order`. |
| Beside many True or False questions, the even spread can give another question the same letter on every paper. A test in which nothing may move gives identical papers. | Compare a few keys, and mix True answers with False ones. |

### His score can be wrong
| Limit | What to do |
|-|-|
| He knows only English, and only the clues listed above. | Don't take a low score as proof of a fair test. |
| He misreads ".25", and finds no highest or lowest number among fractions, among "1 inch" and "4 inches", or beside a typeset minus, as in "−40". | Write "0.25" and "-40", and check the others yourself. |
| He thinks that "an x-ray" is wrong, and takes "a (an)" for "an". He misses an "an" that's in capitals, or is followed by "(2 points)". | End the question with "a(n)". |
| He takes "All other crews" for "All of the above", and so favors it. | Write "Every remaining crew", or judge it yourself. |
| In "Which is not safe?", he doesn't see that the wrong statement is wanted. | Write "NOT" or "LEAST" in capitals. |

### Typing and files can be lost
| Limit | What to do |
|-|-|
| A power cut or a `kill -9` leaves no rescue copy. On a full disk or in a read-only folder none can be written, and the program says so and prints the text. | Press Ctrl-S if the top says "edited". Copy printed text before you close the terminal. |
| Ctrl-Y pastes only what the last Ctrl-K cut. | Press Ctrl-Z to get the rest back, before you quit. |
| If another program changes the open file, Ctrl-E still exports the text on the screen. | Quit and open it again. |
| Saving breaks a hard link, so the other name keeps the old text. | Use just one name for the file. |
| Keys and rescue copies get a new file's usual permissions, even if the test is private. | Keep them in a private folder. |
| A key press takes about 3 ms on a test of 100 questions, 30 ms on 1,000 and 150 ms on 5,000. | Split a very large bank into several files. |

## What's proved
The proofs are about a test as the program has read it. **Reading your text and printing the papers
and keys are only tested.** Reading includes telling what each line is, where each question and
choice ends, and which section and scenario a question is in. Nor is it proved that the program
never crashes or hangs.

- **The guesser doesn't see stars.** If two tests are read as the same wording and scenarios, he
  guesses the same on both, whatever their stars, notes and headings. A star at either end of a line
  is left out of its words, and a line that's a note is left out of its question. That adding a star
  or a note changes nothing else that he reads is only tested.
- **He has a reason.** If he leans toward one choice more than another, one of the two has a clue
  that says so, and that clue marks a part of its text. That the clue is true, and marks the right
  words, is only tested.
- **A shuffle keeps the key.** A paper has every question once. Each has its own stem, and each of
  its choices once, with its own words and star. The key has exactly the starred choices, and says
  which question that is in the editor.
- **Sections and scenarios hold together.** Either the questions all stay as you typed them, or the
  sections stay in order and each scenario's questions stay together and in order.
- **References that are found stay put.** A choice that refers to others keeps its letter, and so do
  the choices that it names by letter. No choice moves past "All of the above". All of a question's
  choices stay in place if it has `// keep order`, if a reference in it isn't clear, or if a stem, a
  scenario or another question names one of them. Nothing else is pinned. Finding references is only
  tested: some are missed, and some ordinary wording is taken for one.
- **Typed numbers stay true.** If a test has `// keep question order`, or a reference to a question
  is found that stops them from moving, it's exported only if each question's typed number is its
  place on every paper. Reading those numbers and printing them are only tested.
- **Amounts rise.** If a question's amounts are found to share a unit, they come before its other
  choices, from lowest to highest, with equal ones as typed. That leaves out any choice marked
  `pin`, and holds separately on each side of "All of the above". Reading numbers, comparing units
  and putting True first are only tested.
- **A test that's found to have a problem is never exported.** An export is of the text that's in
  the editor at that moment. Each question in it has a stem, and two or more choices, none of them
  empty or an exact repeat. It has as many stars as it asks for, except as the next rule allows.
  Finding how many it asks for is only tested, and so is finding other problems, such as a wrong
  letter.
- **Several stars need a reason.** An exported question that has several stars is found to ask for
  several, or has a `// any one counts` that belongs to no other question.
- **`// keep order` and `// any one counts` go to the right question.** Each belongs to just the
  questions that it's in, or directly above or below. If the two are stacked and only one touches a
  question, the other goes with it.
- **On the way out, it tries to keep your changes.** Its last step finds the file as it was last
  saved, or saves the text, or tries to write a rescue copy, which never replaces a file. The rest
  is only tested: noticing that the text or the file has changed, reaching that step by every way
  out, what the file or the copy then holds, and printing text that couldn't be saved.

## What's checked as it runs
- A clue always marks something, and no mark is empty.
- A shuffle never trades a pinned choice, moves one past "All of the above", or upsets the order of
  amounts, or of True and False.

## What's only tested
- Generated tests are typed with letters, dashes or no labels, with continued lines, with and
  without numbers and blank lines, and with notes anywhere. Each has to be read back with the
  wording, stars and notes that were typed.
- A star at either end of a line's words, or a note on any line, changes none of his guesses, even
  in a half-written test. A star in the middle of a line is wording, so he does see that, and one on
  a line by itself makes that line no longer blank.
- A choice's indented second line is kept with it or refused, however it begins.
- A note at the end of a line is a problem, and he reads none of it.
- Each problem is marked on its line, and Ctrl-E and Ctrl-F lead to it.
- He finds each clue, the right words are highlighted, and his leanings become the right
  percentages.
- Generated tests are exported through the whole program. Each stem, choice and key entry on the
  disk is compared with what was typed, as are the headings and scenarios above them.
- Correct letters are as even as the pins and the order of amounts allow. That's compared with a
  search of every arrangement, on questions of up to four choices.
- Editing, saving and exporting are tried with signals, a closed terminal and a full disk, with a
  power cut during a save, a rescue copy or an export, and with another program changing or removing
  the file.
- The example at the top of this page gives the scores and the files that it shows.
