# Notes

## Rules that must always hold
1. The guesser never sees my stars or my notes. Neither changes what he picks, and no paper prints
   a note.
2. Whenever he prefers one choice to another, he can point to the words that made him.
3. The key is right for its paper, and the paper has every question and choice exactly once, and
   whole.
4. A choice such as "All of the above" or "Both A and B" means the same on every paper. Where a
   reference isn't found, `// keep order` or `// keep question order` sees to that. One `pin`
   doesn't show that every reference in a question was found: "A on side C and B on the roof" and
   "Every choice before C" are marked, and still need `// keep order`. A number that I've kept with
   `// keep question order` means the same question on every paper.
5. The correct letters on a paper are as even as rules 4 and 9 allow.
6. I never lose what I typed while its folder can be written to, and an export never replaces the
   key to papers that I've printed.
7. A key accepts one choice or another only where I've written, for that question, that any one
   counts.
8. On every paper, each question is in its own section, and each scenario is printed once, directly
   above exactly its own questions, in order, and gives their numbers.
9. As far as rule 4 allows, if a question has two or more amounts and they all have the same unit,
   they're printed first, from lowest to highest, and equal ones in their typed order. If its only
   choices are True and False, True is A.

## Other rules
### Reading
- A question starts after a blank line, a heading, a scenario's text or `---`, or at a number that
  follows lettered choices. If its choices have no letters or dashes, its first line is the question
  and each other line is a choice.
- The title has to come before any heading or scenario.
- Among lettered choices, a line that begins with a dash continues the choice above if it's
  indented, and is a problem if it isn't.
- By rule 1, a star, a note or a problem doesn't change what a line is, or whether he reads it.
  `*## Hose` is a heading, `--- // end` ends a scenario, and a note doesn't part two lines of a
  scenario's text. A line that's refused for its indent still begins a new choice or question.
- That indent is measured from the line's first mark, which may be a star, against the nearest
  lettered choice above it, whose letter includes the bracket of "(b)". A heading or `---` parts the
  two, and a note doesn't.
- A star on a line of the stem, or ahead of a choice's continued line, is a problem. It's left out
  of the wording, with one space after it, and the rest of the line's indent still counts.
- A star that clings to a word in the middle of a choice is a problem. One as in "2 * Q" is wording.
- A note at the end of a line does nothing but make a problem. A star inside it doesn't count, and
  Ctrl-T leaves it as it is. Nor does a star beside its `//` change what he reads: "Get out
  *//right" ends in a note, and "http:// *" is a problem for its space, but is read as "http://".
- Neither `// keep order` nor `// any one counts` reaches past a heading, a scenario's text or `---`.
  By rule 7, the second is also a problem if it reaches two questions by being stacked, with
  `// keep order` above and below it. A shared note counts as one problem.
- A number that a hyphen joins to the next word isn't a count of choices even if it has a fraction,
  as in "2 1/2-inch", or the line breaks after the hyphen.

### Problems
- A question has 2 to 26 different choices, lettered in order if at all. Two are the same if they
  differ only in the spacing between their words, or in how an accent is encoded.
- A question needs a star, and also an unstarred choice unless it says "select all".
  `// any one counts` doesn't excuse starring every choice, and does nothing on a question that has
  one star or asks for several.
- Where the numbers have to run 1, 2, 3, a question that has none still takes up a number.
- A scenario that has no words, or no questions, is marked on its first line.
- A problem in the title leaves every question in the score.
- Ctrl-E names a problem in the title first, then one in a heading, a scenario's text or `---`, and
  then one in a question. Within a question, a line that's refused for its indent comes first.
- Ctrl-F goes through problems and giveaways in the order that they're typed. It goes to a problem
  in the title only when there's nothing else to fix.

### The guesser and the score
- Each clue multiplies his odds of a choice by a fixed amount (src/clue.stet). He never learns which
  clues worked, and has no favorite letter. There's no partial credit.
- A clue worked if it favors a starred choice, or counts against an unstarred one.
- If a question asks what's NOT true, he favors absolutes and avoids hedges.
- Wording in another question's choice is a clue only if that choice also has a word from this
  question, not counting its scenario. Wording that's in more than four stems, or more than four
  choices, is no clue there. In a scenario's own questions, its wording is only ever an echo.
- He finds the highest and lowest of numbers that have the same words around them, as in "Floor 9",
  whether or not they're amounts.
- "Was 64%" is the score when the file was opened.
- A section's number of questions includes those that have a problem, and its score leaves them out.

### References
- No wording is ever rewritten, so "Both A and B" keeps its letters.
- A word such as "Class", "level", "side" or "shift" makes a name only of the letters that are
  listed directly after it, as in "Class A, B or C". The list ends at any word but "and" or "or",
  and at the end of a sentence, a colon, a semicolon or a bracket, though "Class A (or B)" is one
  list.
- "All choices before C" and "None of the options above C" pin every choice, though they'd otherwise
  act as "All of the above" does. After "before" or "after", the letter may be in brackets or quotes.
- Naming a choice of another question, as in "option B of question 1", pins all of that question's
  choices. It has to be named by its number or its place, such as "the previous question". "Problem
  1" is question 1, and "scenario 1" only keeps the questions in order.
- A bare letter in a scenario's text names a choice of its questions only in the same sentence as
  "the following questions". In that text, "the previous question" is the one above the scenario,
  and "the next question" is its first.
- A reference doesn't stay inside its scenario if it goes on to give a number, as in "the following
  questions (4-6)", or reaches further, as in "the one before the previous question".

### Amounts
- An amount's minus sign is "-", "−" or "–", directly before its number, and covers all of "-1 3/4".
  ".5" and "1-½" are amounts. "+5", "1,00", "1/0", "¼ to ½ inch" and "1–1/2" with a dash aren't. A
  ¼, ½ or ¾ that comes later, as in "2 turns of ½ inch rope", is part of the unit. Amounts are
  compared exactly, at any length.
- A unit's added "s" or "es" may end any of its words, as in "gallons per minute". Every two of a
  question's units have to be the same, so "mil", "mile" and "miles" are mixed.

### Papers and files
- An export has 1 to 999 papers. A paper and its key share a form code.
- Correct letters are evened over the whole paper, among the questions that have the same number of
  choices.
- A key entry wraps at 78 columns, letters and all. Its later rows begin three columns past its
  first letter.
- The file is saved within a second of a change, before an export, and on the way out. If any of its
  lines ended in CR LF, they all do, and otherwise they end in LF.
- If another program changes the file, saving stops until Ctrl-S is pressed to replace it.
- Once the text has been changed, even if that was undone, every way out checks that the file still
  holds it. A removed file is written again. A replaced one is left alone, and the text isn't saved,
  so Ctrl-Q asks first. If nothing was changed, quitting writes nothing.
- A test that can't be saved on the way out gives exit code 1, unless a signal ended the program.
  Its rescue copy has the file's line endings.
- Ctrl-C saves and quits as Ctrl-Q does, and both work while a dialog is open. A signal that comes
  after the screen has closed is ignored, so that it can't stop the last save or the rescue copy.
