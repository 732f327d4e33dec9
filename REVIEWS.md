# Reviews

## 2027-01-09, at 3d01025
I ran the built program on a terminal. I exported about 100 small tests, 30 or 60 papers each, to
try amounts, True and False, references, notes, scenarios and odd layouts. I also tried the guesser
on numbers and articles, links, odd bytes and line endings, a 1.7 MB paste, two editors on one file,
a file replaced while open, signals, and 300 sessions of random text, keys, clicks and resizing.
Nothing panicked, no save or rescue copy lost text, and 999 papers of 100 questions took under a
second.

Below, " | " stands for a line break.

### Bugs, worst first
1. **With `// keep question order`, "#3" can come to mean another question.** Here question 2 has
   been deleted:

       // keep question order

       1. Which ladder has hooks?
       *A. Roof
       B. Attic

       3. Which tool cuts?
       *A. Saw
       B. Rope

       4. Which gas is in smoke?
       *A. CO
       B. Neon

       5. Who carries the tool in #3?
       *A. Truck
       B. Medic

   - Right: "#3" still means the tool, or the export is refused, as it is if the stem says
     "question 3". README.md gives this note as the cure for "In #3", and so does rule 4.
   - Seen: no `!` and no warning. The papers are numbered 1 to 4, so "#3" is the gas question.

2. **Choices that speak of those above them are shuffled.**
   `What goes on the truck? | A. Axe | B. Saw | C. Rope | *D. All of the tools listed above should be carried`
   - Right: it stays at D, since SPEC.md says that such a choice keeps its meaning or stays in place.
     README.md warns that some references are missed, but lists none like this, and "All of the
     tools above" is pinned.
   - Seen: it moved on 45 of 60 papers. On 19 it was A, with nothing above it. "None of the tools
     above cut steel" moves too.
   - `Which cuts? | A. Axe | B. Saw | C. Rope | D. Pole | *E. Any choice before C` marks C and E
     `pin`, so it looks safe. But Pole came before C on 39 of 60 papers, and the key still says E.

3. **A continued line becomes a choice of its own, and the answer is cut in two.**

       What is the risk in floodwater?
       A. Burns
       B. Falls
       C. Smoke
       *D. Infection with
          E. coli

   - Right: four choices, or a `!`. README.md says that an indented line continues a lettered
     choice, and no other line here is indented.
   - Seen: it exports five, with "Infection with" and "coli" shuffled apart. "C. diff" below a last
     choice B does the same.

4. **Ordinary words in a stem leave False above True, and amounts jumbled.**
   `Water is the first choice for a wood fire. | False | *True` and
   `How many engines answer a house fire? | A. 4 | *B. 2 | C. 5 | D. 3`
   - Right: True is A, and the amounts run 2, 3, 4, 5, by the ticket and rule 10. Neither stem refers
     to a choice, so rule 4 isn't in the way.
   - Seen: the choices are marked `pin`, and all 60 papers have False first, or 4, 2, 5, 3. So do
     stems with "the last option" or "the best option a crew has". README.md warns only of units.

5. **The guesser misreads a number that begins with a point.**
   `Which gap is right? | A. .25 inch | *B. .5 inch | C. .75 inch`
   - Right: he avoids the two ends and gets 50%, as he does with 0.25, 0.5 and 0.75.
   - Seen: he says "Not B: “5” is at one end of the range", leans toward A, and gets 25%. So a
     giveaway is shown as a question that fools him.

6. **A list that begins an unnumbered question loses its first label.**
   `(1) Raise the ladder | (2) Extend the fly | (3) Tie off | Which comes first? | *A. Step 1 | B. Step 2`,
   below one other question.
   - Right: "(1)" is printed, or the line is marked. README.md says that two or more numbered lines
     are taken for a list.
   - Seen: as the second question it prints "2. Raise the ladder", and then "(2) Extend the fly".
     There's no step 1.

7. **He thinks that "an x-ray" doesn't fit.**
   `Check the break with an | A. splint | *B. x-ray | C. ice pack`
   - Right: B fits as well as C does, so the "an" helps him to nearly 50%.
   - Seen: only C fits, he gets 6%, and the "an" is listed as a clue that fooled him.

### For the owner to decide
I saw each of these. They follow README.md, NOTES.md or the ticket, or nothing rules them out, but
each could hurt.

- **Should a `// keep order` that reaches no question be a problem?** It does nothing, with no
  warning, after a blank line, above a scenario's text, or with a remark between it and its
  question. So does `// keep  order` with two spaces. It's the only cure for a missed reference such
  as "As before".
- **Should a note count by its first words alone?** `// any one counts? No, ask the chief` gives a key
  that accepts either of two starred choices.
- **Should headings be searched for references?** Under `## Use the chart for questions 1 and 2`, the
  questions are shuffled, so the heading names the wrong ones.
- **Should "1-3/4 inch" be an amount?** Hose sizes print as 1 inch, 3 inch, 2-1/2 inch, 1-3/4 inch,
  which looks sorted and isn't. Blood pressures print as 180/130, 120/80, 140/90, 90/50. "1¾ inch"
  beside "1 inch", or "20 ft." beside "3 ft", is shuffled as mixed units.
- **Should an amount be pinned for its unit?** This is NOTES.md's open question. Besides "15 A", it
  leaves "9 a.m." and "50° C" in their typed order. A "None" that means zero gives 3, None, 1, 2.
- **Should a stray line among choices with no letters be caught?** `Who? | *Pair | Trio | Answer: Pair`
  prints "Answer: Pair" as a choice, and the second line of a two-line stem becomes one too. An
  indented "Answer: B" under lettered choices is printed, and so is "Trio//correct".
- **Should "mark all" after a comma ask for several?** "Before entry, mark all doors with what?" does,
  so a second star isn't flagged, and the key needs both.
- **Should a paper keep a chart's columns?** Runs of spaces print as one, so in a row with an empty
  cell the numbers slide under the wrong headings.
- **Should an export warn that the file has changed?** If a star is moved in another program while
  the test is open and unedited here, Ctrl-E exports the old key without a word.
- **Should repeated Ctrl-K add up?** After cutting three lines with it, Ctrl-Y pastes only the last
  line break. Ctrl-Z brings the rest back, until the program is closed.
- **Should keys and rescue copies be as private as the test?** For a test with mode 600, they had 644.
