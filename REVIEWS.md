# Reviews

## 2027-01-09, at 3d01025
I ran the built program on a terminal. I exported about 100 small tests, 30 or 60 papers each, to
try amounts, True and False, references, notes, scenarios and odd layouts. I also tried the guesser
on numbers and articles, links, odd bytes and line endings, a 1.7 MB paste, two editors on one file,
a file replaced while open, signals, and 300 sessions of random text, keys, clicks and resizing.
Nothing panicked, no save or rescue copy lost text, and 999 papers of 100 questions took under a
second.

Below, " | " stands for a line break.

### Bugs, worst first
1. **With `// keep question order`, "#3" can come to mean another question.** Here question 2 has
   been deleted:

       // keep question order

       1. Which ladder has hooks?
       *A. Roof
       B. Attic

       3. Which tool cuts?
       *A. Saw
       B. Rope

       4. Which gas is in smoke?
       *A. CO
       B. Neon

       5. Who carries the tool in #3?
       *A. Truck
       B. Medic

   - Right: "#3" still means the tool, or the export is refused, as it is if the stem says
     "question 3". README.md gives this note as the cure for "In #3", and so does rule 4.
   - Seen: no `!` and no warning. The papers are numbered 1 to 4, so "#3" is the gas question.

2. **Choices that speak of those above them are shuffled.**
   `What goes on the truck? | A. Axe | B. Saw | C. Rope | *D. All of the tools listed above should be carried`
   - Right: it stays at D, since SPEC.md says that such a choice keeps its meaning or stays in place.
     README.md warns that some references are missed, but lists none like this, and "All of the
     tools above" is pinned.
   - Seen: it moved on 45 of 60 papers. On 19 it was A, with nothing above it. "None of the tools
     above cut steel" moves too.
   - `Which cuts? | A. Axe | B. Saw | C. Rope | D. Pole | *E. Any choice before C` marks C and E
     `pin`, so it looks safe. But Pole came before C on 39 of 60 papers, and the key still says E.

3. **A continued line becomes a choice of its own, and the answer is cut in two.**

       What is the risk in floodwater?
       A. Burns
       B. Falls
       C. Smoke
       *D. Infection with
          E. coli

   - Right: four choices, or a `!`. README.md says that an indented line continues a lettered
     choice, and no other line here is indented.
   - Seen: it exports five, with "Infection with" and "coli" shuffled apart. "C. diff" below a last
     choice B does the same.

4. **Ordinary words in a stem leave False above True, and amounts jumbled.**
   `Water is the first choice for a wood fire. | False | *True` and
   `How many engines answer a house fire? | A. 4 | *B. 2 | C. 5 | D. 3`
   - Right: True is A, and the amounts run 2, 3, 4, 5, by the ticket and rule 10. Neither stem refers
     to a choice, so rule 4 isn't in the way.
   - Seen: the choices are marked `pin`, and all 60 papers have False first, or 4, 2, 5, 3. So do
     stems with "the last option" or "the best option a crew has". README.md warns only of units.

5. **The guesser misreads a number that begins with a point.**
   `Which gap is right? | A. .25 inch | *B. .5 inch | C. .75 inch`
   - Right: he avoids the two ends and gets 50%, as he does with 0.25, 0.5 and 0.75.
   - Seen: he says "Not B: “5” is at one end of the range", leans toward A, and gets 25%. So a
     giveaway is shown as a question that fools him.

6. **A list that begins an unnumbered question loses its first label.**
   `(1) Raise the ladder | (2) Extend the fly | (3) Tie off | Which comes first? | *A. Step 1 | B. Step 2`,
   below one other question.
   - Right: "(1)" is printed, or the line is marked. README.md says that two or more numbered lines
     are taken for a list.
   - Seen: as the second question it prints "2. Raise the ladder", and then "(2) Extend the fly".
     There's no step 1.

7. **He thinks that "an x-ray" doesn't fit.**
   `Check the break with an | A. splint | *B. x-ray | C. ice pack`
   - Right: B fits as well as C does, so the "an" helps him to nearly 50%.
   - Seen: only C fits, he gets 6%, and the "an" is listed as a clue that fooled him.

### For the owner to decide
I saw each of these. They follow README.md, NOTES.md or the ticket, or nothing rules them out, but
each could hurt.

- **Should a `// keep order` that reaches no question be a problem?** It does nothing, with no
  warning, after a blank line, above a scenario's text, or with a remark between it and its
  question. So does `// keep  order` with two spaces. It's the only cure for a missed reference such
  as "As before".
- **Should a note count by its first words alone?** `// any one counts? No, ask the chief` gives a key
  that accepts either of two starred choices.
- **Should headings be searched for references?** Under `## Use the chart for questions 1 and 2`, the
  questions are shuffled, so the heading names the wrong ones.
- **Should "1-3/4 inch" be an amount?** Hose sizes print as 1 inch, 3 inch, 2-1/2 inch, 1-3/4 inch,
  which looks sorted and isn't. Blood pressures print as 180/130, 120/80, 140/90, 90/50. "1¾ inch"
  beside "1 inch", or "20 ft." beside "3 ft", is shuffled as mixed units.
- **Should an amount be pinned for its unit?** This is NOTES.md's open question. Besides "15 A", it
  leaves "9 a.m." and "50° C" in their typed order. A "None" that means zero gives 3, None, 1, 2.
- **Should a stray line among choices with no letters be caught?** `Who? | *Pair | Trio | Answer: Pair`
  prints "Answer: Pair" as a choice, and the second line of a two-line stem becomes one too. An
  indented "Answer: B" under lettered choices is printed, and so is "Trio//correct".
- **Should "mark all" after a comma ask for several?** "Before entry, mark all doors with what?" does,
  so a second star isn't flagged, and the key needs both.
- **Should a paper keep a chart's columns?** Runs of spaces print as one, so in a row with an empty
  cell the numbers slide under the wrong headings.
- **Should an export warn that the file has changed?** If a star is moved in another program while
  the test is open and unedited here, Ctrl-E exports the old key without a word.
- **Should repeated Ctrl-K add up?** After cutting three lines with it, Ctrl-Y pastes only the last
  line break. Ctrl-Z brings the rest back, until the program is closed.
- **Should keys and rescue copies be as private as the test?** For a test with mode 600, they had 644.

## 2027-01-09, second review, at a204e1d
The code is the same as above, so I looked elsewhere, and don't repeat those findings. On a terminal
I tried about 50 editing keys, keys inside dialogs, Ctrl-T with undo, pastes, control characters,
long file names, a file size limit, `--out` and `--pass`. I tried about 80 small tests on the
guesser or as 60 papers, and the spread of letters on up to 1,000 questions or 26 choices. I also
sent a signal, and closed the terminal, during a long export with unsaved text.

Nothing panicked or lost typed text, and a stopped export left nothing behind. 999 papers of 300
questions took 3 seconds. I couldn't try a folder that refuses writing, since I ran as root.

### Bugs, worst first
1. **A choice that's named by its letter is shuffled, so the keyed answer changes its meaning.**
   `Which pattern do you use? | A. Fog | B. Straight stream | C. Foam | *D. A at ground level and B on the roof`
   - Right: A, B and D are pinned, as they are with "ground height". SPEC.md says that such a choice
     keeps its meaning, and README.md that the choices it names keep their letters.
   - Seen: A and D are marked `pin`, so the reference looks found, but B moves. B was Foam on 27 of
     60 papers, and every key says D. "A on the windward side and B on the leeward side" and "A for
     the day shift or B for nights" do the same.

2. **The end of an answer is printed as the start of another question.**

       1. Which coat is approved?
       A. Any coat that fits
       *B. One that meets NFPA
          1971. Check its label.
       2. Which gas is in smoke?
       *A. CO
       B. Neon

   - Right: B is whole, or there's a `!`, as there is with a blank line above question 2. README.md
     says that an indented line continues a lettered choice. NOTES.md lets a number begin a
     question, but then that question has no choices.
   - Seen: no warning. The paper and the key have "One that meets NFPA", "1971" is printed nowhere,
     and the gas question begins "Check its label.", above "2. Which gas is in smoke?". With just
     "1971." on that line, it prints as "2. 2. Which gas is in smoke?".

3. **He takes "All other crews" for "All of the above".**
   `Who leaves? | A. The chief | *B. The entry team | C. All other crews | D. The medic`
   - Right: "All" is an absolute, so he avoids C. With "All nearby crews" he gives C 8%, and the
     clue is shown as one that worked.
   - Seen: he says "“All other crews” is usually it", gives C 49%, and gets 17%. So a giveaway is
     shown as a question that fools him. README.md warns that ordinary wording may be pinned, but
     not that it may turn a clue around.

4. **He misses the highest and lowest numbers in amounts that the papers put in order.**
   `How far? | A. 1 inch | *B. 4 inches | C. 6 inches | D. 12 inches`
   - Right: he avoids the two ends and gets 33%, as he does if A is "2 inches". README.md says that
     he notices them, and "1 gallon" beside "2 gallons" works.
   - Seen: he gets 25%, and Ctrl-F says "Nothing to fix. No clue is helping him." He also finds no
     clue in `1 1/2 inch | 1 3/4 inch | 2 1/2 inch`, or in `−40°F | 0°F | 32°F` with U+2212.

5. **He sees a telltale "an" where there's none, and misses one that's there.**
   `A door is forced with a (an): | A. pike pole | *B. axe | C. hose strap`
   - Right: 33%, as with "a/an", since the stem allows either.
   - Seen: 89%, because "“axe” fits after “an”". He reads "a(an)" that way too.
   - With the same choices, "A door is forced with an" rightly gives 89%. But it gives 33% and no
     clue if it ends "an (2 points)", or if the question is typed in capitals.

### For the owner to decide
I saw each of these. They follow README.md, NOTES.md or the ticket, or nothing rules them out, but
each could hurt.

- **Should an indented line below a note continue the choice above it?** A note that runs onto a
  second line is then printed, on the answer that it explains.
  `*B. Saw | // The saw is right because |    it has teeth` prints "Saw it has teeth".
- **Should a mistyped letter be caught where all the choices are indented?**
  `Which cuts? |    A. Rope |    B. Hose |    C.Saw*` exports two choices, and the key says "Hose
  C.Saw". Choices in two columns, as in `A. Rope    C. Hose | *B. Saw    D. Mop`, export as two also.
- **Should a numbered question that has no choices be caught?** With no blank line between them,
  `2. Name the four parts of the fire tetrahedron. | 3. Which gas is in smoke? | *A. CO | B. Neon`
  is exported as one question, with "3." in its stem.
- **Should scenarios keep their order?** One that begins "Ten minutes later, the same roof sags" was
  printed before the fire that it continues on 29 of 60 papers.
- **Should there be a way to say that wording isn't a reference?** "What is the first question to
  ask a patient?" stops every question from moving. The export dialog says so, but not which one did
  it. With a gap in the numbers, the export is refused because "Questions refer to each other".
- **Should the same question twice be a problem?** `Which cuts? | A. Rope | *B. Saw` and a copy with
  the star on Rope both export, so no student can get both right. The choices "saw", "Saw" and
  "Saw." aren't repeats either, and the key takes only one.
- **Should the even spread give way when it fixes a letter?** Beside four questions whose answer is
  True, a Yes or No question was keyed B on all 60 papers. Beside ten True or False questions, two
  with four choices were only ever keyed C or D. A test of True or False questions that keep their
  order gives 60 identical "different papers".
- **Should a plain "not" or "least" ask for the wrong statement?** For
  `Which of these is not safe? | *A. Always jump | B. Usually climb` he gets 11%, and with "NOT" he
  gets 89%. README.md names only "NOT".
- **Should a save keep a hard link?** The other name silently keeps the old text.
