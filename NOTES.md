# Notes

## Open questions
- **What do several stars in one question mean?** The spec doesn't say. The question's own wording
  decides, since that's all that a student sees. After "select all that apply" or "choose two", he
  needs exactly the starred choices. Otherwise any one of them counts, and the key says "A or C".
- **What is "evenly spread" when questions have different numbers of choices?** Questions with the
  same number are evened out together. Evening out only the total would let ten true-or-false
  questions use up A and B, so that every other answer was C or D.
- **Should "Both A and B" get new letters when it's shuffled?** It doesn't. At a fire academy it may
  mean classes of fire, so no wording is ever rewritten. That choice stays in place, with A and B.

## Rules that must always hold
1. The guesser never sees my stars. Moving one never changes what he picks.
2. Whenever he prefers one choice to another, he can point to the words that made him.
3. The key is right for its paper, and the paper has every question and choice exactly once.
4. A choice such as "All of the above" or "Both A and B" means the same on every paper.
5. The correct letters on a paper are as even as rule 4 allows.
6. I never lose what I typed, and an export never replaces the key to papers that I've printed.
