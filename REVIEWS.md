# Reviews

## 2027-01-08, after "Quiz me on this" (eb19eec)

I found one small bug, in the feedback's wording. I found no right answer marked wrong by the rules, no panic, and no way for the quiz's button to clear answers without asking.

### What I tried

- **The built page in Chromium,** with a mouse, keys and touch, at widths from 320 to 2560. That covered double presses, a held Enter, dragging loops and sliders, two tabs with a dialog open in one, and storage that was full, blocked, cleared or cut short. A drill of 400 random answers stayed quick, reopened, and reached its summary.
- **The rules, from a caller that isn't committed.** I picked a quiz's lessons for each of the 292 arrays that Explore can show, and ran the ticket's first five cases with 40 seeds each. In 600 drills and quizzes with random mix-ups and skips, every state was saved and read back unchanged.

### Bug: the feedback repeats its explanation as the runner-up

- **Input:** Start over, and choose "Halos and padding". Forget the halo in the first lesson, and Continue. When the follow-up asks about a square with a halo, forget it again. I got A[1][2] of a row-major 4 × 4 with a halo, from 0, and clicked position 6. Start over if no square comes up.
- **Right answer:** The explanation is given once, and any runner-up is a different one. A second sentence that says the same thing sends the reader looking for a difference that isn't there.
- **What it did:** "You'd be right if the strides were those of a 4 × 4 array with no halo. You'd get the same answer if the strides were those of a 4 × 4 array with no halo."
- **Also in "C and Fortran":** Answer A[2][1] of 6 × 4 with 7, and then the follow-up's A[2][1] of "6 × 6 mesh points" with 13. It says "the strides were those of a 6 × 6 array" twice. I saw it in 3D too, with 3 × 4 × 3.
- **How often:** Such a question was among the follow-up's first four in 17 of 100 drills with a forgotten halo, and in 31 of 100 with lengths one too short.

### For the owner to decide

README.md or a test allows each of these, but each could mislead a learner. The likeliest to matter come first.

1. **Counting both the indices and memory from 1 is often misnamed, or marked right.** It counts as two mistakes, and only a plain C element is sure to name it.
   - A quiz on column-major 5 × 4 from 0 asks for A[1,2]. Counting from 1 gives 6, which is called "swapped axes" with no runner-up. The element misnamed this habit for 56 of Explore's 146 arrays from 0.
   - Until it has been blamed, it gets that quiz's slice A[1,:] right. It also got the first slice of "C and Fortran" right for 52 of 100 seeds.
2. **A relapse can be blamed on something new.** In "C and Fortran", count everything from 1, be told "a wrong origin", and clear the follow-up. Do the same on the next lesson, A[2][:] of 5 × 3, by clicking 4, 5 and 6. That's called "miscounted strides", and the habit that was just found isn't mentioned.
3. **A follow-up can reward a mix-up that's waiting its turn.** During a follow-up on a wrong origin, reverse the size, and be told so. The same follow-up may then ask about a 6 × 6 array, where reversing the size is right. That happened in 45 of 100 such drills. Is a waiting mix-up "suspected", as SPEC.md means it?
4. **Check can mark a different order of loops from the one on the screen.** In a 3D Fortran question, lift k with Space and move it to the top, so that the screen shows the right order, k, j, i. Click Check without dropping it. The loop goes back, and j, i, k is marked "Not quite." for good.
5. **Some quizzes leave no way to make the mistake.** One asks for A[2,4,1] of a row-major 2 × 4 × 3 from 1. Counting its indices from 0 gives 37, and memory has 24 positions. The wrong first index fell outside memory for 48 of the 292 arrays.
6. **A quiz's element can be far from the array's size, and can be the same every time.** Padded row-major 6 × 2 is asked as 4 × 5, and plain 4 × 2 as 4 × 5. The opening 3 × 5 asked for A[2][0] each time.
7. **A saved drill that can't be read is replaced without a word.** With the save cut short, the page opens at "0 of 12 done".

I left out taking a halo's interior for a plain array from 1, since the owner has already decided what's blamed for that.

## 2027-01-08, a second look (1d97334)

I looked where the review above didn't, and found one cosmetic bug, on phones. I found no wrong verdict, no false explanation, no lost answer and no panic. The repeated runner-up above is still there.

### What I tried

All of it was on the built page in Chromium, with scripts that aren't committed.

- **Whether what's said and drawn is true.** I gave 5,330 answers in 120 drills and quizzes, with mix-ups, guesses and skips. A script with its own arithmetic read each "You'd be right if…" and each runner-up, 1,351 in all, and every one gave the answer. The verdicts, the working, the walks to elements and slices, the labels in memory and in the picture, and the summary's counts all agreed with it.
- **Explore.** I clicked all 5,696 positions of its 292 arrays, and checked the element, the strides and the sum.
- **Real old saves.** I built five earlier versions (2dbd008, 80b075c, 9f8ed5a, b3551b6 and e09607f) and played each. All 150 saves that I opened in today's page came back where they were, and I took 15 of them on to the summary.
- **Learners with one steady habit,** including some who only go wrong in loops or only in slices.
- **The rest of the screen:** sorting the summary's table, scrolling one of 348 rows, dark mode, high contrast, where the focus goes, and Check straight after dropping a loop.

### Bug: on a phone, the labels of a walk's short hops run into each other

- **Input:** On a screen 360 pixels wide, open Explore, choose 3D, set the length of i to 3, and pick position 17.
- **Right answer:** The hops read +12, +3, +1, +1, as they do on a wide screen. They're there to show how the strides add up to 17.
- **What it did:** The second "+" is printed over the first "1", so the last two labels look like a smudged "+11". The sum below the row is right.
- **How often:** The drill's feedback does it too. Labels overlapped in 15 of 64 right answers to the elements and slices of "C and Fortran" at 390 pixels, in 6 of 64 at 430, and in none at 768 or 1280.

### For the owner to decide

The numbers go on from the list above, and the likeliest to matter comes first.

8. **Someone who gets every nest of loops backward is told that they've cleared it.** In "Only Fortran", answer the elements and slices rightly, and reverse the loops each time. Each follow-up asks for loops twice, and then for two elements and two slices, which make the four in a row. It ends with "You've told the two conventions apart", and the summary says "In 6 answers, then cleared", though none of the six nests was right. Someone who only swaps axes in slices is cleared in the same way. Should the four include the kind of question that was missed?
9. **The wrong innermost loop in 3D can go unnamed.** Only the fully reversed order counts as swapped axes. In Fortran, check the order that the page starts with, j, i, k, which has k innermost as in C. The loops "jump on 35 of their 35 steps", but "None of the usual mix-ups leads to that". There's no follow-up, and the summary says "Not seen" of swapped axes, just above "Give the fastest index the innermost loop".
10. **The queue of follow-ups can't be seen, so Skip can seem to do nothing.** In "Only C", answer the first lesson as column-major, and then read the indices backward in the follow-up. After "Skip these", the banner is word for word the same, since a second follow-up on swapped axes has begun. Its next question is "back to the original convention", which here means NumPy's and not the course's C. Twenty guesses left from one to seven follow-ups waiting, each with its own Skip.
