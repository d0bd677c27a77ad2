# Reviews

## 2027-01-08, after "Quiz me on this" (eb19eec)

I found one small bug, in the feedback's wording. I found no right answer marked wrong by the rules, no panic, and no way for the quiz's button to clear answers without asking.

### What I tried

- **The built page in Chromium,** with a mouse, keys and touch, at widths from 320 to 2560. That covered double presses, a held Enter, dragging loops and sliders, two tabs with a dialog open in one, and storage that was full, blocked, cleared or cut short. A drill of 400 random answers stayed quick, reopened, and reached its summary.
- **The rules, from a caller that isn't committed.** I picked a quiz's lessons for each of the 292 arrays that Explore can show, and ran the ticket's first five cases with 40 seeds each. In 600 drills and quizzes with random mix-ups and skips, every state was saved and read back unchanged.

### Bug: the feedback repeats its explanation as the runner-up

- **Input:** Start over, and choose "Halos and padding". Forget the halo in the first lesson, and Continue. When the follow-up asks about a square with a halo, forget it again. I got A[1][2] of a row-major 4 × 4 with a halo, from 0, and clicked position 6. Start over if no square comes up.
- **Right answer:** The explanation is given once, and any runner-up is a different one. A second sentence that says the same thing sends the reader looking for a difference that isn't there.
- **What it did:** "You'd be right if the strides were those of a 4 × 4 array with no halo. You'd get the same answer if the strides were those of a 4 × 4 array with no halo."
- **Also in "C and Fortran":** Answer A[2][1] of 6 × 4 with 7, and then the follow-up's A[2][1] of "6 × 6 mesh points" with 13. It says "the strides were those of a 6 × 6 array" twice. I saw it in 3D too, with 3 × 4 × 3.
- **How often:** Such a question was among the follow-up's first four in 17 of 100 drills with a forgotten halo, and in 31 of 100 with lengths one too short.

### For the owner to decide

README.md or a test allows each of these, but each could mislead a learner. The likeliest to matter come first.

1. **Counting both the indices and memory from 1 is often misnamed, or marked right.** It counts as two mistakes, and only a plain C element is sure to name it.
   - A quiz on column-major 5 × 4 from 0 asks for A[1,2]. Counting from 1 gives 6, which is called "swapped axes" with no runner-up. The element misnamed this habit for 56 of Explore's 146 arrays from 0.
   - Until it has been blamed, it gets that quiz's slice A[1,:] right. It also got the first slice of "C and Fortran" right for 52 of 100 seeds.
2. **A relapse can be blamed on something new.** In "C and Fortran", count everything from 1, be told "a wrong origin", and clear the follow-up. Do the same on the next lesson, A[2][:] of 5 × 3, by clicking 4, 5 and 6. That's called "miscounted strides", and the habit that was just found isn't mentioned.
3. **A follow-up can reward a mix-up that's waiting its turn.** During a follow-up on a wrong origin, reverse the size, and be told so. The same follow-up may then ask about a 6 × 6 array, where reversing the size is right. That happened in 45 of 100 such drills. Is a waiting mix-up "suspected", as SPEC.md means it?
4. **Check can mark a different order of loops from the one on the screen.** In a 3D Fortran question, lift k with Space and move it to the top, so that the screen shows the right order, k, j, i. Click Check without dropping it. The loop goes back, and j, i, k is marked "Not quite." for good.
5. **Some quizzes leave no way to make the mistake.** One asks for A[2,4,1] of a row-major 2 × 4 × 3 from 1. Counting its indices from 0 gives 37, and memory has 24 positions. The wrong first index fell outside memory for 48 of the 292 arrays.
6. **A quiz's element can be far from the array's size, and can be the same every time.** Padded row-major 6 × 2 is asked as 4 × 5, and plain 4 × 2 as 4 × 5. The opening 3 × 5 asked for A[2][0] each time.
7. **A saved drill that can't be read is replaced without a word.** With the save cut short, the page opens at "0 of 12 done".

I left out taking a halo's interior for a plain array from 1, since the owner has already decided what's blamed for that.
