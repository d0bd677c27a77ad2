# Walking Through an Array

This page teaches new supercomputer users where the elements of an array sit in memory. It shows a small array with its conventions, and asks you to locate an element, click a slice, or order loops so that memory is read consecutively. When you're wrong, it looks for the convention under which you'd have been right, and tells you whether you swapped axes, used a wrong origin or miscounted a stride.

It runs in the browser, with no server. It's written in Stet, whose pages are experimental, and has only been tried in Chromium.

## Try it

You need Stet, and Node 22.15 or later. Run this in the project's folder:

    stet run --watch

1. Open http://127.0.0.1:8080.
2. Choose **Explore**, and press **Quiz me on this**. The page asks "Where is A[2][0]?" of a row-major 3 × 5 array in C.
3. Click position **2** in the row of memory, which is wrong, and press **Check**.

The page draws your walk through memory beside the true one, and says:

> **That looks like swapped axes.**
>
> You picked A[0][2]. You'd be right if the storage were column-major. You'd get the same answer if the indices were read backward (as in a column-major 5 × 3 array).
>
> | As stated | As you answered |
> |-|-|
> | Strides: 5 for i, 1 for j | Strides: 1 for i, 3 for j |
> | 2 × 5 + 0 = 10 | 0 × 3 + 2 = 2 |

## Taking a drill

The page opens on **Drill**. Read the question's conventions, click positions or drag the loops, press Check, and then Continue. With a keyboard, the arrows move along memory and Space picks a position. On a loop's handle, Space lifts it, the arrows move it, and Space drops it.

A drill goes through a course of *lessons*, in stages of an element, a slice and loops. After a mix-up it stops for a *follow-up*, which is a run of questions about that mistake, until you get four right in a row or skip them. It ends with a summary of your mix-ups, and your place is saved in the browser. "Start over" and the summary offer four courses:

- **C and Fortran,** which is the first, has twelve lessons, in both languages and in two and three dimensions.
- **Only C** and **Only Fortran** have six each.
- **Halos and padding** has twelve: C with a halo, Fortran with a halo, C padded and Fortran padded. Its indices count from 0, but from 1 in padded Fortran.

In **Explore** you can change an array's shape, order or first index, add a halo or padding in 2D, and watch the elements move. "Quiz me on this" goes to Drill and starts a *quiz*, which is one stage on that array.

## What's proved and what's only tested

The proofs are about the rules behind the page: where elements sit, which answers are right, what's blamed for a wrong one, and which questions are asked next. They cover every array that the page can show: two or three dimensions, with lengths up to 8, halo included. All that's drawn and said is only tested.

The rules for choosing lessons and follow-ups are checked on every call: the page tries candidates until some pass, and would panic if none did. What's proved is that those checks mean what the rules say, that every new question has passed them, and that the search only gives up once every candidate has failed. It's only tested that some question always passes.

The rest of this file gives the rules by subject. **A rule is only proved if it's under "Proved".**

## Arrays and right answers

A convention has four parts, which make 32 conventions for plain arrays. Getting a part wrong is one of three mix-ups.

| Part | It can be | Its mix-up |
|-|-|-|
| Storage order | Row-major or column-major | Swapped axes |
| First index | 0 or 1 | A wrong origin |
| Memory's first position | 0 or 1 | A wrong origin |
| Size | The lengths as written, reversed (an image's width × height), each one shorter (the cells between mesh points) or each one longer (the corners of mesh cells) | Miscounted strides |

A 2D array can instead have a halo or be padded, but not both. Either size can be reversed, so each makes 16 more conventions.

- **With a halo,** the size is the interior's, each axis has one more element at each end, and the first index is the halo's. The question shows the declaration, and gives a slice's range in words. A column-major halo is written in Fortran, and a row-major one from 1, which only a follow-up or a quiz states, in Pascal.
- **In a padded array,** each row (or column, if it's column-major) is followed by unused positions up to a multiple of 4. The feedback calls that length the leading dimension.

### Proved

- Every element, halo included, maps to exactly one memory position. No two share one, and they come in the stated order. Only a padded array has unused positions, and they're placed as above.
- A question's array is as stated, in its order, origins, size, and halo or padding. The question stays inside that array, and Check accepts its right answer.
- The right positions hold the element or the slice and nothing else, so they never include halo or padding.
- Only the right order of loops reads a plain array consecutively. With a halo or padding, the right order always goes forward to the next element that it covers, and the other order steps backward. No loop reads halo or padding.
- A slice's range in words means the same indices under any convention.
- Memory has 36 positions at most in every question that's picked, and a padded question never has rows or columns of 4, which would leave no padding.

## Diagnosis

Each wrong part of a convention is one mistake. Reading the indices backward, as A[j][i] for A[i][j], is the other order with the size reversed, and counts as one mistake of swapped axes. It keeps any halo or padding.

In a 3D element or slice there are also three *slips*. Each follows the stated convention in all else, counts as one mistake, and is never combined with another. No question states a slip.

1. **A forgotten product** multiplies the slowest index by the length of j alone, and is miscounted strides.
2. **i swapped with j** makes those indices change places while the array keeps its size, and is swapped axes.
3. **j swapped with k** does the same for those two.

### Proved

- An answer is called right exactly when it's the right answer.
- A convention or a slip that's blamed gives exactly your answer.
- The page tries the 32 plain conventions, the 16 with the question's own halo or padding, the one being followed up, and the slips. It leaves out miscounted strides or backward indices along with two other mistakes, since that many would explain nearly any click.
- Something is blamed whenever something that's tried fits, and nothing else ever is. Any other wrong answer counts as a guess.
- The mix-up being followed up is blamed if it fits, and otherwise one with the fewest mistakes. At a tie, a convention comes first, and then the slips in the order above.

### Only tested

- Of two equally likely conventions, one that stays inside its array is blamed first, and then one that doesn't read the indices backward.
- The feedback mentions the first runner-up that reads differently, if there is one, and that can be a slip.
- The feedback says when a halo or padding was forgotten, even if that came with a second mistake.
- A convention or a swap may be blamed though it leaves the array, since real code reads out of bounds in just that way. The feedback then says "with no check on the bounds".
- A slice keeps the number of positions that the page asked for, whatever is blamed, and even if a swap moves its colon to an axis of another length.

### Limits

- What's blamed may not be the mistake that you made, since several can give the same answer. Any mistake beyond the conventions and the slips may be called a guess, or misnamed.
- A mix-up that was blamed earlier gets no preference, so a relapse in a later lesson can get another name.
- In 3D, only loops that are fully reversed count as swapped axes. Any other wrong order gets no name and no follow-up, even with the wrong loop innermost, so the summary can say "Not seen" of swapped axes.

## Follow-ups

### Proved

- Every mix-up that's found is followed up, or joins a queue if another follow-up is under way. Continue and Skip take follow-ups from the queue in order.
- A convention's follow-up begins in your convention, and then switches between that and the stated one at every question.
- A slip's follow-up keeps the convention of the missed question, and only asks for 3D elements and slices.
- A follow-up takes four right answers in a row, and any other answer starts the count again. Continue ends it at four and no sooner, and Skip closes it with the count that it had.
- A follow-up asks for the kind of question that was missed until its count is at least two and includes that kind in the convention whose turn it is. An element only stands in if no question of that kind, in the missed question's dimensions, passes the checks.
- The mix-up being followed up never gets a follow-up's question right, and nor does any part of it. This covers slips, and a forgotten halo or padding.
- A follow-up leaves room to make that mistake. What it asks for is inside the array that you imagine, and you can give the whole answer that's right for that array. So a swap's follow-up never moves a colon to an axis of another length.
- A follow-up never puts a colon to someone who has a halo in mind, since it could mean the interior or the whole axis.

### Only tested

- The four that clear a follow-up are two of the kind that was missed and two of the next, going from elements to slices to loops and around again. A slip's follow-up passes over loops. A miss starts the kinds again, along with the count.
- A forgotten halo's follow-up from 0 is all elements, since none of its slices leaves room for the mistake.
- The same slip in another convention is a new mix-up, with its own follow-up.
- Some question is found for all 992 ordered pairs of plain conventions, for every pair with a halo or padding that a diagnosis can lead to, and for each slip's element and slice in every plain convention.

### Limits

- A mix-up isn't "suspected" until its turn. So a follow-up's question can reward any other, even one that's waiting, as a 6 × 6 array rewards a reversed size.
- The queue isn't shown, and Skip only ends the follow-up that's under way. The next can have the same banner, so Skip can seem to do nothing.
- The banner's "original convention" is that of the question that was missed, which may not be the course's.

## Lessons

*The other language* has the other order and the other first index, as Fortran does for C, and Pascal for NumPy. With a halo, it can count from 0 or from 1.

### Proved

- No lesson is passed over. When no follow-up is left, the drill asks the next lesson, and only ends if there's none.
- The wrong storage order never gets a lesson's loops right.
- None of these gets a lesson's element or slice right:
  - A single mistake: one wrong part of a convention, backward indices, a forgotten halo or padding, or a slip.
  - The other language, with or without the halo or padding, and with memory numbered from 0 or from 1.
  - Taking a halo's interior for a plain array from 1.
  - A convention that was blamed earlier in the drill, or any part of it, unless it's now the stated one. It makes no difference whether its follow-up was cleared or skipped.
- In a lesson's element or slice, each single mistake is given its own mix-up's name. What's blamed may be another mistake of that name, but a forgotten halo or padding is always called just that, and no other single mistake is.
- Counting both the indices and memory from 1 takes two mistakes, but a wrong answer from it is called a wrong origin wherever the other rules allow. It's only misnamed if it would be in every question that passes a lesson's other checks and, in a quiz, is as close in size.
- An element or a slice always needs every stride, apart from the stride of 1. That holds in follow-ups too.

### Only tested

- Each course has the lessons that are [listed above](#taking-a-drill). Their arrays have 12 elements or more, and no picture is more than 12 columns wide across its sheets.
- In an element or a slice, the other language is called by its own name if it has the stated size and counts any halo from 0. In a plain C element, counting everything from 1 always is too. The page checks both of each candidate, but no claim says so.
- Someone whose only mistake is counting everything from 1 has it named in every element and slice of "C and Fortran", and in all but one of "Halos and padding".
- Some lesson is found in C and in Fortran when all 32 plain conventions have been blamed. With all 64 blamed, one is found on halos and padding, and in each of Explore's 16 layouts.
- The four courses' questions and verdicts don't change unnoticed, over forty drills.

### Limits

- A pair of mistakes that isn't named above, and hasn't been blamed, can be misnamed or marked right.
- Counting everything from 1 gets some slices right, such as C's A[:][2], until it has been blamed.
- That habit is misnamed in a quiz's element on 13 of Explore's 146 arrays from 0, such as column-major 3 × 5. Once it has been blamed, it's also misnamed in the slice of 14, such as row-major 3 × 5, and in the padded C element of "Halos and padding". Other conventions that have been blamed can leave fewer questions still.
- With a halo, the other language counted from 1 is misnamed in about half of the course's elements and slices: in nearly every element, and in few slices.
- Taking a halo's interior for a plain array from 1 is two mistakes, and is often put down to one that gives the same answer. No element could name it once all 64 conventions had been blamed.
- A mistake's answer can fall outside memory, where it can't be clicked, so some lessons leave no way to make it. Counting the indices from 0 puts A[2,4,1] of a row-major 2 × 4 × 3 from 1 at 37, and memory has 24 positions.
- The arrays are small, and a true diagnosis comes before variety. So the first lesson is usually one of about nine questions, and a language's 3D element is one of two or three.

## Explore and quizzes

### Proved

- When Explore shortens its 2D lengths, memory is left with 36 positions at most. Lengths that fit aren't shortened.
- A quiz has an element, a slice and loops, and all that's proved of lessons holds for them.
- They keep the order, first index, number of dimensions, and halo or padding of the array that the quiz began with, and number memory from 0.
- A quiz's lesson never passes over a size that's closer to that array's and has a question which passes a lesson's checks.
- A quiz only starts after a yes, unless this tab's drill has no answers or is finished. An answer counts once it has been checked, and a drill is unfinished until its summary shows. This is the one proof about the page's buttons, and rests on Stet's experimental model of pages.

### Only tested

- Explore's lengths are the interior's. When they don't fit, it keeps the one that's being set, and fills as much of memory as it can. The old lengths don't come back afterward.
- A quiz begins with the array that's in Explore, and changing Explore afterward doesn't change it. Its button catches up with other tabs first, and starts it at once if there's nothing to lose. Cancel stays in Explore.
- The closest size is the one whose lengths differ least, added up over the axes, and a tie is settled like any choice among questions. For every array in Explore, a search of all the sizes that can be drawn finds none closer. That's tried for the element and the slice with nothing blamed, and for the slice and the loops with all 64 conventions blamed.
- Each lesson finds its own closest size, and says so if that isn't Explore's. A square, for one, would reward reversing the size, so its element and slice get another. A convention that has been blamed can move the slice. Loops keep Explore's lengths, unless its padded rows or columns are 4 long.
- A quiz's slice and loops can be as small as Explore's array, but no lesson is wider than a course's. Its follow-ups choose their own sizes.

### Limits

- A quiz's element can be far from the array's size, as 4 × 5 is from a padded row-major 6 × 2, and can be the same every time.

## The screen

All of this is only tested.

- Each question states its storage order, its first index, any halo or padding, and its language. The words are read back for all 64 conventions. A test learner answers each of those, and whole drills, from the screen alone, using none of the page's rules.
- Memory's positions all look alike until Check.
- Clicks and drags become the answer that's checked. Check marks the loops as they're seen, however it's pressed and even if one is still held. A double click goes no further than a click.
- The feedback counts the jumps that loops make. Passing over halo or padding to the next element isn't a jump.
- The page fits a phone, and a walk's labels never overlap at 320 pixels or wider. Where memory's slots are too narrow, a run of hops of 1 shares a label, such as "+1×2". A walk of more than ten hops has no labels.
- The summary counts each mix-up, and says that its follow-up was skipped if any of them was, even if a later one was cleared. If any question had a halo or padding, its advice on strides adds that the lengths include it.

## Saved drills

A saved drill is checked every time that it's loaded. Its questions and answers have to be inside their arrays, answers called right or wrong have to be so, and whatever is blamed has to fit. The follow-up under way has to have earned its count, and its question has to expose its mix-up. A quiz's lessons have to be laid out as its array is.

### Only tested

- Drills that earlier versions saved still open. A saved lesson is asked even if it wouldn't be picked now, and a saved answer keeps its verdict even if a slip would explain it now.
- A tab that has fallen behind never saves over another's drill.

### Limits

- A saved drill that can't be read, or fails those checks, is replaced by a new one without a word.
- A reload needn't keep an unchecked answer, or the very first question.
- A follow-up that an earlier version saved keeps its count and the question on the screen, even if the count was earned on other kinds. The rest of its four make up the kind that was missed. If fewer than two are left to ask, it can be cleared without that kind in both conventions.

## The code

    stet prove      # proves the claims
    stet test       # runs the tests, which need Chromium
    stet release    # writes the site to site/dist

In site/src, views/ draws the page, session.stet has the drill's state, and words/ turns the rules into sentences and notation. rules/ has the rules and their claims, with no vars or views:

| Modules | What they hold |
|-|-|
| layout, convention, question | These have arrays, questions and each convention's answer, and right_answers has the proofs about them. A halo or padding is called an array's packing. |
| habit, slip, diagnosis | A wrong answer is put down to a Habit, which is a convention or a slip. |
| arithmetic, route | These give the sum and the walk behind an answer. |
| candidates, picker | The first lists the questions on a topic, and the second searches them. |
| lesson, diagnostic | These have the checks on a lesson and on a follow-up's question. watch_list and counting_from_one have the habits that they look out for. |
| course, drill, follow_up, findings | These follow one person through a course. A quiz is a Course that holds its array. |
| explore | This has Explore's array, and what its controls do to it. |
| saved_form | This is the only code that knows how a saved drill spells what's blamed. |

The spec functions, such as those in lesson_claims.stet, and the tests' models, such as by_hand.tests and learner.tests, repeat the code on purpose. Keep them apart from it, or one mistake would change both. The tests share the arrays and pages in fixtures.tests, and the ways to play a drill in rules/moves.tests.

The page uses Stet's look, icons, tabs, dialog, list_keys, sortable and data_table. It leaves out code_view, which draws a block of code, because each line of a loop nest has to be a row that can be dragged. It has no tooltips or toasts, since the conventions and the feedback have to stay in view, and no shortcuts, since the focus already moves to the next thing to do.
