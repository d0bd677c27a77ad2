# Walking Through an Array

A drill for new supercomputer users on where the elements of an array sit in memory. It shows a small array with its conventions, and asks you to locate an element, click a slice, or order loops so that memory is read consecutively.

When you're wrong, it looks for the convention under which you'd have been right, and draws your walk through memory beside the true one. The next questions alternate between your convention and the stated one, until you get four in a row or skip them. Two are of the kind that you missed and two of the next kind, going from elements to slices to loops and around again, and a miss starts both the count and the kinds again. An element stands in for a kind that can't be asked. In three dimensions it also knows three slips, whose questions keep the stated convention.

- **Drill** has twelve lessons, in C and Fortran and in two and three dimensions, and ends with a summary. "Start over" and the summary also offer six lessons in one language, or twelve on halos and padding. Every question names its language. Your place is saved in the browser.
- **Explore** is a sandbox. Change the shape, the order or the first index, add a halo or padding in 2D, and watch the elements move. "Quiz me on this" starts three lessons on that array.
- A walk's labels never overlap at 320 pixels or wider. Where memory's slots are too narrow, a run of hops of 1 shares a label, such as "+1×2". A walk of more than ten hops has no labels.
- With a keyboard, the arrows move along memory and Space picks a position. On a loop's handle, Space lifts it, the arrows move it, and Space drops it. Check marks the order that's on the screen, even if a loop is still held.

It's written in Stet, whose pages are experimental, and has only been tried in Chromium. There's no server. These commands need Node 22.15 or later, and the tests need Chromium.

    stet run --watch    # serves the page
    stet prove          # proves the claims
    stet test           # runs the tests
    stet release        # writes the site to site/dist

## What it recognizes

A convention has four parts, which make 32 conventions for plain arrays.

- **Swapped axes:** the storage order is row-major or column-major. Reading the indices backward, as A[j][i] for A[i][j], is the other order with the size reversed, and counts as this one mistake.
- **Wrong origins:** the first index is 0 or 1, and so is the number of memory's first position.
- **Miscounted strides:** the axes have the lengths that are written, or those reversed, or each one shorter, or each one longer. A follow-up states these as things that scientists really meet: an image's width × height, the cells between mesh points, and the corners of mesh cells.

In a 3D element or slice it also recognizes three slips. Each follows the stated convention in everything else, counts as one mistake, and is never combined with another.

- **A forgotten product** is miscounted strides: the slowest index is multiplied by the length of j alone.
- **i swapped with j,** and **j swapped with k,** are swapped axes: the two indices change places, and the array keeps its size.

No question states a slip, since a forgotten product puts two elements in one place. So a slip's follow-up keeps the convention of the missed question. It asks for 3D elements and slices, two of each, starting with the kind that was missed, and starting there again after any miss.

Any mistake beyond the conventions and these slips may be called a guess, or misnamed.

## Halos and padding

A 2D array can have a halo or be padded, but not both, and either size can be reversed. That makes 16 conventions with a halo and 16 that are padded. Memory never has more than 36 positions, and they all look alike until Check.

- **With a halo,** the size is the interior's, each axis has one more element at each end, and the first index is the halo's. The question shows the declaration, and a column-major one is written in Fortran. It only asks about the interior, and a slice's range is given in words, and means the same indices under any convention.
- **Padded,** each row of a row-major array, or column of a column-major one, is followed by unused positions up to a multiple of 4. The feedback calls that length the leading dimension.
- **The course** has C with a halo, Fortran with a halo, C padded and Fortran padded. Indices count from 0, but from 1 in padded Fortran.
- **Loops** run over the interior, or over a padded array's elements, and the right order never steps backward. Passing over halo or padding to the next element isn't a jump.
- **A diagnosis** tries the 32 plain conventions, the 16 with the question's own halo or padding, and whatever is being followed up. A wrong size is miscounted strides, and the feedback says when it's just a forgotten halo or forgotten padding. Reading the indices backward keeps the halo or padding.
- **In a lesson's element or slice,** each single mistake is called by its own name. Forgetting the halo or padding never gets it right, and nor does the other language, a convention that has been blamed, or treating the interior as a plain array from 1.
- **The summary's advice on strides** adds that the lengths include the halo or padding, if any question in the drill had one.

## A quiz on Explore's array

"Quiz me on this" goes to Drill, and starts a course of one stage: an element, a slice and loops. Start over and the summary don't offer it.

- **Its lessons have the order, first index, number of dimensions, and halo or padding that Explore had** when it began, with memory numbered from 0. Changing Explore afterward doesn't change them.
- **They keep every rule about lessons, and come as close to Explore's lengths as those allow.** A square array, for one, would reward reversing the size, so its element and slice get another. Follow-ups choose their own sizes.
- **The button never clears an unfinished drill's answers without asking.** Cancel stays in Explore. If the drill is finished or has no answers, the quiz starts at once.

## Decisions

The brief left these open.

- Miscounted strides or backward indices along with two other mistakes count as a guess, since that many would explain nearly any click.
- If several explanations fit, the one that's being followed up wins, and then the one with the fewest mistakes. At a tie a convention comes first, and then the slips in the order above. The first runner-up that reads differently is mentioned, if there is one, and it can be a slip.
- A convention under which the element doesn't exist may be blamed, since real code reads out of bounds in just that way. So may a swap that leaves the array. The feedback says "with no check on the bounds".
- A slice keeps the number of positions that the page asked for, even if a swap moves its colon to an axis of another length. A swap's follow-up never asks for such a slice.
- A new mix-up that shows during a follow-up gets its own follow-up afterward. The same slip in another convention counts as a new one.
- A convention that has been blamed stays suspected in later lessons, whether its follow-up was cleared or skipped.
- A lesson needn't rule out a pair of mistakes that isn't suspected yet.
- A true diagnosis is worth less variety, and the arrays stay as small as they are. The first lesson is usually one of about nine questions, and a language's 3D element is one of two or three.
- A lesson may ask for something that a habit would put outside memory. A follow-up never does that to its suspect.
- The summary says that a mix-up's follow-up was skipped if any of them was, even if a later one was cleared.
- A reload needn't keep an unchecked answer, or the very first question.
- A saved answer keeps the verdict that it was given, even if a slip would explain it now.

The ticket on halos and padding left these open.

- "The other language" is ruled out with or without the halo or padding, and with a halo whether it counts from 0 or from 1.
- In a lesson, a forgotten halo or padding is called just that, and no other single mistake is. Taking the interior for a plain array from 1 is two mistakes, so it's always wrong but is often put down to one that gives the same answer. No element could name it once all 64 conventions had been blamed.
- The feedback also says that the halo or padding was forgotten when that comes with a second mistake.
- A follow-up never puts a colon to someone who has a halo in mind, since it could mean the interior or the whole axis. Nor does it ask for a range that leaves the array that they imagine. It asks for an element instead, so a forgotten halo's follow-up from 0 is all elements.
- A padded question never has rows or columns of 4, even for loops, since it would have no padding.
- A row-major halo from 1, which only a follow-up or a quiz states, is written in Pascal.
- Explore's lengths are the interior's. When they don't fit, it keeps the one that's being set, and fills as much of memory as it can. The old lengths don't come back afterward.

The ticket on quizzes left these open.

- The closest size is the one whose lengths differ least from Explore's, added up over the axes. At a tie, the picker chooses as it does among any questions.
- Each lesson finds its own closest size, so the three can differ, and one that isn't Explore's size says so. A convention that has been blamed can move the slice. Loops always have Explore's lengths, unless its padded rows or columns are 4 long.
- The courses keep to arrays of 12 elements or more, but a quiz's slice and loops can be as small as Explore's array. No lesson is wider than a course's, whose picture has 12 columns at most across its sheets.
- For NumPy and Pascal, as for C and Fortran, "the other language" has the other order and the other first index.
- An answer counts once it has been checked, and a drill is unfinished until its summary shows.

## Limits

- Counting both the indices and memory from 1 gets some slices right, such as C's A[:][2], until it has been blamed.
- That habit gets another name where no question that keeps the rules about lessons, and a quiz's closeness, would call it a wrong origin. That happens in the element of a quiz on 13 of Explore's 146 arrays from 0, such as column-major 3 × 5. Once the habit has been blamed, it happens in the slice of 14, such as row-major 3 × 5, and in the padded C element of "Halos and padding". Other conventions that have been blamed can leave fewer questions still.
- With a halo, the other language counted from 1 is misnamed in about half of the course's elements and slices: in nearly every element, and in few slices.
- A follow-up that an earlier version saved keeps its count and the question on the screen, even if the count was earned on other kinds. The rest of its four make up the kind that was missed, but if fewer than two are left to ask, it can be cleared without that kind in both conventions.
- A follow-up's question can reward a mix-up that's waiting its turn, such as a reversed size on a 6 × 6 array. A waiting mix-up isn't "suspected" until its turn.
- The queue of follow-ups isn't shown, and Skip only ends the one that's under way. The next can have the same banner, so Skip can seem to do nothing. Its "original convention" is that of the question that was missed, which may not be the course's.
- In 3D, only loops that are fully reversed count as swapped axes. Any other wrong order is marked wrong with no name and no follow-up, even with the wrong loop innermost, so the summary can say "Not seen" of swapped axes.
- Some quizzes leave no way to make a mistake, since its answer would be outside memory. Counting the indices from 0 puts A[2,4,1] of a row-major 2 × 4 × 3 from 1 at 37, and memory has 24 positions.
- A quiz's element can be far from the array's size, as 4 × 5 is from a padded row-major 6 × 2, and can be the same every time.
- A saved drill that can't be read is replaced by a new one without a word.

## Its rules

### Proved

The proofs cover every array that the page can show: two or three dimensions, with lengths up to 8, halo included. They're about the rules behind the page, and what's drawn and said is only tested.

A *lesson* is one of a course's or a quiz's own questions. A *follow-up* is the run of diagnostic questions after a mix-up. The rules about choosing both are [checked on every call](#checked-as-the-page-runs), and it's only tested that some question always passes.

#### Arrays and right answers

- **Every element, halo included, maps to exactly one memory position.** No two share one, and they come in row-major or column-major order, as stated. Only a padded array has unused positions, which fill each row or column up to a multiple of 4.
- **A question's array is as stated,** in its order, origins, size, and halo or padding. The question stays inside that array, and Check accepts its right answer.
- **The right positions hold the element or the slice, and nothing else.** They never include halo or padding.
- **Only the right order of loops reads a plain array consecutively.** With a halo or padding, the right order always goes forward to the next element that it covers, and the other order steps backward. No loop reads halo or padding.
- **A slice's range in words means the same indices under any convention.**
- **Memory has 36 positions at most,** in every question that's picked and in the lengths that Explore's 2D array is shortened to. Lengths that fit aren't shortened.

#### Diagnosis

- **An answer is called right exactly when it's the right answer.**
- **A convention or a slip that's blamed gives exactly your answer.** It may not be the mistake that you made, since several can give the same answer. It may also read past the bounds of the array that you imagined, and a slice keeps the number of positions that the page asked for.
- **The mix-up being followed up is blamed if it fits, and otherwise one with the fewest mistakes.** At a tie, a convention comes before a slip, and the slips go in the order above. One that was blamed earlier gets no preference, so a relapse in a later lesson can get another name.
- **Something is blamed whenever something that's tried fits.** It tries the 32 plain conventions, the 16 with the question's halo or padding, the one being followed up, and in a 3D element or slice the three slips. It never blames anything else, or a combination that counts as a guess (see Decisions).

#### Follow-ups

- **Every mix-up that's found is followed up, or joins a queue.** Continue and Skip take follow-ups from the queue in order.
- **A convention's follow-up alternates.** It begins in your convention, and then switches between that and the stated one at every question.
- **A slip's follow-up keeps the convention of the missed question,** and only asks for 3D elements and slices.
- **A follow-up takes four right answers in a row.** Any other answer starts the count again. Continue ends the follow-up at four and no sooner, and Skip closes it with the count that it had.
- **A follow-up keeps asking for the kind that was missed,** until its count is at least two and includes that kind in the convention whose turn it is. It only asks for an element instead if no question of that kind, in the missed question's dimensions, passes its checks. That's proved of each question. It follows that four in a row include that kind in each convention where it can be asked, unless [an earlier version began the count](#limits), and whole follow-ups are tested for that.
- **The mix-up being followed up never gets a follow-up's question right,** and nor does any part of it. This covers slips, and a forgotten halo or padding. Any other mix-up may get it right, even one that's waiting in the queue.
- **A follow-up leaves room to make that mistake.** What it asks for is inside the array that you imagine, and you can give the whole answer that's right for that array.

#### Lessons

- **No lesson is passed over.** When no follow-up is left, the drill asks the next lesson, and only ends if there's none.
- **The wrong storage order never gets a lesson's loops right.**
- **None of these gets a lesson's element or slice right:**
  - A single mistake that it recognizes: one wrong part of a convention, backward indices, a forgotten halo or padding, or a slip in 3D.
  - The other language, which has the other order and the other first index, with memory numbered from 0 or from 1.
  - Taking a halo's interior for a plain array from 1.
  - A convention that was blamed earlier in the drill, or any part of it, unless it's now the stated one.
- **In a lesson's element or slice, each of those single mistakes is given its own name:** swapped axes, a wrong origin or miscounted strides. What's blamed may be another mistake of that name, but a forgotten halo or padding is always told from the other miscounts.
- **In a lesson, a wrong answer from counting both the indices and memory from 1 is called a wrong origin wherever the other rules allow.** It's only misnamed if it would be in every question that passes a lesson's other checks and, in a quiz, is as close in size.
- **An element or a slice always needs every stride,** apart from the stride of 1. That holds in follow-ups too.

Other pairs of mistakes can be misnamed, or marked right. A mistake's answer can also fall outside memory, where it can't be clicked.

#### Quizzes

- **A quiz has an element, a slice and loops, and all that's proved of lessons holds for them.**
- **They keep the order, first index, number of dimensions, and halo or padding of the array that the quiz began with,** with memory numbered from 0. That this is the array in Explore is only tested.
- **The page never passes over a closer size that has a question which passes a lesson's checks.** That it considers every size that can be drawn, and measures closeness rightly, is only tested.
- **A quiz only starts after a yes, unless this tab's drill is finished or has no answers.** This is the one proof about the page's buttons, and rests on Stet's experimental model of pages. Catching up with other tabs first is only tested.

### Checked as the page runs

- The picker, which chooses each question, keeps the rules about follow-ups and lessons by checking each candidate on every call, and would panic if none passed. What's proved is that its checks mean what those rules say, that every new question has passed them, and that the search only gives up once every candidate has failed.
- A saved drill is checked as it's loaded, and a new drill starts if it fails. Its questions and answers have to be inside their arrays, answers called right or wrong have to be so, and a blamed convention or slip has to fit. The follow-up under way has to have earned its count, and its question has to expose its mix-up. A quiz's lessons have to be laid out as its array is. The picker's other checks aren't repeated, so a lesson that an earlier version saved is still asked.

### Only tested

- **Each question states its storage order, its first index, any halo or padding, and its language.** The words for the conventions are read back for all 64. A test learner answers each of those, and whole drills, from the screen alone, using none of the page's rules.
- In a lesson's element or slice, the other language, with the stated size and any halo counted from 0, is called by its own name, and counting everything from 1 always is in a plain C element. The picker checks this of each candidate, but no claim says so. Someone whose only mistake is that habit has it named in every element and slice of "C and Fortran", and in all but one of "Halos and padding".
- The picker always finds a question, which is tried for the old courses' lessons with all 32 plain conventions blamed, and for those on halos and padding, and a quiz's in each of Explore's 16 layouts, with all 64. It's also tried for all 992 ordered pairs of plain conventions, for every pair with a halo or padding that a diagnosis can lead to, and for each slip's element and slice in every plain convention. Lessons always suspect all three slips.
- For every array that Explore can show, a search of all the sizes that can be drawn finds none closer than the quiz's. That's tried for the element and the slice with nothing blamed, and for the slice and the loops with all 64 conventions blamed.
- Which lessons each of the four courses has, which kind a follow-up goes on to after the one that was missed, which of two equally likely conventions is blamed, and which runner-up is mentioned.
- That clicks and drags become the answer that's checked, that Check marks the loops as they're seen however it's pressed, that a double click goes no further than a click, and that a tab which has fallen behind never saves over another's drill.
- That the four courses' questions and verdicts don't change unnoticed, over forty whole drills.
- All that's drawn and said, including that padding doesn't show before Check, the count of a loop's jumps, the summary's counts and advice, Explore's controls and walk, that labels don't overlap, saving, opening drills that were saved before there were slips, halos or quizzes, and fitting a phone.

## The code

In site/src, rules/ has the rules and their claims, with no vars or views, and its right_answers.stet has the proofs about right answers. A halo or padding is one of the sizes in convention.stet, and layout.stet calls it the array's packing. A wrong answer is put down to a Habit, which is a convention or a slip. A quiz is a Course that holds its array. words/ turns the rules into sentences and notation, session.stet has the drill's state, and views/ draws it.

It uses Stet's look, icons, tabs, dialog, list_keys, sortable and data_table. It leaves out code_view, which draws a block of code, because each line of a loop nest has to be a row that can be dragged. It has no tooltips or toasts, since the conventions and the feedback have to stay in view, and no shortcuts, since the focus already moves to the next thing to do.
