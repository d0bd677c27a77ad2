# Walking Through an Array

A drill for new supercomputer users on where the elements of an array sit in memory. It shows a small array with its conventions, and asks you to locate an element, click a slice, or order loops so that memory is read consecutively.

When you're wrong, it looks for the convention under which you'd have been right, and draws your walk through memory beside the true one. The next questions alternate between your convention and the stated one, until you get four in a row or skip them.

- **Drill** has twelve lessons, in C and Fortran and in two and three dimensions, and ends with a summary. "Start over" also offers six lessons in one language. Your place is saved in the browser.
- **Explore** is a sandbox. Change the shape, the order or the first index, and watch the elements move.
- With a keyboard, the arrows move along memory and Space picks a position. On a loop's handle, Space lifts it, the arrows move it, and Space drops it.

It's written in Stet, whose pages are experimental, and has only been tried in Chromium. There's no server. These commands need Node 22.15 or later, and the tests need Chromium.

    stet run --watch    # serves the page
    stet prove          # proves the claims
    stet test           # runs the tests
    stet release        # writes the site to site/dist

## What it recognizes

A convention has four parts, which make 32 conventions in all.

- **Swapped axes:** the storage order is row-major or column-major.
- **Wrong origins:** the first index is 0 or 1, and so is the number of memory's first position.
- **Miscounted strides:** the axes have the lengths that are written, or those reversed, or each one shorter, or each one longer. A follow-up states these as things that scientists really meet: an image's width × height, the cells between mesh points, and the corners of mesh cells.

The brief left these open, so they're our decisions.

- Miscounted strides along with two other wrong parts count as a guess, since that many mistakes would explain nearly any click.
- A stride that no array could have, as from forgetting to multiply two lengths, isn't recognized as such.
- Your arithmetic is followed even where it leaves the array that you imagined, and the feedback then says so.
- If several conventions fit, the one that's being followed up wins, and then the one with the fewest mistakes. One runner-up is mentioned.
- A new mix-up that shows during a follow-up gets its own follow-up afterward.

## Its rules

### Proved

- **Every element maps to exactly one memory position.** No two share one, none is empty, and they come in the order that row-major or column-major means. This covers two and three dimensions with lengths up to 7, which is all that the page can show.
- **A diagnosis is true.** An answer is called right exactly when it's the stated convention's answer. A convention that's blamed does give your answer. If none is blamed, none of the 32 gives it, apart from the guesses above.
- **Follow-ups alternate.** A mix-up that's found is being followed up or joins a queue, and Continue takes follow-ups from that in order. One that comes straight after a lesson begins in your convention. The two conventions then change places at every question until it's cleared or skipped.
- **A diagnostic question never lets the suspected mix-up give the right answer.** Nor can just some parts of that mix-up. The picker keeps this by checking each candidate on every call, and would panic if none passed. What's proved is that no follow-up holds a question that fails the check. A saved drill is checked as it's loaded.

The last three share one function, which gives a convention's answer to a question. Its use of the positions for slices, sizes and loops is only tested.

### Only tested

- **Each question states its storage order and first index.** A test learner answers whole drills from the words on the screen, using none of the page's rules.
- The picker always finds a diagnostic question, which is tried for all 992 ordered pairs of conventions. Every question that it could choose can be answered.
- No single mistake gets a lesson's element or slice right.
- Which convention is blamed when several fit, and what Skip and a queued follow-up do.
- All that's drawn and said, the summary's counts, saving, a second tab, and fitting a phone.

## The code

In site/src, rules/ has the rules and their claims, with no vars or views. words/ turns them into sentences and notation, session.stet has the drill's state, and views/ draws it.

It uses Stet's look, icons, tabs, dialog, list_keys, sortable and data_table. It leaves out code_view, which draws a block of code, because each line of a loop nest has to be a row that can be dragged. It has no tooltips or toasts, since the conventions and the feedback have to stay in view, and no shortcuts, since the focus already moves to the next thing to do.
