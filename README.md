# The Still Point Aboard

A woman is reading braille on the night bus home. The bus and the town are about a hundred thousand glowing grains, drawn as a long exposure from her fingertip. What moves with that finger is sharp, and the rest sprays into streaks. Below the bus is the same fingertip, enlarged. Each cell that it crosses sends a ripple over its ridges, and pours down into a printed letter. At each of six stops, the town keeps still with her for a moment, and comes into focus.

- **Road** and **Reading** set how rough the road is, and how fast she reads.
- **Hand** sets how firmly she holds to the page. Loose, each pothole scatters the dots into comets. Anchored, she and her line are sharp while the bus storms around her.
- **Touch the picture,** or press the button, to hit a pothole.
- **Write her a message,** and she reads it, and then goes back to her place in the story.
- **Guide her hand** to take the line a cell at a time, with a caption that explains each one.
- **Touch a cell** while you guide her, to take her there and learn what it is.

It's written in Stet, and needs a browser that has WebGPU. Without that, or to a screen reader, the page gives what she has read as text. The caption is always text.

    stet run      # serves it at http://127.0.0.1:8080
    stet prove
    stet test     # takes a few minutes, since it draws in software
    stet test --scripts    # also measures the layout with large text, in test/layout.mjs

## Its rules

The braille is uncontracted Unified English Braille, with its indicators for capitals, numbers and grade 1. A message can have up to 200 English letters, digits, spaces and `. , ; : ! ? ' " - ( ) + = * @ & $ / # %`. Curly quotes, dashes, ellipses and runs of spaces are made plain. A message with any other character is refused whole, so that the dots never say something other than the text.

Quotes may be nested. Which way one faces is judged from the print around it. Single marks are quotes where they pair up in just one way, not counting common words such as 'tis, and otherwise they're apostrophes. Those are guesses, and they're wrong for `'twere the dogs' dinner` or `"a 5" nail"`, though the dots still read back as the marks that were typed. Curly marks are guessed at in the same way, since keyboards curl those by guessing too. A single mark before a two-digit number or a lone letter such as D may be taken for an apostrophe, as in `‘20 minutes,’ she said` and `‘D-Day’`.

Three or more words in capitals are marked as a passage. A lone I or A that follows a closing quote or bracket and a space is never a passage's last word, and the words before it are then marked as if it were a word in small letters. So in `"GO HOME," I said`, GO and HOME are marked as words, and the I as a letter. It's lone if its word has no other letter or digit, and an apostrophe or a mark for inches isn't a closing quote. The rule has a limit: `I LOVE YOU, I said` still takes in the second I.

A message that comes while she's reading another waits its turn, and the page says how many are waiting.

A mouse touches the picture as its button goes down. A finger or a pen does so as it lifts, and only if it was a tap: it stayed where it landed, and no other finger was on the page meanwhile. A pinch or a drag only zooms or pans as the browser does, and never changes the ride. A tap asks about the cell that it landed on, even if the line has moved since, and does nothing if that line has slid away.

With the browser's font at 16 to 24, in any window of at least 320 by 320, the message field shows ten letters or more, every label can be read, and each control can be reached. No text or control covers another, or her dots or print. The page scrolls down if it must, but never sideways.

### While her hand is guided

The switch is off at first. Once it's on, she goes to the near edge of her cell and waits, even at a line's end. A sliding line finishes its change first. Switched off, she forgets any presses, and reads on from where her finger is.

- **Next cell,** or the right arrow, glides her over one cell. Quick presses add up as far as the line's end, and one that's made once she's there turns to the line that's due.
- **Back a cell,** or the left arrow, drops the presses that she hasn't carried out, and lifts her finger to the cell before the one that she's on. It stops at the line's start. Print stays, and a cell that's crossed again ripples but prints nothing.
- **A touch or a click on a cell** drops the presses that she hasn't carried out, and lifts her finger to that cell's far edge, without a ripple. Unless a jolt holds her up, she's there within a second, at any reading speed. It hits no pothole, never turns the line, and does nothing while a line slides or once a message has broken off the story.
- **If she hasn't read that cell yet,** she lifts her finger only as far as she has read, and hurries over the rest within the same second. Each of those cells ripples and prints, since lifting over them would skip their letters, or print ones that she hadn't crossed.
- **A press or the switch doesn't stop her hurrying.** She finishes, and ends up as if it had come just after she got there. So Back a cell counts from the touched cell, and if that's the line's last, Next cell turns the line. The switch itself changes at once, and so do the buttons, the caption and the markings. Another touch takes over at once, and so does a message that breaks off the story.
- **A cell can be touched** if it shows, however faintly, and that goes for spaces and indicators too. It covers what its frame would enclose, wherever a jolt or a slide has put it, and not its streaks. Any other touch in the picture hits a pothole, as does every touch while the switch is off or there's no WebGPU.
- The message field and the sliders keep the arrows for themselves. Presses do nothing while a line slides.
- **A jolt** neither loses a press nor adds one, and she finds the cell that she was on. It doesn't change which cell a touch has sent her to.
- **A message** breaks off the story at once, which drops any presses. She returns to the story's first unread cell.
- **The caption** gives the dots of the cell just behind her place, and what they mean in this line. It's empty at a line's start, and from when she leaves one line until the next lies still. A mark goes by its plain name, so `.` is a period even in `3.5`. A quote says which way it was embossed to face, and the one in `5"` faces neither way.
- **The picture** shows each cell's six positions faintly, frames the captioned cell, and picks out its letter. The other letters are dimmed, and so are her ridges where they lie over the line. If she goes so far back that the letter would be out of sight, the print moves along to show it. Her ridges are then dimmed behind the print too, until it's back in its place, even if she's switched off meanwhile. The positions and the frame streak with the line, and the letter stays with the rest of the print.
- **The switch, the buttons and the caption** have a row below the picture. In a narrow window they go in the sky, if it has room.

### How they're checked

The ride moves in steps, sixty to a second. These rules are **proved** for every text, and any mix of steps, jolts, slider settings, messages, presses, touches and switching:

- **The dots match the text.** A proofreader who sees only the dots reads back exactly the text, capitals and all. Every text whose characters have signs is accepted. The proofreader is a second piece of code with its own chart and rules, in proofreader.stet.
- **Every indicator has a job.** None is left dangling, a passage of capitals is always closed, a numeric indicator begins a number, and a terminator ends capitals that would have gone on. In `.5` or `$.50`, the point is inside the number. A closing quote closes one that's open, and never comes between a space and a letter or a digit.
- **A message's line is what was typed,** made plain as above, with all of its letters and digits. It's refused only if it's then empty, too long or has a character with no sign.
- **A letter is printed just when her finger first crosses its whole cell.** After a jolt she begins her cell again from its near edge. After a message she begins the story's first unread cell in the same way. She reads nothing while a line is sliding.
- **No letter is skipped or doubled.** What's printed is always how the line begins, and in the end it's the whole line. The story's lines come in order, and it starts over only once she has read it all. After a message, the story's print is as she left it. No message is dropped or cut short, and she reads them in the order that they came.
- **She finds her place.** Once a jolt is over, every step takes her finger back to her place, or at least a twentieth of a cell nearer, even while a line rests or slides.
- **She gets on.** Unless a jolt has her hand off the page, she glides along her line, as far as a touched cell, or as she was asked to if she's guided. Unguided, she pauses between lines for at most two and a half seconds, not counting jolts, though a message that comes meanwhile may start that time again. How fast she glides is only tested, whether at her reading speed or hurrying to a touched cell.
- **Guided, she crosses no cell that wasn't asked for.** Each cell uses up one press, and so does leaving a line, unless a message breaks off the story. On her way to a touched cell she uses none. A jolt neither loses a press nor adds one. With none left, she's at the near edge of her cell or on her way there.
- **A touch isn't lost.** Once she's hurrying to a cell, no press, jolt or flip of the switch calls her away before she has crossed it. Only another touch does, or a message that breaks off the story. Presses that come meanwhile count from that cell.
- **One touch never both sends her to a cell and hits a pothole.** It hits one just when the switch is off or no cell was found under it. Otherwise she's sent to the cell that was found, unless the line is sliding or a message has broken off the story. No jolt changes which cell that is, and the touch never turns the line. Finding the cell is only tested, and so is telling a tap from a pinch or a drag.
- **The captioned cell is the one just behind her place,** which she has wholly crossed. The meaning that's worked out for a cell is the one that the proofreader gives it in that line: which character, which part of which indicator, or the first half of a mark. That the caption's words give that cell's dots and meaning is only tested.

The proofs stop at the state of the ride. They don't cover the page or the picture, nor when a jolt throws her hand or how soon it's over. Nor do they show that each press, and each flip of the switch, reaches her exactly once. A few things are checked as it runs, and panic if they're wrong, such as that each line of the story has signs. A test reads them all.

**Only tested:**

- That the chart and the proofreader's rules are those of real braille. So are the choices that the proofreader leaves open: whether capitals are marked by the letter, the word or the passage, where a passage begins and ends, which way a quote faces where both could be read, and whether a single mark is a quote or an apostrophe. The examples, both good and bad, were written by hand, and no transcriber or other program has checked them.
- That the dots, letters, faint positions and frame that are sent to the GPU are the line's, in their places, and that a letter pours only once. They're compared at every step of a ride that has jolts, two messages and a change of line, both guided and not.
- That a touch finds the cell that's drawn under it. Every cell's corners are tried at every step of those rides, and real touches in three sizes of window. That she's there within a second is tested at her slowest, for each cell of a line of nine.
- That a pinch or a drag changes nothing, with one finger or two in Chromium's stand-in for a touch screen. No pen has been tried.
- That after presses during a hurry, she ends up just as if they had come once she was there.
- That the picture shows the dots, the markings and the print, and the captioned letter, dimmed ridges, ripples, comets, bus, people and town. The tests read a sample of each from its pixels.
- That she reads at the speed that's set, and goes back to it after hurrying.
- That the page steps the ride, passes on the sliders, the switch, the presses, the touches and the message, shows the caption, and names the character that a message is refused for.
- That the keyboard reaches every control, and that nothing is covered or off the screen, in seven sizes of window. The rules for large text and small windows are measured in about 500 mixes of font size and window, with a mouse and with a touch screen, while her line lies still. The caption is marked as a status, but no real screen reader has been tried.
- That a hand that has been anchored for half a second is never thrown, that a loose one is back within two seconds of a pothole, and that she still gets on at her slowest on the worst road.

The tests use a software GPU, so the frame rate on a real one hasn't been measured.

The picture takes two liberties. The steady glide of her reading is left out of the exposure, or the line could never be sharp. And streaks are stretched and fanned out, so that even a gentle sway shows.

## The code

It's all in site/src, except for the layout's script in test/.

| Part | Files |
|-|-|
| The proved rules | signs, braille, proofreader, reader, message, caption, book |
| The guesses at which way a quote faces, and where a passage ends | quotes, passages |
| The ride, which needs no GPU | **ride**, story, route, sway |
| The exposure | **picture**, streaks, scenery, street |
| The enlargement | line, markings, fingertip, letters, typeface |
| The drawings | outlines, sketch, colors, bus, passengers, woman, buildings, town |
| The page | app, controls, taps |

The controls are the browser's own, with Stet's look, and the arrow keys go through Stet's shortcuts. Stet's toasts aren't used for a refused message, since the reason should stay by the field until the message is mended. Stet's gestures tell a tap from a pinch or a drag. Its zoomable isn't used, since zooming is left to the browser.
