# The Still Point Aboard

This web page shows what it's like to read braille on the night bus home. The bus and the town are about a hundred thousand glowing grains, drawn as a long exposure from a woman's fingertip. What moves with that finger is sharp, and the rest sprays into streaks. Below the bus is the same fingertip, enlarged. Each cell that it crosses sends a ripple over its ridges, and pours down into a printed letter.

You can make the ride rougher, write her a message, or learn some braille by guiding her hand.

## Running it

It's written in Stet. Run these from this folder.

    stet run               # serves the page at http://127.0.0.1:8080
    stet prove             # proves the claims, in a few minutes
    stet test              # takes about twenty minutes, since it draws in software
    stet test --scripts    # also measures the layout with large text

The picture needs a browser that has WebGPU. Without that, or to a screen reader, the page gives what she has read as text.

## An example

1. Run `stet run`, and open http://127.0.0.1:8080.
2. Slide **Road** all the way left and **Hand** all the way right, for a calm ride.
3. Switch on **Guide her hand**.
4. Type `Hi 5` in the message field, and press Enter. Her story slides away, and `⠠⠓⠊ ⠼⠑` slides in.
5. Once it lies still, press **Next cell** six times, and let her come to rest after each.

| Cell | Caption | Print so far |
|-|-|-|
| ⠠ | Dot 6: capital indicator | |
| ⠓ | Dots 1-2-5: capital H | H |
| ⠊ | Dots 2-4: letter i | Hi |
| | No dots: space | Hi |
| ⠼ | Dots 3-4-5-6: numeric indicator | Hi |
| ⠑ | Dots 1-5: digit 5 | Hi 5 |

One more press takes her back to her story.

## What's proved

The ride moves in steps, sixty to a second. These rules are proved for every text, whatever the road and the visitor do.

- **The dots match the text.** A proofreader, which is separate code with its own chart, reads back exactly the text from the dots alone. Every text whose characters have signs is accepted.
- **Every indicator has a job.** A passage of capitals is always closed, a numeric indicator begins a number, and a terminator ends capitals that would have gone on. In `.5` or `$.50`, the point is inside the number. A closing quote closes one that's open, and never comes between a space and a letter or a digit.
- **A message's line is what was typed,** made plain, with all of its letters and digits. It's refused only if it's then empty, too long or has a character with no sign.
- **A letter is printed just when her finger first crosses its whole cell.** After a jolt she begins her cell again from its near edge, and after a message she begins the story's first unread one. She reads nothing while a line slides.
- **No letter is skipped or doubled.** The print is always how the line begins, and in the end it's the whole line. She reads all of the story in order before she starts over, and reads messages whole, in the order that they came. A message erases none of the story's print.
- **She finds her place.** Once a jolt is over, every step takes her finger back to her place, or at least a twentieth of a cell nearer, even while a line rests or slides.
- **She gets on.** Unless a jolt has her hand off the page, she glides along her line, or as far as she has been sent. Unguided, she pauses between lines for at most two and a half seconds, not counting jolts, though a message may start that time again.
- **Guided, she crosses no cell that wasn't asked for.** Each cell uses up one press, unless she's on her way to a touched cell. So does leaving a line, unless a message breaks off the story. A jolt neither loses a press nor adds one. With none left, she's at the near edge of her cell or on her way there.
- **A touch isn't lost, and never does two things.** Once the cell under it has been found, it follows the first two rules of [Touching the picture](#touching-the-picture).
- **The captioned cell is the one just behind her place,** which she has wholly crossed. The meaning that's worked out for it is the one that the proofreader gives it.

The proofs stop at the state of the ride. They don't cover the page or the picture, nor when a jolt throws her hand or how soon it's over. Nor do they show that each press, and each flip of the switch, reaches her exactly once. A few things are checked as it runs, and panic if they're wrong, such as that each line of the story has signs. A test reads every line.

## What's only tested

- **That this is real braille.** That covers the chart, the proofreader's rules, how capitals are marked, and the guesses at passages, quotes and apostrophes. The examples were written by hand, and no transcriber or other program has checked them.
- **Her timing.** She reads at the speed that's set, and goes back to it after hurrying. The time to reach a touched cell is tried at her slowest, on a line of nine. After a press or the switch during a hurry, she ends up as if it had come once she was there.
- **Jolts.** A hand that has been anchored for half a second is never thrown, a loose one is back within two seconds of a pothole, and she gets on even at her slowest on the worst road.
- **The picture.** At every step of some sample rides, the right dots, letters and markings go to the GPU, and a letter pours only once. Other tests read a sample of the pixels. They use a software GPU, so the frame rate on a real one hasn't been measured.
- **Which cell and line a touch is on, and whether it was a tap.** Every cell's corners are tried at every step of those rides, and real touches in three sizes of window. Pinches and drags are tried in Chromium's stand-in for a touch screen. No pen has been tried.
- **The page.** It steps the ride, passes on each control, names the character that a message is refused for, and shows a caption whose words give the cell's dots and meaning. The caption is marked as a status, but no real screen reader has been tried.
- **The layout.** In seven sizes of window, the keyboard reaches every control, and nothing is covered or off the screen. Large text and small windows are measured in about 500 mixes of font size and window, with a mouse and with a touch screen, while her line lies still.

## The rules

### The ride

**Road** sets how rough the road is, **Reading** how fast she reads, and **Hand** how firmly she holds to the page. Under a loose hand, each pothole scatters the dots into comets. Under an anchored one, she and her line are sharp while the bus storms around her. **Hit a pothole** gives her one at once. At each of six stops, the town keeps still with her for a moment, and comes into focus.

The picture takes two liberties. The steady glide of her reading is left out of the exposure, or the line could never be sharp. And streaks are stretched and fanned out, so that even a gentle sway shows.

### Messages

A message can have up to 200 English letters, digits, spaces and `. , ; : ! ? ' " - ( ) + = * @ & $ / # %`. Curly quotes, dashes, ellipses and runs of spaces are made plain. A message with any other character is refused whole, so that the dots never say something other than the text.

A message breaks off the story at once, and drops any presses or touch that she hasn't carried out. If she's reading another message, it waits its turn, and the page says how many are waiting.

### The braille

It's uncontracted Unified English Braille, with its indicators for capitals, numbers and grade 1.

Quotes may be nested. Which way one faces is guessed from the print around it, even if it was typed curly, since keyboards curl quotes by guessing too. Single marks are quotes where they pair up in just one way, not counting common words such as 'tis, and otherwise they're apostrophes. The guesses are wrong for `'twere the dogs' dinner` and `"a 5" nail"`, though the dots still read back as the marks that were typed. A single mark before a two-digit number or a lone letter such as D may be taken for an apostrophe, as in `‘20 minutes,’ she said` and `‘D-Day’`.

Three or more words in capitals are marked as a passage. A lone I or A that follows a closing quote or bracket and a space is never a passage's last word, and the words before it are then marked as if it were in small letters. So in `"GO HOME," I said`, GO and HOME are marked as words, and the I as a letter. It's lone if its word has no other letter or digit, and an apostrophe or a mark for inches isn't a closing quote. The rule has a limit: `I LOVE YOU, I said` still takes in the second I.

### Guiding her hand

The switch is off at first. Once it's on, she goes to the near edge of her cell and waits, even at a line's end. A sliding line finishes its change first, and presses do nothing meanwhile. Switched off, she forgets any presses, and reads on from where her finger is.

- **Next cell,** or the right arrow, glides her over one cell. Quick presses add up as far as the line's end, and one that's made once she's there turns to the line that's due.
- **Back a cell,** or the left arrow, drops the presses that she hasn't carried out, and lifts her finger to the cell before the one that she's on. It stops at the line's start. It erases no print, and a cell that's crossed again ripples but prints nothing.
- **The caption** is always text. It gives a cell's dots, and which character, part of an indicator or first half of a mark they are in this line. It's empty at a line's start, and from when she leaves one line until the next lies still. A mark goes by its plain name, so `.` is a period even in `3.5`. A quote says which way it was embossed to face, and the one in `5"` faces neither way.
- **The picture** shows each cell's six positions faintly, and frames the captioned cell. Those markings streak with the line. The captioned letter stands out in the print, the others are dimmed, and so are her ridges where they lie over the line. If she goes so far back that the letter would be out of sight, the print moves along to show it. Her ridges are then dimmed behind the print too, until it's back in its place, even if she's switched off meanwhile.

The message field and the sliders keep the arrows for themselves.

### Touching the picture

Touch a cell while you guide her, and she goes there so that the caption explains it.

- **What it does.** A touch hits a pothole if the switch is off, or if it's on no cell. Otherwise it sends her to that cell's far edge, drops the presses that she hasn't carried out, and never turns the line. A touch that would send her is ignored if the cell's line is sliding or has slid away, or once a message has broken off the story.
- **What can call her away.** No jolt changes which cell she's bound for. While she hurries there, only another touch or a message that breaks off the story takes over. A press or the switch doesn't stop her, and presses count from the touched cell.
- **How she gets there.** She lifts her finger over the cells that she has read, with no ripple, and hurries over the rest, which ripple and print. Unless a jolt holds her up, she's there within a second, at any reading speed. If it's the line's last cell, a Next cell that came meanwhile then turns the line. The switch doesn't wait for her, and nor do its buttons, caption and markings.
- **When it counts.** A mouse touches as its button goes down. A finger or a pen touches as it lifts, and only if it was a tap: it stayed where it landed, and no other finger was on the page meanwhile. A pinch or a drag never changes the ride.
- **Which cell it's on.** A cell can be touched if it shows, however faintly, so none can without WebGPU. It covers what its frame would enclose, wherever a jolt or a slide has put it, and not its streaks. Spaces and indicators count. A tap is on the cell that it landed on, even if the line has moved since.

### The layout

The switch, the buttons and the caption have a row below the picture. In a narrow window they go in the sky, if it has room.

With the browser's font at 16 to 24, in any window of at least 320 by 320, the message field shows ten letters or more, every label can be read, and each control can be reached. No text or control covers another, or her dots or print. The page scrolls down if it must, but never sideways.

## The code

The program is in site/src. Each module there is a .stet file, and may have a .tests file beside it.

| Part | Files |
|-|-|
| The proved rules | signs, braille, proofreader, reader, message, caption, book |
| The guesses at which way a quote faces, and where a passage ends | quotes, passages |
| The ride, which needs no GPU | **ride**, story, route, sway |
| The exposure | **picture**, streaks, scenery, street |
| The enlargement | line, markings, fingertip, letters, typeface |
| The drawings | outlines, sketch, colors, bus, passengers, woman, buildings, town |
| The page | **app**, controls, taps, and site/style.css |
| The page's tests | app.tests, test/layout.mjs, and page_tests/, which has guiding, touching, drawing and layout |
| Helpers for tests | sample_ride.tests, and visitor and pixels in page_tests/ |

In the code, the *finger* is always hers, and a *crossing* is a cell that she has felt. A *touch* is the visitor's.

Some things look like copies because they check the code, so keep them apart from it. They are the proofreader, the spec functions, the `Model` in book.tests, and the tests' own braille and geometry.

The controls are the browser's own, with Stet's look. The arrow keys go through Stet's shortcuts, and Stet's gestures tell a tap from a pinch or a drag. Its toasts aren't used for a refused message, since the reason should stay by the field until the message is mended. Its zoomable isn't used, since zooming is left to the browser.
