# Reviews

## 2027-01-08, after "Touch a cell to ask what it is"

One small bug, in the layout. I found no skipped or doubled letter, no touch that went to the wrong cell, and no panic.

### What I tried

- Twelve random rides of 1,500 actions each, which mixed touches, presses, switching, potholes, sliders and messages of up to 462 cells. Each touch found the cell that was drawn under it, and on a calm road she was there within a second. An hour's ride at each of twelve settings never stalled.
- On the page: touches near a cell's edge after resizing to 2560 by 1080, 280 by 653, 900 by 200 and 761 by 1400, after losing the GPU, and after hiding the tab. Also two quick touches, a right click, and 150 random steps.
- About fifty messages with quotes, capitals, numbers and addresses, whose dots I read by hand. Also emoji, hidden characters, odd spaces, and 200, 201 and 200,000 characters.
- Pictures of six sizes of window, with her far back in the story's first line.

The GPU was drawn in software, and I had no real phone or screen reader.

### Bugs

1. **In a small window, the title and the next stop are written over her print.**
   - Input: a window of 320 by 480, with Road at 0, Reading at 120 and Hand at 100. At the end of the story's first line, switch on Guide her hand. Hand her `café`, which is refused, and go back 41 cells.
   - Right answer: the print can be read, and the captioned letter stands out. README.md says that nothing is covered in seven sizes of window, and this is one of them.
   - What it did: "The Still Point Aboard" and "Next stop Harp Bridge" run through the lower half of "Once there was a town that would not keep still.", and the title crosses the captioned h. At 568 by 320, with no refusal, the title's last letters cover the start of the print. At 320 wide, "Reading 120 wpm" also runs into "Hand".

### For the owner to decide

README.md names each of these gaps, so they aren't counted as bugs.

1. **A touch on an unread cell ripples and prints,** though the ticket says "without a ripple". README.md already asks about this. It also means that Back a cell or switching off loses the touch if it comes in the half second that she's hurrying, though the ticket has both go on from the touched cell. Hand her `abcdefgh`, press Next cell once, touch the f, and press Back a cell a tenth of a second later. She rests at "Dot 1: letter a", where the ticket would have the e.
2. **Some ordinary quotations get the wrong dots, and the caption then teaches the mistake.** `‘20 minutes,’ she said`, `‘D-Day’` and `‘I can’t,’ said James’ mum` are embossed with apostrophes, and the opening quote is captioned "Dot 3: apostrophe". `‘25 minutes’` is too, but `‘250 minutes’` gets quotes. README.md doesn't say that a two-digit number or a lone D counts among its "common words". Its own examples, `’twere the dogs’ dinner` and `“a 5" nail”`, are wrong even when typed with curly marks, as here. Should a curly mark that shows which way it faces be believed?

### What's called proved

In a scratch copy, I made her pace ignore the Reading slider and crawl to a touched cell, made each Next cell count twice, and made the caption always explain the line's first cell. The claims of the ride and the book were all still proved, so README.md now says that those three jobs are only tested.

## 2027-01-08, a second look at the same code

One more small bug in the layout, for people who use large text. I found no letter that was lost or misread, and no panic. The review above still stands.

### What I tried

- 13,527 random messages on the built page, guided a cell at a time. A decoder that I wrote for this read each back from the captions' dot numbers alone. All 292,963 cells matched the text and their captions' words. I also read about sixty awkward messages by hand.
- The built page in plain Chromium: leaving and coming back, with and without its page cache, reloading, arrows with modifier keys, forced colors, the accessibility tree, and larger default fonts.
- Forty queued messages, each text sent twice, on the worst road with a loose hand. All were read, in order. Also potholes at eighteen steady rhythms, which never built up.
- Eight losses of the GPU in a row, four of them in a hidden tab, and the memory before and after. A touch on a scrolled page of 320 by 256, and a pinch.
- Pictures of every printed mark, of a loose and an anchored hand on the worst road, and of the four stops that no test looks at.

The GPU was drawn in software, and I had no real phone or screen reader. The decoder follows my own knowledge of braille, so no transcriber has checked the dots yet.

### Bugs

1. **With the browser's font set large, a message can't be seen as it's typed, and the sliders' labels run together.**
   - Input: set Chromium's default font size to 24, which is its "Very large". Open the page in a window of 820 by 700, and type `Dear Oda` in the message field.
   - Right answer: the message and the three labels can be read. SPEC.md has the visitor type a message and set the sliders, and a page about braille is likely to have visitors with low vision.
   - What it did: the field is 31 pixels wide, and shows none of the text. "Road potholed", "Reading 30 wpm" and "Hand resting" are written over each other, so the speed can't be read. It's the same at widths of 761, 768 and 800. At 390 wide the field is fine, but "Hand" covers "wpm". With a font of 20, which is "Large", the field is 49 pixels wide in a window of 768, and the last two labels overlap.

### For the owner to decide

README.md allows both of these, so they aren't counted as bugs.

1. **Pinching to enlarge the dots counts as two touches.** At 390 by 800, guide her over three cells of `abcdefgh`, and spread two fingers from the b and the f. The caption changes from the c to the f, and the d, e and f are printed. Should a pinch leave her where she is?
2. **A passage of capitals runs out of a quotation to take in an ordinary "I".** `"GO HOME," I said` is embossed as `⠦⠠⠠⠠⠛⠕ ⠓⠕⠍⠑⠂⠴ ⠊⠠⠄ ⠎⠁⠊⠙`, so the passage opens inside the quotes and ends outside them. It reads back correctly, but I'd expect a transcriber to mark GO and HOME as words, and give the I its own indicator. The captions teach whichever is chosen.
