# The Still Point Aboard

A woman is reading braille on the night bus home. The bus and the town are about a hundred thousand glowing grains, drawn as a long exposure from her fingertip. What moves with that finger is sharp, and the rest sprays into streaks. Below the bus is the same fingertip, enlarged. Each cell that it crosses sends a ripple over its ridges, and pours down into a printed letter. At each of six stops, the town keeps still with her for a moment, and comes into focus.

- **Road** and **Reading** set how rough the road is, and how fast she reads.
- **Hand** sets how firmly she holds to the page. Loose, each pothole scatters the dots into comets. Anchored, she and her line are sharp while the bus storms around her.
- **Touch the picture** to hit a pothole.
- **Write her a message,** and she reads it, and then goes back to her place in the story.

It's written in Stet, and needs a browser that has WebGPU. Without that, or to a screen reader, the page gives what she has read as text.

    stet run      # serves it at http://127.0.0.1:8080
    stet prove
    stet test     # takes a few minutes, since it draws in software

## Its rules

The braille is uncontracted Unified English Braille, with its indicators for capitals, numbers and grade 1. A message can have up to 200 English letters, digits, spaces and `. , ; : ! ? ' " - ( ) + = * @ & $ / # %`. Curly quotes, dashes, ellipses and runs of spaces are made plain, and a single quote is always an apostrophe. A message with any other character is refused whole, so that the dots never say something other than the text.

**Proved,** for every text, and any mix of steps and jolts along a line:

- **The dots match the text.** A proofreader who sees only the dots reads back exactly the text, capitals and all. Every text whose characters have signs is accepted. The proofreader has its own chart and rules, in proofreader.stet.
- **A letter is printed only when her finger has crossed its whole cell,** and always is then. After a jolt, she begins that cell again from its near edge.
- **No letter is skipped or doubled.** What's printed is always how the line begins, and in the end it's the whole line.
- **She finds her place.** Once a jolt is over, every step takes her finger back to her place, or at least a twentieth of a cell nearer.

**Only tested:**

- That the chart and the choice of indicators are those of real braille. The examples were written by hand, and no transcriber or other program has checked them.
- That the picture shows those dots and letters, and the ripples, comets, bus, people and town. The tests read a sample of each from its pixels.
- That the story's lines come in order, and that a message costs her none of them.
- That an anchored hand is never thrown, that a loose one is back within two seconds of a pothole, and that she still gets on at her slowest on the worst road.

The tests use a software GPU, so the frame rate on a real one hasn't been measured.

The picture takes two liberties. The steady glide of her reading is left out of the exposure, or the line could never be sharp. And streaks are stretched and fanned out, so that even a gentle sway shows.

## The code

It's all in site/src.

| Part | Files |
|-|-|
| The proved rules | signs, braille, proofreader, reader |
| The ride, which needs no GPU | **ride**, book, story, message, route, sway |
| The exposure | **picture**, streaks, scenery, street |
| The enlargement | line, fingertip, letters, typeface |
| The drawings | outlines, sketch, colors, bus, passengers, woman, buildings, town |
| The page | app, controls |

The controls are the browser's own, with Stet's look. Stet's toasts aren't used for a refused message, since the reason should stay by the field until the message is mended.
