// The little story in her book, a line at a time.

pub const lines: List<Text> = [
  "Once there was a town that would not keep still.",
  "Its streets drifted at night, like boats on a long rope.",
  "Maps were no use. The baker woke up beside the sea.",
  "Only Oda, who brought the mail, was never lost.",
  `"How do you find us?" asked the baker.`,
  `"I tied a thread to all 214 doors," said Oda.`,
  `"When the town turns, I keep one finger on the knot."`,
  "Then came a gale, and every lamp blew out.",
  "Houses wheeled like starlings. Nobody knew the way.",
  "But Oda had never needed the lamps.",
  "She felt each thread hum, and walked them all home.",
  "The last thread was her own. The kettle was still warm.",
]
