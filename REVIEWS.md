# Reviews

## 2027-01-06, at 9c58bbc

### What was tried
All of it was on the built server.
- 60 random weeks for 3 to 8 people (3,256 turns, 2,398 bursts, 467 returns by knock), against a
  model written for this review. Every board, departure, score, total and winner agreed.
- Odd names, commands and talk; lines of 400, 401 and 100,000 bytes; half a line; bad UTF-8.
- A full street all talking at once, three callers with one knock, 900 idle connections, a stranger
  who keeps reconnecting, a minute's silence before a name, a restart, and extreme `--turn` and
  `--pause`. The 30-minute silence limit wasn't tried.
- True news, whispered to stand-ins in many wordings, and followed into the next evening.

### Bugs
**1. A true whisper earns a grudge when a player is called Will, May or My.** Ann and Will play
`week`, with the stand-in Wren. Ann has overheard that Will goes on turn 9, and types
`whisper Wren I'm telling you Will goes on turn 9`.
- Right: no grudge. It's true (rule 16), and the last child before the number is Will (NOTES.md).
  The same words about a Bob earn none.
- Seen: at Monday's results, "Wren whispers: You fibbed to me. No swaps tomorrow." On Tuesday `who`
  has "Wren isn't talking to Ann.", and her whisper gets "I don't talk to fibbers."
- The same came of `I promise you May goes on turn 8` about May, of `My goes on turn 10` about My,
  and of `Bob probably will go on turn 10` about Bob, when Will was playing too. Each was true.
  Not every try shows it, so repeat with a new deal.

**2. Talk that begins with "pack" replaces my choice.** In a game, Ann types `scoop up`, and then
`pack faster!`, forgetting `say`.
- Right: it's refused, and she scoops. NOTES.md says that a choice with words other than a target
  and the few small ones "is refused, since it may be talk". `scoop faster!` and `pack it in` are.
- Seen: "You'll pack your wall.", and the turn's story has "Ann packs 3 mud onto the wall."
  `pack in 5` is taken as a choice too.

### For the owner to decide
README.md or NOTES.md names each of these gaps, and each can hurt a player.
- **A stranger can keep a dropped player out.** Knocks share the limit on arrivals. While one
  client came out and hung up in a loop, Bob's right knock got "A lot of people have just come out"
  on all 28 tries, a second or so apart, and a stand-in kept his seat. Should a right knock skip
  the limit, or have one of its own?
- **Honest whispers count as fibs, whatever the names.** With Bob really going on turn 8 or later,
  `Bob doesn't go on turn 7` earned a grudge. So did true times worded as `Bob goes after turn 8`,
  `Bob goes in, I heard, on turn 10` and `I have 1 tip: Bob goes on turn 7`. That follows the small
  print, but not rule 16's plain words, and the player is never shown what was understood. Should
  a stand-in repeat what it heard?
- **A lone player's short drop can cost the whole week.** A moment after Ann dropped, a watcher's
  `start` ended her week, and her knock no longer worked. A single game is off as soon as she
  drops, though she was just told how to come back. Should there be a short grace?
