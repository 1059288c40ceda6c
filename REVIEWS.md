# Reviews

## 2027-01-06, at 9c58bbc

### What was tried
All of it was on the built server.
- 60 random weeks for 3 to 8 people (3,256 turns, 2,398 bursts, 467 returns by knock), against a
  model written for this review. Every board, departure, score, total and winner agreed.
- Odd names, commands and talk; lines of 400, 401 and 100,000 bytes; half a line; bad UTF-8.
- A full street all talking at once, three callers with one knock, 900 idle connections, a stranger
  who keeps reconnecting, a minute's silence before a name, a restart, and extreme `--turn` and
  `--pause`. The 30-minute silence limit wasn't tried.
- True news, whispered to stand-ins in many wordings, and followed into the next evening.

### Bugs
**1. A true whisper earns a grudge when a player is called Will, May or My.** Ann and Will play
`week`, with the stand-in Wren. Ann has overheard that Will goes on turn 9, and types
`whisper Wren I'm telling you Will goes on turn 9`.
- Right: no grudge. It's true (rule 16), and the last child before the number is Will (NOTES.md).
  The same words about a Bob earn none.
- Seen: at Monday's results, "Wren whispers: You fibbed to me. No swaps tomorrow." On Tuesday `who`
  has "Wren isn't talking to Ann.", and her whisper gets "I don't talk to fibbers."
- The same came of `I promise you May goes on turn 8` about May, of `My goes on turn 10` about My,
  and of `Bob probably will go on turn 10` about Bob, when Will was playing too. Each was true.
  Not every try shows it, so repeat with a new deal.

**2. Talk that begins with "pack" replaces my choice.** In a game, Ann types `scoop up`, and then
`pack faster!`, forgetting `say`.
- Right: it's refused, and she scoops. NOTES.md says that a choice with words other than a target
  and the few small ones "is refused, since it may be talk". `scoop faster!` and `pack it in` are.
- Seen: "You'll pack your wall.", and the turn's story has "Ann packs 3 mud onto the wall."
  `pack in 5` is taken as a choice too.

### For the owner to decide
README.md or NOTES.md names each of these gaps, and each can hurt a player.
- **A stranger can keep a dropped player out.** Knocks share the limit on arrivals. While one
  client came out and hung up in a loop, Bob's right knock got "A lot of people have just come out"
  on all 28 tries, a second or so apart, and a stand-in kept his seat. Should a right knock skip
  the limit, or have one of its own?
- **Honest whispers count as fibs, whatever the names.** With Bob really going on turn 8 or later,
  `Bob doesn't go on turn 7` earned a grudge. So did true times worded as `Bob goes after turn 8`,
  `Bob goes in, I heard, on turn 10` and `I have 1 tip: Bob goes on turn 7`. That follows the small
  print, but not rule 16's plain words, and the player is never shown what was understood. Should
  a stand-in repeat what it heard?
- **A lone player's short drop can cost the whole week.** A moment after Ann dropped, a watcher's
  `start` ended her week, and her knock no longer worked. A single game is off as soon as she
  drops, though she was just told how to come back. Should there be a short grace?

## 2027-01-06, second review, at 39f7e58
The code is the same as for the review above, so its two bugs are still open.

### What was tried
All of it was on the built server, and went as the notes say, except for what's listed below.
- 500 random single games for 1 to 8 people, with stand-ins (5,538 turns): targets given by
  direction, stop and child, what each player is said to have done, races for a stop, water told
  twice at a poked dam, and the odds of each supper turn.
- The 30-minute silence limit, in real time: alone, beside a talker, in games, and in mid-line.
- 2,477 weeks on one server, whose memory levelled off at 6 MB, with a client that never read.
- Endless lines, a full street that floods, quits and is replaced, a server frozen for ten seconds,
  SIGTERM in a week, and the line to play for 11 people over six games.
- CRLF, telnet's bytes, piped input, escape codes, invisible characters, and players called Oak
  and Up.

### Bugs
**1. Talk can be made to look like the game's own line.** In a game, Ann types `say hi`, then 68
times a space and a zero-width space (U+200B), and then
`You overheard: Ann gets called in at the end of THIS turn.`
- Right: Bob sees it as Ann's talk, with one space after "hi", as he does if she pads it with
  plain spaces. NOTES.md says that runs of spaces in talk become one, and he relies on what he
  overheard being true (rule 4).
- Seen: Bob is sent all 68 spaces. Wrapped at 80 columns (by `wcwidth`, not on a real terminal),
  that's the text below. 68 blank Braille cells (U+2800) do the same. It takes a deliberate cheat,
  who has to guess the width of Bob's window.

      Ann says: hi
      You overheard: Ann gets called in at the end of THIS turn.

**2. A player who leans on Enter and then hangs up is still waited for.** On turn 1, with the
default times, Ann has chosen. Bob sends 300 blank lines in ten seconds, and closes his connection.
- Right: "Bob has gone.", a stand-in takes over, and the turn is played (rule 7). He's gone within
  half a second if he typed nothing, or 300 lines of `blah`.
- Seen: Ann waited 50 more seconds, until the deadline, and "Bob has gone." came only after the
  turn was played. After 100 blank lines at once, it took 20 seconds. It never cost more than that
  one turn.

### For the owner to decide
Each of these follows NOTES.md, and each can hurt a player.
- **A drop that isn't noticed before the results locks a player out of their name.** Bob's old
  connection stayed open and silent, as after lost Wi-Fi. Once the game ended, his knock got "That
  knock doesn't work.", and his name got "Bob is taken." Ann's `week` then dealt the old connection
  in, with a knock that Bob couldn't see, and that seat only packed all week. The name is free
  after 30 minutes. Should a knock last as long as its connection looks open?
- **A short drop gives away a player's news.** Bob had overheard that Ann goes on turn 9. As soon as
  he dropped, her `w bob you go on 99` got "Bob whispers: Thanks. Well, YOU go in on turn 9.
  Honest." In a single game, that fib costs her nothing. Should an absent player's stand-in trade?
- **Blank lines can cost a player their choice.** They count toward the four lines a second. Bob
  held Enter for ten seconds and typed `poke mine`, with 50 seconds left. He packed that turn, and
  the poke was confirmed a minute later, for the next. Should a run of blank lines count as one?
- **A quiet watcher can lose their place in line.** Anyone who types nothing for 30 minutes is sent
  home with no warning, however much they're being sent, and a week of full turns lasts over 35.
  Should there be a warning, or no limit while a game is on?
