# Notes

## Open questions about the spec
None.

## Rules that must always hold
1. Water only moves downhill.
2. Every drop is accounted for: all the rain that fell is in a puddle or down the drain.
3. Mud is never created, and a broken dam's mud washes down to the next dam.
4. The rain that's forecast is what falls. The announcements tell the amounts that really ran, and account for all the mud that a surge departs with.
5. What I overheard is true and is about another child. The game never tells me my own supper time, though another child may, and I can't be sure that they're honest.
6. My score is the water behind my dam at the moment I'm called in, and it never changes afterward. My week's total is exactly the sum of my seat's scores in its finished evenings.
7. The biggest score wins a game, and the biggest total wins a week.
8. Nobody else sees my whispers, or learns my choice before the turn is played.
9. The last choice that was confirmed to me is the one that's played. A line that's refused never changes my choice.
10. A silent or disconnected player never stalls the street. No coming or going makes a turn run past its deadline, which never moves, and nothing that anyone does or doesn't do delays the next evening.
11. A stand-in knows no more than a player would in its seat.
12. A seat is never played by two at once.
13. The game sends my knock to nobody but me, and nobody can take my seat without it. While my connection looks open, my knock gets me back, within the limit on arrivals, and nobody gets my name without it.
14. A stand-in holds a grudge against me, which lasts overnight, only if I gave it a false supper time in the form that README.md gives. Nobody else is told of it, and it gives away no supper time before the results do.
15. When I ask `who`, nobody else is sent anything, and nothing in the game changes, except that I stop daydreaming, as for any line. During an evening, it tells me that a stand-in isn't talking to me exactly when my whisper to it would get "I don't talk to fibbers."

## Other rules

### The deal
- The gutter has two more stops than children. The spare ones start with abandoned dams, and Hydrant is one.
- Suppers begin on turn 7. A child's odds of being called are 1 in 4, then 1 in 3, and then 1 in 2 on every later turn, so no turn is certain. Several children can be called at once.
- Each child's supper time is overheard by exactly one other. The results show who knew what.
- The weather drops 1, 2, 3 or 6 cups on every stop.

### Choosing
- Choices can be changed until the turn is played. Others are told that you've chosen, and afterward what you did. A choice is refused while a turn is being told, and between evenings.
- A target can also be a stop's name or a child's, and a few small words can come before it, as in "poke a hole at Oak". `pack` stands alone, or ends in "wall", "dam", "mud" or "mine" after any of those small words. A choice, `start`, `week` or `quit` with any other words is refused, since it may be talk.
- A player who doesn't choose is a daydreamer, even overnight, until they type a line, which may be blank, refused or too long. Their screen tells them so, and gives no time to choose in. If only daydreamers are outside, turns take a quarter of the time.

### A turn
- A turn goes: packing, scoops and pokes, slumping and water from the top down, shouts, and moves.
- A hole lasts one turn, and lets out half of what was there before the rain, rounded up. Two pokes make one hole. Where the dam holds, the hole's water is told by itself, and isn't counted in a spill. Where it bursts, that water is part of the surge, and has no line of its own.
- Mud that was scooped in a turn can't be scooped back in it. If two children scoop one stop, the uphill one goes first.
- A wall slumps into loose mud, but not below 1. A burst takes the wall and leaves the loose mud. Mud that isn't caught lands loose at the next stop with a wall or a child, or goes down the drain.
- When a surge carries on past a stop, the mud that it brought and that stays there loose is told, if there's any, straight after the express line or "SWEPT AWAY!". Mud that's caught on a wall which then bursts is part of the next departure.
- A dam that's scooped away isn't a burst. Its puddle is announced, and runs down with no surge.
- A child who moves still tends the old dam that turn, and scores it if called. A stop that another child is only moving away from isn't free. The nearest runner gets a stop, and in a tie nobody does.
- Equal best scores share the win, and equal best totals share the week.

### Stand-ins
- A stand-in trades its news for any supper time in the form, for a turn that hasn't passed, even if its news is the asker's own supper time, and acts on what it's told. The number is digits alone, below 2^63, with at most one "." or "!" straight after it. Any other whisper gets "You first." and the form, unless the stand-in isn't talking to that player. Between evenings, it answers a player "Ask me tomorrow." and ignores the whisper.
- One stand-in in three fibs, by a turn or two, and sticks to its story. One whose story is contradicted calls that player a liar, and doesn't talk to them again that evening, even if it's the fibber, but that's no grudge. Until the results it checks a whisper against nothing else, not even who's already indoors.
- Within an evening, an absent player's seat gets the same stand-in each time, with the same story and the same memory. "A stand-in takes over" is only announced for a child who's outside, so not between evenings.
- A grudge lasts for the next evening only, and everyone else starts clean. Each stand-in that has one tells the fibber so at the results, once, in line-up order, except on Friday. A fibber who's away isn't told later, unless they ask `who`. A stand-in whose player has come back says nothing, but has its grudges if it's needed the next evening.
- `who` lists the stand-ins in line-up order, for players and watchers alike. Until the results it names the child whose supper each one overheard, even a child who's indoors, and never the turn. Between evenings it names no such child.

### A week
- Each evening's deal includes which stand-ins fib. The whole week counts as one game for taken names, kept places and the line to play.
- The totals are listed best first, with ties in line-up order, after each evening's results and, from Tuesday, under the Drain on every screen. Between evenings, `look` gives the totals and the seconds left, rounded up.
- A week that's off has no winner. If `start` or `week` ended it, the new game begins at once, with no invitation to start. A week that reaches Friday's results has its winner, even if no player is connected.

### Coming and going
- Up to 32 people can be on the street, counting players who are away until their game ends. The eight who've waited longest are dealt in, and the others watch and talk. A wait begins on coming out, or at the end of one's last game. Children who are indoors can talk too.
- A knock is random, and a player who came back by it keeps it like one who never left. The right one closes their old connection if it's still open, and everyone else is told that they're back. A wrong one disturbs nobody. A second word counts as a knock if it's as long as one, or if the name is taken, so "Mary Ann" is just a bad name. A knock that's typed without its name is refused, since it would be announced as a newcomer's name, but one that's said or whispered is passed on like any talk.
- A player who's back is shown what `look` shows, and nothing that they missed. They're waited for until the turn's deadline, unless they've chosen already, and that choice stands.
- Someone who comes out faster than the limit on arrivals allows is asked to try again.

### Lines and connections
- A name can't be "You".
- A line is at most 400 bytes, and after a burst of 20, lines that aren't blank are read at 4 a second.
- Control characters and runs of spaces in talk become one space. In a run of padding, an invisible character is a control character, one of Unicode's default-ignorable characters or blank Braille, and the space before the talk counts too.
- A line is blank if it has only spaces or control characters, and isn't too long. What follows a run of them, even a hang-up, takes effect within a second, and an endless flood holds up nobody else. At "What's your name?", blank lines that arrive together are refused as one.
- A connection is closed after a minute of silence before it has a name, or if it stops reading what it's sent.
