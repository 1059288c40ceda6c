# Called In for Supper

Three to eight children dam one rainy gutter. You score the water behind your dam at the moment
you're called in for supper. You don't know when that is, but you overheard when one other child
has to go, and you can trade that news or lie about it. This is the server, for any line-by-line
TCP client. It saves nothing.

## Running it

    stet build
    tmp/main --listen 127.0.0.1:7777

Each player connects with something like `nc 127.0.0.1 7777`, and types a name. Then anyone types
`start`, or `start 6` for a game of six. Stand-in children fill the empty places, so you can play
alone. `--turn 60s` sets the time to choose, and `--pause 1s` the time between announcements.
There are no passwords and no encryption, so only listen where your friends are.

## Playing

    === TURN 8 === Drizzle will drop 1 cup on every stop.
        stop     keeper            puddle wall loose
      o Hydrant                         -    0     0
      |
      o Bakery   (slumping)         29/44   11     0  ~~~~~~~~~~~~~~~.......####
      |
      O Mailbox  Mo                 12/36    9     3  ~~~~~~............###
      |
      @ Oak      Ann (you)          12/12    3     0  ~~~~~~#
      |
      O Laundry  Ike                48/48   12     0  ~~~~~~~~~~~~~~~~~~~~~~~~####
      |
      V Drain    120 cups of rain = 101 in puddles + 19 down the drain
    At the table: Wren 29.
    You overheard: Mo gets called in at the end of turn 9.
    Choose within 60s: pack, scoop up|down, poke up|down|mine, or move STOP.

| Type | To |
|-|-|
| `pack` | Put up to 4 loose mud on your wall, plug any hole, and catch up to 3 mud from a surge |
| `scoop up`, `scoop down` | Take 3 mud from next door: loose mud first, and then the wall |
| `poke up`, `poke down`, `poke mine` | Let half of that puddle run downhill |
| `move bakery` | Take over a stop, if it's free when the turn ends |
| `say nice dam`, `whisper mo you go on 9` | Talk to everyone, or to one child. Stand-ins swap news, and some fib |
| `look`, `who`, `help`, `quit` | See the street again, see who's connected, read the rules, or leave |

Each mud in a wall holds 4 cups. A dam with a child at it spills up to half as much again, and
bursts past that. An abandoned dam slumps by 1 each turn, and bursts at its first overflow. Moves
come after the parents' shouts, so good news gets you a dam in the very turn that it's left.
NOTES.md has the small print.

## How sure it is

Proved, of the game's rules:
- All the rain that fell is in a puddle or down the drain, and all the mud that a game began with
  is at a stop or down the drain.
- In a turn, the stops above any point gain no water but their own rain.
- A dam that bursts loses its whole wall, and no mud washes past a dam that stands.
- Overheard news is about another child, who is called in on exactly that turn.
- A score is the water behind that child's dam when they're called, and never changes afterward.
- No two children who are outside have the same stop.
- The next step of a game is never due later than one turn's time (or one pause, if that's longer)
  after the last, whatever players do. Each step plays a turn, tells one part of its story, or
  moves on to the next turn or the results.

Only tested: that the server takes each step when it's due, that it waits less for silent and
disconnected players, that a broken dam's mud lands at the next dam, that whispers and choices stay
secret, that what's printed matches the game, and all that stand-ins do.

Checked at run time: that each deal is a legal one, and that each action played is within reach.
If a check fails while a turn is played, the server stops.
