# Called In for Supper

Three to eight children dam one rainy gutter. You score the water behind your dam at the moment
you're called in for supper. You don't know when that is, but you overheard when one other child
has to go, and you can trade that news or lie about it. This is the server, for any line-by-line
TCP client. It saves nothing.

## Running it

    stet build
    tmp/main --listen 127.0.0.1:7777

Each player connects with something like `nc 127.0.0.1 7777`, and types a name of 2 to 10 letters,
from A to Z. Then anyone types `start`, or `start 6` for a game of six. Stand-in children fill the
empty places, so you can play alone. `--turn 60s` sets the time to choose, and `--pause 1s` the time
between announcements.
Anyone can come out, and there's no encryption, so only listen where your friends are.

## Playing

    === TURN 8 === Drizzle will drop 1 cup on every stop.
        stop     keeper            puddle wall loose
      o Hydrant                         -    0     0
      |
      o Bakery   (slumping)         29/44   11     0  ~~~~~~~~~~~~~~~.......####
      |
      O Mailbox  Mo                 12/36    9     3  ~~~~~~............###
      |
      @ Oak      Ann (you)          12/12    3     0  ~~~~~~#
      |
      O Laundry  Ike                48/48   12     0  ~~~~~~~~~~~~~~~~~~~~~~~~####
      |
      V Drain    120 cups of rain = 101 in puddles + 19 down the drain
    At the table: Wren 29.
    You overheard: Mo gets called in at the end of turn 9.
    Choose within 60s: pack, scoop up|down, poke up|down|mine, or move STOP.

| Type | To |
|-|-|
| `pack` | Put up to 4 loose mud on your wall, plug any hole, and catch up to 3 mud from a surge |
| `scoop up`, `scoop down` | Take 3 mud from next door: loose mud first, and then the wall |
| `poke up`, `poke down`, `poke mine` | Let half of that puddle run downhill |
| `move bakery` | Take over a stop, if it's free when the turn ends |
| `say nice dam`, `whisper mo you go on 9` | Talk to everyone, or to one child. Stand-ins swap news, and some fib |
| `look`, `who`, `help`, `quit` | See the street again, list the people and the stand-ins, read the rules, or leave |

Each turn opens with the weather that's coming. It's played as soon as everyone has chosen, or when
the time runs out. If you haven't chosen by then, you pack, and nobody waits for you again until you
type something.

Each mud in a wall holds 4 cups. A dam with a child at it spills up to half as much again, and
bursts past that. An abandoned dam slumps by 1 each turn, and bursts at its first overflow. Moves
come after the parents' shouts, so good news gets you a dam in the very turn that it's left.
NOTES.md has the small print.

In talk and whispers, a run of three or more spaces or invisible characters becomes one space.
Visible padding, such as a row of dots, can still make talk wrap onto a line that looks like the
game's own. `look` shows what you really overheard.

A stand-in swaps its news for a supper time: `whisper mo Bob goes on turn 9`. It only hears one if
the whole whisper is NAME goes on turn NUMBER, or more exactly, in either case and in this order:
- "I heard", if you like
- a child's name, "I" or "you"
- any of these words, or none: go, goes, gets, called, in, on, at, the, end, of, turn
- a number, with "." or "!" allowed after it.

Nothing else is traded for, called a lie or remembered.

While a game is on, `who` lists the stand-ins too, an absent player's among them, and whose supper
each one overheard this evening. It also shows you, and nobody else, which of them aren't talking to
you. Between a week's evenings, that's those who will refuse you tomorrow. It never shows anyone
else's quarrels.

    On the street: Ann, Bob.
    Mo is a stand-in, and knows about Bob.
    Mo isn't talking to Ann.
    Pip is a stand-in, and knows about Ann.

## A week

`week`, or `week 6`, plays five evenings, Monday to Friday, for the same children. Each is dealt
afresh, the cups add up, and the biggest total wins. The next evening opens by itself after a
quarter of a turn's time, or one pause if that's longer.

    Week so far: Bob 36, Ann 20, Mo 20.
    Tuesday starts in 15s.
    Mo whispers: You fibbed to me. No swaps tomorrow.

At the results, each stand-in checks the supper times that it traded for or called a lie. If one of
yours was false, even by honest mistake, it tells you in private and won't talk to you the next
evening. Newcomers watch until the week is over.

## Coming back

As each of your games starts, you're privately told your knock of ten letters:

    Your knock is QWZKDMEHTA. If you're cut off, connect again and type: Bob QWZKDMEHTA

While you're gone, a stand-in plays your dam. Type that name and knock at "What's your name?", in
either case, and the seat is yours again as it now stands. It works as often as you like, even after
`quit`, or while your old connection still looks open. Anyone who has your knock can take your name
and your seat, so don't say it. If all the players are gone at once, a single game is off.

A knock lasts until you've gone and have no seat in a game that's on. So if you stay connected, you
keep the same one from game to game. It gets you back even with no seat, and you keep your place in
line. Anyone else gets a new knock when they're dealt in, and until then they have none. If they're
cut off before that, their name is taken for as long as the old connection looks open.

A week has one knock for all five evenings, and your stand-in's cups count for you. If all the
players are gone, the stand-ins play on. The week is off if no player is connected when the next
evening is due, or if someone types `start` or `week` while none is.

## Things to watch for

- Knocks share the limit on arrivals, which is one a second after a burst of 32. A stranger who
  keeps reconnecting can use it up, and keep you out.
- If you're the only player connected, even a short drop can end your game. A single game is off at
  once, and a week as described above.
- While you're away, your stand-in trades the news that you overheard, even for a made-up time.
- Anyone who types nothing for 30 minutes is sent home with no warning, even a watcher in line.

## How sure it is

### Proved
The proofs are about the game's rules and the text that they write. They don't rule out a crash.

They begin once a line has been understood. Reading what was typed is only tested: which command it
is, whom a whisper is for, which child and turn a stand-in hears in it, and closing up padding. So
is handing a whisper to the right stand-in, under the right player's name.

Water and mud:
- All the rain that fell is in a puddle or down the drain, and all the mud that a game began with
  is at a stop or down the drain.
- In a turn, the stops above any point gain no water but their own rain.
- In a turn, what leaves a stop is what reaches the next one, or the drain. A puddle changes only by
  that and its rain, and a stop's mud only by that and by scoops.
- A dam that bursts loses its whole wall. All the mud that it sends off reaches the next stop with a
  wall or a child, and no mud washes past a dam that stands. When a dam slumps, spills or bursts is
  only tested.
- The rain that falls is the number of cups on the turn's screen.
- A turn's story announces each burst, and each stop that a surge reaches, with the amounts that
  really ran. What it says of holes, of walls that are scooped away, and of spills with no surge is
  only tested, and so is that it gives no other amounts.
- When a surge carries on past a stop, the mud that it brought either lands there loose or goes on
  with it. The story tells how much landed. Where it says so, and that it says nothing if none did,
  are only tested.

Suppers and scores:
- Overheard news is about another child, who is called in on exactly that turn. A player's screen
  shows it for as long as that child is outside.
- A score is the water behind that child's dam when they're called, and never changes afterward.
- The winners are exactly the children whose score nobody beat. The wording that names them, and the
  scores that are printed, are only tested.
- No two children who are outside have the same stop.

Choices:
- The choice that's confirmed to a player is kept until they make another, and is the one that's
  handed to the turn's rules. It isn't carried over, and a player with no choice packs. The
  confirmation's wording, and what each action then does, are only tested.
- A command that the game refuses changes nobody's choice. Which lines are refused is only tested,
  and so is that a line which isn't a command changes none.
- Players and stand-ins have the same limit on how far they can scoop or poke. That the limit is
  next door is only tested.

Secrets:
- When someone whispers, nobody but the speaker and the listener is sent anything. A person who's
  whispered to gets it, unless they've stopped reading, and the server keeps no record of it.
- When someone chooses, others are told nothing but that they've chosen.
- A turn's screen depends on no secret but its reader's own news: not on their supper time, and not
  on anyone's choice. A turn's outcome and its story depend on no supper that's still to come.
- Each stand-in is given its own seat's news. Its choice depends on no supper time but those that it
  was given or told.
- A stand-in that fibs answers every whisper as an honest one with the same story would.
- That no other line gives a secret away is only tested, by comparing games that differ in one.

Coming back:
- Nobody is let in under a name that's found to be in use, unless they have its knock.
  Finding which names are in use is only tested.
- With the right knock, only the limit on arrivals can keep a player out.
- A knock stays the same while its owner is connected, or has a seat in a game that's still on. A
  name that's neither connected nor seated has none. Someone who knocks while their old connection
  looks open keeps their place in line.
- Someone who's refused changes nothing but that limit.
- A player who's back is waited for, unless they're indoors or have chosen, and no choice is lost.
- A stand-in never plays the seat of a person who's here. Once a connection has been replaced, its
  commands and its leaving change nothing, and it gets no more of its player's text.
- A knock is put into words in just one place, which sends it to its owner alone. That each player
  is told theirs as a game starts, that new ones are random, and that one isn't announced when it's
  typed as a name, are only tested.

The clock:
- The next step of a game is never due later than one turn's time (or one pause, if that's longer)
  after the last, whatever players do. Each step plays a turn, tells one part of its story, or
  moves on to the next turn, the results or a week's next evening.
- Coming and going never move a turn's deadline, and a turn is never due after it. Leaving never
  makes the next step due later.
- A player who let a turn go by is a daydreamer, and isn't waited for as the next opens.
- A stand-in takes the seat of a player who leaves. While a game has a player connected, nobody can
  end it by a command or by leaving.

A week:
- Totals start at 0, and each evening's scores are added to their own seats once, as it ends.
  Coming, going and typing don't change them. The winners are exactly the children whose total
  nobody beat. The totals that are printed, their order and the wording are only tested.
- The next evening is due a quarter of a turn after the results, or one pause if that's longer,
  whoever comes, goes or types. It then opens on turn 1 with the same totals, names and daydreamers,
  unless no player is connected, when the week is off. Leaving never ends a week at once.
- A stand-in remembers just the supper times that it traded for or called a lie, and who gave them.
  It checks them only once every child is indoors. The next evening, it has forgotten the times,
  and ignores exactly those from whom it heard a false one. That its memory and grudges last while
  its player comes and goes is only tested.
- A whisper to a stand-in between evenings changes nothing. At any time, one in which it hears no
  supper time isn't traded for, called a lie or remembered.
- When a player is told of grudges, it's only of those against them, and nobody else is sent
  anything. That they're told just after the results, once by each stand-in and not on Friday, is
  only tested.

`who`:
- Asking sends nobody else anything, and changes nothing in the game. That it wakes a daydreamer,
  like any line, is only tested.
- During an evening, a stand-in is listed as not talking to you exactly when your whisper would get
  "I don't talk to fibbers." Between evenings, it's exactly when it would refuse you tomorrow.
- The list gives away no supper time and no whisper, beyond which stand-ins refuse you.
- Which seats are listed, their order, whom each is said to know about, and that the whole list is
  sent are only tested.

### Only tested
- The connections and the clock's task: that each person is sent their own text, that a dropped
  connection is noticed and a replaced one is closed, that each step is taken when it's due, and the
  limits on lines, arrivals and silence. So is that blank lines hold nothing up.
- That everyone is shown each new turn, its story and the results, and that the time which a screen
  gives for choosing is kept.
- The rest of the printed text. A referee (src/referee.tests) reads what a watcher is sent in random
  games, and checks the forecasts, announcements, scores and winners against the boards.
- What a returning player and the others are shown, the place that's kept for them, and that their
  seat gets the same stand-in each time.
- That a week has five evenings, each dealt afresh, and that `start` or `week` takes over from one
  whose players have all gone. A model (src/week.tests) reads what's sent in random weeks, and
  checks the totals, the winners, the grudges, `who` and when each evening opens.
- The small print in NOTES.md, the line for the next game, the deal and its odds, and how stand-ins
  read whispers, trade and play.

### Checked at run time
That each deal is a legal one, and that indexes and sums are in range. If such a check fails while
a turn is played, the server stops.
