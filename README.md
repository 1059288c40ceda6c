# Called In for Supper

This is the server for a text game that friends play over a network. Three to eight children dam
one rainy gutter, and you score the water behind your dam at the moment you're called in for supper.
You don't know when that is. But you overheard when one other child has to go, and you can trade
that news or lie about it. The server plays stand-in children in any empty places, so you can also
play alone.

## Starting the server

In this folder, build the server and start it:

    stet build
    tmp/main --listen 127.0.0.1:7777

That address only lets in players on the same machine. For friends elsewhere, give an address that
they can reach. Anyone who can reach it can join, and there's no encryption, so only listen where
your friends are. You can add `--turn 60s` to set the time to choose, and `--pause 1s` to set the
time between announcements. The server saves nothing, so stopping it ends any game.

## Your first game

In another terminal, connect with any line-by-line TCP client, such as `nc 127.0.0.1 7777`. Type a
name of 2 to 10 letters, from A to Z. When everyone is there, type `start`, or `start 6` for a game
of six. Here Ann plays alone, and the only lines that she types are `Ann`, `start` and `pack`.

    CALLED IN FOR SUPPER
    It's raining, and the gutter is starting to run.
    What's your name?
    Ann
    Hello, Ann. On the street: Ann.
    When your friends are here, type start. Stand-ins make up the numbers, and
    start 6 makes it a game of six. Or type week, or week 6, for five evenings
    in which the cups add up. Type help for the rules.
    start
    Ann starts a game.
    Out in the rain: Ann, Bea (stand-in), Nell (stand-in).
    Your knock is RNMLFWENYE. If you're cut off, connect again and type: Ann RNMLFWENYE

    === TURN 1 === Drizzle will drop 1 cup on every stop.
        stop     keeper            puddle wall loose
      o Hydrant  (slumping)          0/20    5     3  ..........##
      |
      O Bakery   Nell                0/12    3     3  ......#
      |
      @ Mailbox  Ann (you)           0/12    3     3  ......#
      |
      O Oak      Bea                 0/12    3     3  ......#
      |
      o Laundry  (slumping)          0/20    5     3  ..........##
      |
      V Drain    0 cups of rain = 0 in puddles + 0 down the drain
    You overheard: Nell gets called in at the end of turn 8.
    Choose within 60s: pack, scoop up|down, poke up|down|mine, or move STOP.
    pack
    You'll pack your wall.

    -- The rain comes down. --
    Nell packs 3 mud onto the wall.
    Ann packs 3 mud onto the wall.
    Bea packs 3 mud onto the wall.

Some of this depends on the deal, which is new for every game: the stand-ins' names, your knock, the
weather, who has which stop below Hydrant, what you overheard, and what the stand-ins do. The lines
about what each child did come in an order that depends on the stops. The rest will be as shown.

Water runs down the board, from Hydrant to the Drain. Each row is a stop, and `@` marks yours. A
puddle of `0/12` has no water yet, behind a wall that can hold 12 cups. `wall` is the mud in that
wall, and `loose` is the mud that's lying beside it.

Turns go on like this until every child has been called in, and then the biggest score wins.

## Playing

Each turn opens with the weather that's coming, and you choose one of the first four things below,
in secret. The turn is played as soon as everyone has chosen, or when the time runs out. If you
haven't chosen by then, you pack, and nobody waits for you again until you type something.

| Type | To |
|-|-|
| `pack` | Put up to 4 loose mud on your wall, plug any hole, and catch up to 3 mud from a surge |
| `scoop up`, `scoop down` | Take 3 mud from next door: loose mud first, and then the wall |
| `poke up`, `poke down`, `poke mine` | Let half of that puddle run downhill |
| `move bakery` | Take over a stop, if it's free when the turn ends |
| `say nice dam`, `whisper mo you go on 9` | Talk to everyone, or to one child |
| `look`, `who`, `help`, `quit` | See the street again, list the people and the stand-ins, read the rules, or leave |

Each mud in a wall holds 4 cups. A dam with a child at it spills up to half as much again, and
bursts past that. An abandoned dam slumps by 1 each turn, and bursts at its first overflow. A burst
sends its water and its wall down the street in a surge. Moves come after the parents' shouts, so
good news gets you a dam in the very turn that it's left. NOTES.md has the small print.

### Trading with stand-ins

A stand-in swaps its news for a supper time, though some stand-ins fib. If one is called Mo, you
could type `whisper mo Bob goes on turn 9`. It only hears a time if the whole whisper is NAME goes
on turn NUMBER. More exactly, the whisper has to be these things in this order, in capitals or not:
- "I heard", if you like
- a child's name, "I" or "you"
- any of these words, or none: go, goes, gets, called, in, on, at, the, end, of, turn
- a number, with "." or "!" allowed after it.

Nothing else is traded for, called a lie or remembered.

While a game is on, `who` lists the stand-ins too, an absent player's among them, and whose supper
each one overheard this evening. It also shows you, and nobody else, which of them aren't talking to
you. Between a week's evenings, that's those who will refuse you tomorrow. It never shows anyone
else's quarrels. Ann might see this:

    On the street: Ann, Bob.
    Mo is a stand-in, and knows about Bob.
    Mo isn't talking to Ann.
    Pip is a stand-in, and knows about Ann.

### A week

`week`, or `week 6`, plays five evenings, Monday to Friday, for the same children. Each is dealt
afresh, the cups add up, and the biggest total wins. The next evening opens by itself after a
quarter of a turn's time, or one pause if that's longer. Newcomers watch until the week is over.

At the results, each stand-in checks the supper times that it traded for or called a lie. If one of
yours was false, even by honest mistake, it tells you in private and won't talk to you the next
evening. So Monday might end like this:

    Week so far: Bob 36, Ann 20, Mo 20.
    Tuesday starts in 15s.
    Mo whispers: You fibbed to me. No swaps tomorrow.

### Coming back

As each of your games starts, you're privately told your knock, which is a password of ten letters.
If you're cut off, a stand-in plays your dam. Connect again and type your name and your knock at
"What's your name?", in capitals or not, and the seat is yours again as it now stands. It works as
often as you like, even after `quit`, or while your old connection still looks open. Anyone who has
your knock can take your name and your seat, so don't say it.

A knock lasts until you've gone and have no seat in a game that's on. So if you stay connected, you
keep the same one from game to game. It gets you back even with no seat, and you keep your place in
line. Anyone else gets a new knock when they're dealt in, and until then they have none. If they're
cut off before that, their name is taken for as long as the old connection looks open.

If all the players are gone at once, a single game is off, but in a week the stand-ins play on. The
week is off if no player is connected when the next evening is due, or if someone types `start` or
`week` while none is. A week has one knock for all five evenings, and your stand-in's cups count for
you.

## Things to watch for

- Knocks share the limit on arrivals, which is one a second after a burst of 32. A stranger who
  keeps reconnecting can use it up, and keep you out.
- If you're the only player connected, even a short drop can end your game. A single game is off at
  once, and a week as described above.
- While you're away, your stand-in trades the news that you overheard, even for a made-up time.
- Anyone who types nothing for 30 minutes is sent home with no warning, even a watcher in line.
- In talk and whispers, a run of three or more spaces or invisible characters is closed up into one
  space. That can spoil an emoji which is made with invisible characters, such as the flag of Wales,
  which arrives as a plain black flag.
- Visible padding, such as a row of dots, can still make talk wrap onto a line that looks like the
  game's own. `look` shows what you really overheard.

## How sure it is

What's proved holds in every possible game, and what's tested has held in the games that were tried.
`stet prove --thorough` checks the proofs, and `stet test --thorough --scripts` runs the tests.

### Proved
The proofs are about the game's rules. They begin once a line has been understood, and end where
text is ready to be sent.

- Water only moves downhill. All the rain that fell is in a puddle or down the drain, and mud is
  never made or lost. A burst dam's mud reaches the next stop that has a wall or a child.
- The rain that's forecast is what falls. Each burst is announced, and so is each stop that its
  surge reaches, with the amounts that really ran.
- What you overheard is true, and is about another child.
- Your score is the water behind your dam when you're called in, and it never changes. A week adds
  each evening's score to your total once. The winners are exactly those whom nobody beat.
- The last choice that was confirmed to you is the one that's handed to the turn's rules.
- When you choose, others are told only that you've chosen. When you whisper, nobody but you and the
  listener is sent anything. A turn's screen depends on no secret but your own news, and a
  stand-in's choice on no supper time but those that it overheard or was told.
- Nobody gets a name that's found to be in use without its knock. With the knock, only the limit on
  arrivals can keep you out. A stand-in never plays your seat while you're connected.
- While a game goes on, nothing that anyone does moves a turn's deadline or the time of a week's
  next evening, and a turn is never due after its deadline.
- A stand-in holds a grudge overnight exactly if it remembers a false time from you, and it
  remembers just the times that it traded for or called a lie. During an evening, it's listed as not
  talking to you exactly when it would refuse your whisper.

### Only tested
- Reading what you type is only tested. That includes which lines are refused, whom a whisper is for
  and which stand-in is handed it, which time a stand-in hears in it, and closing up padding.
- So are what each choice does, how far you can reach, and when a dam slumps, spills or bursts.
- So is most of the printed text, including the board, the scores, totals and winners as they're
  printed, what's said of holes and spills, and which stand-ins `who` lists. A referee watches
  random games, and checks the forecasts, announcements, scores and winners against the boards.
- That no other line gives a secret away is tested by comparing games that differ in one.
- Finding which names are in use is only tested, and so is that each player is told a random knock.
- So are the connections and the clock: that your text reaches you, that a drop is noticed, that
  each step is taken when it's due, and the limits on lines, arrivals and silence.
- So are how stand-ins trade and play, when they tell you of a grudge, and that their memory lasts
  while their player comes and goes.
- So are the deal and its odds, the line for the next game, and that a week has five evenings. Take
  any other rule, here or in NOTES.md, as only tested unless it's listed as proved.

The proofs don't rule out a crash. As it runs, the server checks that each deal is a legal one and
that its numbers are in range. If such a check fails while a turn is played, the server stops.
