# Notes

## Open questions about the spec
- **What does a child scoop?** The spec doesn't say. Here it's mud, from the stop next door, since
  nothing else would let a wall grow once its own mud is used up.
- **Whose dam can be poked?** Here it's your own, or one next door.
- **Is there one street, or many?** Here a server is one street, with one game at a time.

## Rules that must always hold
1. Water only moves downhill.
2. Every drop is accounted for: all the rain that fell is in a puddle or down the drain.
3. Mud is never created, and a broken dam's mud washes down to the next dam.
4. What I overheard is true and is about another child. The game never tells me my own supper time.
5. My score is the water behind my dam at the moment I'm called in, and it never changes afterward.
6. Nobody else sees my whispers, or learns my choice before the turn is played.
7. A silent or disconnected player never stalls the street.
