# Notes

## Rules that must always hold
1. A key is there exactly when it has a value. Removing or filtering out its last value removes the key.
2. A list multimap gives back what I put under a key, with repeats and in that order, and a change to one key leaves the others alone.
3. A set multimap holds each pair once, and adding or removing one pair changes no other.
4. Grouping puts every item under its own key, and loses or invents none.
5. Inverting turns every pair around, so inverting a set multimap twice gives back the original.
6. Composing pairs a key with exactly what its values lead to in the second multimap.
7. The closure pairs a key with exactly what it reaches in one or more steps, even through cycles, and closing it again changes nothing.
8. A plan has the starts and all that they reach, each exactly once, and nothing else.
9. For every pair between a plan's values, either both are in one part or the key's stage is strictly earlier. Two values share a part only if they reach each other. This and rule 8 hold with a limit too.
10. There's a route exactly when the starts reach the goal, every step of it is a pair, and no route is shorter.
11. With a limit, no stage has more parts than that, and none is empty. A limit below 1 is refused.
12. Read from first stage to last, a plan has the same parts in the same order, with or without a limit.
13. A limit that every stage already meets changes nothing.
14. Closing a relation never costs more than a few times what it costs to ask what each of its keys reaches.
15. Composing a small multimap with a huge one costs only what the small one leads to.

## Other rules
- Grouping and `filter` ask about each item once, in order, and stop at the first failure. An iterator isn't read any further.
- A list's `sort_values` is stable, and puts a NaN last.
- The closure's keys are in the relation's order.
- `retain` asks about each pair once, in order, so its test may keep state. That test can't fail, since a failure would leave the job half done. `filter`'s can.
- The closure orders its work with the `graph` package, so it panics on a relation that's too large for that, which takes over a billion keys or pairs.
