# Notes

## Rules that must always hold
1. A key is there exactly when it has a value. Removing or filtering out its last value removes the key.
2. A list multimap gives back what I put under a key, with repeats and in that order, and a change to one key leaves the others alone.
3. A set multimap holds each pair once, and adding or removing one pair changes no other.
4. Grouping puts every item under its own key, and loses or invents none.
5. Inverting turns every pair around, so inverting a set multimap twice gives back the original.
6. Composing pairs a key with exactly what its values lead to in the second multimap.
7. The closure pairs a key with exactly what it reaches in one or more steps, even through cycles, and closing it again changes nothing.
8. A plan has the starts and all that they reach, each exactly once, and nothing else. Two values share a part only if they reach each other, and every other pair between its values leads to a strictly later stage. All of that holds with a limit too, which only changes where the stages end: the parts and their order are the same, no stage is empty or over the limit, and a limit that every stage already meets changes nothing. A limit below 1 is refused.
9. There's a route exactly when the starts reach the goal, every step of it is a pair, and no route is shorter.
10. Closing a relation never costs more than a few times what it costs to ask what each of its keys reaches.
11. Composing a small multimap with a huge one costs only what the small one leads to.

## Other rules
- Grouping, `filter` and `retain` ask your function about each item once, in order, so it may keep state. Grouping and `filter` stop at its first failure, and read an iterator no further. `retain`'s can't fail, since that would leave the job half done.
- A list's `sort_values` puts a NaN last.
- The closure's keys are in the relation's order.
- The closure orders its work with the `graph` package, so it panics on a relation that's too large for that, which takes over a billion keys or pairs.
