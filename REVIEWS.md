# Reviews

## 2027-01-06, at 7083c7c
One bug, which is a cost. I found no wrong answer, lost data or panic.

### Bug: closing an include graph with a common header takes minutes, where seconds would do
**Input.** 20,000 sources each include 300 of 2,000 headers. Every header includes common.h, which includes 1,000 system headers. That's about 23,000 files, and 6,003,000 pairs.

```stet
var includes = SetMultimap<Text, Text>.new()
for s in 0..20_000 {
  for at in 0..300 { includes.add("s{s}.c", "h{(s + at) % 2000}.h") }
}
for h in 0..2000 { includes.add("h{h}.h", "common.h") }
for at in 0..1000 { includes.add("common.h", "sys{at}.h") }

closure = multimap.transitive_closure(includes)

// This gives an equal answer.
var plain = SetMultimap<Text, Text>.new()
for key in includes.keys() { plain.add_all(key, multimap.reachable(includes, [key])) }
```

**The right answer** is the closure in a few seconds. A source reaches only 1,301 files, by 1,600 pairs, and the plain loop above finds them all in under 4 s. README.md says that most closures are far faster than the worst case, "because they reuse finished searches".

**What it did.** The pairs were right, but it took 110 s, which is 30 times as long as reusing nothing. These times are from `stet build`:

| Headers in each source | Pairs in the closure | `transitive_closure` | The plain loop |
|-|-|-|-|
| 30 | 22,623,000 | 11 s | 2.8 s |
| 100 | 24,023,000 | 38 s | 3.1 s |
| 300 | 28,023,000 | 110 s | 3.6 s |
| 500 | 32,023,000 | 181 s | 3.9 s |

With Ints for names, the third row took 62 s against 2.2 s. This is within README.md's worst-case bound. I count it because it's the spec's own example of a build tool, at the ticket's size of project, and test/growth.sh doesn't catch it.

### For the owner to decide
- **A limit doesn't always follow the ticket's recipe,** as NOTES.md's open question says. The recipe would have put a part beside one that it affects in 8,326 of my 180,000 random plans with a limit. There the package ends the stage early, which is safe, but can leave workers idle. Everywhere else it gave the recipe's plan. I'd keep this.
- **Dense layers are slow to close.** README.md's three layers of 2,000 values took 84 s here, where it says about 40 s. Is that acceptable?
- **Emptying a long list by `remove` is quadratic,** as README.md warns. Removing one key's 200,000 values from first to last took 6 s.

### What I tried
All of it was through a separate program that added the package with `stet add`.
- 12,000 random histories of edits on both kinds, against a model written in Python. Each went on to composing, converting, the closure, `reachable`, cycles, routes and plans, with limits from the least Int to the greatest. All 562,771 answers matched, in every order that README.md gives.
- Keys that are optionals, empty records, records, trees, bytes, Frozen, odd text and extreme Ints. NaNs, borrowed values and nested multimaps as values, and arguments borrowed from the multimap that's being edited.
- Plans, limits, cycles, routes and searches on one or two million pairs: random, acyclic, a funnel and chains. None took over 1.5 s. Keys that differ only in their high bits, millions of adds and removes, and multimaps that were once large were fast too.
- README.md's three examples, which print what it says.
- README.md's advice on proving a rule for your own types. A caller's claim was proved for a record type, and was refused with a scratch copy of the package that I'd broken.

I didn't try the panic at a billion keys that NOTES.md names.

## 2027-01-06, a second review, at 2bb981e
I found no new bug. The one above is still there: its first row took 13 s.

### For the owner to decide
- **Composing sets can take a minute or more on an include graph.** README.md warns that composing takes a step for each route, so I don't count this as a bug. But a build tool could well meet it. Take the input above, with the sources' pairs in `sources` and the rest in `headers`. Closing `headers` takes 0.1 s, and then `sources.compose(closed_headers)` took 61 s in one run and 101 s in another, for 20,020,000 pairs. Calling `reachable(headers, direct.keys())` on each source's set gave an equal answer in 2 s. So a user can't avoid the bug above by closing just the headers. Is that acceptable?
- **README.md's half a second to close 2,000 values that all reach each other is for Ints.** With every pair there, Ints took 0.5 s, short file names 0.7 s, and paths of about 45 bytes 0.9 to 1.1 s.

### What I tried
I looked where the first review didn't, mostly through a separate program that added the package with `stet add`.
- **Shipping.** `stet release` passes for the package, and for a caller with its own types and closures that keep state. That caller's release prints what `stet run` does. `stet prove deps` proves all 169 claims, though `stet add` leaves out proofs/found. The package's 82 tests pass as JavaScript and as Wasm.
- **Getting around the rules.** The compiler refused all 14 of my ways to change or forge a multimap from outside, through `groups`, through what `get` lends or with braces. It also refused a `retain` whose test reads the same multimap, and edits in a loop over `groups`.
- **Larger histories, in a release build.** 109 histories with up to 3,000 keys, or thousands of values under one key, matched a new Python model in every order that README.md gives. They covered edits, sorts, inverting, composing, converting, plans, limits, cycles, routes and the closure.
- **Other types and settings.** Multimaps that are constants, one read by several tasks at once, Decimals, Durations and types with a `where`. Sorting F32s, a negative NaN, and NaNs inside tuples, records and lists, which all go last.
- **Keys that might collide.** 200,000 keys in each of 16 shapes, such as `(a, a)`, long texts that differ only in the middle, one text split in different ways, and lists of empty lists. Building, inverting and planning took 2.2 s at most.
- **Other closures.** Random acyclic relations of up to 23,000 values, their inverses, and closing those closures again, which took 8 s for 54 million pairs. The inverse of the include graph above, which says what a change affects, closes in 2 s.
- **Memory.** Ten million rounds of adding and removing stayed at 13 MB, and small results of filtering or converting large multimaps stay small. A closure of Ints takes about 48 bytes a pair, so a chain of 10,000 values needs 2.2 GB.
- **The ticket's case 6,** with Text for names, which took 0.5 s with either limit.

I didn't try the panic at a billion keys either. The issue said to skip the check of what README.md calls proved.
