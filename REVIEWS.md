# Reviews

## 2027-01-06, at 7083c7c
One bug, which is a cost. I found no wrong answer, lost data or panic.

### Bug: closing an include graph with a common header takes minutes, where seconds would do
**Input.** 20,000 sources each include 300 of 2,000 headers. Every header includes common.h, which includes 1,000 system headers. That's about 23,000 files, and 6,003,000 pairs.

```stet
var includes = SetMultimap<Text, Text>.new()
for s in 0..20_000 {
  for at in 0..300 { includes.add("s{s}.c", "h{(s + at) % 2000}.h") }
}
for h in 0..2000 { includes.add("h{h}.h", "common.h") }
for at in 0..1000 { includes.add("common.h", "sys{at}.h") }

closure = multimap.transitive_closure(includes)

// This gives an equal answer.
var plain = SetMultimap<Text, Text>.new()
for key in includes.keys() { plain.add_all(key, multimap.reachable(includes, [key])) }
```

**The right answer** is the closure in a few seconds. A source reaches only 1,301 files, by 1,600 pairs, and the plain loop above finds them all in under 4 s. README.md says that most closures are far faster than the worst case, "because they reuse finished searches".

**What it did.** The pairs were right, but it took 110 s, which is 30 times as long as reusing nothing. These times are from `stet build`:

| Headers in each source | Pairs in the closure | `transitive_closure` | The plain loop |
|-|-|-|-|
| 30 | 22,623,000 | 11 s | 2.8 s |
| 100 | 24,023,000 | 38 s | 3.1 s |
| 300 | 28,023,000 | 110 s | 3.6 s |
| 500 | 32,023,000 | 181 s | 3.9 s |

With Ints for names, the third row took 62 s against 2.2 s. This is within README.md's worst-case bound. I count it because it's the spec's own example of a build tool, at the ticket's size of project, and test/growth.sh doesn't catch it.

### For the owner to decide
- **A limit doesn't always follow the ticket's recipe,** as NOTES.md's open question says. The recipe would have put a part beside one that it affects in 8,326 of my 180,000 random plans with a limit. There the package ends the stage early, which is safe, but can leave workers idle. Everywhere else it gave the recipe's plan. I'd keep this.
- **Dense layers are slow to close.** README.md's three layers of 2,000 values took 84 s here, where it says about 40 s. Is that acceptable?
- **Emptying a long list by `remove` is quadratic,** as README.md warns. Removing one key's 200,000 values from first to last took 6 s.

### What I tried
All of it was through a separate program that added the package with `stet add`.
- 12,000 random histories of edits on both kinds, against a model written in Python. Each went on to composing, converting, the closure, `reachable`, cycles, routes and plans, with limits from the least Int to the greatest. All 562,771 answers matched, in every order that README.md gives.
- Keys that are optionals, empty records, records, trees, bytes, Frozen, odd text and extreme Ints. NaNs, borrowed values and nested multimaps as values, and arguments borrowed from the multimap that's being edited.
- Plans, limits, cycles, routes and searches on one or two million pairs: random, acyclic, a funnel and chains. None took over 1.5 s. Keys that differ only in their high bits, millions of adds and removes, and multimaps that were once large were fast too.
- README.md's three examples, which print what it says.
- README.md's advice on proving a rule for your own types. A caller's claim was proved for a record type, and was refused with a scratch copy of the package that I'd broken.

I didn't try the panic at a billion keys that NOTES.md names.
