# multimap
This Stet package is for programs that keep several values under one key. A web server can keep repeated headers in it. A build tool can use it to find everything that a changed file affects, and to plan the rebuild.

There are two kinds of multimap. A `ListMultimap<K, V>` keeps repeats, and the order that its values were added in. A `SetMultimap<K, V>` holds each pair of a key and a value once, so it serves as a relation, such as "includes". In both, a key is present exactly when it has a value, so you never have to clear away an empty list or set.

## Getting started
Add the package to your project, giving the path of this folder:

    stet add ../multimap local/multimap

Then put this in your project's src/main.stet, and run it with `stet run`.

```stet
import local/multimap { ListMultimap, SetMultimap }

fn main() {
  var headers = ListMultimap<Text, Text>.new()
  headers.add("via", "proxy")
  headers.add("via", "cache")
  Console.print(headers.get("via").join(", "))  // proxy, cache

  by_size = ListMultimap.group_by(["to", "be", "not"], word => word.size)
  Console.print(by_size.get(2).join(" "))  // to be

  includes = SetMultimap<Text, Text>.of_pairs([("main.c", "app.h"), ("app.h", "net.h")])
  affects = multimap.transitive_closure(includes.inverted())
  Console.print(affects.get("net.h").keys().sorted().join(" "))  // app.h main.c
}
```

The program does three things, and its comments show what it prints.
1. It adds two values under the key "via", and `get` gives them back in that order.
2. It groups some words by their size, so the key 2 has "to" and "be".
3. It records that main.c includes app.h, which includes net.h. Inverting turns those pairs around, so that each file has the files that include it. The transitive closure then follows the pairs as far as they go, which shows that a change to net.h affects both of the others. A set multimap's `get` gives a Set, and `keys()` lists what's in that.

For a longer program to start from, see demo/main.stet.

## Calls
A key can be of any type that a Map's key can, as long as it holds no borrow, so use Text and not Str. A set's values have to be usable as keys too. A list's can be anything, though some calls have to copy or compare them, or use them as keys. Only sorting needs `<`.

| Both kinds have | What it does |
|-|-|
| `new()`, `of_pairs(pairs)` | Makes a multimap. |
| `group_by(items, key_of)`, `group_iterator_by(items, key_of)` | Groups a list, an array or a slice, or what an iterator yields. |
| `get(key)` | Lends the key's values, as a slice or a Set. That's empty if the key is absent. |
| `has(key, value)`, `has_key(key)`, `is_empty()` | Looks for a pair, a key or anything at all. |
| `size`, `key_count()` | Counts the pairs or the keys. |
| `groups`, `keys()`, `pairs()` | `for key, values in m.groups` visits everything in place. The other two make copies. |
| `add(key, value)`, `add_all(key, values)` | Adds a value, or a List or Set of them. A set's `add` says whether the pair is new. |
| `remove(key, value)` | Removes a pair, and says whether it was there. A list loses only the first. |
| `remove_key(key)`, `replace(key, values)` | Takes out a key's values and returns them. `replace` puts others in. |
| `retain(should_keep)`, `filter(should_keep)` | Keeps the pairs that pass a test, in place or in a copy. |
| `sort_keys()`, `sort_values()` | Puts what's there now in order. |
| `inverted()` | Turns every pair around. |
| `a.compose(b)` | Follows `a` and then `b`, which is of the same kind. |

| Also | What it does |
|-|-|
| `lists.to_set_multimap()`, `sets.to_list_multimap()` | Converts between the kinds. A set keeps the first of each repeat. |
| `multimap.transitive_closure(relation)` | Pairs each key with all that it reaches in one or more steps. |
| `multimap.reachable(relation, starts)` | Returns what just these keys reach, without building the closure. |
| `multimap.plan(relation, starts)` | Puts the starts and all that they reach in stages, as the next section shows. |
| `multimap.plan_with_limit(relation, starts, limit)` | Does the same, with at most `limit` parts in a stage. |
| `multimap.cycles(relation)` | Returns the values of every part of the whole relation that's a cycle. |
| `multimap.shortest_route(relation, starts, goal)` | Returns a shortest route from a start to the goal, with both ends, or none. It has at least one step, even if the goal is a start. |

To group a Set or a range, make a list of it first: `group_by(set.keys(), key_of)`, or for `low..high`, `group_by(List.filled_by(high - low, at => low + at), key_of)`.

## Planning a rebuild
`plan` works out what to rebuild after a change, and in what order. Give it a relation in which a pair (a, b) means that a change to a affects b, and the values that changed, which are called the starts. To explain why something has to be rebuilt, `shortest_route` finds how the change gets to it.

```stet
import local/multimap { SetMultimap }

fn main() {
  affects = SetMultimap<Text, Text>.of_pairs([
    ("config", "net"),
    ("config", "log"),
    ("net", "http"),
    ("http", "net"),
    ("http", "server"),
    ("log", "server"),
  ])

  // Prints "config", then "net+http, log", and then "server".
  for stage in multimap.plan(affects, ["config"]) {
    Console.print(stage.map(part => part.values.join("+")).join(", "))
  }

  if multimap.shortest_route(affects, ["config"], "server") is some(route) {
    Console.print(route.join(" > "))  // config > log > server
  }
}
```

- A plan is a list of stages, and a stage is a list of parts that can be rebuilt side by side. It has the starts, even one that's in no pair, and all that they reach, each once.
- A `Part` has `values` and `is_cycle`. Values that reach each other make one part, which is a cycle. Any other value is a part alone, and is only a cycle if it's paired with itself.
- A part is in the stage just after the latest other part of the plan that reaches it, or else in the first. So a start can be in a later stage, and values outside the plan hold nothing back.
- To plan a full build, give every key as a start: `multimap.plan(affects, affects.keys())`.

### Limiting a stage
If you have only so many workers, give `plan_with_limit` the most parts that a stage may have.

```stet
import local/multimap { SetMultimap }

fn main() {
  affects = SetMultimap<Text, Text>.of_pairs([
    ("core", "net"),
    ("core", "log"),
    ("core", "docs"),
    ("net", "server"),
    ("log", "server"),
  ])

  // Prints "core", then "net, log", and then "docs, server".
  for stage in multimap.plan_with_limit(affects, ["core"], 2) {
    Console.print(stage.map(part => part.values.join("+")).join(", "))
  }
}
```

- You get the same parts in the same order as from `plan`. Those that don't fit in a stage move to the front of the next, and what's left after the last makes new stages. A cycle counts as one part.
- A part never shares a stage with one that affects it. The stage ends before that part, even if there's room. So if docs affected server too, the plan above would end with "docs", and then "server".
- A limit below 1 fails with `LimitTooSmall`, even with no starts.

## Order
- Keys, and a set's values, are in the order they arrived. Removing one moves the last into its place, as in a Map. `retain` and `filter` keep the order.
- An inverted list has a value's keys in the order of the original's keys, once for each repeat.
- A composed list has each value replaced, where it stands, by all that the second multimap has for it.
- Inverting and composing go through the pairs as `pairs()` lists them, so that's how the result's keys, and a set's values, arrive.
- What a key reaches is in no particular order.
- A plan goes by when values are found. The starts are found first, as listed. Then each found value is taken in turn, and those of its values that are new follow, in its set's order. A part has its values in that order, and a stage has its parts in the order of their first values.
- Each of the `cycles` has its values in the order of the keys, and they come in the order of their first values.
- Among equally short routes, the start that's listed earliest wins, and then, at the first step where they differ, the value that's earlier in its set.
- `==` ignores every order but that of a list's values. So two equal list multimaps can have different inverses, unless you sort their keys first.

## Cost
Most calls are fast, even on millions of pairs. The ones to watch are searching a long list, closing and composing.

### What's fast
- Looking up, adding and removing take constant time on average, apart from a list's `has` and `remove`.
- `reachable`, `plan`, `plan_with_limit` and `shortest_route` take time and memory in proportion to their starts and the pairs on the way, whatever the limit. `cycles` takes them in proportion to the whole relation.
- Composing only looks at the first multimap and what that leads to, so the second can be huge. Composing sets is fast even where many routes bring a key the same values, as when every header includes a common one.
- Closing never costs more than a few times what it costs to call `reachable` on each key. It's often far faster, as when all the values reach each other, because it reuses finished searches.

### What's slow, and what to call instead
- A list's `has` and `remove` take time in proportion to the key's values. To remove many of those, call `retain`. If you don't need repeats, use a set multimap.
- A closure over n values can have n² pairs, and at worst takes time in proportion to n times the relation's size. Wide layers, where each value has the whole of the next layer, are that slow. If you only need what some keys reach, call `reachable`.
- Composing lists takes a step for each route through the two. If you don't need the repeats, convert them to sets first.
- Composing sets takes about that long at worst. The short cut for overlapping sets doesn't help very small ones, or ones that are small beside all that it has met before, so many unrelated groups are still slow. If you only need some keys' answers, `filter` the first multimap down to those.

### Rough times
These are for a built program, and can easily double on a slower or busier machine. They're for Ints as keys and values, unless they say otherwise. Text takes longer, and file paths can take several times as long.

| Job | Time |
|-|-|
| Search, plan or find the cycles of a million values in a chain or a cycle | Up to a second |
| Close 2,000 values that all reach each other | Up to half a second |
| Close the includes of 20,000 sources, which each have 300 headers that share a common one, with short Text for names | 4 s |
| Compose a relation with itself, where it has every pair within each of 200 groups of 200 values | 5 s |
| Close three layers of 2,000 values, where each value has the whole of the next layer | A minute, or six with paths |

To get times for your machine, build and run test/large.stet, which times the bulk calls, and test/common_header.stet, which times that project's includes.

## What's proved
Stet's prover shows that these rules hold for every input, within the limits that follow them. `stet prove` checks them again.

- No call leaves a key without values, and `size` is always the number of pairs.
- `get`, `has`, `has_key`, `is_empty`, `keys`, `key_count` and `pairs` agree with what `groups` holds.
- Adding, removing, replacing and filtering change just the pairs that they should, and a list's other values keep their order.
- When you add, remove or replace, a new key goes last, the last key fills a removed key's place, and no other key moves. `retain` keeps the keys' order.
- In a set, `add` puts a new value last, and `remove` fills the gap with the last value. `replace` keeps the order that it's given, and `add_all` moves no value that was there. None of them reorders another key's values.
- `of_pairs`, `group_by` and `group_iterator_by` put every item under its key, and nothing else there. A list has them in their order.
- Grouping and `filter` fail exactly when your function or iterator does. If several items would fail, `group_by` gives the earliest one's failure.
- `sort_keys` sorts the keys and changes no key's values. `sort_values` sorts each key's values and moves no key, and in a list, values that tie stay in their order.
- Two set multimaps are `==` exactly when they have the same pairs. If two list multimaps are `==`, each key has equal values in the same order.
- Converting keeps every distinct pair, and adds none.
- Inverting turns every pair around, as many times as a list has it. Inverting a set multimap twice gives one that's `==` to the original.
- Composing gives each key exactly what its values lead to, and a list has them in the order given under Order.
- The closure and `reachable` give exactly what's reached in one or more steps, and never loop forever. Closing a closure gives one that's `==` to it.
- A plan has the starts and all that they reach, each exactly once, and nothing else. Two values share a part exactly when they reach each other, and a part is a cycle exactly when its values reach themselves.
- With or without a limit, a part comes in a later stage than every other part that affects it, and no stage or part is empty.
- Without a limit, no part waits longer than it has to: it's in the first stage, or a part in the stage just before affects it.
- `plan_with_limit` fails exactly when the limit is below 1. Otherwise it has `plan`'s parts in the same order, and no stage has more than the limit. A limit that every stage of `plan` meets changes nothing.
- With a limit, a stage ends only when it's full, when one of its parts affects the next part, or when no parts are left.
- `cycles` has just the values that reach themselves, each once, and two share a cycle exactly when they reach each other.
- There's a route exactly when the starts reach the goal. It goes from a start to the goal, every step of it is a pair, and no route is shorter.
- `plan`, `plan_with_limit`, `cycles` and `shortest_route` never loop forever.

### Where the proofs stop
- Each call is proved for sample types, which are Text or Int, and F64 for ties in a sort. To have a rule proved for your own types, claim it on your function that makes the call.
- For grouping, `filter` and `retain`, the proofs stand a table of answers in for your function, and hold for every table. So they cover a function that always gives an item the same answer or failure, and not one that keeps state. They cover an iterator that yields any items, and then ends or fails.
- They don't rule out a panic, or say how long a call takes. The arithmetic on `size` is checked at run time.
- They assume the claims of std and of the `graph` and `bitset` packages.

### What's only tested
The proofs don't cover the things below. `stet test --scripts` checks them on chosen and generated inputs.

- The order of keys in a multimap that a call builds, such as by grouping, `filter`, converting, inverting, composing or closing, and the order of keys in `pairs`.
- The order of an inverted list, and of a set's values wherever it isn't listed above.
- Functions that keep state, and that yours is asked about each item once, in order, until it fails.
- Which failure you get from `filter` or `group_iterator_by`.
- That list multimaps with the same lists are `==`, whatever order their keys are in.
- The order of a stage's parts, of the cycles and of the values in each, and which of several shortest routes you get.
- The costs. test/growth.sh counts the work of editing, searching, planning, closing and composing sets at two sizes, on fixed and drawn shapes, and fails if it grows too fast. test/closure_cost.sh fails if closing any of 1,000 drawn relations takes over 4 times the work of calling `reachable` on each key.

The tests also run both kinds, the closure, plans with and without a limit, cycles and routes against slow, plain models. One of those also checks the order of keys and values after each edit.
