// Short ways to write a multimap and a plan as text.
import multimap { ListMultimap, Part, SetMultimap, plan, plan_with_limit }

// Reads pairs such as "a>b b>c", in that order.
fn pairs_of(pairs: Str) -> List<(Text, Text)> {
  pairs.words().map(pair => {
    (key, value) = pair.cut('>')
    (copy key, copy (value else panic("a pair has a >")))
  })
}

pub fn relation_of(pairs: Str) -> SetMultimap<Text, Text> { SetMultimap.of_pairs(pairs_of(pairs)) }

pub fn lists_of(pairs: Str) -> ListMultimap<Text, Text> { ListMultimap.of_pairs(pairs_of(pairs)) }

pub fn show_plan(relation: SetMultimap<Text, Text>, starts: [Text]) -> Text {
  show_stages(plan(relation, starts))
}

pub fn show_limited(relation: SetMultimap<Text, Text>, starts: [Text], limit: Int) -> Text {
  show_stages(plan_with_limit(relation, starts, limit))
}

// Puts | between stages, commas between parts, and brackets around a cycle.
fn show_stages(stages: [List<Part<Text>>]) -> Text {
  stages.map(stage => stage.map(show_part).join(", ")).join(" | ")
}

fn show_part(part: Part<Text>) -> Text {
  if part.is_cycle { "({part.values.join(" ")})" } else { part.values.join(" ") }
}
