// Marks some of a made-up schema's fields as costly.
import random
import ../support/plain { Schema }
import ./generator { Scale, generate }
import ./guarding { guarded_if }
import ./ties { generate_ties }
import ./workflow { generate_workflow }

pub fn marked(seed: u64, schema: Schema) -> Schema {
  // The same seed made the schema and its safeguards, and these choices shouldn't echo those.
  var rng = random.new(seed ^ 0xc057), costly = List<Text>()
  for field in schema.fields {
    if rng.below(5) < 2 { costly.push(field.name) }
  }

  Schema { ..schema, costly }
}

// Tries every kind of schema, with safeguards and without.
pub fn each_marked(seed: u64, scale: Scale) -> Schema {
  bare = each(generate(seed, scale), generate_workflow(seed), generate_ties(seed))
  marked(seed, guarded_if(each(false, true), seed, bare))
}

// Lists what would be compared if every field of the pool that isn't costly stood in for one name.
pub fn replacing(schema: Schema, compared: [Text], name: Str, pool: [Text]) -> List<Text> {
  compared.filter(other => other != name) + pool.filter(other => not schema.costly.has(other))
}

// Counts the costly fields that the marks took out of a list.
pub fn count_spared(schema: Schema, before: [Text], after: [Text]) -> Int {
  schema.costly.count(name => before.has(name) and not after.has(name))
}
