fn access_by_age(flags: Flags) -> List<Access> {
  Generation.all.map(generation => flags.access_for(generation))
}

test access_by_age {
  Flags {}                       => [:read_write, :read_write, :read_write]
  Flags.of([:directory_indexes]) => [:read_write, :read_write, :read_write]
  Flags.of([:wide_sizes])        => [:read_only, :read_write, :read_write]
  Flags.of([:inline_data])       => [:refused, :refused, :read_write]
  Flags.of(Feature.all)          => [:refused, :refused, :read_write]
}

test "a feature from the future is judged by the word that holds its bit" {
  generation = each(Generation.all)
  bit = u32(1) << each(1..32)
  expect Flags { optional: bit }.access_for(generation) == :read_write
  expect Flags { needed_to_write: bit }.access_for(generation) == :read_only
  expect Flags { needed_to_read: bit }.access_for(generation) == :refused
}
