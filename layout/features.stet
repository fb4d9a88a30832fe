// The format's features, and what each generation of driver may do with a volume that has them.

// The picture frame has the first generation, the camera the second, and the laptops the third.
pub type Generation = first | second | third

pub type Access = read_write | read_only | refused

// `older_drivers` is what a driver from before `since` may do. It also says which word of the
// flags holds the feature's bit, which is how that driver finds out.
pub table Feature   | since: Generation | older_drivers: Access | bit: u32 {
  directory_indexes | :second           | :read_write           | 1
  wide_sizes        | :second           | :read_only            | 1
  inline_data       | :third            | :refused              | 1
}

// A set of features as the card holds it, including any that haven't been invented yet.
pub data Flags { optional: u32 = 0, needed_to_write: u32 = 0, needed_to_read: u32 = 0 }

pub fn Flags.of(features: [Feature]) -> Flags {
  var flags = Flags {}
  for feature in features { flags.add(feature) }
  flags
}

pub fn Flags.has(self, feature: Feature) -> Bool {
  word = match feature.older_drivers {
    :read_write => @optional
    :read_only => @needed_to_write
    :refused => @needed_to_read
  }

  (word & feature.bit) != 0
}

pub fn Flags.add(edit self, feature: Feature) {
  claim every other: Feature { @has(other) == (other == feature or (old self).has(other)) }
  claim every generation: Generation {
    if generation.knows(feature) { keeps_unknown_flags(generation, old self, self) }
  }

  match feature.older_drivers {
    :read_write => @optional |= feature.bit
    :read_only => @needed_to_write |= feature.bit
    :refused => @needed_to_read |= feature.bit
  }
}

// The bits that each generation was built with.
table known_flags(generation: Generation) -> Flags {
  :first  => Flags {}
  :second => Flags { optional: 1, needed_to_write: 1 }
  :third  => Flags { optional: 1, needed_to_write: 1, needed_to_read: 1 }
}

pub fn Generation.knows(self, feature: Feature) -> Bool {
  claim result == (Int(self) >= Int(feature.since))

  known_flags(self).has(feature)
}

pub fn Flags.access_for(self, generation: Generation) -> Access {
  claim (result is :read_write) == can_preserve(generation, self)
  claim (result is :refused) == not can_understand(generation, self)

  known = known_flags(generation)
  if (@needed_to_read & ~known.needed_to_read) != 0 { return :refused }
  if (@needed_to_write & ~known.needed_to_write) != 0 { return :read_only }
  :read_write
}

// The flags that are left once nothing on the volume is in that generation's way.
pub fn Flags.downgraded_to(self, generation: Generation) -> Flags {
  claim can_preserve(generation, result)
  claim if can_preserve(generation, self) { result == self }
  claim every driver: Generation {
    if can_preserve(driver, self) { keeps_unknown_flags(driver, self, result) }
  }

  claim every feature: Feature {
    is_harmless = generation.knows(feature) or feature is :directory_indexes
    result.has(feature) == (@has(feature) and is_harmless)
  }

  known = known_flags(generation)
  Flags {
    optional: @optional,
    needed_to_write: @needed_to_write & known.needed_to_write,
    needed_to_read: @needed_to_read & known.needed_to_read,
  }
}

// These spell the rules out case by case, and share no table or mask with the code.
pub spec fn can_understand(generation: Generation, flags: Flags) -> Bool {
  flags.needed_to_read == 0 or (flags.needed_to_read == 1 and generation is :third)
}

pub spec fn can_preserve(generation: Generation, flags: Flags) -> Bool {
  can_understand(generation, flags)
    and (flags.needed_to_write == 0 or (flags.needed_to_write == 1 and generation is not :first))
}

pub spec fn keeps_unknown_flags(generation: Generation, before: Flags, after: Flags) -> Bool {
  after.unknown_to(generation) == before.unknown_to(generation)
}

// The bits of each word that a generation has to carry over. Halving a word leaves out its bit 0.
spec fn Flags.unknown_to(self, generation: Generation) -> (Int, Int, Int) {
  match generation {
    :first => (@optional, @needed_to_write, @needed_to_read)
    :second => (@optional / 2, @needed_to_write / 2, @needed_to_read)
    :third => (@optional / 2, @needed_to_write / 2, @needed_to_read / 2)
  }
}
