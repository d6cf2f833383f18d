test "case and inner underscores don't count, but leading underscores do" {
  expect key(each("moveTo", "MoveTo", "move_to", "MOVE_TO")) == "moveto"
  expect key("_move_to") == "_moveto"
}

test "a prefix comes off only where a new word follows" {
  habits = Habits { prefixes: ["A", "K2_", "gl"] }
  expect habits.spellings("AActor").map(name => key(name)) == ["aactor", "actor"]
  expect habits.spellings("K2_jump").map(name => key(name)) == ["k2jump", "jump"]
  expect habits.spellings("gl_clear").map(name => key(name)) == ["glclear", "clear"]
  expect habits.spellings("Attach").map(name => key(name)) == ["attach"]
  expect habits.spellings("glow").map(name => key(name)) == ["glow"]
  expect habits.spellings("A").map(name => key(name)) == ["a"]
}

test "an empty prefix doesn't take off a leading underscore" {
  expect Habits { prefixes: [""] }.spellings("_update") == ["_update"]
}

test "a script class stands for one engine class at most" {
  habits = Habits { prefixes: ["A", "U"] }
  expect habits.pair_classes(["Pawn", "Mesh", "Ghost"], ["APawn", "UMesh", "Mesh"])
    == Map.of_pairs([("Pawn", "APawn"), ("Mesh", "Mesh")])
  expect habits.pair_classes(["Pawn"], ["UPawn", "APawn"]) fails UnclearClass {
    name: "Pawn",
    matches: ["APawn", "UPawn"],
  }
}
