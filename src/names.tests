test "case and inner underscores don't count, but leading underscores do" {
  expect key(each("moveTo", "MoveTo", "move_to", "MOVE_TO")) == "moveto"
  expect key("_move_to") == "_moveto"
}

test "a prefix comes off only where a new word follows" {
  habits = Habits { prefixes: ["A", "K2_", "gl"] }
  expect habits.engine_keys("AActor") == ["aactor", "actor"]
  expect habits.engine_keys("K2_jump") == ["k2jump", "jump"]
  expect habits.engine_keys("gl_clear") == ["glclear", "clear"]
  expect habits.engine_keys("Attach") == ["attach"]
  expect habits.engine_keys("glow") == ["glow"]
  expect habits.engine_keys("A") == ["a"]
}

test "a script class stands for one engine class at most" {
  habits = Habits { prefixes: ["A", "U"] }
  expect habits.pair_classes(["Pawn", "Mesh", "Ghost"], ["APawn", "UMesh", "Mesh"])
    == Map.of_pairs([("Pawn", "APawn"), ("Mesh", "Mesh")])
  expect habits.pair_classes(["Pawn"], ["UPawn", "APawn"]) fails UnclearClass {
    name: "Pawn",
    matches: ["APawn", "UPawn"],
  }
}
