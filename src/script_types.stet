// TypeScript's types, as the script declarations and the conversion table have them.
import scan { Scanner }
import ./syntax { is_word_or_string, shift, shift_bracketed, spell }
import ./unions

// Only a union has members. Each is there once, in the order that they're first written.
pub data ScriptType { spelled: Text, members: List<Text> = [] }

// Reads just one type, and leaves any word that follows it.
pub fn read(edit input: Scanner) -> ScriptType {
  var tokens = List<Text>()
  loop {
    while shift(edit input, edit tokens, is_type_operator) {}
    _ = shift_bracketed(edit input, edit tokens, ["<"])  // as in <T>(item: T) => void
    has_operand = shift_bracketed(edit input, edit tokens, ["(", "[", "\{"])
      or shift(edit input, edit tokens, is_word_or_string)
    if not has_operand { fail input.error("expected a type") }
    while shift_bracketed(edit input, edit tokens, ["<", "["]) {}
    if not shift(edit input, edit tokens, token => token is "." | "|" | "=>" | "is") { break }
  }

  spelled = spell(tokens)
  members = unions.members(tokens) else return ScriptType { spelled }
  ScriptType { spelled, members: Set.of(members.map(member => spell(member))).keys() }
}

fn is_type_operator(token: Str) -> Bool {
  token is "|" | "-" | "readonly" | "keyof" | "typeof" | "unique" | "asserts" | "new"
}

// Whether the type is just one string, as `"add"` is, and `"add"[]` and `"add" | "alpha"` aren't.
pub fn is_quoted(script_type: Str) -> Bool {
  if script_type.get(0) is not some('"' | '\'') { return false }
  var input = syntax.scanner(script_type)
  syntax.skip_string(edit input) catch _ { return false }
  input.offset() == script_type.size
}
