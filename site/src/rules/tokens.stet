// Splits a pasted line into words, numbers and marks, so that "mop:1.5h/wk" gives "mop", "1.5",
// "h", "/" and "wk".
import text_search

type Kind = letter | digit | mark | gap

pub fn tokenize(line: Str) -> List<Text> {
  chars = without_numbering(text_search.fold(line).trim()).char_list()
  var tokens = List<Text>(), previous = Kind.gap
  for at, char in chars {
    kind = kind_of(if at > 0 { chars[at - 1] } else { ' ' }, chars[at..])
    if kind != :gap {
      if kind != previous or kind == :mark { tokens.push("") }

      // "1h30" is another way to write "1:30".
      tokens[tokens.size - 1].push_char(if kind == :digit and char == 'h' { ':' } else { char })
    }

    previous = kind
  }

  tokens
}

// Drops the "1." or "1)" of a numbered list.
fn without_numbering(line: Str) -> Str {
  rest = line.trim_start_chars(ascii_set("0123456789"))
  match rest.bytes {
    ['.', '0'..='9' | '.', ..] => line
    ['.' | ')', ..] => rest[1..]
    else => line
  }
}

// Says what the first of `ahead` is part of.
fn kind_of(before: Char, ahead: [Char]) -> Kind {
  match ahead {
    ['0'..='9', ..] => :digit
    ['.', ..] if before == '.' => :mark
    ['.', '0'..='9', ..] if before is not 'a'..='z' => :digit
    [',' | ':', '0'..='9', ..] | ['h', '0'..='5', '0'..='9', ..] if before.is_digit() => :digit
    ['a'..='z', ..] => :letter
    ['\'', 'a'..='z', ..] if before is 'a'..='z' => :letter
    [' ' | '\t' | '.' | ',' | ';' | ':' | '(' | ')' | '\'', ..] => :gap
    ['\u{2000}'..='\u{200a}', ..] => :gap  // These are spaces of other widths.
    else => :mark
  }
}

pub fn is_number(token: Str) -> Bool { token.bytes.any(byte => byte.is_digit()) }

pub fn is_mark(token: Str) -> Bool { not token.bytes.any(byte => byte is 'a'..='z' | '0'..='9') }
