// Only a line feed ends a comment, but an editor may start a new line at a carriage return too.
// What follows one would then look like code, and never run.
import ./syntax { ScriptError }

const message =
  "this carriage return doesn't end the line, so what follows it is still in the comment"

pub fn refuse_hidden_text(text: [u8]) {
  claim fails == any at in 0..text.size { hides_text(text, at) }

  var is_comment = false, first_return: Size? = none  // the first in this line's comment
  for at, byte in text {
    invariant is_comment == follows_hash(text, at)
    invariant if first_return is some(found) {
      found < at and is_return_in_comment(text, found, at)
    }

    invariant every earlier in 0..at {
      if is_return_in_comment(text, earlier, at) { first_return is not none }
    }

    // Nothing that's been passed is hidden.
    invariant every earlier in 0..at {
      every later in earlier..at { not hides(text, earlier, later) }
    }

    match byte {
      '\n' => {
        is_comment = false
        first_return = none
      }
      '\r' => if is_comment and first_return is none { first_return = at }
      ' ' | '\t' => {}
      else => {
        if first_return is some(offset) { fail ScriptError { offset, message } }
        if byte == '#' { is_comment = true }
      }
    }
  }
}

// Whether this is a carriage return in a comment, with more than blanks after it on its line.
pub spec fn hides_text(text: [u8], at: Size) -> Bool {
  any later in at..text.size { hides(text, at, later) }
}

spec fn hides(text: [u8], at: Size, later: Size) -> Bool {
  is_return_in_comment(text, at, later + 1) and text.get(later) is not some(' ' | '\t' | '\r')
}

// Whether this is a carriage return in a comment that runs on at least as far as `end`.
spec fn is_return_in_comment(text: [u8], at: Size, end: Int) -> Bool {
  text.get(at) == '\r' and follows_hash(text, at) and is_one_line(text, at, end)
}

// A script has no quoted text, so whatever follows a `#` on its line is in a comment.
spec fn follows_hash(text: [u8], at: Size) -> Bool {
  any start in 0..at { text.get(start) == '#' and is_one_line(text, start, at) }
}

spec fn is_one_line(text: [u8], start: Size, end: Int) -> Bool {
  every at in start..end { text.get(at) != '\n' }
}
