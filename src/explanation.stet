// What a page tells a person about why their request was refused.
import error

// Returns the failure with the words that its page has to show. Use this if they have text in them,
// such as an exact time, since an error's own message can only have numbers and literals.
pub fn attach(take failure: error.Error, words: Text) -> error.Error {
  error.with_sentence(failure, `{explanation}`, [("explanation", words)])
}

pub fn of(failure: error.Error) -> Text {
  if failure.sentence() is some((_, [("explanation", words)])) { return words }

  // The library's errors about accounts have only a code, such as "taken".
  match failure.server_kind() {
    :name_taken => "Someone already has that name."
    :bad_name | :name_size => "A name has to have 1 to 64 visible characters."
    :bad_password => "That isn't your password."
    else => failure.public_message()
  }
}
