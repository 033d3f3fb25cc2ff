// The rule for a substation's name, a tag or a reason. People pick by these, so two mustn't differ
// unseen.
import unicode
import server/account

// This is what may be sent. One that's stored is plain Text, since it may be older than the rule.
pub type Label = Text
  where is_short_line(it),
    "must have 1 to 100 characters, on one line and with no space around them",
    account.is_visible_name(it), "can't have an invisible character or an unusual space",
    not it.contains("  "), "can't have two spaces in a row",
    unicode.nfc(it) == it, "must be in Unicode's composed form (NFC)"

fn is_short_line(text: Str) -> Bool {
  1 <= text.char_count() <= 100
    and unicode.trim(text) == text
    and not text.chars.any(char => char.is_unsafe_to_print() or char is '\n' | '\t')
}
