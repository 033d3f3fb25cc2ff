import keys
import server/scenarios { Reply }
import ./scene { Site, rename, valve_body, with_server, withdraw }

with scenarios
with Keys, keys.KeyChecks = scene.database_keys()

// Sends the text by every route that takes a name, a tag or a reason, with that field's name.
fn send_everywhere(site: Site, text: Str) -> List<(Text, Reply)> {
  [
    ("name", rename(site.sue, site.station, text)),
    ("name", scene.try_add_substation(site.sue, text)),
    ("tag", site.sue.put(site.valves[0], valve_body(text))),
    ("reason", withdraw(site.sue, site.valves[0], text)),
    ("tag", site.sue.post("{site.station}/valves", valve_body(text))),
  ]
}

test "a name, a tag or a reason that only looks like another is refused, and told why" {
  with_server(() => {
    site = scene.balanced_site()
    for name in ["Åsen", "åsen"] { _ = scene.add_substation(site.sue, name) }
    for (text, fault) in [
      ("Åsen\u{200b}", "invisible"),
      ("\u{200b}", "invisible"),
      ("A\u{30a}sen", "NFC"),
      ("Mill  Lane", "two spaces"),
      ("Mill\u{a0}Lane", "unusual space"),
      ("Mill La\u{ad}ne", "invisible"),
    ] {
      for (field, reply) in send_everywhere(site, text) {
        expect reply.status() == 400 and reply.text_at("field") == field
        expect reply.text_at("error").contains(fault)
      }
    }
  })
}

// Pieces of text, each with the plain way to write what a person sees of it.
table Piece           | sent: Text                 | seen: Text {
  letter              | "x"                        | "x"
  space               | " "                        | " "
  composed            | "Å"                        | "Å"
  decomposed          | "A\u{30a}"                 | "Å"
  angstrom_sign       | "\u{212b}"                 | "Å"
  hangul              | "한"                       | "한"
  hangul_in_parts     | "\u{1112}\u{1161}\u{11ab}" | "한"
  persian_with_joiner | "می\u{200c}رود"            | "می\u{200c}رود"
  no_break_space      | "\u{a0}"                   | " "
  thin_space          | "\u{2009}"                 | " "
  blank_braille       | "\u{2800}"                 | " "
  zero_width_space    | "\u{200b}"                 | ""
  soft_hyphen         | "\u{ad}"                   | ""
  byte_order_mark     | "\u{feff}"                 | ""
  variation_selector  | "\u{fe0f}"                 | ""
  hangul_filler       | "\u{3164}"                 | ""
}

type Pieces = List<Piece> where it.size <= 6

test "of all the texts that look the same, just the plain one is a label" (
  pieces: Pieces,
  is_inside: Bool,
) {
  edge = if is_inside { "x" } else { "" }
  sent = "{edge}{pieces.map(piece => piece.sent).join("")}{edge}"
  seen = "{edge}{pieces.map(piece => piece.seen).join("")}{edge}"
  plain = seen.words().list().join(" ")
  expect (Label.of(sent) is not none) == (sent == plain and not plain.is_empty())
}
