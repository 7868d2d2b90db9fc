// A tray as it's sent, in the part of an address that follows the #. No server sees that.
import codec
import json { Json }
import ./layout { Layout }
import ./names { BadName, Name, name_from }
import ./puzzle { Flaw, Puzzle }

const prefix = "tray="

// This takes any numbers, so that a link that's illegal can be told why. Links outlive a release.
data Sent { name: Text, layout: Layout, allowance: Int }
Sent is Json { is_saved = true }

pub type BadLink = unreadable | bad_name(BadName) | illegal(Flaw)

pub fn write(name: Name, set: Puzzle) -> Text {
  fragment_of(Sent { name, layout: set.layout, allowance: set.allowance })
}

fn fragment_of(sent: Sent) -> Text { prefix + codec.base64_url(json.encode(sent)) }

pub fn read(fragment: Str) -> (Name, Puzzle) fails BadLink {
  sent = sent_in(fragment) else fail BadLink.unreadable
  name = name_from(sent.name) catch fault { fail BadLink.bad_name(fault) }
  set = Puzzle(sent.layout, sent.allowance) catch flaw { fail BadLink.illegal(flaw) }
  (name, set)
}

fn sent_in(fragment: Str) -> Sent? {
  bytes = try codec.from_base64_exact(try fragment.strip_prefix(prefix), codec.base64_url_safe)
  json.try_decode<Sent>(try bytes.utf8())
}
