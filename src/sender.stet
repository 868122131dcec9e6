// Tells one tidy folder's deliveries from another's. No single mark would do: the token can be lost
// or copied, the path can change or be the same on two machines, and a restored folder is a new
// one. So a tidy folder is known by any two of the three.
import codec
import io
import sha256
import ./tidy { Tidy }

pub data Sender { token: Text, location: Text, identity: Text }

pub fn Sender.of(folder: Tidy, path: Path) -> Sender {
  Sender {
    token: mark(folder.token()),
    location: mark(io.real_path(path)),
    identity: mark(folder.identity()),
  }
}

// It's short enough for a name, and doesn't show the artist's paths to the creator.
fn mark(fact: [u8]) -> Text { codec.hex(sha256.sha256(fact)[..8]) }

pub fn Sender.key(self) -> Text { "{@token}-{@location}-{@identity}" }

// Returns true if this is the tidy folder that had `key` at an earlier delivery.
pub fn Sender.had_key(self, key: Str) -> Bool {
  [token, location, identity] = key.split('-').list() else return false
  [token == @token, location == @location, identity == @identity].count(is_same => is_same) >= 2
}

test "a tidy folder is known by two marks, and not by one" {
  sender = Sender { token: "t", location: "l", identity: "i" }
  for key in ["t-l-i", "x-l-i", "t-x-i", "t-l-x"] { expect sender.had_key(key) }
  for key in ["t-x-x", "x-l-x", "x-x-i", "t-l", ""] { expect not sender.had_key(key) }
}
