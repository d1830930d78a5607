// A copy of a crew's briefing that travels in a link, since there's no server to reach their
// phones.
import codec
import json { Json }
import time { Date }
import ./briefing { Briefing }
import ./times { Minute, WallTime }

pub data Handout { briefing: Briefing, date: Date, made_at: Minute, is_sample: Bool }
Handout is Json

pub fn Handout.packed(self) -> Text { codec.base64_url(json.encode(self)) }

pub fn unpack(text: Str) -> Handout? {
  bytes = try codec.from_base64_exact(text, codec.base64_url_safe)
  json.try_decode<Handout>(try bytes.utf8())
}

// The sample's days aren't real ones, so a copy of one stands still.
pub fn Handout.minute_at(self, now: WallTime) -> Minute {
  if @is_sample { @made_at } else { max(@made_at, now.minute_of(@date)) }
}
