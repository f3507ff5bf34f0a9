// The rows that the server saves. A form shows the message that follows each `where`.
import calls
import email { Email }
import json { Json }
import time
import unicode
import server/store
import ../share/genders { Gender }
import ../share/stages { Stage }

pub type Title = Text
  where not it.is_blank() and it.char_count() <= 80, "Enter a title of up to 80 characters."

pub type Venue = Text
  where not it.is_blank() and it.char_count() <= 120, "Say where it is, in up to 120 characters."

pub type Description = Text where it.char_count() <= 1_000, "Keep this to 1,000 characters."
pub type Places = Int where 2 <= it <= 200, "Choose from 2 to 200 places."
pub type TableCount = Int where 1 <= it <= 100, "Choose from 1 to 100 tables."
pub type Minutes = Int where 1 <= it <= 60, "Choose from 1 to 60 minutes."

pub type WhoMeets = everyone | by_preference

pub type Limit = Int where 0 <= it <= 200, "Choose from 0 to 200, or leave it blank."

// The most places that each gender may take, at an evening that's by preference.
pub data Limits { women: Limit? = none, men: Limit? = none, non_binary: Limit? = none }

pub fn Limits.on(self, gender: Gender) -> Limit? {
  match gender {
    :woman => @women
    :man => @men
    :non_binary => @non_binary
  }
}

// What the host plans, which any guest may see but for the limits. The date and the time are the
// venue's own.
pub data Details {
  title: Title,
  venue: Venue,
  date: time.Date,
  starts: time.TimeOfDay,
  description: Description = "",
  places: Places = 24,
  tables: TableCount = 12,
  chat_minutes: Minutes = 5,
  who_meets: WhoMeets = :everyone,
  limits: Limits = Limits {},
}

// The venue's time zone isn't known, so a day has only passed once it's over everywhere.
pub fn Details.has_passed(self, now: Moment) -> Bool { @date < time.date(now - 12h) }

pub data Evening {
  host_id: Text,
  details: Details,
  stage: Stage = :upcoming,
  round: Int = 0,  // the latest one to have started
  round_ends: Moment? = none,
}

pub fn Evening.check_not_over(self) {
  if @stage.why_over() is some(reason) { fail calls.invalid(reason) }
}

pub type TagName = Text
  where not it.is_blank() and it.char_count() <= 30, "Enter a name of up to 30 characters."

pub type Line = Text where it.char_count() <= 120, "Keep this to 120 characters."
pub type Phone = Text where it.char_count() <= 30, "Keep the number to 30 characters."

// What a guest types, for each person they're seated with to see.
pub data NameTag { name: TagName, about: Line = "" }

// A name tag as it's shown. A number may make its name too long for a TagName.
pub data ShownTag { name: Text, about: Line = "" }

// Two names read alike if they have the same key. A browser draws a run of spaces as one.
pub fn name_key(name: Str) -> Text { unicode.name_key(name).words().list().join(" ") }

// What a guest shares with their matches. They may leave all of it blank.
pub data Contact { email: Email? = none, phone: Phone = "", other: Line = "" }

// The guest writes all of it, and a match sees all of it.
pub Contact is Json

pub type Presence = expected | here | left

pub data Guest {
  tag: NameTag,
  presence: Presence = :expected,
  sat_out: List<Int> = [],  // the rounds in which they were here and had no table
  raised_by: Int = 0,  // in all, to bring them level with the room after rounds that they missed
  numbered_name: Text? = none,  // such as "Sam 2", if their name was taken when they arrived
}

pub fn Guest.shown_tag(self) -> ShownTag {
  ShownTag { name: @numbered_name else @tag.name, about: @tag.about }
}

// The higher this is, the sooner they get a table.
pub fn Guest.standing(self) -> Int { @sat_out.size + @raised_by }

pub data GenderIndexes { evening: store.Index<(Text, Int)> }  // evening and gender

pub GenderIndexes is store.Indexes<(Text, Text), Gender> {
  fn add_keys(edit self, key: (Text, Text), gender: Gender) { @evening.add((key.0, Int(gender))) }
}

// The ids of the two guests at a table.
pub data Meeting { first: Text, second: Text } where first != second

pub fn Meeting.partner_of(self, guest_id: Str) -> Text {
  if @first == guest_id { @second } else { @first }
}

pub spec fn Meeting.has(self, guest_id: Str) -> Bool { @first == guest_id or @second == guest_id }

pub spec fn Meeting.is_apart_from(self, other: Meeting) -> Bool {
  not @has(other.first) and not @has(other.second)
}

pub spec fn Meeting.is_between(self, one_id: Str, other_id: Str) -> Bool {
  (@first == one_id and @second == other_id) or (@first == other_id and @second == one_id)
}

pub type MeetingKey = (Text, Int, Int)  // evening, round and table

pub data MeetingIndexes {
  seat: store.Index<(Text, Text, Int)>,   // evening, guest and round
  pair: store.Index<(Text, Text, Text)>,  // evening, guest and partner
}

// The store refuses any change that repeats a unique key. So nobody has two tables in one round,
// and no two guests are seated together twice.
pub MeetingIndexes is store.Indexes<MeetingKey, Meeting> {
  fn add_keys(edit self, key: MeetingKey, meeting: Meeting) {
    (id, round, _) = key
    @seat.add_unique((id, meeting.first, round))
    @seat.add_unique((id, meeting.second, round))
    @pair.add_unique((id, meeting.first, meeting.second))
    @pair.add_unique((id, meeting.second, meeting.first))
  }
}

pub type Choice = romance | friendship | both | neither
pub type Note = Text where it.char_count() <= 300, "Keep the note to 300 characters."

// One guest's card for another. The note is a reminder for themselves.
pub data Card { choice: Choice? = none, note: Note = "" }
