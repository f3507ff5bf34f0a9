// A guest's chats: where each was, who it was with, their own card, and whether it was a match.
import calls { Edit }
import server/backend { User }
import server/private_rows { Private }
import ./access
import ./access { Seat }
import ./matches
import ./matches { Match }
import ./rows { Card, Choice, Note, ShownTag }
import ./state { State }

// A guest has one table in a round, so this says who a card is for without giving out their id.
pub data ChatId { evening: Text, round: Int }

pub data Chat {
  id: ChatId,
  table_number: Int,
  partner: ShownTag,
  choice: Choice?,
  note: Note,
  matched: Match?,
}

export query mine(user: User, db: State, id: Text) -> List<Chat> {
  access.own_seats(db, user, id).map(seat => describe(db, user, id, seat))
}

fn describe(db: State, user: User, id: Str, seat: Seat) -> Chat {
  card = access.own_card(db, user, id, seat.partner_id)
  Chat {
    id: ChatId { evening: id, round: seat.round },
    table_number: seat.table_number,
    partner: db.tag_of(id, seat.partner_id),
    choice: card.choice,
    note: card.note,
    matched: matches.match_with(db, user, id, seat.partner_id),
  }
}

export mutation tick(user: User, edit db: State, chat: ChatId, choice: Choice) {
  claim succeeds == access.has_open_card(old db, user, chat.evening, chat.round)
  claim if succeeds {
    any about_id: Text {
      wrote_only_to(old db, db, user, chat, about_id)
        and db.cards.row((chat.evening, user.id, about_id)) == Private(user.id, Card {
          ..access.own_card(old db, user, chat.evening, about_id),
          choice,
        })
    }
  }

  partner_id = access.partner_on_open_card(db, user, chat.evening, chat.round)
  card = access.own_card(db, user, chat.evening, partner_id)
  db.cards.put((chat.evening, user.id, partner_id), Private(user.id, Card { ..card, choice }))
}

export mutation write_note(user: User, edit db: State, chat: ChatId, typed: Edit<Note>) -> Note {
  claim if succeeds {
    any about_id: Text {
      wrote_only_to(old db, db, user, chat, about_id)
        and db.cards.row((chat.evening, user.id, about_id)) == Private(user.id, Card {
          ..access.own_card(old db, user, chat.evening, about_id),
          note: result,
        })
    }
  }

  partner_id = access.partner_on_open_card(db, user, chat.evening, chat.round)
  card = access.own_card(db, user, chat.evening, partner_id)
  note = typed.over(card.note)
  db.cards.put((chat.evening, user.id, partner_id), Private(user.id, Card { ..card, note }))
  note
}

// `about_id` is who the user sat with in that chat, and no card but theirs for them has changed.
spec fn wrote_only_to(
  before: State,
  after: State,
  user: User,
  chat: ChatId,
  about_id: Text,
) -> Bool {
  access.sat_with(before, user, chat.evening, chat.round, about_id)
    and every key: (Text, Text, Text) {
      key == (chat.evening, user.id, about_id)
        or identical(after.cards.row(key), before.cards.row(key))
    }
}
