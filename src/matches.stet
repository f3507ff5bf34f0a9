// Finds out whether two guests matched. This is the only code that can read another guest's card
// or contact details.
import server/backend { User }
import server/private_rows
import ./access
import ./rows { Choice, Contact }
import ./state { State }

// `interest` is what both of them ticked.
pub data Match { interest: Choice, contact: Contact }

pub fn match_with(db: State, user: User, id: Str, partner_id: Str) -> Match? {
  if db.evenings.get(id)?.stage != :ended or not db.have_met(id, user.id, partner_id) {
    return none
  }

  partner = private_rows.read_as(partner_id)
  mine = try access.own_card(db, user, id, partner_id).choice
  their_card = try db.cards.get((id, partner_id, user.id))
  theirs = try their_card.read(partner)?.choice
  interest = in_common(mine, theirs)
  if interest is :neither { return none }

  // They can't sign in to take their details back.
  if db.disabled.has(partner_id) { return Match { interest, contact: Contact {} } }
  shared = db.contacts.get((id, partner_id)) else return Match { interest, contact: Contact {} }
  Match { interest, contact: shared.read(partner) else Contact {} }
}

table in_common(mine: Choice, theirs: Choice) -> Choice {
  :both                | :both                => :both
  :romance or :both    | :romance or :both    => :romance
  :friendship or :both | :friendship or :both => :friendship
  _                    | _                    => :neither
}
