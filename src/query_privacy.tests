import server/scenarios
import ./main { play }

// privacy.stet has the proofs of the first. A proof can't call the other two, since they read
// sign-in's tables.
const queries_checked_elsewhere: List<Text> = ["chats/mine", "people/list", "people/find"]

// A route doesn't say which kind it is. Never list a query here: give it a case of Query.
const mutations: List<Text> = [
  "account/join", "account/sign_in", "account/rename", "account/change_password",
  "apart/keep", "apart/lift",
  "chats/tick", "chats/write_note",
  "door/check_in", "door/check_out", "door/remove",
  "own_tables/change",
  "people/invite", "people/withdraw", "people/set_role", "people/set_disabled",
  "planning/plan", "planning/change", "planning/cancel",
  "reset/send_link", "reset/set_password",
  "rounds/start", "rounds/last_call", "rounds/end",
  "tickets/sign_up", "tickets/change_tag", "tickets/change_contact", "tickets/give_up",
  "tickets/change_gender", "tickets/change_wishes",
]

const built_in: List<Text> = ["session", "sign_out", "live"]

test "every query that the server has is in the proof" with scenarios {
  play(() => {
    served = scenarios.served_routes()
      .filter_map(((_, path)) => path.strip_prefix("/_calls/").map(route => Text(route)))
    others = queries_checked_elsewhere + mutations + built_in
    expect served.filter(route => not others.has(route)).sorted()
      == Query.all.map(asked => Text(asked.route)).sorted()
  })
}
