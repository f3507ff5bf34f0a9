// How far an evening has got. A round can follow the last call, and nothing follows the last two.
pub type Stage = upcoming | under_way | last_call | ended | canceled

pub fn Stage.is_live(self) -> Bool { self is :under_way | :last_call }
pub fn Stage.is_over(self) -> Bool { self is :ended | :canceled }

pub table Stage.why_over(self) -> Literal? {
  :ended    => "This evening has ended."
  :canceled => "This evening was canceled."
  else      => none
}
