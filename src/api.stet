// What the routes' requests and replies have in common.
import error
import json { Json }
import sql { Row }
import time { Date }
import server/owned

pub type Name = Text where 1 <= it.char_count() <= 100 and not it.is_blank()

pub type Remark = Text where 1 <= it.char_count() <= 1000 and not it.is_blank()
pub type Day = Date where 1900 <= it.year <= 2999, "must be in the years 1900 to 2999"

// Reads a list's `after` and `limit` from the query string.
pub type Paging = owned.Wanted<100>

pub data Added is Json, Row { id: Int }

// What a 400 says of a field that has a call's id.
pub const not_a_call: Literal = "isn't one of this ship's calls"

// How many of each a ship may have. They bound the work of a request, and keep every sum far from
// overflow.
pub table Quota | most: Int {
  calls         | 10_000
  charges       | 200_000
  daily_costs   | 10_000
  cargoes       | 20_000
  periods       | 2_000
}

pub fn Quota.check_room(self, used: Int) {
  if used >= @most {
    fail error.conflict("A ship may have up to {@most} {self}.", code: "quota_reached")
  }
}
