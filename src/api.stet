// Inputs and replies that several routes share.
import json { Json }
import sql { Row }
import time { Date }
import server/owned

pub type Name = Text where 1 <= it.char_count() <= 200
pub data Named is Json { name: Name }

pub type Seats = Int where 1 <= it <= 1000

// These years leave room for any expiration date that follows from them.
pub type Day = Date where 2000 <= it.year <= 2999, "must be in the years 2000 to 2999"

pub data DaysOff is Json { first_day: Day, last_day: Day, reason: Name }
  where first_day <= last_day, "last_day can't be before first_day"

pub data Added is Json, Row { id: Int }

// A whole list, which has the shape of a page.
pub data Items<T> { items: List<T> }
pub Items<T: Json> is Json

// Reads a list's `after` and `limit` from the query string.
pub type Paging = owned.Wanted<200>
