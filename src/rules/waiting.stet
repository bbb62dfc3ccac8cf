// Which makeups are waiting for a seat.
import json { Json }
import sql { Row }
import ./history { NoticeHours }

// The groups that a student could come to, in ascending order, and the warning that she needs.
pub data Choices is Json, Row { group_ids: List<Int>, notice_hours: NoticeHours }

// A wait that began earlier has a lower id.
pub data Wait is Row { id: Int, absence_id: Int, choices: Choices }
